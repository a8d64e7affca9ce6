# rescale

Firmware often turns a raw count, such as timer ticks or a meter's pulses, into a time or a volume by
multiplying and dividing fixed-width integers. That looks right on the bench. Then, after minutes or months,
a product overflows and the clock jumps backward, or a division that comes too early drops part of every
answer.

`rescale` finds the first count at which such a conversion goes wrong, and tells you how long the device
can run until then. It also converts counts exactly, so that you have the right answers to compare with.

A conversion is called a *recipe*. It describes a counter, and the *steps* that are applied to its count.
The step `*1000 (u32)` multiplies by 1000, and stores the result in 32 unsigned bits. You can write your
own recipes in a file, and ten are built in. Those come from an old C module in legacy/, which also runs
any recipe's steps, wraparound and all, to give its *old answer*.

## Getting started
You need Stet and a C compiler. Run this command, and all the examples below, from the project's top folder.

    stet build -o tmp/rescale

If you move the program, keep the folder rescale.foreign beside it. Now ask whether four of the built-in
recipes last for a day and a half:

    $ tmp/rescale check "1d 12h" tick_ms water_ml rtc_ms acpi_us
    tick_ms: ok
    water_ml: ok, but early division loses at most 997 mL
    rtc_ms: fails after 2m 11s, when step 1 overflows at 4,294,968
    acpi_us: fails after 4s 686ms, when the counter rolls over

`tmp/rescale list` shows each recipe's steps and the ratio that they reduce to, and `tmp/rescale --help`
lists the commands.

## Auditing your own recipe
Say that your code turns a 32-bit count of BIOS ticks, which come 18.2 times a second, into milliseconds
with `ticks * 10000 / 182`. It has to run for 30 days.

**1. Write the recipe in a file.** The fields are a name, what's counted, the result's unit, the counter's
bits, the most counts a second, and the steps.

    $ echo 'bios_ms; BIOS tick; ms; 32; 18.2; *10000 (u32) /182 (u32)' > tmp/team.txt

**2. Check whether it lasts.**

    $ tmp/rescale check 30d --recipes tmp/team.txt
    bios_ms: fails after 6h 33m, when step 1 overflows at 429,497

**3. See what goes wrong.**

    $ tmp/rescale explain bios_ms --recipes tmp/team.txt
    bios_ms: BIOS tick. Each count is 5000/91 ms.
    Its 32-bit counter rolls over after 7y 174d.

    step  does          first overflows
    1     *10000 (u32)  at 429,497
    2     /182 (u32)    would at 78,168,405, if the steps before it were widened

    The limit is 429,497, after 6h 33m. The C code confirms both sides:
      count     old answer          exact  verdict
    429,496  23,598,681 ms  23,598,681 ms  right
    429,497          14 ms  23,598,736 ms  step 1 overflows

    Early division loses nothing.

**4. Change the steps, and check again.** Here it's enough to keep the product in 64 bits.

    $ echo 'bios_ms; BIOS tick; ms; 32; 18.2; *10000 (u64) /182 (u32)' > tmp/team.txt
    $ tmp/rescale check 30d --recipes tmp/team.txt
    bios_ms: ok

**5. To repair a built-in recipe, write a mend.** A *mend* is a line that has a built-in recipe's name, and
takes its place. It's refused unless it keeps the unit and the reduced ratio, so it can't change what the
recipe converts to. This one mends `rtc_ms`, which failed after 2m 11s above.

    $ echo 'rtc_ms; watch crystal, mended; ms; 32; 32768; *125 (u64) /4096 (u32)' >> tmp/team.txt
    $ tmp/rescale check "1d 12h" rtc_ms --recipes tmp/team.txt
    rtc_ms: ok

## Finding the trouble
`limits` gives an overview of every recipe.

    $ tmp/rescale limits
    recipe        good up to  for       then                   overflows at  after      division loses
    tick_ms      429,496,729  49d 17h   overflow                429,496,730  49d 17h    nothing
    rtc_ms         4,294,967  2m 11s    overflow                  4,294,968  2m 11s     nothing
    pit_us                 1  838ns     early division            4,294,968  3s 599ms   at most 999 us
    acpi_us       16,777,215  4s 686ms  rollover                      never  -          nothing
    video_us     386,547,056  1h 11m    overflow                386,547,057  1h 11m     nothing
    audio_ns               0  0s        early division  885,443,715,538,059  584y 197d  at most 833 ns
    cycle_ns  18,446,744,073  7s 686ms  overflow             18,446,744,074  7s 686ms   nothing
    water_ml               0  0s        early division        1,932,735,600  99d 10h    at most 997 mL
    fuel_ml                0  0s        early division           18,592,933  12d 21h    at most 17 mL
    rain_ml              138  23m       overflow                        139  23m        nothing

Every old answer is right as far as "good up to", and "then" says what happens at the next count.
"Overflows at" is the recipe's *limit*, the lowest count that overflows any step. "Division loses" is a
bound on how far an old answer below the limit is from the exact one, rounded down. The real loss may be
less.

The search for the first answer that's short gives up after a million tries. "Then" says "not searched" in
that case, and "good up to" is as far as the search got. That can only happen if the ratio's denominator is
above a million, and it doesn't affect the limit.

`explain` goes through one recipe's steps, as shown above. A step overflows "at" a count if no earlier step
has overflowed by then, though a later one may have. Otherwise it "would at" that count, if the steps before
it were widened. `compare` tries counts of your choice.

    $ tmp/rescale compare water_ml 449 450
    count  old answer     exact  verdict
      449        0 mL    997 mL  short by 997 mL
      450    1,000 mL  1,000 mL  right

## Checking a service life
`check TIME [RECIPES...]` says whether each recipe lasts for that long. With no names it checks the file's
recipes, or with no file the built-in ones.

A recipe lasts if TIME is no more than its running time to the last count before its first overflow or
rollover. It's plain "ok" if TIME is also no more than its running time to "good up to".

TIME is one argument, of whole numbers with the units y, d, h, m, s, ms, us and ns, largest first. Any time
that a report prints will do. A number with a comma has to be just as a report would print it, and so can't
begin with 0. `1,000h` and `05m` are fine, but `1,5d` and `0,500d` are refused.

## Converting
`convert` prints the exact answer for each count that it's given, or else for each line of standard input.
"Exact" goes by the recipe's own constants. If one is a rough value for the hardware, the answer is as rough.

    $ tmp/rescale convert rtc_ms 2048 4294967295 --round half-up
    63
    131072000
    $ echo 429496730 | tmp/rescale convert tick_ms --bits 32
    overflow: 4294967300 needs 33 bits

`--round` is `down` (the default, as in the old code), `up`, `half-down`, `half-up` or `half-even`.
`--bits` is how wide a result may be, from 1 to the default of 64.

A number above 18446744073709551615 isn't a count, with `--elapsed` or without. As an argument, it's refused
before any line is printed. On standard input, it stops the run at its line. The last line there needs no
line end, so **input that's cut short may go unnoticed:** `3000` cut to `30` is still a count.

With `--elapsed`, the counts are successive readings of the recipe's counter, as in a device's log. Each
line is what the counts gained since the first reading convert to.

    $ tmp/rescale convert tick_ms --elapsed 4294967290 4294967295 4 4
    0
    50
    100
    100

- A reading that's lower than the one before it means that the counter rolled over once. So **a
  reading out of order counts as a rollover,** with no warning, and adds a whole turn to every later line.
- **A whole turn of the counter between two readings can't be seen,** and is left out of every later
  line. So read the counter more often than it rolls over. `explain` says how soon that can be, which for
  `acpi_us` is 4s 686ms.
- A reading that the counter can't hold stops the run with exit code 2, after the lines before it.
- A mend whose bits differ from the built-in recipe's is refused here, with exit code 2, since a mend
  never changes an answer. To use those bits, give the recipe a name of its own.

## The recipe file
Every command takes one `--recipes FILE`, and refuses a second. A line has six fields, with semicolons
between them and none empty: name, what's counted, unit, counter bits, rate and steps. Blank lines, lines
that begin with # and spaces around fields are ignored.

- A name is ASCII letters, digits and underscores, and is used once in a file. Bits are 1 to 64.
- The rate is the most counts a second. It's a whole number, a fraction such as `1000/60`, or a decimal of
  at most 19 digits. It has to be above zero, and is taken exactly.
- There are 1 to 32 steps, written as `list` prints them. Each multiplies or divides, and stores its result
  in a `(u8)`, `(u16)`, `(u32)` or `(u64)`, so a division can overflow too.
- Operands, whole rates and a fraction's parts are 1 to 18446744073709551615.
- The file's recipes follow the built-in ones, but a mend stands in its original's place.
- A mend may change what's counted, the counter's bits and the rate, and the reports then go by the mend's.
  Its rate is trusted, so a slip there changes the times that are printed and what `check` says.
- Lines end in LF or CR LF. Blank space at a line's two ends, CR included, is ignored. In what's left, a CR
  makes any line bad, even a comment. In a recipe's line, so does any other control character but tab.
- A comment runs to the next LF, even past a form feed, U+0085 or U+2028. So a recipe after one of those
  isn't read, though an editor may show it on a line of its own.
- The last line needs no line end, so a file that's cut short, as after a step, may go unnoticed.
- One bad line refuses the whole file, whatever the command. The message gives the first one's number, and
  what's wrong.

## Building a recipe in
Add it to the tables in legacy/convert.c, and build again. A rate there is two whole numbers: so many
counts, in so many seconds. **Write 1000 counts a minute as `1000, 60`,** and 18.2 Hz as `182, 10`.

Names in the tables should differ, though the build doesn't check that. Text there has to be UTF-8, or else
every command stops with exit code 101. An operand of 0, a rate of 0 or a counter of more than 64 bits
stops them in the same way.

It's safest to write each number out in plain digits, with a `u` after one that's above
9223372036854775807. Any warning from the C compiler fails the build, which shows the line. That catches:
- a number with a fraction, such as `18.2` or `14318180 / 12.0`
- a negative number, such as `-10`
- a number that's too large for its place, such as `18446744073709551626` or `1e20`
- signed arithmetic that overflows, such as `4300*1000*1000`, `1000000*1000000` or `1<<40`

**The build can't catch** a slip that's ordinary C. The old module holds the changed number, and every
answer goes by it:
- Dividing whole numbers drops the remainder, so `1000/60` is 16. With that rate, `check` can say "ok" of
  a recipe that overflows. Only a recipe file takes it as a fraction.
- Unsigned arithmetic wraps, so `4300u*1000*1000` is 5,032,704, and `-10u` is 4,294,967,286. A cast can
  cut a number too.
- A number with a point or an exponent keeps about 16 digits, so `9007199254740993.0` is 1 too low.
- A leading 0 means octal, so `010` is 8. And `10^6` isn't a power, but 12.

## Exit codes
The exit code is 1 if `convert` reported an overflow, `compare` found trouble or a recipe failed `check`.
It's 2 for bad input, nothing to check or output that couldn't be written, and 3 if the C code didn't do
what was worked out for it. If a pipe's reader stops early, as `head` does, `convert` ends quietly with
141.

## How sure it is
You can rely on the arithmetic. An answer is exact or is reported as an overflow, a limit is the first count
that overflows, and "ok" means that nothing overflows or rolls over in that time. Those are proved, and each
limit is also tried on the real C code before it's printed. The C code itself, most of the reading of your
input and the layout of the reports are only tested.

### Proved, for any steps and any count
The sentences about time assume a counter that starts at 0 and keeps to its rate.
- **`convert`** gives the count times the recipe's ratio, rounded as asked, and reports an overflow exactly
  when that doesn't fit. A higher count never gives a lower answer. The ratio is in its lowest terms.
- **`--elapsed`** adds up just what the counter gained, if it went less than a whole turn between readings.
  It goes by the bits of the recipe in use, and accepts no reading that they can't hold.
- **A mend** never changes a built-in recipe's unit or exact answers, or the bits that `--elapsed` goes by.
- **The limit** overflows a step, and no lower count does. With no limit, no count that the counter can
  hold does. Each step's count in `explain` is its lowest, if the steps before it are wide enough.
- **Old answers** are right as far as "good up to", and the next count has the trouble that's named, unless
  that's "not searched", which never comes before a million counts. While no step overflows, they lose no
  more than the bound.
- **A printed time** has passed before its trouble can come. It's the time to the count just before, in
  whole nanoseconds, cut down by at most 4%.
- **`compare`** names the first step that overflows. If none does, it says "right" or gives the true loss.
- **`check`** says "ok" only if no step can overflow and the counter can't roll over within TIME. Every old
  answer until then is right, or within the bound if one is given. A failure that it names is the first, and
  can come within TIME.
- **A number in a recipe file,** if it's accepted, is just what its digits spell.
- **The exit code** of a command that runs to its end signals trouble exactly when it reported some.

The proofs are about a description of unsigned arithmetic, in src/chains.stet, and not about the C itself.
They begin once the recipe, the count and TIME have been read. Except for a time and a line of `convert`,
they end before the numbers are formatted. They don't rule out a panic, or say how long a command takes.

### Checked on every run
Before a limit or a line of `check` is printed, the C code has to wrap at the named step, and at no step at
the count before. With no limit, it has to wrap nowhere at the counter's last count. A step's "at" count is
checked likewise, without the later steps, but a "would at" count isn't. Here and in `compare`, each step up
to the first wrap has to match the description, or the command stops with exit code 3.

It's proved that an analysis makes these checks, and that they never refuse C code that matches. They can't
see a slip in src/legacy.c, the glue that hands the steps over.

### Only tested
- Beyond those checks, the C module and its glue are only tested, including what they do after a wrap. So is
  which slips in the tables fail the build, which is up to the C compiler and was tried with gcc.
- The loss bound could be higher than it needs to be. Tests show that it's the lowest possible for one
  division, if the counts go high enough.
- Reading input is only tested. That covers counts, TIME and names, choosing the recipes and passing all of
  those on unchanged, and refusing a second `--recipes`. It also covers a recipe file's lines, fields and
  steps, putting each number in its place, which lines are refused, and the recipes' order.
- It's only tested that `--elapsed` accepts every reading that fits, adds each once and in order, and stops
  at one that doesn't fit. The same goes for its refusing a mend with other bits even with no readings, and
  refusing no other recipe.
- The output is only tested: its wording, each figure's place, one line for each count, and the exit codes'
  numbers. For generated recipes, the reports are compared with a search of every count.
