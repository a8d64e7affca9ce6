# rescale

An old C module, in legacy/, turns raw counts into time or volume with chains of fixed-width
multiplications and divisions. `rescale` reads that module's recipe tables, converts counts exactly
instead, and finds the first count at which each old conversion goes wrong.

To build it, with a C compiler at hand, run `stet build -o tmp/rescale`. The program needs the folder
rescale.foreign beside it. To try a recipe, put it in a file (see "Your own recipes"). To build one in,
see "Building a recipe in".

## Converting
`rescale list` shows each recipe's old steps, and the ratio that they reduce to. `convert` prints a
line for each count that it's given, or else for each line of standard input.

    $ rescale convert rtc_ms 2048 4294967295 --round half-up
    63
    131072000
    $ echo 429496730 | rescale convert tick_ms --bits 32
    overflow: 4294967300 needs 33 bits

`--round` is `down` (the default, as in the old code), `up`, `half-down`, `half-up` or `half-even`.
`--bits` is how wide a result may be, from 1 to the default of 64.

A number above 18446744073709551615 isn't a count, with `--elapsed` or without. As an argument, it's refused
before any line is printed. On standard input, it stops the run at its line. The last line there needs no
line end, so **input that's cut short may go unnoticed:** `3000` cut to `30` is still a count.

With `--elapsed`, the counts are successive readings of the recipe's counter, as in a device's log. Each
line is what the counts gained since the first reading convert to.

    $ rescale convert tick_ms --elapsed 4294967290 4294967295 4 4
    0
    50
    100
    100

- A reading that's lower than the one before it means that the counter rolled over once. So **a
  reading out of order counts as a rollover,** with no warning, and adds a whole turn to every later line.
- **A whole turn of the counter between two readings can't be seen,** and is left out of every later
  line. So read the counter more often than it rolls over. `explain` says how soon that can be, which for
  `acpi_us` is 4s 686ms.
- A reading that the counter can't hold stops the run with exit code 2, after the lines before it.
- A mend whose bits differ from the built-in recipe's is refused here, with exit code 2, since a mend
  never changes an answer. To use those bits, give the recipe a name of its own.

## Finding the trouble
    $ rescale limits
    recipe        good up to  for       then                   overflows at  after      division loses
    tick_ms      429,496,729  49d 17h   overflow                429,496,730  49d 17h    nothing
    rtc_ms         4,294,967  2m 11s    overflow                  4,294,968  2m 11s     nothing
    pit_us                 1  838ns     early division            4,294,968  3s 599ms   at most 999 us
    acpi_us       16,777,215  4s 686ms  rollover                      never  -          nothing
    video_us     386,547,056  1h 11m    overflow                386,547,057  1h 11m     nothing
    audio_ns               0  0s        early division  885,443,715,538,059  584y 197d  at most 833 ns
    cycle_ns  18,446,744,073  7s 686ms  overflow             18,446,744,074  7s 686ms   nothing
    water_ml               0  0s        early division        1,932,735,600  99d 10h    at most 997 mL
    fuel_ml                0  0s        early division           18,592,933  12d 21h    at most 17 mL
    rain_ml              138  23m       overflow                        139  23m        nothing

Every old answer is right as far as "good up to", and "then" says what happens at the next count.
"Overflows at" is the recipe's limit. "Division loses" is a bound on how far an old answer below the
limit is from the exact one, rounded down. The real loss may be less.

`explain` goes through one recipe's steps, and `compare` tries counts of your choice.

    $ rescale explain video_us
    video_us: 90 kHz video clock. Each count is 100/9 us.
    Its 33-bit counter rolls over after 1d 2h.

    step  does        first overflows
    1     *100 (u64)  never
    2     /9 (u32)    at 386,547,057

    The limit is 386,547,057, after 1h 11m. The C code confirms both sides:
          count        old answer             exact  verdict
    386,547,056  4,294,967,288 us  4,294,967,288 us  right
    386,547,057              4 us  4,294,967,300 us  step 2 overflows

    Early division loses nothing.

    $ rescale compare water_ml 449 450
    count  old answer     exact  verdict
      449        0 mL    997 mL  short by 997 mL
      450    1,000 mL  1,000 mL  right

## Your own recipes
Every command takes one `--recipes FILE`, and refuses a second. A line has six fields, none empty: name,
what's counted, unit, counter bits, rate and steps. Blank lines, lines that begin with # and spaces around
fields are ignored.

    # team.txt
    bios_ms; BIOS tick; ms; 32; 18.2; *10000 (u32) /182 (u32)
    dose_ul; dosing pump; uL; 24; 1000/60; /3 (u32) *125 (u32)
    rtc_ms; watch crystal, mended; ms; 32; 32768; *125 (u64) /4096 (u32)

- A name is ASCII letters, digits and underscores, and is used once in a file. Bits are 1 to 64.
- The rate is the most counts a second: a whole number, a fraction, or a decimal of at most 19 digits.
  It has to be above zero, and is taken exactly.
- There are 1 to 32 steps, written as `list` prints them. Operands, whole rates and a fraction's parts
  are 1 to 18446744073709551615.
- The file's recipes follow the built-in ones. A line with a built-in recipe's name is a *mend*, and
  takes its place. It has to have the same unit and reduced ratio. It may state another rate, which is
  trusted, so a slip there changes the times that are printed and what `check` says.
- Lines end in LF or CR LF. Blank space at a line's two ends, CR included, is ignored. In what's left, a CR
  makes any line bad, even a comment. In a recipe's line, so does any other control character but tab.
- A comment runs to the next LF, even past a form feed, U+0085 or U+2028. So a recipe after one of those
  isn't read, though an editor may show it on a line of its own.
- The last line needs no line end, so a file that's cut short, as after a step, may go unnoticed.
- One bad line refuses the whole file. The message gives the first one's number, and what's wrong.

## Building a recipe in
Add it to the tables in legacy/convert.c, and build again. A rate there is two whole numbers: so many
counts, in so many seconds. **Write 1000 counts a minute as `1000, 60`,** and 18.2 Hz as `182, 10`.

Names in the tables should differ, though the build doesn't check that. Text there has to be UTF-8, or else
every command stops with exit code 101.

It's safest to write each number out in plain digits, with a `u` after one that's above
9223372036854775807. Any warning from the C compiler fails the build, which shows the line. That catches:
- a number with a fraction, such as `18.2` or `14318180 / 12.0`
- a negative number, such as `-10`
- a number that's too large for its place, such as `18446744073709551626` or `1e20`
- signed arithmetic that overflows, such as `4300*1000*1000`, `1000000*1000000` or `1<<40`

**The build can't catch** a slip that's ordinary C. The old module holds the changed number, and every
answer goes by it:
- Dividing whole numbers drops the remainder, so `1000/60` is 16. With that rate, `check` can say "ok" of
  a recipe that overflows. Only a recipe file takes it as a fraction.
- Unsigned arithmetic wraps, so `4300u*1000*1000` is 5,032,704, and `-10u` is 4,294,967,286. A cast can
  cut a number too.
- A number with a point or an exponent keeps about 16 digits, so `9007199254740993.0` is 1 too low.
- A leading 0 means octal, so `010` is 8. And `10^6` isn't a power, but 12.

## Checking a service life
`rescale check TIME [RECIPES...]` says whether each recipe lasts for that long. With no names it checks
the file's recipes, or with no file the built-in ones. TIME is one argument, of whole numbers with the
units y, d, h, m, s, ms, us and ns, largest first. Any time that a report prints will do. A number
with a comma has to be just as a report would print it, and so can't begin with 0. `1,000h` and `05m` are
fine, but `1,5d` and `0,500d` are refused.

    $ rescale check "1d 12h" tick_ms water_ml rtc_ms acpi_us
    tick_ms: ok
    water_ml: ok, but early division loses at most 997 mL
    rtc_ms: fails after 2m 11s, when step 1 overflows at 4,294,968
    acpi_us: fails after 4s 686ms, when the counter rolls over
    $ rescale check "1d 12h" rtc_ms --recipes team.txt
    rtc_ms: ok

A recipe lasts if TIME is no more than its running time to the last count before its first overflow or
rollover. It's plain "ok" if TIME is also no more than its running time to "good up to".

## Exit codes
The exit code is 1 if `convert` reported an overflow, `compare` found trouble or a recipe failed `check`.
It's 2 for bad input, nothing to check or output that couldn't be written, and 3 if the C code didn't do
what was worked out for it. If a pipe's reader stops early, as `head` does, `convert` ends quietly with
141.

## How sure it is
**Proved,** for any chain of steps and any count:
- A new answer is the count times the recipe's multipliers, over its divisors, rounded as asked. It's
  reported as an overflow exactly when it doesn't fit. A higher count never gives a lower answer. An
  answer's line is its digits, or else begins with "overflow".
- `--elapsed` converts a running total, which starts at 0 and can grow to any size. If the counter went
  less than a whole turn between two readings, the total gains just that many counts, rollover or not.
  A reading that the counter can't hold is never accepted.
- A recipe's ratio is in its lowest terms, however large they are.
- The limit overflows a step, and no lower count overflows any. If there's no limit, no count that the
  counter can hold overflows.
- The count that `explain` shows beside a step is the lowest that overflows it, if the steps before it
  are wide enough. The step never wraps at a lower count. It says "at" if no earlier step has overflowed
  by then, and "would at" if one has. The lowest of the steps' counts is the limit.
- While no step overflows, early division loses no more than the bound.
- Every old answer is right as far as "good up to", and the next count has the trouble that's named.
  The first short answer, where one is given, is at that next count. "Not searched" means that the search
  for one gave up. It never does before a million counts, or if the ratio's denominator is a million or less.
- A counter that starts at 0 and keeps to its rate can't reach its trouble, its limit or its rollover
  before the printed time, such as "49d 17h", is up. That's the time to the count just before, in whole
  nanoseconds, cut down by at most 4% for printing.
- `compare` names the first step that overflows, if any does. Otherwise it says "right" exactly when the
  C code's answer is the exact one, rounded down, and else gives the difference.
- If `check` says "ok", a counter that starts at 0 and keeps to its rate can't overflow a step or roll
  over before TIME is up. In that time, every old answer is right if it's plain "ok", and otherwise
  within the bound that's given. It's plain "ok" exactly when the counter can't pass "good up to".
- If `check` says "fails", the overflow or rollover that it names is the first, and can come before
  TIME is up.
- A mend never changes a built-in recipe's unit, or its new answer for any count and rounding.
- `--elapsed` only converts readings by the bits of the recipe in use, and for a mend only if those are the
  built-in recipe's bits too.
- A file's bits, rate or operand, if it's accepted, is just the number that its digits spell.
- If a command runs to its end, its exit code signals trouble exactly when an answer of `convert`
  overflowed, a verdict of `compare` isn't "right", or a recipe failed `check`.

**Where the proofs stop.** What's proved about the old code is proved of a description of unsigned
arithmetic, in src/chains.stet, and not of the C itself. The proofs start from the recipe that the glue
or the file's reader hands over, and the count or TIME that's passed to the arithmetic. Except for a time
and an answer's line, they end before the numbers are formatted. They don't rule out a panic, or say how
long a command takes.

**Checked on every run:** before a limit or a line of `check` is printed, the real C code has to wrap at
the named step at that count, and at no step at the count before. If there's no limit, it has to wrap at
none at the counter's last count. A step that's shown "at" a count is checked in the same way, with the
steps after it left off. A count that's shown as "would at" isn't checked. For these and for `compare`,
each step as far as the first wrap has to give just what the description does. It's proved that an
analysis makes these checks, and that they never refuse C code which matches the description. They run
the steps that the glue hands over, so they can't see a slip in the glue.

A table with an operand of 0, a rate of 0 or a counter of more than 64 bits stops the program, with
exit code 101.

**Only tested:**
- The C module and its glue, including that they match the description at other counts, and after a
  wrap. For added steps of every kind and size, the old answers are compared with those of the module
  built by itself.
- Which slips in the tables fail the build. That's up to the C compiler, and was tried with gcc.
- That the loss bound is as low as it can be for one division, if the counts go high enough. The proof
  would allow any higher one.
- Reading counts, finding a recipe by its name, passing those on unchanged, printing one line for each
  count, and the exit codes' numbers.
- That `--elapsed` accepts every reading that the counter can hold, puts each into one total, once and in
  order, and stops at one that it refuses.
- That `--elapsed` refuses a mend with other bits even with no readings, and refuses no other recipe.
- That a second `--recipes` is refused.
- Reading a recipe file: splitting it into lines, fields and steps, each step's `*` or `/` and its width,
  putting each number in its place, which lines are refused, and the recipes' order. For generated
  recipes, each command prints the same from a file as from the tables.
- Reading TIME, and choosing the recipes to check.
- The wording of the tables and sentences, and that each figure is put in its right place. For
  generated recipes, what `limits`, `explain` and `compare` print about overflows, times and verdicts is
  compared with a search of every count.
