# rescale

An old C module, in legacy/, turns raw counts into time or volume with chains of fixed-width
multiplications and divisions. `rescale` reads that module's recipe tables, converts counts exactly
instead, and finds the first count at which each old conversion goes wrong.

To build it, with a C compiler at hand, run `stet build -o tmp/rescale`. The program needs the folder
rescale.foreign beside it. To add a recipe, add it to the tables in legacy/convert.c and build again.

## Converting
`rescale list` shows each recipe's old steps, and the ratio that they reduce to. `convert` prints a
line for each count that it's given, or else for each line of standard input.

    $ rescale convert rtc_ms 2048 4294967295 --round half-up
    63
    131072000
    $ echo 429496730 | rescale convert tick_ms --bits 32
    overflow: 4294967300 needs 33 bits

`--round` is `down` (the default, as in the old code), `up`, `half-down`, `half-up` or `half-even`.
`--bits` is how wide a result may be, from 1 to the default of 64.

## Finding the trouble
    $ rescale limits
    recipe        good up to  for       then                   overflows at  after      division loses
    tick_ms      429,496,729  49d 17h   overflow                429,496,730  49d 17h    nothing
    rtc_ms         4,294,967  2m 11s    overflow                  4,294,968  2m 11s     nothing
    pit_us                 1  838ns     early division            4,294,968  3s 599ms   at most 999 us
    acpi_us       16,777,215  4s 686ms  rollover                      never  -          nothing
    video_us     386,547,056  1h 11m    overflow                386,547,057  1h 11m     nothing
    audio_ns               0  0s        early division  885,443,715,538,059  584y 197d  at most 833 ns
    cycle_ns  18,446,744,073  7s 686ms  overflow             18,446,744,074  7s 686ms   nothing
    water_ml               0  0s        early division        1,932,735,600  99d 10h    at most 997 mL
    fuel_ml                0  0s        early division           18,592,933  12d 21h    at most 17 mL
    rain_ml              138  23m       overflow                        139  23m        nothing

Every old answer is right as far as "good up to", and "then" says what happens at the next count.
"Overflows at" is the recipe's limit. "Division loses" is how far an old answer below the limit can
be from the exact one, rounded down.

`explain` goes through one recipe's steps, and `compare` tries counts of your choice.

    $ rescale explain video_us
    video_us: 90 kHz video clock. Each count is 100/9 us.
    Its 33-bit counter rolls over after 1d 2h.

    step  does        first overflows
    1     *100 (u64)  never
    2     /9 (u32)    at 386,547,057

    The limit is 386,547,057, after 1h 11m. The C code confirms both sides:
          count        old answer             exact  verdict
    386,547,056  4,294,967,288 us  4,294,967,288 us  right
    386,547,057              4 us  4,294,967,300 us  step 2 overflows

    Early division loses nothing.

    $ rescale compare water_ml 449 450
    count  old answer     exact  verdict
      449        0 mL    997 mL  short by 997 mL
      450    1,000 mL  1,000 mL  right

The exit code is 1 if `convert` reported an overflow or `compare` found trouble, 2 for bad input or
output that couldn't be written, and 3 if the C code didn't do what was worked out for it.

## How sure it is
**Proved,** for any chain of steps and any count, of the numbers before they're formatted:
- A new answer is the count times the recipe's multipliers, over its divisors, rounded as asked. It's
  reported as an overflow exactly when it doesn't fit. A higher count never gives a lower answer.
- The limit overflows a step, and no lower count overflows any. If there's no limit, no count that the
  counter can hold overflows. Each step's own count is the first to overflow it, given room in the
  steps before it.
- While no step overflows, early division loses no more than the bound.
- Every old answer is right as far as "good up to", and the next count has the trouble that's named.
  ("Not searched" names none. See NOTES.md.)
- A running time, in nanoseconds, is the count over the rate, rounded down.

What's proved about the old code is proved of a description of unsigned arithmetic, in
src/chains.stet, and not of the C itself.

**Checked on every run:** before a limit is printed, the real C code has to overflow the named step at
that count, and no step at the count before. If there's no limit, it has to overflow none at the
counter's last count. A table with an operand of 0, a rate of 0 or a counter of more than 64 bits
stops the program.

**Only tested:** the C module and its glue, spotting a wrapped step in the C code's results,
`compare`'s verdicts, that ratios are in lowest terms, that the loss bound is as low as it can be for
one division, reading counts, and all the wording, including how a time is split into units.
