# Notes

## Open questions about the spec
There are none. The owner has settled these, and README.md has the others:
- **A recipe has one confirmed limit,** the lowest of its steps' counts. The other steps' counts are
  shown beside it. Where an earlier step has wrapped by then, the count is worded as "would overflow",
  once the earlier steps are widened. A step that's shown as overflowing "at" a count is the first to
  overflow there, and at the count before, neither it nor an earlier step does. A *later* step may, as
  with steps 1 and 3 of `audio_ns`.
- **"Exact" means the ratio that the recipe's own constants spell out.** If a constant is itself a
  rough value for the hardware, the new answer is as rough.
- **The search for the first short answer may give up, if it says so.** For
  `*1000000037 /1000000000 *10` that answer is at 2,702,703, but `limits` says "good up to 1,000,000"
  and "not searched".

## Rules that must always hold
1. A new answer is the exact result, rounded as I asked, or else it says that it overflowed. It never
   wraps, and it never says overflow of a result that fits.
2. Reducing a recipe to one ratio doesn't change what it converts to, and leaves it in lowest terms.
3. The count that I'm given as a limit really overflows a step of the old code, and no lower count
   overflows any. If I'm told that there's no limit, no count that my counter can hold overflows.
4. Below the limit, early division never costs me more than the bound that I'm given.
5. If I'm told where an old answer first comes up short, it's short there, and right at every lower
   count.
6. I'm never told that a counter can run for longer than it can.
7. `compare` never calls a wrong answer right, and blames only the first step that really overflows.
8. A recipe from my file gives just the answers that it would give from the old tables. No number in it
   is ever cut or rounded.
9. A mend never makes `convert` print a different number.
10. If `check` says "ok", no step overflows and the counter doesn't roll over before my time is up. If it
    says plain "ok", every old answer in that time is right too.
11. With `--elapsed`, a rollover between two readings neither loses a count nor adds one, with no exception
    for a mend.
12. Every recipe in a file that I name is read, or the command is refused.

## Other rules
- A step stores its result in a variable of 8, 16, 32 or 64 bits, so a division can overflow too.
  A width in the tables that isn't one of those four names is 64 bits, as it is in the old code.
- A step that overflows counts as trouble, even in the odd case where the answer survives it.
- If a step of the C code, up to the first that wraps, gives a result that's neither right nor wrapped,
  that isn't called an overflow. The command stops with exit code 3.
- A running time starts from a count of 0, at the counter's fastest rate. It ends at the last count
  before the trouble, since the first count may come at once. It's cut down to two units, and never
  rounded up. A year is 365.25 days.
- The loss bound may be more than any count really loses, if there are several divisions, or if the
  counter or the limit stops short of the worst count. It can be above 0 when no answer is short.
- If two recipes in the old tables share a name, a command that names it takes the first. Only a test
  refuses that.
- The search for the first short answer gives up after a million tries, and then says how far it got,
  with "not searched" in `limits`. That can only happen if the ratio's denominator is above a million.
  No recipe in the tables comes close. Overflow limits are worked out directly, and need no search.
- `convert` takes any 64-bit count, since software may have extended the counter. `compare` and
  `convert --elapsed` refuse one that the counter can't hold.
- `--elapsed` adds up the counts, and rounds each line once, from their total. The total has no limit,
  and may pass 64 bits. `--bits` is the width of a result, and never of the counter.
- `convert` carries on after an overflow, but stops at the first line that isn't a count, even a blank
  one. Spaces around a count are ignored on standard input, but not in an argument. A count is plain
  digits, without the commas that the reports print.
- One bad line refuses a whole recipe file, whatever the command.
- A second `--recipes` is refused even if it names the same file. Of two `--round` or `--bits`, the last
  is used.
- A recipe's line has to be UTF-8, but a comment needn't be, and may be indented. A byte order mark is
  ignored. Tabs count as spaces, and steps may have more than one space between their words.
- The control characters are U+0000 to U+001F and U+007F to U+009F. The blank space at a line's ends is
  spaces, tabs, CRs and form feeds.
- A number in a recipe file is plain decimal digits, even if it begins with 0. A decimal rate has a digit
  on each side of its point, and every zero counts toward its 19 digits.
- A mend has to keep the built-in recipe's unit and reduced ratio. It may change what's counted, the
  counter's bits and the rate, and the reports then go by the mend's.
- `check` compares times exactly, so a recipe can last for longer than the time that `limits` prints.
  Past the count where the search gave up, it gives the loss bound, and never plain "ok".
- A TIME uses each unit at most once, and its numbers may be of any size, as in "1h 90m".
