# Notes

There are no open questions about the spec.

## Rules that must always hold
1. A new answer is the exact result for the recipe's own constants, rounded as I asked, or else it says
   that it overflowed. It never wraps, and it never says overflow of a result that fits. Reducing the recipe
   to one ratio, which is in lowest terms, doesn't change it.
2. The count that I'm given as a limit really overflows a step of the old code, and no lower count
   overflows any. If I'm told that there's no limit, no count that my counter can hold overflows.
3. Below the limit, early division never costs me more than the bound that I'm given. If I'm told where an
   old answer first comes up short, it's short there, and right at every lower count.
4. I'm never told that a counter can run for longer than it can. If `check` says "ok", no step overflows
   and the counter doesn't roll over before my time is up. If it says plain "ok", every old answer in that
   time is right too.
5. `compare` never calls a wrong answer right, and blames only the first step that really overflows.
6. Every recipe in a file that I name is read, or the command is refused. It gives just the answers that it
   would give from the old tables, and no number in it is ever cut or rounded.
7. A mend never makes `convert` print a different number.
8. With `--elapsed`, a rollover between two readings neither loses a count nor adds one, with no exception
   for a mend.

## Other rules
README.md gives the rest.

### Reports
- A step that overflows counts as trouble, even in the odd case where the answer survives it.
- The loss bound can be above 0 even when no answer is short.
- A running time is cut down to two units, and a year is 365.25 days. `check` compares times exactly, so a
  recipe can last for longer than the time that `limits` prints.
- Past the count where the search for a short answer gave up, `check` gives the loss bound, and never plain
  "ok".

### The command line and standard input
- A count is plain digits, without the commas that the reports print. Spaces around one are ignored on
  standard input, but not in an argument.
- `convert` takes any 64-bit count, since software may have extended the counter. `compare` refuses one
  that the counter can't hold.
- `convert` carries on after an overflow, but stops at the first line that isn't a count, even a blank one.
- `--elapsed` rounds each line once, from the total so far. That total has no limit, and may pass 64 bits.
- A second `--recipes` is refused even if it names the same file. Of two `--round` or `--bits`, the last
  is used.
- A TIME uses each unit at most once, and its numbers may be of any size, as in "1h 90m".

### Recipe files
- A recipe's line has to be UTF-8, but a comment needn't be, and may be indented. A byte order mark is
  ignored. Tabs count as spaces, and steps may have more than one space between their words.
- The control characters are U+0000 to U+001F and U+007F to U+009F. The blank space at a line's ends is
  spaces, tabs, CRs and form feeds.
- A number is plain decimal digits, even if it begins with 0. A decimal rate has a digit on each side of its
  point, and every zero counts toward its 19 digits.

### The old tables
- A width that isn't one of the four names, `CONV_U8` to `CONV_U64`, is 64 bits, as it is in the old code.
- If two recipes share a name, a command that names it takes the first.
