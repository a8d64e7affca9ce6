# Reviews

## 2027-01-06, at 4272466
Two small bugs, both in reading input. None was found in the arithmetic.

### Bugs
1. **A decimal comma after a 0 makes TIME a thousand times too long, with no warning.**
   - Input: `rescale check 0,500d tick_ms`, from someone who means half a day.
   - Right answer: a refusal with exit code 2, as for `0,5d`. NOTES.md says that a number needs its commas
     "just where a report puts them", and no report prints 0,500.
   - It took 500 days, printed `tick_ms: fails after 49d 17h, when step 1 overflows at 429,496,730`, and
     exited with 1. For `12h` it says "ok". `0,125y` and `00,001d` are accepted too.
2. **A reading too large for a 64-bit counter loses the lines before it, and isn't named.**
   - Input: `rescale convert cycle_ns --elapsed 0 24 18446744073709551616`.
   - Right answer: `0` and `10`, and then exit code 2 with that reading on standard error. The ticket asks
     that for any reading that the counter can't hold, "whether they came as arguments or on standard
     input". README.md promises the earlier lines too.
   - It printed no lines, said `COUNTS is out of range`, and exited with 2. From standard input it printed
     both lines, but gave the line's number and not the reading.
   - NOTES.md has this as an open question. It's counted as a bug because, for `cycle_ns` and `audio_ns`,
     every reading that the counter can't hold is this large, so the ticket's rule is never kept.

### For the owner to decide
- **Should `--elapsed` answer at all for a mend with other counter bits?** With the mend
  `tick_ms; 16-bit tick; ms; 16; 100; *10 (u32)`, the readings `65535 0` give 42949017610 ms, where one
  tick is 10 ms. It warns on standard error, but exits with 0. `explain`, `compare` and `check` all go by
  the 16 bits. Rules 9 and 11 of NOTES.md conflict here, and it's the first open question there.
- **Should a mend be free to change the rate unnoticed?** With
  `rtc_ms; watch crystal; ms; 32; 32.768; *1000 (u32) /32768 (u32)`, which has the old steps and kHz for Hz,
  `check 1d` says "ok". The real counter overflows after 2m 11s.
- **Should a second `--recipes` be refused?** `check 1d --recipes a.txt --recipes b.txt` checks none of
  a.txt's recipes, and doesn't say so.
- **Should a last line with no line end get a warning?** A file that's cut short can still be valid.
  - The log `1000`, `2000`, `3000`, cut after `30`, looks like a rollover. `convert tick_ms --elapsed` ends
    with 42949663260 in place of 20000, and exits with 0.
  - README.md's `bios_ms` line, cut after its first step, converts 182 to 1820000 in place of 10000.
- **Should a recipe file whose lines end in CR alone be refused?** If it begins with a comment, it's all
  taken as that comment. With `# mine\rtick_ms; t; ms; 32; 100; *10 (u8)\r`, `check 1d tick_ms` says "ok"
  of the built-in recipe. With LF, it says that the mend fails after 250ms.

### What was tried
- 2,000 random recipes, of up to 32 steps and 1 to 64 bits, against a separate model: `limits`, `explain`,
  `compare`, `check` on both sides of each boundary to the nanosecond, and `convert` with and without
  `--elapsed`, with random roundings and widths. All matched, as did the 16 given cases.
- Odd counts, times, rates, names and options; CR LF, a byte order mark, UTF-16 and control characters; a
  recipe file cut at every byte, doubled, linked and piped; the program piped into itself; a slow pipe;
  and a full disk.
- Size: 5 million 64-bit rollovers took 1.5 s, and `limits` on 100,000 recipes 1.6 s. A hundred recipes
  made to need a long search took 13 s. Where the search gave up, `check` didn't say plain "ok".
- Each sentence that README.md calls proved, against its claims. In a scratch copy, every claim still
  proved with three slips: `--elapsed` using 64 bits for any recipe of the file's own, `--elapsed` refusing
  the reading 4, and a file's `/` read as `*`. The program has none of them. README.md now lists those
  jobs as only tested.

## 2027-01-06, second review, at 08f970d
This one looked at recipes that are built in by README.md's route, and at how the program runs as a process.
One small bug, which takes a new row in the C tables. None was found with the ten recipes that ship, or with
a recipe file. The code hasn't changed since the review above, so its two bugs and five questions stand.

### Bugs
1. **A rate that's written as a fraction in the C tables is cut with no warning, and `check` then says "ok"
   of a recipe that overflows.**
   - Input: add the row `{"dose", "pump", "mL", 32, 1000/60, 1, STEPS(tick_ms)},` to legacy/convert.c, build,
     and run `rescale check 310d dose`. README.md's recipe file writes a rate in just that way.
   - Right answer: a failed build. README.md says of the tables that "numbers have to be whole, or the build
     fails". From a file, the same recipe gets `fails after 298d 6h, when step 1 overflows at 429,496,730`.
   - The build passed with no warning. `check` printed `dose: ok` and exited with 0, and `explain` put the
     limit after 310d 16h, which is 12 days late. Both went by 16 counts a second.
   - To C, `1000/60` is a whole number. It's counted as a bug because README.md tells a user that a fraction
     will be caught, and the error is on the unsafe side of rules 6 and 10 in NOTES.md.

### For the owner to decide
- **Should the build refuse a number that wraps in the tables?** Each of these builds.
  - A rate of `4300*1000*1000` becomes 5,032,704. For a 48-bit counter with `*10 (u64) /43 (u64)`, `check 1y`
    then says "ok", though it rolls over after 18h 10m. The C compiler warns, but the build says "passed".
  - `MUL(1000000*1000000, U64)` and `MUL(18446744073709551626, U32)` get only a warning too. The second
    converts 1 to 10.
  - `MUL(-10, U32)` gets no warning, and converts 1 to 18446744073709551606.
- **Should text in the tables have to be UTF-8?** An old C file may spell µs in Latin-1. One row with the unit
  `"\xb5s"` builds, and then even `convert tick_ms 1` panics, with exit code 101. The message doesn't name
  the row, and README.md doesn't have this among the things that stop the program.
- **Should the program refuse two rows with one name?** NOTES.md says that only a test does. With a 16-bit
  `tick_ms` added, `check 1d` says both "tick_ms: fails" and "tick_ms: ok". `check 1d tick_ms` gives only
  the upper row's verdict, with no warning.
- **Should `--elapsed` warn of a gain of nearly a whole turn?** It follows the ticket, but one reading out
  of order, or a log that's pasted twice, adds 49 days to `tick_ms` unnoticed. `1000 2000 1999` ends with
  42949682950.

### What was tried
- In a scratch copy of the tables: the rows above, an operand of `1e20`, a null description, and recipes of
  0 and 200 steps.
- All 65,536 counts of `rain_ml` through `compare`, against separate arithmetic, and each time that `limits`
  prints given back to `check`. All were right.
- Running it through a link and the PATH, from a folder with an odd name, in a deleted folder, with no
  environment, on one core, and 300 times with 32 at once. Without rescale.foreign, or with too few file
  descriptors, it says why and exits with 2.
- Interrupting it, pausing it for 12 s, and killing the process that runs the C code. No run that was cut
  off exited with 0, and half a reading was never converted.
- Closed and non-blocking streams, a terminal, input that comes a byte at a time, a 100 MB line, a recipe
  file from a slow named pipe, and 14 odd file names.
- Size: `compare` of 100,000 counts through 32 steps took 11 s, and `check` of 20,000 such recipes 4 s. A
  TIME of 100,000 digits was answered at once.
