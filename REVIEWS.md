# Reviews

## 2027-01-06, at 4272466
Two small bugs, both in reading input. None was found in the arithmetic.

### Bugs
1. **A decimal comma after a 0 makes TIME a thousand times too long, with no warning.**
   - Input: `rescale check 0,500d tick_ms`, from someone who means half a day.
   - Right answer: a refusal with exit code 2, as for `0,5d`. NOTES.md says that a number needs its commas
     "just where a report puts them", and no report prints 0,500.
   - It took 500 days, printed `tick_ms: fails after 49d 17h, when step 1 overflows at 429,496,730`, and
     exited with 1. For `12h` it says "ok". `0,125y` and `00,001d` are accepted too.
2. **A reading too large for a 64-bit counter loses the lines before it, and isn't named.**
   - Input: `rescale convert cycle_ns --elapsed 0 24 18446744073709551616`.
   - Right answer: `0` and `10`, and then exit code 2 with that reading on standard error. The ticket asks
     that for any reading that the counter can't hold, "whether they came as arguments or on standard
     input". README.md promises the earlier lines too.
   - It printed no lines, said `COUNTS is out of range`, and exited with 2. From standard input it printed
     both lines, but gave the line's number and not the reading.
   - NOTES.md has this as an open question. It's counted as a bug because, for `cycle_ns` and `audio_ns`,
     every reading that the counter can't hold is this large, so the ticket's rule is never kept.

### For the owner to decide
- **Should `--elapsed` answer at all for a mend with other counter bits?** With the mend
  `tick_ms; 16-bit tick; ms; 16; 100; *10 (u32)`, the readings `65535 0` give 42949017610 ms, where one
  tick is 10 ms. It warns on standard error, but exits with 0. `explain`, `compare` and `check` all go by
  the 16 bits. Rules 9 and 11 of NOTES.md conflict here, and it's the first open question there.
- **Should a mend be free to change the rate unnoticed?** With
  `rtc_ms; watch crystal; ms; 32; 32.768; *1000 (u32) /32768 (u32)`, which has the old steps and kHz for Hz,
  `check 1d` says "ok". The real counter overflows after 2m 11s.
- **Should a second `--recipes` be refused?** `check 1d --recipes a.txt --recipes b.txt` checks none of
  a.txt's recipes, and doesn't say so.
- **Should a last line with no line end get a warning?** A file that's cut short can still be valid.
  - The log `1000`, `2000`, `3000`, cut after `30`, looks like a rollover. `convert tick_ms --elapsed` ends
    with 42949663260 in place of 20000, and exits with 0.
  - README.md's `bios_ms` line, cut after its first step, converts 182 to 1820000 in place of 10000.
- **Should a recipe file whose lines end in CR alone be refused?** If it begins with a comment, it's all
  taken as that comment. With `# mine\rtick_ms; t; ms; 32; 100; *10 (u8)\r`, `check 1d tick_ms` says "ok"
  of the built-in recipe. With LF, it says that the mend fails after 250ms.

### What was tried
- 2,000 random recipes, of up to 32 steps and 1 to 64 bits, against a separate model: `limits`, `explain`,
  `compare`, `check` on both sides of each boundary to the nanosecond, and `convert` with and without
  `--elapsed`, with random roundings and widths. All matched, as did the 16 given cases.
- Odd counts, times, rates, names and options; CR LF, a byte order mark, UTF-16 and control characters; a
  recipe file cut at every byte, doubled, linked and piped; the program piped into itself; a slow pipe;
  and a full disk.
- Size: 5 million 64-bit rollovers took 1.5 s, and `limits` on 100,000 recipes 1.6 s. A hundred recipes
  made to need a long search took 13 s. Where the search gave up, `check` didn't say plain "ok".
- Each sentence that README.md calls proved, against its claims. In a scratch copy, every claim still
  proved with three slips: `--elapsed` using 64 bits for any recipe of the file's own, `--elapsed` refusing
  the reading 4, and a file's `/` read as `*`. The program has none of them. README.md now lists those
  jobs as only tested.
