// These tests run the real main, with the real C code, on a simulated machine.

import server/scenarios { CommandResult, run_command, write_file }
import ./recipes { Step }
import ./samples { SmallChain, recipe_of, results, short_by, steps_of }

pub fn with_tool(scene: fn()) { scenarios.run(main, autostart: false, scene) }

test "list shows the old tables, with their reduced ratios" with scenarios {
  with_tool(() => {
    lines = run_command("list").stdout.lines().map(line => line.words().list().join(" "))
    expect lines.has("rtc_ms 32,768 Hz watch crystal 125/4096 ms *1000 (u32) /32768 (u32)")
  })
}

test "an unknown recipe is refused" with scenarios {
  with_tool(() => {
    expect run_command("convert furlongs 1") == CommandResult {
      exit_code: 2,
      stderr: "rescale: there's no recipe named furlongs, and `rescale list` shows them all\n",
    }
  })
}

test "a recipe's name has to match exactly" with scenarios {
  name = each("tick", "tick_ms2", "TICK_MS")
  with_tool(() => {
    expect run_command("convert {name} 1") is CommandResult { exit_code: 2, stdout: "", .. }
  })
}

// These figures were checked by a separate search, in Python's unbounded integers.
test "limits covers every recipe" with scenarios {
  expected = """
    recipe        good up to  for       then                   overflows at  after      division loses
    tick_ms      429,496,729  49d 17h   overflow                429,496,730  49d 17h    nothing
    rtc_ms         4,294,967  2m 11s    overflow                  4,294,968  2m 11s     nothing
    pit_us                 1  838ns     early division            4,294,968  3s 599ms   at most 999 us
    acpi_us       16,777,215  4s 686ms  rollover                      never  -          nothing
    video_us     386,547,056  1h 11m    overflow                386,547,057  1h 11m     nothing
    audio_ns               0  0s        early division  885,443,715,538,059  584y 197d  at most 833 ns
    cycle_ns  18,446,744,073  7s 686ms  overflow             18,446,744,074  7s 686ms   nothing
    water_ml               0  0s        early division        1,932,735,600  99d 10h    at most 997 mL
    fuel_ml                0  0s        early division           18,592,933  12d 21h    at most 17 mL
    rain_ml              138  23m       overflow                        139  23m        nothing
    """
  with_tool(() => {
    expect run_command("limits") == CommandResult { stdout: "{expected}\n" }
  })
}

test "explain and compare print nothing if the C code disagrees" with scenarios {
  command = each("explain tick_ms", "compare tick_ms 1")
  with_tool(() => {
    // No wrap explains this answer. `compare` runs the step twice.
    Legacy.run.answer_next(3)
    if command.starts_with("compare") { Legacy.run.answer_next(3) }
    expect run_command(command) is CommandResult { exit_code: 3, stdout: "", .. }
  })
}

test "no limit is printed if the C code disagrees" with scenarios {
  with_tool(() => {
    Legacy.run.answer_next(4_294_967_300)
    result = run_command("limits")
    expect result.exit_code == 3 and result.stdout == ""
    expect result.stderr
      == "rescale: the C code doesn't do what was worked out for \"*10 (u32)\" at count 429496730\n"
  })
}

test "compare says why an old answer is wrong" with scenarios {
  expected = """
        count  old answer         exact  verdict
            1        0 us          0 us  right
        1,193        0 us        999 us  short by 999 us
    4,294,968        0 us  3,599,591 us  step 1 overflows
    """
  with_tool(() => {
    expect run_command("compare pit_us 1 1193 4294968")
      == CommandResult { exit_code: 1, stdout: "{expected}\n" }
  })
}

test "compare takes only counts that the counter can hold" with scenarios {
  with_tool(() => {
    expect run_command("compare acpi_us 0 16777215").exit_code == 0
    expect run_command("compare acpi_us 0 16777216") == CommandResult {
      exit_code: 2,
      stderr: "rescale: this 24-bit counter can't hold 16777216\n",
    }

    expect run_command("compare acpi_us").exit_code == 2
  })
}

test "explain shows each step, and both sides of the limit" with scenarios {
  expected = """
    audio_ns: 48 kHz audio frames. Each count is 62500/3 ns.
    Its 64-bit counter rolls over after 12,177,959y 107d.

    step  does         first overflows
    1     *1000 (u64)  at 18,446,744,073,709,552
    2     /48 (u64)    would at 885,443,715,538,058,478, if the steps before it were widened
    3     *1000 (u64)  at 885,443,715,538,059

    The limit is 885,443,715,538,059, after 584y 197d. The C code confirms both sides:
                  count                     old answer                          exact  verdict
    885,443,715,538,058  18,446,744,073,709,541,000 ns  18,446,744,073,709,541,666 ns  short by 666 ns
    885,443,715,538,059                      10,384 ns  18,446,744,073,709,562,500 ns  step 3 overflows

    Early division loses at most 833 ns. The first short answer is at count 1.
    """
  with_tool(() => {
    expect run_command("explain audio_ns") == CommandResult { stdout: "{expected}\n" }
  })
}

test "explain shows the last count if none overflows" with scenarios {
  expected = """
    acpi_us: ACPI power timer. Each count is 200000/715909 us.
    Its 24-bit counter rolls over after 4s 686ms.

    step  does            first overflows
    1     *1000000 (u64)  never
    2     /3579545 (u32)  never

    No count overflows. The C code confirms it at the last:
         count    old answer         exact  verdict
    16,777,215  4,686,968 us  4,686,968 us  right

    Early division loses nothing.
    """
  with_tool(() => {
    expect run_command("explain acpi_us") == CommandResult { stdout: "{expected}\n" }
  })
}

const team_file = """
  # Our conversions
  bios_ms; BIOS tick; ms; 32; 18.2; *10000 (u32) /182 (u32)

    dose_ul ;dosing pump;  uL ; 24 ; 1000/60 ; /3 (u32) *125 (u32)
  rtc_ms; watch crystal, mended; ms; 32; 32768; *125 (u64) /4096 (u32)
  """

pub fn run_with_file(file: Str, command: Str, input: Str = "") -> CommandResult {
  write_file("team.txt", file)
  run_command("{command} --recipes team.txt", input: input)
}

test "limits covers a file's recipes, and a mend in its place" with scenarios {
  expected = """
    recipe        good up to  for       then                   overflows at  after      division loses
    tick_ms      429,496,729  49d 17h   overflow                429,496,730  49d 17h    nothing
    rtc_ms     4,294,967,295  1d 12h    rollover                      never  -          nothing
    pit_us                 1  838ns     early division            4,294,968  3s 599ms   at most 999 us
    acpi_us       16,777,215  4s 686ms  rollover                      never  -          nothing
    video_us     386,547,056  1h 11m    overflow                386,547,057  1h 11m     nothing
    audio_ns               0  0s        early division  885,443,715,538,059  584y 197d  at most 833 ns
    cycle_ns  18,446,744,073  7s 686ms  overflow             18,446,744,074  7s 686ms   nothing
    water_ml               0  0s        early division        1,932,735,600  99d 10h    at most 997 mL
    fuel_ml                0  0s        early division           18,592,933  12d 21h    at most 17 mL
    rain_ml              138  23m       overflow                        139  23m        nothing
    bios_ms          429,496  6h 33m    overflow                    429,497  6h 33m     nothing
    dose_ul                0  0s        early division                never  -          at most 83 uL
    """
  file = "{team_file}\n".replace("\n", each("\n", "  \r\n"))
  with_tool(() => {
    expect run_with_file(file, "limits") == CommandResult { stdout: "{expected}\n" }
  })
}

test "explain takes a rate with a fraction exactly" with scenarios {
  expected = """
    bios_ms: BIOS tick. Each count is 5000/91 ms.
    Its 32-bit counter rolls over after 7y 174d.

    step  does          first overflows
    1     *10000 (u32)  at 429,497
    2     /182 (u32)    would at 78,168,405, if the steps before it were widened

    The limit is 429,497, after 6h 33m. The C code confirms both sides:
      count     old answer          exact  verdict
    429,496  23,598,681 ms  23,598,681 ms  right
    429,497          14 ms  23,598,736 ms  step 1 overflows

    Early division loses nothing.
    """
  with_tool(() => {
    expect run_with_file(team_file, "explain bios_ms") == CommandResult { stdout: "{expected}\n" }
  })
}

test "convert takes a file's recipe" with scenarios {
  file =
    "trim_ns; trimmed 19.2 MHz timer; ns; 56; 19200000; *1000000037000 (u64) /19200000000 (u64)"
  counts = "0\n1\n6\n19200000\n18446744073709551615\n"
  with_tool(() => {
    expect run_with_file(file, "convert trim_ns --round half-up", counts) == CommandResult {
      exit_code: 1,
      stdout: "0\n52\n313\n1000000037\noverflow: 960767956054118871992 needs 70 bits\n",
    }
  })
}

test "a mend changes what compare finds, but not what convert answers" with scenarios {
  mend = "rtc_ms; narrower and slower; ms; 24; 1; *250 (u64) /8192 (u32)"
  convert_counts = "convert rtc_ms 2048 4294968 18446744073709551615 --round half-up"
  with_tool(() => {
    expect run_command("compare rtc_ms 4294968").exit_code == 1
    expect run_with_file(mend, "compare rtc_ms 4294968").exit_code == 0
    expect run_with_file(mend, convert_counts) == run_command(convert_counts)
  })
}

const every_command: List<Text> = [
  "list",
  "limits",
  "explain tick_ms",
  "compare tick_ms 1",
  "convert tick_ms 1",
  "check 1s tick_ms",
]

test "a bad mend refuses the file, even if it isn't used" with scenarios {
  file = "# A slip in a mend\n\nrtc_ms; watch crystal; ms; 32; 32768; *1000 (u64) /32786 (u32)\n"
  command = each(every_command)
  with_tool(() => {
    expect run_with_file(file, command) == CommandResult {
      exit_code: 2,
      stderr: "rescale: line 3 of the recipe file: a mend has to keep the built-in recipe's ratio,"
        + " which is 125/4096 and not 500/16393\n",
    }
  })
}

test "only the first bad line is reported" with scenarios {
  file = """
    a; tick; ms; 32; 100; *10 (u32)
    b; tick; ms; 32; 100; *10 (u64)

    a; tick; ms; 32; 100; *10 (u64)
    c; tick; ms; 32; 100; /0 (u32)
    """
  with_tool(() => {
    expect run_with_file(file, "list") == CommandResult {
      exit_code: 2,
      stderr: "rescale: line 4 of the recipe file: the name a is already used earlier in the file\n",
    }
  })
}

test "a file whose lines end in CR alone is refused" with scenarios {
  file = "{each("# mine", "a; t; ms; 32; 100; *10 (u32)")}\rtick_ms; t; ms; 32; 100; *10 (u8)\r"
  with_tool(() => {
    expect run_with_file(file, "check 1d tick_ms") == CommandResult {
      exit_code: 2,
      stderr: "rescale: line 1 of the recipe file: it has a CR inside it, and lines have to end in"
        + " LF or CR LF\n",
    }
  })
}

test "a control character is refused in a recipe, but not in a comment" with scenarios {
  file = "# \u{1b}[1mours\r\na;\ttick\t; ms; 32; 100; *10 (u32)\r\n"
    + "b; tick; m\u{1b}[8ms; 32; 100; *10 (u32)\r\n"
  with_tool(() => {
    expect run_with_file(file, "explain b") == CommandResult {
      exit_code: 2,
      stderr: "rescale: line 3 of the recipe file: it has the control character U+001B\n",
    }
  })
}

test "an unreadable file is refused by name" with scenarios {
  with_tool(() => {
    expect run_command("list --recipes gone.txt")
      == CommandResult { exit_code: 2, stderr: "rescale: \"gone.txt\": no such file or folder\n" }
  })
}

test "a second recipe file is refused" with scenarios {
  with_tool(() => {
    write_file("a.txt", "a; tick; ms; 32; 100; *10 (u8)\n")
    write_file("b.txt", "b; tick; ms; 32; 100; *10 (u64)\n")
    result = run_command("check 1d --recipes a.txt --recipes b.txt")
    expect result is CommandResult { exit_code: 2, stdout: "", .. }
    expect result.stderr.contains("--recipes")
  })
}

// One use of --recipes. With so few files, the same one is often named twice.
data Naming { file: FileName, is_joined: Bool, is_before_command: Bool }
type FileName = a | b | c
type Namings = List<Naming> where it.size <= 4

test "every file that's named is read, or the command is refused" (namings: Namings)
    with scenarios {
  var line: Text = each(every_command)
  for naming in namings {
    option = "--recipes{if naming.is_joined { "=" } else { " " }}{naming.file}.txt"
    line = if naming.is_before_command { "{option} {line}" } else { "{line} {option}" }
  }

  with_tool(() => {
    for file in FileName.all {
      write_file("{file}.txt", "{file}; tick; ms; 32; 100; *10 (u64)")
    }

    result = run_command(line)
    if namings.size > 1 {
      expect result is CommandResult { exit_code: 2, stdout: "", .. }
      expect result.stderr.contains("--recipes")
    } else {
      expect result.exit_code == 0
    }

    // A bad line shows whether a file is read.
    for naming in namings {
      write_file("{naming.file}.txt", "not a recipe")
      expect run_command(line) is CommandResult { exit_code: 2, stdout: "", .. }
    }
  })
}

test "a file's limit isn't printed if the C code disagrees" with scenarios {
  with_tool(() => {
    Legacy.run.answer_next(3)
    expect run_with_file(team_file, "explain bios_ms")
      is CommandResult { exit_code: 3, stdout: "", .. }
  })
}

test "a recipe gives the same answers from a file as from the tables" (
  chain: SmallChain,
  last: Step,
  counter_bits: Bits,
  rate: recipes.Rate,
) with scenarios {
  steps = steps_of(chain) + [last]
  recipe = Recipe { ..recipe_of(steps, counter_bits), rate }
  line = "sample; sample counter; ms; {counter_bits}; {rate.counts}/{rate.seconds}; "
    + recipes.chain_text(steps)
  with_tool(() => {
    for command in [
      "list",
      "limits",
      "explain sample",
      "compare sample 1",
      "convert sample 999",
      "check 1m",
      "convert sample --elapsed 1 0",
    ] {
      Legacy.recipes.answer_next([recipe])
      from_tables = run_command(command)
      Legacy.recipes.answer_next([])
      expect run_with_file(line, command) == from_tables and from_tables.exit_code <= 1
    }
  })
}

test "check covers the built-in recipes if there's no file" with scenarios {
  expected = """
    tick_ms: ok
    rtc_ms: fails after 2m 11s, when step 1 overflows at 4,294,968
    pit_us: fails after 3s 599ms, when step 1 overflows at 4,294,968
    acpi_us: fails after 4s 686ms, when the counter rolls over
    video_us: fails after 1h 11m, when step 2 overflows at 386,547,057
    audio_ns: ok, but early division loses at most 833 ns
    cycle_ns: fails after 7s 686ms, when step 1 overflows at 18,446,744,074
    water_ml: ok, but early division loses at most 997 mL
    fuel_ml: ok, but early division loses at most 17 mL
    rain_ml: fails after 23m, when step 1 overflows at 139
    """
  with_tool(() => {
    expect run_command("check 1d") == CommandResult { exit_code: 1, stdout: "{expected}\n" }
  })
}

test "check covers just a file's recipes, in the file's order" with scenarios {
  with_tool(() => {
    expect run_with_file(team_file, "check '6h 33m'") == CommandResult {
      stdout: "bios_ms: ok\ndose_ul: ok, but early division loses at most 83 uL\nrtc_ms: ok\n",
    }
  })
}

test "check compares times exactly" with scenarios {
  file = "fast; a hair fast; ms; 32; 100.0000000000000001; *10 (u32)\n"
  with_tool(() => {
    expect run_with_file(file, "check '49d 17h 2m 47s 290ms' fast tick_ms") == CommandResult {
      exit_code: 1,
      stdout: "fast: fails after 49d 17h, when step 1 overflows at 429,496,730\ntick_ms: ok\n",
    }
  })
}

test "check has a line for each name, even if the file has no recipes" with scenarios {
  with_tool(() => {
    expect run_with_file("", "check 838ns pit_us tick_ms pit_us")
      == CommandResult { stdout: "pit_us: ok\ntick_ms: ok\npit_us: ok\n" }
  })
}

test "check refuses a bad time" with scenarios {
  time = each("''", "50", "-1d", "'17h 49d'", "1.5d", "49d 17h")
  with_tool(() => {
    expect run_command("check {time}") is CommandResult { exit_code: 2, stdout: "", .. }
  })
}

test "check refuses a number that has a comma and begins with 0" with scenarios {
  time = each("0,500d", "00,001d", "01,000d", "1y 0,500d")
  with_tool(() => {
    result = run_command("check '{time}' tick_ms")
    expect result is CommandResult { exit_code: 2, stdout: "", .. }
    expect result.stderr.contains(time)
  })
}

test "check takes a number that has just a comma, or just a leading 0" with scenarios {
  file = "tick_ms; 16-bit tick; ms; 16; 100; *10 (u32)"
  with_tool(() => {
    expect run_with_file(file, "check '1,000h 05m' tick_ms") == CommandResult {
      exit_code: 1,
      stdout: "tick_ms: fails after 10m 55s, when the counter rolls over\n",
    }
  })
}

test "check prints nothing if any name is unknown" with scenarios {
  with_tool(() => {
    expect run_command("check 1d tick_ms furlongs") == CommandResult {
      exit_code: 2,
      stderr: "rescale: there's no recipe named furlongs, and `rescale list` shows them all\n",
    }
  })
}

test "check refuses a file with no recipes" with scenarios {
  with_tool(() => {
    expect run_with_file(each("", "# none yet\n"), "check 1d")
      == CommandResult { exit_code: 2, stderr: "rescale: there are no recipes to check\n" }
  })
}

test "check prints nothing if the C code disagrees" with scenarios {
  with_tool(() => {
    Legacy.run.answer_next(3)
    expect run_with_file(team_file, "check 1s") is CommandResult { exit_code: 3, stdout: "", .. }
  })
}

// The tests below put a generated recipe, with an 8-bit counter, in place of the old tables. They
// compare what's printed with a plain model that tries every count.

fn run_on_sample(steps: List<Step>, command: Str) -> CommandResult {
  Legacy.recipes.answer_next([recipe_of(steps, 8)])
  run_command(command)
}

// Each line, with no commas in its numbers and one space between its columns.
fn plain_lines(result: CommandResult) -> List<Text> {
  result.stdout.replace(",", "").lines().map(line => line.words().list().join(" "))
}

fn is_too_large(steps: [Step], at: Int, count: Int) -> Bool {
  results(steps, count)[at] >= 1 << steps[at].width.bits
}

fn first_too_large(steps: [Step], count: Int) -> Int? {
  List.filled_by(steps.size, at => is_too_large(steps, at, count)).find(true)
}

// The lowest count of the sample counter that meets a condition.
fn first_count(condition: fn(Int) -> Bool) -> Int? {
  List.filled_by(256, count => condition(count)).find(true)
}

test "explain shows what a search finds for each step" (chain: SmallChain) with scenarios {
  steps = steps_of(chain)
  with_tool(() => {
    lines = plain_lines(run_on_sample(steps, "explain sample"))
    for at, step in steps {
      shown: Text = match first_count(count => is_too_large(steps, at, count)) {
        none => "never"
        some(count) if first_too_large(steps, count) == at => "at {count}"
        some(count) => "would at {count} if the steps before it were widened"
      }

      expect lines.has("{at + 1} {step} {shown}")
    }

    sentence: Text = match first_count(count => first_too_large(steps, count) is not none) {
      some(limit) => "The limit is {limit} after {seconds(limit - 1)}. "
      none => "No count overflows. "
    }

    expect lines.any(line => line.starts_with(sentence))
  })
}

// The sample counter gains one count a second.
fn seconds(total: Int) -> Text {
  if total < 60 { return "{total}s" }
  if total % 60 == 0 { "{total / 60}m" } else { "{total / 60}m {total % 60}s" }
}

test "limits shows what a search finds" (chain: SmallChain) with scenarios {
  steps = steps_of(chain)
  limit = first_count(count => first_too_large(steps, count) is not none)
  short = first_count(count => short_by(steps, count) > 0) else 256
  bad = min(limit else 256, short)
  trouble = if bad == limit {
    "overflow"
  } else if bad < 256 {
    "early division"
  } else {
    "rollover"
  }

  overflow: Text = if limit is some(count) { "{count} {seconds(count - 1)}" } else { "never -" }
  with_tool(() => {
    row = plain_lines(run_on_sample(steps, "limits"))[1]
    expect row.starts_with("sample {bad - 1} {seconds(bad - 1)} {trouble} {overflow} ")
  })
}

test "compare gives the model's verdict" (chain: SmallChain, count: u8) with scenarios {
  steps = steps_of(chain)
  short = short_by(steps, count)
  exact = (results(steps, count).last() else Int(count)) + short
  verdict: Text = match first_too_large(steps, count) {
    some(at) => "step {at + 1} overflows"
    none => if short == 0 { "right" } else { "short by {short} ms" }
  }

  with_tool(() => {
    result = run_on_sample(steps, "compare sample {count}")
    expect plain_lines(result)[1]
      == "{count} {Legacy.run(steps, u64(count))} ms {exact} ms {verdict}"
    expect result.exit_code == if verdict == "right" { 0 } else { 1 }
  })
}
