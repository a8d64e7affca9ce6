// These tests run the real main, with the real C code, on a simulated machine.

import server/scenarios { CommandResult, run_command, write_file }
import ./recipes { Step }
import ./samples { SmallChain, recipe_of, results, short_by, steps_of }

pub fn with_tool(scene: fn()) { scenarios.run(main, autostart: false, scene) }

// These figures were checked by a separate search, in Python's unbounded integers.
test "limits covers every recipe" with scenarios {
  expected = """
    recipe        good up to  for       then                   overflows at  after      division loses
    tick_ms      429,496,729  49d 17h   overflow                429,496,730  49d 17h    nothing
    rtc_ms         4,294,967  2m 11s    overflow                  4,294,968  2m 11s     nothing
    pit_us                 1  838ns     early division            4,294,968  3s 599ms   at most 999 us
    acpi_us       16,777,215  4s 686ms  rollover                      never  -          nothing
    video_us     386,547,056  1h 11m    overflow                386,547,057  1h 11m     nothing
    audio_ns               0  0s        early division  885,443,715,538,059  584y 197d  at most 833 ns
    cycle_ns  18,446,744,073  7s 686ms  overflow             18,446,744,074  7s 686ms   nothing
    water_ml               0  0s        early division        1,932,735,600  99d 10h    at most 997 mL
    fuel_ml                0  0s        early division           18,592,933  12d 21h    at most 17 mL
    rain_ml              138  23m       overflow                        139  23m        nothing
    """
  with_tool(() => {
    expect run_command("limits") == CommandResult { stdout: "{expected}\n" }
  })
}

test "compare says why an old answer is wrong" with scenarios {
  expected = """
        count  old answer         exact  verdict
            1        0 us          0 us  right
        1,193        0 us        999 us  short by 999 us
    4,294,968        0 us  3,599,591 us  step 1 overflows
    """
  with_tool(() => {
    expect run_command("compare pit_us 1 1193 4294968")
      == CommandResult { exit_code: 1, stdout: "{expected}\n" }
  })
}

test "compare takes only counts that the counter can hold" with scenarios {
  with_tool(() => {
    expect run_command("compare acpi_us 0 16777215").exit_code == 0
    expect run_command("compare acpi_us 0 16777216") == CommandResult {
      exit_code: 2,
      stderr: "rescale: this 24-bit counter can't hold 16777216\n",
    }

    expect run_command("compare acpi_us").exit_code == 2
  })
}

test "explain shows each step, and both sides of the limit" with scenarios {
  expected = """
    audio_ns: 48 kHz audio frames. Each count is 62500/3 ns.
    Its 64-bit counter rolls over after 12,177,959y 107d.

    step  does         first overflows
    1     *1000 (u64)  at 18,446,744,073,709,552
    2     /48 (u64)    would at 885,443,715,538,058,478, if the steps before it were widened
    3     *1000 (u64)  at 885,443,715,538,059

    The limit is 885,443,715,538,059, after 584y 197d. The C code confirms both sides:
                  count                     old answer                          exact  verdict
    885,443,715,538,058  18,446,744,073,709,541,000 ns  18,446,744,073,709,541,666 ns  short by 666 ns
    885,443,715,538,059                      10,384 ns  18,446,744,073,709,562,500 ns  step 3 overflows

    Early division loses at most 833 ns. The first short answer is at count 1.
    """
  with_tool(() => {
    expect run_command("explain audio_ns") == CommandResult { stdout: "{expected}\n" }
  })
}

test "explain shows the last count if none overflows" with scenarios {
  expected = """
    acpi_us: ACPI power timer. Each count is 200000/715909 us.
    Its 24-bit counter rolls over after 4s 686ms.

    step  does            first overflows
    1     *1000000 (u64)  never
    2     /3579545 (u32)  never

    No count overflows. The C code confirms it at the last:
         count    old answer         exact  verdict
    16,777,215  4,686,968 us  4,686,968 us  right

    Early division loses nothing.
    """
  with_tool(() => {
    expect run_command("explain acpi_us") == CommandResult { stdout: "{expected}\n" }
  })
}

pub const team_file = """
  # Our conversions
  bios_ms; BIOS tick; ms; 32; 18.2; *10000 (u32) /182 (u32)

    dose_ul ;dosing pump;  uL ; 24 ; 1000/60 ; /3 (u32) *125 (u32)
  rtc_ms; watch crystal, mended; ms; 32; 32768; *125 (u64) /4096 (u32)
  """

pub fn run_with_file(file: Str, command: Str, input: Str = "") -> CommandResult {
  write_file("team.txt", file)
  run_command("{command} --recipes team.txt", input: input)
}

// The tests below put a generated recipe, with an 8-bit counter, in place of the old tables. They
// compare what's printed with a plain model that tries every count.

fn run_on_sample(steps: List<Step>, command: Str) -> CommandResult {
  Legacy.recipes.answer_next([recipe_of(steps, 8)])
  run_command(command)
}

// Each line, with no commas in its numbers and one space between its columns.
fn plain_lines(result: CommandResult) -> List<Text> {
  result.stdout.replace(",", "").lines().map(line => line.words().list().join(" "))
}

fn is_too_large(steps: [Step], at: Int, count: Int) -> Bool {
  results(steps, count)[at] >= 1 << steps[at].width.bits
}

fn first_too_large(steps: [Step], count: Int) -> Int? {
  List.filled_by(steps.size, at => is_too_large(steps, at, count)).find(true)
}

// The lowest count of the sample counter that meets a condition.
fn first_count(condition: fn(Int) -> Bool) -> Int? {
  List.filled_by(256, count => condition(count)).find(true)
}

test "explain shows what a search finds for each step" (chain: SmallChain) with scenarios {
  steps = steps_of(chain)
  with_tool(() => {
    lines = plain_lines(run_on_sample(steps, "explain sample"))
    for at, step in steps {
      shown: Text = match first_count(count => is_too_large(steps, at, count)) {
        none => "never"
        some(count) if first_too_large(steps, count) == at => "at {count}"
        some(count) => "would at {count} if the steps before it were widened"
      }

      expect lines.has("{at + 1} {step} {shown}")
    }

    sentence: Text = match first_count(count => first_too_large(steps, count) is not none) {
      some(limit) => "The limit is {limit} after {seconds(limit - 1)}. "
      none => "No count overflows. "
    }

    expect lines.any(line => line.starts_with(sentence))
  })
}

// The sample counter gains one count a second.
fn seconds(total: Int) -> Text {
  if total < 60 { return "{total}s" }
  if total % 60 == 0 { "{total / 60}m" } else { "{total / 60}m {total % 60}s" }
}

test "limits shows what a search finds" (chain: SmallChain) with scenarios {
  steps = steps_of(chain)
  limit = first_count(count => first_too_large(steps, count) is not none)
  short = first_count(count => short_by(steps, count) > 0) else 256
  bad = min(limit else 256, short)
  trouble = if bad == limit {
    "overflow"
  } else if bad < 256 {
    "early division"
  } else {
    "rollover"
  }

  overflow: Text = if limit is some(count) { "{count} {seconds(count - 1)}" } else { "never -" }
  with_tool(() => {
    row = plain_lines(run_on_sample(steps, "limits"))[1]
    expect row.starts_with("sample {bad - 1} {seconds(bad - 1)} {trouble} {overflow} ")
  })
}

test "compare gives the model's verdict" (chain: SmallChain, count: u8) with scenarios {
  steps = steps_of(chain)
  short = short_by(steps, count)
  exact = (results(steps, count).last() else Int(count)) + short
  verdict: Text = match first_too_large(steps, count) {
    some(at) => "step {at + 1} overflows"
    none => if short == 0 { "right" } else { "short by {short} ms" }
  }

  with_tool(() => {
    result = run_on_sample(steps, "compare sample {count}")
    expect plain_lines(result)[1]
      == "{count} {Legacy.run(steps, u64(count))} ms {exact} ms {verdict}"
    expect result.exit_code == if verdict == "right" { 0 } else { 1 }
  })
}
