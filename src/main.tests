// Helpers for the tests in commands/, which has a file for each subject. They run the real main,
// with the real C code, on a simulated machine.

import server/scenarios { CommandResult, run_command, write_file }
import ./recipes { Step }
import ./samples { recipe_of, squeezed_lines }

pub fn with_tool(scene: fn()) { scenarios.run(main, autostart: false, scene) }

pub const team_file = """
  # Our conversions
  bios_ms; BIOS tick; ms; 32; 18.2; *10000 (u32) /182 (u32)

    dose_ul ;dosing pump;  uL ; 24 ; 1000/60 ; /3 (u32) *125 (u32)
  rtc_ms; watch crystal, mended; ms; 32; 32768; *125 (u64) /4096 (u32)
  """

pub fn run_with_file(file: Str, command: Str, input: Str = "") -> CommandResult {
  write_file("team.txt", file)
  run_command("{command} --recipes team.txt", input: input)
}

// The helpers below put a generated recipe, with an 8-bit counter, in place of the old tables. A
// test can then compare what's printed with a plain model that tries every count.

pub fn run_on_sample(steps: List<Step>, command: Str) -> CommandResult {
  Legacy.recipes.answer_next([recipe_of(steps, 8)])
  run_command(command)
}

// Each line, with no commas in its numbers and one space between its columns.
pub fn plain_lines(result: CommandResult) -> List<Text> {
  squeezed_lines(result.stdout.replace(",", ""))
}

// The lowest count of the sample counter that meets a condition.
pub fn first_count(condition: fn(Int) -> Bool) -> Int? {
  List.filled_by(256, count => condition(count)).find(true)
}

// The sample counter gains one count a second.
pub fn seconds(total: Int) -> Text {
  if total < 60 { return "{total}s" }
  if total % 60 == 0 { "{total / 60}m" } else { "{total / 60}m {total % 60}s" }
}
