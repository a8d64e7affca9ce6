// What each command does if the C code doesn't do what was worked out for it.

import server/scenarios { CommandResult, run_command }
import ../legacy { Legacy }
import ../main { run_with_file, team_file, with_tool }

test "no limit is printed if the C code disagrees" with scenarios {
  with_tool(() => {
    Legacy.run.answer_next(4_294_967_300)
    result = run_command("limits")
    expect result.exit_code == 3 and result.stdout == ""
    expect result.stderr
      == "rescale: the C code doesn't do what was worked out for \"*10 (u32)\" at count 429496730\n"
  })
}

test "explain and compare print nothing if the C code disagrees" with scenarios {
  command = each("explain tick_ms", "compare tick_ms 1")
  with_tool(() => {
    // No wrap explains this answer. `compare` runs the step twice.
    Legacy.run.answer_next(3)
    if command.starts_with("compare") { Legacy.run.answer_next(3) }
    expect run_command(command) is CommandResult { exit_code: 3, stdout: "", .. }
  })
}

test "a file's limit isn't printed if the C code disagrees" with scenarios {
  with_tool(() => {
    Legacy.run.answer_next(3)
    expect run_with_file(team_file, "explain bios_ms")
      is CommandResult { exit_code: 3, stdout: "", .. }
  })
}

test "check prints nothing if the C code disagrees" with scenarios {
  with_tool(() => {
    Legacy.run.answer_next(3)
    expect run_with_file(team_file, "check 1s") is CommandResult { exit_code: 3, stdout: "", .. }
  })
}
