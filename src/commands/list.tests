// `rescale list`, and finding a recipe by a name that it shows.

import server/scenarios { CommandResult, run_command }
import ../main { with_tool }
import ../samples { squeezed_lines }

test "list shows the old tables, with their reduced ratios" with scenarios {
  with_tool(() => {
    lines = squeezed_lines(run_command("list").stdout)
    expect lines.has("rtc_ms 32,768 Hz watch crystal 125/4096 ms *1000 (u32) /32768 (u32)")
  })
}

test "an unknown recipe is refused" with scenarios {
  with_tool(() => {
    expect run_command("convert furlongs 1") == CommandResult {
      exit_code: 2,
      stderr: "rescale: there's no recipe named furlongs, and `rescale list` shows them all\n",
    }
  })
}

test "a recipe's name has to match exactly" with scenarios {
  name = each("tick", "tick_ms2", "TICK_MS")
  with_tool(() => {
    expect run_command("convert {name} 1") is CommandResult { exit_code: 2, stdout: "", .. }
  })
}
