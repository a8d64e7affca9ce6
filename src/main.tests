// These tests run the real main, with the real C code, on a simulated machine.

import server/scenarios { CommandResult, run_command }

fn with_tool(scene: fn()) { scenarios.run(main, autostart: false, scene) }

test "list shows the old tables, with their reduced ratios" with scenarios {
  with_tool(() => {
    lines = run_command("list").stdout.lines().map(line => line.words().list().join(" "))
    expect lines.has("rtc_ms 32,768 Hz watch crystal 125/4096 ms *1000 (u32) /32768 (u32)")
  })
}
