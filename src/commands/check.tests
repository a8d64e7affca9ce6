// `rescale check`, and the TIME that it takes.

import server/scenarios { CommandResult, run_command }
import ../main { run_with_file, team_file, with_tool }

test "check covers the built-in recipes if there's no file" with scenarios {
  expected = """
    tick_ms: ok
    rtc_ms: fails after 2m 11s, when step 1 overflows at 4,294,968
    pit_us: fails after 3s 599ms, when step 1 overflows at 4,294,968
    acpi_us: fails after 4s 686ms, when the counter rolls over
    video_us: fails after 1h 11m, when step 2 overflows at 386,547,057
    audio_ns: ok, but early division loses at most 833 ns
    cycle_ns: fails after 7s 686ms, when step 1 overflows at 18,446,744,074
    water_ml: ok, but early division loses at most 997 mL
    fuel_ml: ok, but early division loses at most 17 mL
    rain_ml: fails after 23m, when step 1 overflows at 139
    """
  with_tool(() => {
    expect run_command("check 1d") == CommandResult { exit_code: 1, stdout: "{expected}\n" }
  })
}

test "check covers just a file's recipes, in the file's order" with scenarios {
  with_tool(() => {
    expect run_with_file(team_file, "check '6h 33m'") == CommandResult {
      stdout: "bios_ms: ok\ndose_ul: ok, but early division loses at most 83 uL\nrtc_ms: ok\n",
    }
  })
}

test "check has a line for each name, even if the file has no recipes" with scenarios {
  with_tool(() => {
    expect run_with_file("", "check 838ns pit_us tick_ms pit_us")
      == CommandResult { stdout: "pit_us: ok\ntick_ms: ok\npit_us: ok\n" }
  })
}

test "check prints nothing if any name is unknown" with scenarios {
  with_tool(() => {
    expect run_command("check 1d tick_ms furlongs") == CommandResult {
      exit_code: 2,
      stderr: "rescale: there's no recipe named furlongs, and `rescale list` shows them all\n",
    }
  })
}

test "check refuses a file with no recipes" with scenarios {
  with_tool(() => {
    expect run_with_file(each("", "# none yet\n"), "check 1d")
      == CommandResult { exit_code: 2, stderr: "rescale: there are no recipes to check\n" }
  })
}

test "check compares times exactly" with scenarios {
  file = "fast; a hair fast; ms; 32; 100.0000000000000001; *10 (u32)\n"
  with_tool(() => {
    expect run_with_file(file, "check '49d 17h 2m 47s 290ms' fast tick_ms") == CommandResult {
      exit_code: 1,
      stdout: "fast: fails after 49d 17h, when step 1 overflows at 429,496,730\ntick_ms: ok\n",
    }
  })
}

test "check refuses a bad time" with scenarios {
  time = each("''", "50", "-1d", "'17h 49d'", "1.5d", "49d 17h")
  with_tool(() => {
    expect run_command("check {time}") is CommandResult { exit_code: 2, stdout: "", .. }
  })
}

test "check refuses a number that has a comma and begins with 0" with scenarios {
  time = each("0,500d", "00,001d", "01,000d", "1y 0,500d")
  with_tool(() => {
    result = run_command("check '{time}' tick_ms")
    expect result is CommandResult { exit_code: 2, stdout: "", .. }
    expect result.stderr.contains(time)
  })
}

test "check takes a number that has just a comma, or just a leading 0" with scenarios {
  file = "tick_ms; 16-bit tick; ms; 16; 100; *10 (u32)"
  with_tool(() => {
    expect run_with_file(file, "check '1,000h 05m' tick_ms") == CommandResult {
      exit_code: 1,
      stdout: "tick_ms: fails after 10m 55s, when the counter rolls over\n",
    }
  })
}
