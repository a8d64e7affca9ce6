// `rescale convert --elapsed`.

import server/scenarios { CommandResult, run_command }
import ../main { run_with_file, with_tool }
import ../recipes { Bits, largest }

test "elapsed converts what was gained since the first reading" with scenarios {
  with_tool(() => {
    expect run_command("convert tick_ms --elapsed 4294967290 4294967295 4 4")
      == CommandResult { stdout: "0\n50\n100\n100\n" }
    expect run_command(
      "convert acpi_us --elapsed",
      input: "16000000\n2802329\n6381874\n6381873\n0\n",
    ) == CommandResult { stdout: "0\n1000000\n2000000\n6686968\n9591064\n" }
    expect run_command("convert tick_ms --elapsed", input: "") == CommandResult {}
  })
}

test "elapsed rounds the total, and not each gain" with scenarios {
  with_tool(() => {
    expect run_command("convert rtc_ms --elapsed 4294966272 1024 33792 --round half-up")
      == CommandResult { stdout: "0\n63\n1063\n" }
    expect run_command("convert rtc_ms --elapsed 7 8 9 40 --round up")
      == CommandResult { stdout: "0\n1\n1\n2\n" }
  })
}

test "elapsed reports an overflow in its place, and goes on" with scenarios {
  with_tool(() => {
    expect run_command("convert tick_ms --elapsed 4294967290 19 20 --bits 8")
      == CommandResult { exit_code: 1, stdout: "0\n250\noverflow: 260 needs 9 bits\n" }
    expect run_command("convert tick_ms --elapsed 0 26 27 --bits 8") == CommandResult {
      exit_code: 1,
      stdout: "0\noverflow: 260 needs 9 bits\noverflow: 270 needs 9 bits\n",
    }
  })
}

test "elapsed is exact when the total passes 64 bits" with scenarios {
  with_tool(() => {
    expect run_command("convert cycle_ns --elapsed 3 2 1 0") == CommandResult {
      exit_code: 1,
      stdout: "0\n7686143364045646506\n15372286728091293012\n"
        + "overflow: 23058430092136939518 needs 65 bits\n",
    }

    expect run_command("convert cycle_ns --elapsed 10 9 8 7 --round up") == CommandResult {
      exit_code: 1,
      stdout: "0\n7686143364045646507\n15372286728091293013\n"
        + "overflow: 23058430092136939519 needs 65 bits\n",
    }
  })
}

test "elapsed stops at a reading that the counter can't hold" with scenarios {
  readings = "100 3579645 16777216 5"
  expected = CommandResult {
    exit_code: 2,
    stdout: "0\n1000000\n",
    stderr: "rescale: this 24-bit counter can't hold 16777216\n",
  }

  with_tool(() => {
    expect run_command("convert acpi_us --elapsed {readings}") == expected
    expect run_command("convert acpi_us --elapsed", input: readings.replace(" ", "\n")) == expected
    expect run_command("convert acpi_us --elapsed 16777216")
      == CommandResult { ..expected, stdout: "" }
    expect run_command("convert acpi_us --elapsed {readings} --bits 8")
      == CommandResult { ..expected, stdout: "0\noverflow: 1000000 needs 20 bits\n" }
  })
}

test "elapsed stops at a line that isn't a count" with scenarios {
  line = each("ten", "", "18446744073709551616")
  with_tool(() => {
    expect run_command("convert tick_ms --elapsed", input: "7\n17\n{line}\n27\n") == CommandResult {
      exit_code: 2,
      stdout: "0\n100\n",
      stderr: "rescale: line 3 isn't a count from 0 to 18446744073709551615\n",
    }
  })
}

test "elapsed prints nothing if an argument is too large to be a count" with scenarios {
  with_tool(() => {
    expect run_command("convert cycle_ns --elapsed 0 24 18446744073709551616")
      is CommandResult { exit_code: 2, stdout: "", .. }
  })
}

test "only convert takes --elapsed" with scenarios {
  command = each("list", "limits", "explain tick_ms", "compare tick_ms 1", "check 1s")
  with_tool(() => {
    expect run_command("{command} --elapsed") is CommandResult { exit_code: 2, stdout: "", .. }
  })
}

test "elapsed goes by the counter of a file's recipe" with scenarios {
  file = "dose_ul; dosing pump; uL; 12; 1000/60; /3 (u32) *125 (u32)\n"
  with_tool(() => {
    expect run_with_file(file, "convert dose_ul --elapsed", "4090\n4095\n0\n6\n5\n")
      == CommandResult { stdout: "0\n208\n250\n500\n171125\n" }
  })
}

// The tests below are of mends. One whose counter has other bits than the built-in one is refused.

fn other_bits_refusal(bits: Int, built_in_bits: Int) -> CommandResult {
  CommandResult {
    exit_code: 2,
    stderr: "rescale: --elapsed can't use a mend whose counter has {bits} bits, where the built-in"
      + " one has {built_in_bits}. Give the recipe a name of its own\n",
  }
}

// Against the built-in counters, the first is narrower, the second wider and the third the same.
const mends_file = """
  tick_ms; 16-bit tick; ms; 16; 100; *10 (u32)
  acpi_us; wide power timer; us; 32; 3579545; *1000000 (u64) /3579545 (u32)
  rtc_ms; watch crystal, mended; ms; 32; 32768; *125 (u64) /4096 (u32)
  """

// The message, for a narrower and a wider counter, wherever the readings come from.
test "elapsed refuses a mend with other bits, even with no readings" with scenarios {
  (name, bits, built_in_bits) = each(("tick_ms", 16, 32), ("acpi_us", 32, 24))
  (readings, input) = each(("65535 0", ""), ("", "65535\n0\n"), ("", ""))
  with_tool(() => {
    expect run_with_file(mends_file, "convert {name} --elapsed {readings}", input)
      == other_bits_refusal(bits, built_in_bits)
  })
}

test "a mend with other bits works without elapsed, as do the file's others" with scenarios {
  with_tool(() => {
    expect run_with_file(mends_file, "convert tick_ms 65535 65536")
      == CommandResult { stdout: "655350\n655360\n" }
    expect run_with_file(mends_file, "convert rtc_ms --elapsed 4294934528 0 16384")
      == CommandResult { stdout: "0\n1000\n1500\n" }
  })
}

// The harm of going by the mend's bits: an answer that the built-in recipe wouldn't give. The
// readings fit both counters, roll over at 24 bits, or are too large for 24 bits or for 32.
test "a mend changes no elapsed answer, and one with other bits gets none" with scenarios {
  bits = each(24, 32, 48)
  mend = "rtc_ms; mended; ms; {bits}; 32768; *125 (u64) /4096 (u32)"
  command = "convert rtc_ms --elapsed {each("5 4000", "16777215 0", "0 16777216", "0 4294967296")}"
  with_tool(() => {
    expected = if bits == 32 { run_command(command) } else { other_bits_refusal(bits, 32) }
    expect run_with_file(mend, command) == expected
  })
}

// The harm of going by the built-in bits: a rollover that adds or loses counts. This tries any
// number of bits, and shows that a recipe with a name of its own is never refused.
test "elapsed gives what the device really gained, or else nothing" (bits: Bits, is_mend: Bool)
    with scenarios {
  name = if is_mend { "tick_ms" } else { "own_ms" }
  file = "{name}; tick; ms; {bits}; 100; *10 (u32)"
  with_tool(() => {
    result = run_with_file(file, "convert {name} --elapsed {largest(bits)} 0 1")
    if is_mend and bits != 32 {
      expect result is CommandResult { exit_code: 2, stdout: "", .. }
    } else {
      expect result == CommandResult { stdout: "0\n10\n20\n" }
    }
  })
}
