// `rescale convert`. Its --elapsed is in elapsed.tests.

import server/scenarios { CommandResult, run_command }
import ../main { with_tool }

test "convert rounds down, unless it's asked not to" with scenarios {
  with_tool(() => {
    expect run_command("convert rtc_ms 0 2048 4294967295")
      == CommandResult { stdout: "0\n62\n131071999\n" }
    expect run_command("convert rtc_ms 2048 --round half-up") == CommandResult { stdout: "63\n" }
    expect run_command("convert rtc_ms 2048 --round half-even") == CommandResult { stdout: "62\n" }
    expect run_command("convert cycle_ns 18446744073709551615")
      == CommandResult { stdout: "7686143364045646506\n" }
  })
}

test "half-even and half-down differ only at a tie above an odd number" with scenarios {
  with_tool(() => {
    expect run_command("convert rtc_ms 2047 2048 2049 6144 --round half-even")
      == CommandResult { stdout: "62\n62\n63\n188\n" }
    expect run_command("convert rtc_ms 2047 2048 2049 6144 --round half-down")
      == CommandResult { stdout: "62\n62\n63\n187\n" }
  })
}

test "of a repeated --round or --bits, the last is used" with scenarios {
  with_tool(() => {
    expect run_command("convert rtc_ms 2048 --round down --bits 1 --round up --bits 8")
      == CommandResult { stdout: "63\n" }
  })
}

test "convert reports an overflow in its place, and goes on" with scenarios {
  with_tool(() => {
    expect run_command("convert tick_ms 429496730 429496729 --bits 32")
      == CommandResult { exit_code: 1, stdout: "overflow: 4294967300 needs 33 bits\n4294967290\n" }
  })
}

test "convert reads standard input only if it's given no counts" with scenarios {
  with_tool(() => {
    expect run_command("convert tick_ms", input: "1\r\n 2 \n3")
      == CommandResult { stdout: "10\n20\n30\n" }
    expect run_command("convert tick_ms", input: "") == CommandResult {}
    expect run_command("convert tick_ms 5", input: "1\n") == CommandResult { stdout: "50\n" }
  })
}

test "convert stops at a line that isn't a count" with scenarios {
  line = each("", "-1", "1.5", "1 2", "18446744073709551616")
  with_tool(() => {
    expect run_command("convert tick_ms", input: "1\n{line}\n3\n") == CommandResult {
      exit_code: 2,
      stdout: "10\n",
      stderr: "rescale: line 2 isn't a count from 0 to 18446744073709551615\n",
    }
  })
}

test "a number that's out of range is refused" with scenarios {
  arguments = each("-1", "18446744073709551616", "1 --bits 0", "1 --bits 65")
  with_tool(() => {
    expect run_command("convert tick_ms {arguments}")
      is CommandResult { exit_code: 2, stdout: "", .. }
  })
}
