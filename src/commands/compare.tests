// `rescale compare`.

import server/scenarios { CommandResult, run_command }
import ../legacy { Legacy }
import ../main { plain_lines, run_on_sample, with_tool }
import ../samples { SmallChain, first_too_large, results, short_by, steps_of }

test "compare says why an old answer is wrong" with scenarios {
  expected = """
        count  old answer         exact  verdict
            1        0 us          0 us  right
        1,193        0 us        999 us  short by 999 us
    4,294,968        0 us  3,599,591 us  step 1 overflows
    """
  with_tool(() => {
    expect run_command("compare pit_us 1 1193 4294968")
      == CommandResult { exit_code: 1, stdout: "{expected}\n" }
  })
}

test "compare shows a loss on one side of the limit, and an overflow on the other" with scenarios {
  expected = """
            count        old answer             exact  verdict
                0              0 mL              0 mL  right
              449              0 mL            997 mL  short by 997 mL
              450          1,000 mL          1,000 mL  right
    1,932,735,599  4,294,967,000 mL  4,294,967,997 mL  short by 997 mL
    1,932,735,600            704 mL  4,294,968,000 mL  step 2 overflows
    """
  with_tool(() => {
    expect run_command("compare water_ml 0 449 450 1932735599 1932735600")
      == CommandResult { exit_code: 1, stdout: "{expected}\n" }
  })
}

test "compare takes only counts that the counter can hold" with scenarios {
  with_tool(() => {
    expect run_command("compare acpi_us 0 16777215").exit_code == 0
    expect run_command("compare acpi_us 0 16777216") == CommandResult {
      exit_code: 2,
      stderr: "rescale: this 24-bit counter can't hold 16777216\n",
    }

    expect run_command("compare acpi_us").exit_code == 2
  })
}

test "compare gives the model's verdict" (chain: SmallChain, count: u8) with scenarios {
  steps = steps_of(chain)
  short = short_by(steps, count)
  exact = (results(steps, count).last() else Int(count)) + short
  verdict: Text = match first_too_large(steps, count) {
    some(at) => "step {at + 1} overflows"
    none => if short == 0 { "right" } else { "short by {short} ms" }
  }

  with_tool(() => {
    result = run_on_sample(steps, "compare sample {count}")
    expect plain_lines(result)[1]
      == "{count} {Legacy.run(steps, u64(count))} ms {exact} ms {verdict}"
    expect result.exit_code == if verdict == "right" { 0 } else { 1 }
  })
}
