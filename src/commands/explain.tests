// `rescale explain`.

import server/scenarios { CommandResult, run_command }
import ../main { first_count, plain_lines, run_on_sample, seconds, with_tool }
import ../samples { SmallChain, first_too_large, steps_of, too_large }

test "explain shows each step, and both sides of the limit" with scenarios {
  expected = """
    audio_ns: 48 kHz audio frames. Each count is 62500/3 ns.
    Its 64-bit counter rolls over after 12,177,959y 107d.

    step  does         first overflows
    1     *1000 (u64)  at 18,446,744,073,709,552
    2     /48 (u64)    would at 885,443,715,538,058,478, if the steps before it were widened
    3     *1000 (u64)  at 885,443,715,538,059

    The limit is 885,443,715,538,059, after 584y 197d. The C code confirms both sides:
                  count                     old answer                          exact  verdict
    885,443,715,538,058  18,446,744,073,709,541,000 ns  18,446,744,073,709,541,666 ns  short by 666 ns
    885,443,715,538,059                      10,384 ns  18,446,744,073,709,562,500 ns  step 3 overflows

    Early division loses at most 833 ns. The first short answer is at count 1.
    """
  with_tool(() => {
    expect run_command("explain audio_ns") == CommandResult { stdout: "{expected}\n" }
  })
}

test "explain shows the last count if none overflows" with scenarios {
  expected = """
    acpi_us: ACPI power timer. Each count is 200000/715909 us.
    Its 24-bit counter rolls over after 4s 686ms.

    step  does            first overflows
    1     *1000000 (u64)  never
    2     /3579545 (u32)  never

    No count overflows. The C code confirms it at the last:
         count    old answer         exact  verdict
    16,777,215  4,686,968 us  4,686,968 us  right

    Early division loses nothing.
    """
  with_tool(() => {
    expect run_command("explain acpi_us") == CommandResult { stdout: "{expected}\n" }
  })
}

test "explain shows what a search finds for each step" (chain: SmallChain) with scenarios {
  steps = steps_of(chain)
  with_tool(() => {
    lines = plain_lines(run_on_sample(steps, "explain sample"))
    for at, step in steps {
      shown: Text = match first_count(count => too_large(steps, count)[at]) {
        none => "never"
        some(count) if first_too_large(steps, count) == at => "at {count}"
        some(count) => "would at {count} if the steps before it were widened"
      }

      expect lines.has("{at + 1} {step} {shown}")
    }

    sentence: Text = match first_count(count => first_too_large(steps, count) is not none) {
      some(limit) => "The limit is {limit} after {seconds(limit - 1)}. "
      none => "No count overflows. "
    }

    expect lines.any(line => line.starts_with(sentence))
  })
}
