// `rescale limits`.

import server/scenarios { CommandResult, run_command }
import ../main { first_count, plain_lines, run_on_sample, seconds, with_tool }
import ../samples { SmallChain, first_too_large, short_by, steps_of }

// These figures were checked by a separate search, in Python's unbounded integers.
test "limits covers every recipe" with scenarios {
  expected = """
    recipe        good up to  for       then                   overflows at  after      division loses
    tick_ms      429,496,729  49d 17h   overflow                429,496,730  49d 17h    nothing
    rtc_ms         4,294,967  2m 11s    overflow                  4,294,968  2m 11s     nothing
    pit_us                 1  838ns     early division            4,294,968  3s 599ms   at most 999 us
    acpi_us       16,777,215  4s 686ms  rollover                      never  -          nothing
    video_us     386,547,056  1h 11m    overflow                386,547,057  1h 11m     nothing
    audio_ns               0  0s        early division  885,443,715,538,059  584y 197d  at most 833 ns
    cycle_ns  18,446,744,073  7s 686ms  overflow             18,446,744,074  7s 686ms   nothing
    water_ml               0  0s        early division        1,932,735,600  99d 10h    at most 997 mL
    fuel_ml                0  0s        early division           18,592,933  12d 21h    at most 17 mL
    rain_ml              138  23m       overflow                        139  23m        nothing
    """
  with_tool(() => {
    expect run_command("limits") == CommandResult { stdout: "{expected}\n" }
  })
}

test "limits shows what a search finds" (chain: SmallChain) with scenarios {
  steps = steps_of(chain)
  limit = first_count(count => first_too_large(steps, count) is not none)
  short = first_count(count => short_by(steps, count) > 0) else 256
  bad = min(limit else 256, short)
  trouble = if bad == limit {
    "overflow"
  } else if bad < 256 {
    "early division"
  } else {
    "rollover"
  }

  overflow: Text = if limit is some(count) { "{count} {seconds(count - 1)}" } else { "never -" }
  with_tool(() => {
    row = plain_lines(run_on_sample(steps, "limits"))[1]
    expect row.starts_with("sample {bad - 1} {seconds(bad - 1)} {trouble} {overflow} ")
  })
}
