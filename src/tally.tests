// What's been gained at each reading.
fn totals(counter_bits: Bits, readings: [u64]) -> List<Text> {
  var tally = Tally(counter_bits), found = List<Text>()
  for reading in readings {
    found.push(if tally.add(reading) { "{tally.gained}" } else { "refused" })
  }

  found
}

expect totals(8, [200, 200, 255, 0, 0, 7, 6]) == ["0", "0", "55", "56", "56", "63", "318"]
expect totals(1, [1, 0, 1, 1, 0]) == ["0", "1", "2", "2", "3"]

test "a reading that the counter can't hold changes nothing" {
  expect totals(8, [256, 255, 256, 1]) == ["refused", "0", "refused", "2"]
}

test "the total can pass 64 bits" {
  expect totals(64, [u64.max_value(), 0, u64.max_value(), u64.max_value() - 1])
    == ["0", "1", "18446744073709551616", "36893488147419103231"]
}

test "recovers the counts that a device really gained" (
  counter_bits: Bits,
  start: u64,
  advances: List<u64>,
) {
  turn = i128(largest(counter_bits)) + 1
  var count = i128(start), readings: List<u64> = [u64(count % turn)], expected: List<Text> = ["0"]
  for advance in advances {
    count += i128(advance) % turn
    readings.push(u64(count % turn))
    expected.push("{count - i128(start)}")
  }

  expect totals(counter_bits, readings) == expected
}
