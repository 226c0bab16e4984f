// Softens a picture that's `across` values wide. Everything beyond its edges counts as zero.
pub fn blurred(values: [F32], across: u16, radius: u8) -> List<F32> {
  // Two box blurs in a row are close to a round one.
  down = u16(values.size / across)
  once = averaged_and_turned(averaged_and_turned(values, across, radius), down, radius)
  averaged_and_turned(averaged_and_turned(once, across, radius), down, radius)
}

// Averages along each row, and swaps rows with columns, so that a second call does the other way.
fn averaged_and_turned(values: [F32], across: u16, radius: u8) -> List<F32> {
  down = u16(values.size / across)
  span = 2.0 * F64(radius) + 1.0
  var turned = List.filled(values.size, F32(0.0))
  for y in 0..Int(down) {
    start = y * across
    var sum = 0.0
    for x in -Int(radius)..Int(across) {
      if x + radius < across { sum += F64(values[start + x + radius]) }
      if x > radius { sum -= F64(values[start + x - radius - 1]) }
      if x >= 0 { turned[x * down + y] = F32(max(sum, 0.0) / span) }
    }
  }

  turned
}

// Averages the values up to five steps each way from a place, with the nearest counting most.
pub fn average_around(value_at: fn(Int) -> Int) -> F64 {
  var total = 0
  for step in -5..=5 { total += (6 - step.abs()) * value_at(step) }

  // This is the sum of the weights.
  F64(total) / 36.0
}

expect average_around(_ => 420) == 420.0
expect average_around(step => if step == -4 { 36 } else { 0 }) == 2.0

test "a dot spreads evenly, and keeps its weight" {
  var dot = List.filled(7 * 5, F32(0.0))
  dot[2 * 7 + 3] = 81.0
  soft = blurred(dot, 7, 1)
  expect soft[14..21] == [0.0, 3.0, 6.0, 9.0, 6.0, 3.0, 0.0]
  expect soft[..7] == [0.0, 1.0, 2.0, 3.0, 2.0, 1.0, 0.0]
}
