expect advance_at(stock_advance, 2000, 50) == 2200
expect advance_at(stock_advance, 1250, 0) == 1800
expect advance_at(stock_advance, 150, 100) == 400
expect advance_at(stock_advance, 9000, 100) == 3000
expect dwell_at(stock_dwell, 13_000) == 3300
expect dwell_at(stock_dwell, 0) == 7000
expect dwell_at(stock_dwell, 65_535) == 2600

// In the plain version, every entry has a weight, which falls from 1 at its own place on the axis
// to 0 at its neighbors'.
fn weight(value: Int, place: Int, first: Int, last: Int, step: Int) -> F64 {
  max(0.0, 1.0 - F64((value.clamp(first, last) - place).abs()) / F64(step))
}

type Rpm = Int where 0 <= it <= 7000
type Millivolts = u16 where it <= 18_000

test "the advance is the weighted mean of the table" (cells: AdvanceTable, rpm: Rpm, load: Load) {
  var degrees = 0.0
  for row, entries in cells {
    for column, entry in entries {
      by_speed = weight(rpm, 500 + 500 * column, 500, 6000, 500)
      degrees += F64(entry) * by_speed * weight(load, 25 * row, 0, 100, 25)
    }
  }

  expect (F64(advance_at(cells, rpm, load)) - 100.0 * degrees).abs() < 1.0
}

test "the dwell is the weighted mean of the table" (cells: DwellTable, millivolts: Millivolts) {
  var micros = 0.0
  for i, entry in cells {
    micros += F64(entry) * weight(millivolts, 6000 + 2000 * i, 6000, 16_000, 2000)
  }

  expect (F64(dwell_at(cells, millivolts)) - micros).abs() < 1.0
}
