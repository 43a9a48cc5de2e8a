import ./angles { degree }

// The crank turns a degree every 100 microseconds.
const steady = Forecast {
  slots: 36,
  period: 1000,
  next_sweep: 10 * degree,
  overdue: 1500,
  advance: 20 * degree,
  dwell: 3000,
}

// The same crank, at a false pulse halfway between two teeth.
const fooled = Forecast {
  ..steady,
  period: 500,
  overdue: 750,
  advance: 30 * degree,
  trusted: (Pace { period: 1000, rpm: 1666, time_gained: 500 }, 20 * degree),
}

test "a charge starts one dwell before its spark" {
  expect steady.charge_delay(57 * degree, waited: 0, longest: 8000) == 700
}

test "a charge that's due already starts at once" {
  expect steady.charge_delay(40 * degree, waited: 120, longest: 8000) == 120
}

test "a charge that isn't due before the next tooth is left to that tooth" {
  expect steady.charge_delay(60 * degree - 1, waited: 0, longest: 8000) == 999
  expect steady.charge_delay(each(60, 64, 65) * degree, waited: each(0, 1400), longest: 8000)
    is none
}

test "no charge starts once the next tooth is overdue" {
  expect steady.charge_delay(57 * degree, waited: 1499, longest: 8000) == 1499
  expect steady.charge_delay(57 * degree, waited: 1500, longest: 8000) is none
}

test "no charge starts if its spark would be too late" {
  expect steady.charge_delay(-5 * degree, waited: 0, longest: 8000) == 0
  expect steady.charge_delay(-5 * degree, waited: 1, longest: 8000) is none
}

test "a spark before the next tooth is timed by the last one" {
  expect steady.charge_length(24 * degree, began: -2600, longest: 8000) == 3000
}

test "a spark after the next tooth waits a slot for it" {
  expect steady.charge_length(34 * degree, began: -1600, longest: 8000) == 4000
}

test "a charge lasts from half the dwell up to the limit" {
  expect steady.charge_length(20 * degree, began: -100, longest: 8000) == 1500
  expect steady.charge_length(24 * degree, began: -7900, longest: 8000) == 8000
}

test "a spark is never planned over two slots ahead of the trusted pace" {
  expect fooled.charge_length(34 * degree, began: -2000, longest: 8000) == 2200
  expect fooled.charge_length(70 * degree, began: -2000, longest: 8000) == 6000
}

test "no charge starts so soon that its limit would force an early spark" {
  expect fooled.charge_delay(70 * degree, waited: 0, longest: 3500) == 0
  expect fooled.charge_delay(70 * degree, waited: 0, longest: 3000) == 500
  expect fooled.charge_delay(80 * degree, waited: 0, longest: 3000) is none
}
