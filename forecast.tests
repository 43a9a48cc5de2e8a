import ./angles { degree }

// The crank turns a degree every 100 microseconds.
const steady = Forecast {
  slots: 36,
  period: 1000,
  next_sweep: 10 * degree,
  overdue: 1500,
  advance: 20 * degree,
  dwell: 3000,
}

test "a charge starts one dwell before its spark" {
  expect steady.charge_delay(57 * degree, waited: 0) == 700
}

test "a charge that's due already starts at once" {
  expect steady.charge_delay(40 * degree, waited: 120) == 120
}

test "no charge starts once the next tooth is overdue" {
  expect steady.charge_delay(64 * degree, waited: 0) == 1400
  expect steady.charge_delay(65 * degree, waited: 0) is none
  expect steady.charge_delay(57 * degree, waited: 1500) is none
}

test "no charge starts if its spark would be too late" {
  expect steady.charge_delay(-5 * degree, waited: 0) == 0
  expect steady.charge_delay(-5 * degree, waited: 1) is none
}

test "a spark before the next tooth is timed by the last one" {
  expect steady.charge_length(24 * degree, began: -2600, longest: 8000) == 3000
}

test "a spark after the next tooth waits a slot for it" {
  expect steady.charge_length(34 * degree, began: -1600, longest: 8000) == 4000
}

test "a charge lasts from half the dwell up to the limit" {
  expect steady.charge_length(20 * degree, began: -100, longest: 8000) == 1500
  expect steady.charge_length(24 * degree, began: -7900, longest: 8000) == 8000
}
