test "a rotor starts with the coil whose top dead center is next" {
  (top_dead_center, coil, lead) = each((60, 0, 60), (130, 2, 10), (250, 1, 10), (240, 1, 0))
  rotor = Rotor(3, top_dead_center * degree)
  expect rotor.coil == coil and rotor.lead == lead * degree
}

test "a coil that doesn't fire loses its turn 20 degrees after top dead center" {
  var rotor = Rotor(2, 10 * degree)
  expect not rotor.turn(20 * degree) and rotor.coil == 0
  expect rotor.turn(10 * degree) and rotor.coil == 1 and rotor.lead == 160 * degree
}

test "a lone coil that has fired waits until 30 degrees after bottom dead center" {
  var rotor = Rotor(1, 30 * degree)
  rotor.move_on()
  for _ in 0..24 {
    expect not rotor.is_ready()
    _ = rotor.turn(10 * degree)
  }

  expect rotor.is_ready()
}

test "a rotor stays in step with the crank" (
  coils: CoilCount,
  first: Angle,
  steps: List<(Sweep, Bool)>,
) {
  var rotor = Rotor(coils, first), turned = 0
  for (sweep, fires) in steps {
    _ = rotor.turn(sweep)
    turned += sweep
    if fires and rotor.is_ready() { rotor.move_on() }
    expect (turned + rotor.lead - first - rotor.coil * 36_000 / coils) % 36_000 == 0
  }
}
