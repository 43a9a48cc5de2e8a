import system { FakeLog, FakeStdout }

test "the taxi starts, keeps going through faults, and logs the loose plug and the final stall" {
  var stdout = FakeStdout.new()
  code = with Console = edit stdout, Log = FakeLog.new() { main() }
  report = stdout.out.utf8_lossy()
  expect code == 0 and report.count("lost sync") == 2
  expect report.contains("640 rpm  synced")
  expect report.count("a false pulse came after tooth") == 2
  expect report.count("tooth 20 was dropped") == 2
  expect report.ends_with("The longest charge was 6648 us, of 9000 allowed.\n")
}

test "an engine that turns without sync says so, once" {
  var stdout = FakeStdout.new()
  var engine = Engine(Setup { slots: 18, coils: 2, top_dead_center: 90 * degree })
  with Console = edit stdout {
    for _ in 0..5 {
      run_and_report(edit engine, 1s, Controls { starter: true, battery_millivolts: 8200 })
    }
  }

  expect stdout.out.utf8_lossy().count("! can't sync") == 1
}
