expect "{SyncLoss { at: 70, reason: :stalled, count: 3 }}"
  == "lost sync at 70 us, after tooth 3: the teeth stopped"

test "a failure to sync says what was counted, and what the setup calls for" {
  (teeth, found) = each(
    (some(59), "59 teeth came between the last two gaps"),
    (some(1), "1 tooth came between the last two gaps"),
    (none, "pulses came with fewer than two gaps"),
  )

  expect "{SyncFailure { at: 70, teeth, expected: 35 }}"
    == "can't sync at 70 us: {found}, and the setup calls for 35 teeth"
}

expect "{Fault { kind: :false_pulse, at: 70, tooth: 3 }}"
  == "forgave a fault at 70 us: a false pulse came after tooth 3"

expect "{Fault { kind: :dropped_tooth, at: 70, tooth: 3 }}"
  == "forgave a fault at 70 us: tooth 3 was dropped"
