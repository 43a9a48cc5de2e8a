// A running engine keeps firing through a few faults. Unless a test says otherwise, a slot passes
// every 1,000 us and tooth 0 comes at time 0, so sync is gained at 72,000.

import ../ignition { Fault, LossReason, Setup, SyncFailure, Tick, degree }
import ../rig { Spark }
import ./helpers/engines { taxi }
import ./helpers/pulses { Chip, Player, Run, at_rpm, steady }

const six = Player {
  setup: Setup { slots: 36, coils: 3, top_dead_center: 60 * degree, fault_allowance: 2 },
  load: 50,
}

const four = Player { setup: taxi(2) }.allowing(1)

fn without(teeth: [Int]) -> List<Int> { steady().filter(at => not teeth.has(at)) }

fn false_pulse(at: Tick, after: Int) -> Fault { Fault { kind: :false_pulse, at, tooth: after } }
fn dropped(at: Tick, tooth: Int) -> Fault { Fault { kind: :dropped_tooth, at, tooth } }
fn losses(run: Run) -> List<(Tick, LossReason)> { run.losses().map(loss => (loss.at, loss.reason)) }

test "a false pulse is reported and changes no spark, wherever the clock wraps" {
  (clock, at) = each((Tick(0), Tick(190_300)), (u32.wrap(-190_100), Tick(200)))
  run = Player { ..six, clock }.play(steady() + [190_300])
  expect run.losses().is_empty() and run.sparks() == six.play(steady()).sparks()
  expect run.faults() == [false_pulse(at, after: 10)]
}

test "with no allowance, a false pulse loses sync" {
  run = six.allowing(0).play(steady() + [190_300])
  expect losses(run) == [(190_300, :early_tooth)] and run.faults().is_empty()
}

// With no allowance, the last two would pass for a tooth and for the gap.
test "one false pulse more than the allowance loses sync" {
  third = each(205_300, 205_700, 215_600)
  run = six.play(steady() + [190_300, 195_300, third])
  expect run.faults() == [false_pulse(190_300, after: 10), false_pulse(195_300, after: 15)]
  expect losses(run) == [(Tick(third), :too_many_faults)]
}

test "a loss for too many faults says so, and sync is back after the next full count" {
  run = four.play(steady() + [190_300, 195_300])
  expect run.losses().map(loss => "{loss}")
    == ["lost sync at 195300 us, after tooth 15: there were too many faults in one revolution"]
  expect run.sync_changes == [72_000, 195_300, 252_000] and run.sparks().size == 13
}

test "the allowance is renewed as the gap is passed" {
  run = six.play(steady() + [190_300, 195_300, each(220_300, 216_001)])
  expect run.faults().size == 3 and run.losses().is_empty()
}

test "the allowance is renewed on gaining sync" {
  run = six.play(steady() + [190_300, 195_300, 205_300, 252_300, 253_300])
  expect run.faults().map(fault => fault.at) == [190_300, 195_300, 252_300, 253_300]
  expect run.losses().size == 1
}

test "gaining sync takes a clean count, even with an allowance" {
  pulses = steady() + [50_300]
  expect not six.play(pulses.filter(at => at < 108_000)).is_synced()
  expect six.play(pulses).faults().is_empty()
  expect six.play(pulses).sparks() == six.allowing(0).play(pulses).sparks()
}

test "a pulse where the missing tooth would be loses sync" {
  at = each(214_500, 215_000, 215_499)
  run = six.play(steady() + [at])
  expect losses(run) == [(Tick(at), :missed_gap)] and run.faults().is_empty()
}

test "a pulse elsewhere in the gap is forgiven" {
  at = each(214_300, 214_499, 215_500, 215_709)
  run = six.play(steady() + [at])
  expect run.faults() == [false_pulse(Tick(at), after: 34)] and run.losses().is_empty()
}

test "a false pulse doesn't put off a stall" {
  var run = six.play(steady().filter(at => at <= 190_000) + [190_000 + each(300, 849, 1160, 1709)])
  run.rig.run_until(1_000_000)
  expect run.faults().size == 1 and losses(run) == [(690_100, :stalled)]
}

test "faults are forgiven from 400 rpm" {
  faster = six.play(steady(period: 4166) + [791_840])
  expect faster.faults() == [false_pulse(791_840, after: 10)] and faster.losses().is_empty()

  slower = six.play(steady(period: 4167) + [792_030])
  expect slower.faults().is_empty() and losses(slower) == [(792_030, :early_tooth)]
}

// The period changes at tooth 0 of the sixth turn, and the pulse follows tooth 10 of that turn or
// the next.
test "the last revolution and the last period both have to show 400 rpm" {
  (before, after, slots, is_forgiven) =
    each((4200, 4100, 10, false), (4100, 4200, 10, false), (4200, 4100, 46, true))

  changed = 180 * before
  pulses = steady(before, turns: 5) + steady(after, turns: 5).map(at => changed + at)
  run = six.play(pulses + [changed + slots * after + 300])
  expect run.faults().size == Int(is_forgiven) and run.losses().size == Int(not is_forgiven)
}

test "of two pulses that could be a tooth, the nearer one is, and the other is one fault" {
  (pulse, report) = each(
    (190_850, false_pulse(191_000, after: 10)),
    (190_999, false_pulse(191_000, after: 10)),
    (191_000, false_pulse(191_000, after: 11)),
    (191_100, false_pulse(191_100, after: 11)),
    (213_900, false_pulse(214_000, after: 33)),
    (215_710, false_pulse(216_000, after: 34)),
  )

  run = six.allowing(1).play(steady() + [pulse])
  expect run.faults() == [report] and run.losses().is_empty()
  expect run.sparks() == six.play(steady()).sparks()
}

test "of two pulses in the same microsecond, the first is the tooth" {
  run = six.play(without([190_000]) + [189_950, 189_950])
  expect run.faults() == [false_pulse(189_950, after: 10)] and run.losses().is_empty()
}

// The tooth that's due at this time comes 50 us early, and a slot then passes every `period`.
fn surging(due: Int, period: Int) -> List<Int> {
  steady().map(at => if at < due { at } else { due - 50 + (at - due) / 1000 * period })
}

// The false pulse passes for tooth 11 by the 0.78 edge, and the real one is at 0.83 or 0.85.
test "the second of two pulses never takes the first's place by the 0.78 edge" {
  (period, report) =
    each((790, false_pulse(190_740, after: 11)), (810, false_pulse(190_760, after: 10)))

  run = four.play(surging(190_000, period) + [190_700])
  expect run.faults() == [report] and run.losses().is_empty()
}

test "the end of the gap can't come any sooner for a crank that's surging" {
  kept = four.play(surging(214_000, period: 813))
  expect not kept.has_logged() and kept.sparks().size == 16

  lost = four.play(surging(214_000, period: 812))
  expect lost.faults() == [false_pulse(215_574, after: 34)]
  expect losses(lost) == [(216_386, :too_many_faults)]
}

test "a stall is timed from the pulse that was the tooth" {
  var run = six.play(steady().filter(at => at <= 191_000) + [190_900])
  run.rig.run_until(1_000_000)
  expect losses(run) == [(691_100, :stalled)]
}

test "a false pulse that passes for tooth 0 counts against the revolution that's ending" {
  spent = six.allowing(1).play(steady() + [190_300, 215_900])
  expect spent.faults().size == 1 and losses(spent) == [(216_000, :too_many_faults)]

  renewed = six.allowing(1).play(steady() + [215_900, 220_300])
  expect renewed.faults().size == 2 and renewed.losses().is_empty()
}

// The run ends at a tooth 34, so if that's the one that's lacking, its last drop never shows.
test "a tooth that chips is reported in every revolution, and costs no spark" {
  (tooth, first, reports) = each((20, 201_000, 15), (0, 181_000, 15), (34, 216_000, 14))
  run = six.allowing(1).play(steady(turns: 20, chip: Chip { tooth, from_turn: 6 }))
  expect run.losses().is_empty() and run.sync_failures().is_empty()
  expect run.sparks().size == six.play(steady(turns: 20)).sparks().size
  expect run.faults()
    == List.filled_by(reports, turn => dropped(Tick(first + 36_000 * turn), tooth))
}

test "a chipped tooth keeps an engine from gaining sync, at any allowance" {
  run = six.allowing(4).play(steady(chip: Chip { tooth: 20 }))
  expect run.sparks().is_empty() and run.faults().is_empty() and run.sync_failures().size == 1
}

test "two dropped teeth in a row lose sync, even across the gap" {
  (first, second, lost) = each(
    (200_000, 201_000, 202_000),
    (213_000, 214_000, 216_000),
    (214_000, 216_000, 217_000),
    (216_000, 217_000, 218_000),
  )

  run = six.play(without([first, second]))
  expect losses(run) == [(Tick(lost), :late_tooth)] and run.faults().is_empty()
}

test "two dropped teeth with only one tooth between them lose sync" {
  (first, second, report, lost) = each(
    (200_000, 202_000, dropped(201_000, 20), 203_000),
    (213_000, 216_000, dropped(214_000, 33), 217_000),
    (214_000, 217_000, dropped(216_000, 34), 218_000),
  )

  run = six.play(without([first, second]))
  expect run.faults() == [report] and run.losses().map(loss => Int(loss.at)) == [lost]
}

test "any two different dropped teeth lose sync, unless they're two revolutions apart" {
  second = each(203_000, 235_000, 237_000, 271_000, 273_000)
  run = six.allowing(4).play(without([200_000, second]))
  if second < 272_000 {
    expect run.faults() == [dropped(201_000, 20)]
    expect losses(run) == [(Tick(second + 1000), :early_gap)]
  } else {
    expect run.faults() == [dropped(201_000, 20), dropped(274_000, 21)] and run.losses().is_empty()
  }
}

// The false pulse at 215,000 us loses sync, and it's back at 288,000.
test "no dropped tooth is forgiven for two revolutions after sync is gained" {
  for (tooth, lost) in [(73_000, 74_000), (141_000, 142_000), (142_000, 144_000)] {
    run = six.play(without([tooth]))
    expect run.faults().is_empty() and run.losses().map(loss => Int(loss.at)) == [lost]
  }

  again = six.play(without([200_000, 308_000]) + [215_000])
  expect again.faults() == [dropped(201_000, 20)]
  expect losses(again) == [(215_000, :missed_gap), (309_000, :early_gap)]
}

test "a dropped tooth beside the gap counts against the revolution that's ending" {
  (tooth, next) = each((214_000, 216_000), (216_000, 217_000))
  spent = six.allowing(1).play(without([tooth]) + [190_300])
  expect spent.faults().size == 1 and losses(spent) == [(Tick(next), :too_many_faults)]

  renewed = six.allowing(1).play(without([tooth]) + [220_300])
  expect renewed.faults().size == 2 and renewed.losses().is_empty()
}

test "a pulse where the missing tooth would be loses sync after a dropped tooth too" {
  at = each(214_500, 215_000, 215_499)
  run = six.play(without([214_000]) + [at])
  expect losses(run) == [(Tick(at), :early_gap)] and run.faults().is_empty()
}

// At 200,900 us, the false pulse passes for the tooth after the dropped one.
test "a false pulse beside a dropped tooth is forgiven with it" {
  (pulse, shown) = each(
    (199_300, 201_000),
    (200_300, 201_000),
    (200_600, 201_000),
    (200_900, 200_900),
    (201_300, 201_000),
  )

  run = six.play(without([200_000]) + [pulse])
  expect run.faults().size == 2 and run.faults().has(dropped(Tick(shown), 20))
  expect run.losses().is_empty() and run.sparks() == six.play(steady()).sparks()
}

// The pulse passes for tooth 21. Up to 236,750 us, that's three quarters of a period or less after
// tooth 20 was due, so no dropped tooth is forgiven for a revolution.
test "a forgiven pulse just before the tooth after a chip can lose sync a turn later" {
  teeth = steady(turns: 20, chip: Chip { tooth: 20, from_turn: 5 })
  lost = four.allowing(4).play(teeth + [236_730])
  expect losses(lost) == [(273_000, :early_gap)] and lost.sparks().size == 11
  expect lost.sync_failures() == [SyncFailure { at: 425_000, teeth: 20, expected: 35 }]

  kept = four.allowing(4).play(teeth + [236_760])
  expect kept.losses().is_empty() and kept.sparks().size == 36
}

test "at 5,200 rpm on a weak battery, a chipped tooth makes the sparks late, and then costs them" {
  (millivolts, sparks) = each((u16(9000), 196), (u16(6000), 5))
  teeth = at_rpm(5200, turns: 100, chip: Chip { tooth: 20, from_turn: 5 })
  run = Player { ..four, millivolts }.play(teeth)
  expect run.sparks().size == sparks and run.losses().is_empty() and run.sync_failures().is_empty()
  expect run.faults().size == 96 and run.faults().all(fault => fault.kind is :dropped_tooth)
  if millivolts == 9000 {
    for number, spark in run.sparks() {
      turns = F64(spark.at) * 5200.0 / 60e6 - 0.25 - F64(spark.coil) / 2.0
      wanted = if 1 <= number <= 5 { 34.0 } else { 7.0 }
      expect (360.0 * (turns.round() - turns) - wanted).abs() <= 1.0
    }
  }
}

test "a wheel that slips on its hub loses sync within a revolution, and gains it again" {
  slipped = steady().filter(at => at >= 205_000).map(at => at - 5000)
  pulses = steady().filter(at => at < 200_000) + slipped
  run = six.allowing(4).play(pulses)
  expect run.faults() == [dropped(211_000, 30)] and losses(run) == [(215_000, :missed_gap)]
  expect not six.allowing(4).play(pulses.filter(at => at < 283_000)).is_synced()
  expect six.allowing(4).play(pulses.filter(at => at <= 283_000)).is_synced()
}

// Coil 2's spark is due at 208,200 us, and its charge at 205,200.
test "a spark or a charge still waits for a tooth that turns out to be dropped" {
  (tooth, charged_from, at) = each((205_000, 206_100, 208_301), (208_000, 205_301, 209_000))
  expect six.play(without([tooth])).sparks().has(Spark { coil: 2, charged_from, at })
}
