// A running engine keeps firing through a few faults. Unless a test says otherwise, a slot passes
// every 1,000 us and tooth 0 comes at time 0, so sync is gained at 72,000.

import ../ignition { Allowance, Fault, LossReason, Setup, Tick, degree }
import ../rig { Rig, Spark }

const six = Setup { slots: 36, coils: 3, top_dead_center: 60 * degree, fault_allowance: 2 }

// The times of a sound wheel's teeth.
fn turns(count: Size = 10, period: Int = 1000) -> List<Int> {
  List
    .filled_by(36 * count, slot => slot)
    .filter(slot => slot % 36 != 35)
    .map(slot => slot * period)
}

fn without(teeth: [Int]) -> List<Int> { turns().filter(at => not teeth.has(at)) }

fn play(pulses: [Int], allowance: Allowance = 2, clock: Tick = 0) -> Rig {
  var rig = Rig(Setup { ..six, fault_allowance: allowance }, clock)
  for at in pulses.sorted() {
    rig.run_until(at)
    rig.tooth(at, 14_000, 50)
  }

  rig
}

fn false_pulse(at: Tick, after: Int) -> Fault { Fault { kind: :false_pulse, at, tooth: after } }
fn dropped(at: Tick, tooth: Int) -> Fault { Fault { kind: :dropped_tooth, at, tooth } }
fn losses(rig: Rig) -> List<(Tick, LossReason)> { rig.losses().map(loss => (loss.at, loss.reason)) }

test "a false pulse is reported and changes no spark, wherever the clock wraps" {
  (clock, at) = each((Tick(0), Tick(190_300)), (u32.wrap(-190_100), Tick(200)))
  rig = play(turns() + [190_300], clock: clock)
  expect rig.losses().is_empty() and rig.sparks() == play(turns()).sparks()
  expect rig.faults() == [false_pulse(at, after: 10)]
}

test "with no allowance, a false pulse loses sync" {
  rig = play(turns() + [190_300], allowance: 0)
  expect losses(rig) == [(190_300, :early_tooth)] and rig.faults().is_empty()
}

// With no allowance, the last two would pass for a tooth and for the gap.
test "one false pulse more than the allowance loses sync" {
  third = each(205_300, 205_700, 215_600)
  rig = play(turns() + [190_300, 195_300, third])
  expect rig.faults() == [false_pulse(190_300, after: 10), false_pulse(195_300, after: 15)]
  expect losses(rig) == [(Tick(third), :too_many_faults)]
}

test "the allowance is renewed as the gap is passed" {
  rig = play(turns() + [190_300, 195_300, each(220_300, 216_001)])
  expect rig.faults().size == 3 and rig.losses().is_empty()
}

test "the allowance is renewed on gaining sync" {
  rig = play(turns() + [190_300, 195_300, 205_300, 252_300, 253_300])
  expect rig.faults().map(fault => fault.at) == [190_300, 195_300, 252_300, 253_300]
  expect rig.losses().size == 1
}

test "gaining sync still takes a clean count" {
  pulses = turns() + [50_300]
  expect not play(pulses.filter(at => at < 108_000)).driver.is_synced()
  expect play(pulses).faults().is_empty()
  expect play(pulses).sparks() == play(pulses, allowance: 0).sparks()
}

test "a pulse where the missing tooth would be loses sync" {
  at = each(214_500, 215_000, 215_499)
  rig = play(turns() + [at])
  expect losses(rig) == [(Tick(at), :missed_gap)] and rig.faults().is_empty()
}

test "a pulse elsewhere in the gap is forgiven" {
  at = each(214_300, 214_499, 215_500, 215_709)
  rig = play(turns() + [at])
  expect rig.faults() == [false_pulse(Tick(at), after: 34)] and rig.losses().is_empty()
}

test "a false pulse doesn't put off a stall" {
  var rig = play(turns().filter(at => at <= 190_000) + [190_000 + each(300, 849, 1160, 1709)])
  rig.run_until(1_000_000)
  expect rig.faults().size == 1 and losses(rig) == [(690_100, :stalled)]
}

test "faults are forgiven from 400 rpm" {
  faster = play(turns(period: 4166) + [791_840])
  expect faster.faults() == [false_pulse(791_840, after: 10)] and faster.losses().is_empty()

  slower = play(turns(period: 4167) + [792_030])
  expect slower.faults().is_empty() and losses(slower) == [(792_030, :early_tooth)]
}

// The period changes at tooth 0 of the sixth turn, and the pulse follows tooth 10 of that turn or
// the next.
test "the last revolution and the last period both have to show 400 rpm" {
  (before, after, slots, is_forgiven) =
    each((4200, 4100, 10, false), (4100, 4200, 10, false), (4200, 4100, 46, true))

  changed = 180 * before
  pulses = turns(5, before) + turns(5, after).map(at => changed + at)
  rig = play(pulses + [changed + slots * after + 300])
  expect rig.faults().size == Int(is_forgiven) and rig.losses().size == Int(not is_forgiven)
}

test "of two pulses that could be a tooth, the nearer one is, and the other is one fault" {
  (pulse, report) = each(
    (190_850, false_pulse(191_000, after: 10)),
    (190_999, false_pulse(191_000, after: 10)),
    (191_000, false_pulse(191_000, after: 11)),
    (191_100, false_pulse(191_100, after: 11)),
    (213_900, false_pulse(214_000, after: 33)),
    (215_710, false_pulse(216_000, after: 34)),
  )

  rig = play(turns() + [pulse], allowance: 1)
  expect rig.faults() == [report] and rig.losses().is_empty()
  expect rig.sparks() == play(turns()).sparks()
}

test "of two pulses in the same microsecond, the first is the tooth" {
  rig = play(without([190_000]) + [189_950, 189_950])
  expect rig.faults() == [false_pulse(189_950, after: 10)] and rig.losses().is_empty()
}

test "a stall is timed from the pulse that was the tooth" {
  var rig = play(turns().filter(at => at <= 191_000) + [190_900])
  rig.run_until(1_000_000)
  expect losses(rig) == [(691_100, :stalled)]
}

test "a false pulse that passes for tooth 0 counts against the revolution that's ending" {
  spent = play(turns() + [190_300, 215_900], allowance: 1)
  expect spent.faults().size == 1 and losses(spent) == [(216_000, :too_many_faults)]

  renewed = play(turns() + [215_900, 220_300], allowance: 1)
  expect renewed.faults().size == 2 and renewed.losses().is_empty()
}

// The run ends at a tooth 34, so if that's the one that's lacking, its last drop never shows.
test "a tooth that chips is reported in every revolution, and costs no spark" {
  (tooth, first, reports) = each((20, 201_000, 15), (0, 181_000, 15), (34, 216_000, 14))
  rig = play(turns(20).filter(at => at < 180_000 or at % 36_000 != 1000 * tooth), allowance: 1)
  expect rig.losses().is_empty() and rig.sync_failures().is_empty()
  expect rig.sparks().size == play(turns(20)).sparks().size
  expect rig.faults()
    == List.filled_by(reports, turn => dropped(Tick(first + 36_000 * turn), tooth))
}

test "a chipped tooth keeps an engine from gaining sync, at any allowance" {
  rig = play(turns().filter(at => at % 36_000 != 20_000), allowance: 4)
  expect rig.sparks().is_empty() and rig.faults().is_empty() and rig.sync_failures().size == 1
}

test "two dropped teeth in a row lose sync, even across the gap" {
  (first, second, lost) = each(
    (200_000, 201_000, 202_000),
    (213_000, 214_000, 216_000),
    (214_000, 216_000, 217_000),
    (216_000, 217_000, 218_000),
  )

  rig = play(without([first, second]))
  expect losses(rig) == [(Tick(lost), :late_tooth)] and rig.faults().is_empty()
}

test "so do two with only one tooth between them" {
  (first, second, report, lost) = each(
    (200_000, 202_000, dropped(201_000, 20), 203_000),
    (213_000, 216_000, dropped(214_000, 33), 217_000),
    (214_000, 217_000, dropped(216_000, 34), 218_000),
  )

  rig = play(without([first, second]))
  expect rig.faults() == [report] and rig.losses().map(loss => Int(loss.at)) == [lost]
}

test "so do any two different teeth, unless they're two revolutions apart" {
  second = each(203_000, 235_000, 237_000, 271_000, 273_000)
  rig = play(without([200_000, second]), allowance: 4)
  if second < 272_000 {
    expect rig.faults() == [dropped(201_000, 20)]
    expect losses(rig) == [(Tick(second + 1000), :early_gap)]
  } else {
    expect rig.faults() == [dropped(201_000, 20), dropped(274_000, 21)] and rig.losses().is_empty()
  }
}

// The false pulse at 215,000 us loses sync, and it's back at 288,000.
test "no dropped tooth is forgiven for two revolutions after sync is gained" {
  for (tooth, lost) in [(73_000, 74_000), (141_000, 142_000), (142_000, 144_000)] {
    rig = play(without([tooth]))
    expect rig.faults().is_empty() and rig.losses().map(loss => Int(loss.at)) == [lost]
  }

  again = play(without([200_000, 308_000]) + [215_000])
  expect again.faults() == [dropped(201_000, 20)]
  expect losses(again) == [(215_000, :missed_gap), (309_000, :early_gap)]
}

test "a dropped tooth beside the gap counts against the revolution that's ending" {
  (tooth, next) = each((214_000, 216_000), (216_000, 217_000))
  spent = play(without([tooth]) + [190_300], allowance: 1)
  expect spent.faults().size == 1 and losses(spent) == [(Tick(next), :too_many_faults)]

  renewed = play(without([tooth]) + [220_300], allowance: 1)
  expect renewed.faults().size == 2 and renewed.losses().is_empty()
}

test "a pulse where the missing tooth would be loses sync after a dropped tooth too" {
  at = each(214_500, 215_000, 215_499)
  rig = play(without([214_000]) + [at])
  expect losses(rig) == [(Tick(at), :early_gap)] and rig.faults().is_empty()
}

// At 200,900 us, the false pulse passes for the tooth after the dropped one.
test "a false pulse beside a dropped tooth is forgiven with it" {
  (pulse, shown) = each(
    (199_300, 201_000),
    (200_300, 201_000),
    (200_600, 201_000),
    (200_900, 200_900),
    (201_300, 201_000),
  )

  rig = play(without([200_000]) + [pulse])
  expect rig.faults().size == 2 and rig.faults().has(dropped(Tick(shown), 20))
  expect rig.losses().is_empty() and rig.sparks() == play(turns()).sparks()
}

test "a wheel that slips on its hub loses sync within a revolution, and gains it again" {
  slipped = turns().filter(at => at >= 205_000).map(at => at - 5000)
  pulses = turns().filter(at => at < 200_000) + slipped
  rig = play(pulses, allowance: 4)
  expect rig.faults() == [dropped(211_000, 30)] and losses(rig) == [(215_000, :missed_gap)]
  expect not play(pulses.filter(at => at < 283_000), allowance: 4).driver.is_synced()
  expect play(pulses.filter(at => at <= 283_000), allowance: 4).driver.is_synced()
}

// Coil 2's spark is due at 208,200 us, and its charge at 205,200.
test "a spark or a charge still waits for a tooth that turns out to be dropped" {
  (tooth, charged_from, at) = each((205_000, 206_100, 208_301), (208_000, 205_301, 209_000))
  expect play(without([tooth])).sparks().has(Spark { coil: 2, charged_from, at })
}
