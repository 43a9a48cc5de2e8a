// What can go wrong with a spinning crank, and two ways to run it through one upset after another.
// A Trial is generated, so it leans to the ends of each range and shrinks if it fails. A rough run
// is drawn evenly, since the harm is in the middle of most ranges.

import random { Rng }

import ../../ignition { AdvanceTable, Allowance, Angle, CoilCount, Load, RevLimit, Setup, Tick }
import ../../rig { Rig }
import ./spinner { Spinner, draw_setup, draw_spinner, with_allowance }

pub type Percent = Int where 1 <= it < 100
pub type TeethDropped = Int where 1 <= it <= 2
pub type Micros = Int where 0 <= it < 700_000

// Up to four periods, in millionths of one.
pub type Millionths = Int where 0 <= it < 4_000_000

pub type Upset =
  | nothing
  | slower(Percent)
  | faster(Percent)
  | battery(u16)
  | load(Load)
  | dropped_teeth(TeethDropped)
  | false_tooth(Percent)
  | stumble(Millionths)
  | pause(Micros)
  | pause_for_a_wrap

pub fn Upset.happen_to(self, edit crank: Spinner) {
  match self {
    :nothing => {}
    :slower(percent) => crank.period = min(crank.period * (100 + percent) / 100, 600_000)
    :faster(percent) => crank.period = max(crank.period * 100 / (100 + percent), 20)
    :battery(millivolts) => crank.millivolts = millivolts
    :load(load) => crank.load = load
    :dropped_teeth(count) => crank.spin(count, is_sensed: false)
    :false_tooth(percent) => crank.spin_through([crank.period * percent / 100])
    :stumble(millionths) => crank.pause(crank.period * millionths / 1_000_000)
    :pause(micros) => crank.pause(micros)
    :pause_for_a_wrap => crank.pause(1 << 32)
  }
}

// It's never a false pulse, since each test has its own limit on those.
pub fn draw_upset(edit rng: Rng) -> Upset {
  match rng.below(6) {
    0 => :slower(1 + rng.below(99))
    1 => :faster(1 + rng.below(99))
    2 => :dropped_teeth(1 + rng.below(2))
    3 => match rng.below(3) {
      0 => :stumble(rng.below(1_000_000))
      1 => :stumble(rng.below(4_000_000))
      else => :pause(rng.below(700_000))
    }
    4 => :battery(u16(5000 + rng.below(12_000)))
    else => :load(rng.below(101))
  }
}

// The delays of a burst of false pulses, which are scattered, evenly spaced, or placed where the
// driver will take them all for teeth.
pub fn draw_burst(edit rng: Rng, period: Int, most: Int) -> List<Int> {
  count = if rng.below(2) == 0 { most } else { 1 + rng.below(most) }
  first = rng.below(period)
  step = rng.below(period)
  span = period * (1 + rng.below(count))
  match rng.below(4) {
    0 => List.filled_by(count, _ => rng.below(span))
    1 => List.filled_by(count, i => first + i * step)
    else => List.filled_by(count, i => i * period + period.ceil_div(2) + rng.below(period / 12))
  }
}

// A run of close pulses, such as a plug lead gives off.
pub fn draw_ringing(edit rng: Rng, period: Int) -> List<Int> {
  first = rng.below(period)
  step = rng.below(period / 8)
  List.filled_by(2 + rng.below(200), i => first + i * step)
}

// Gains sync, and then has faults that are often close enough together to meet.
pub fn rough_run(
  edit rng: Rng,
  forgives: Bool,
  fault: fn(edit Spinner, edit Rng),
  rev_limit: RevLimit? = none,
) -> Spinner {
  var setup = Setup { ..draw_setup(edit rng), rev_limit }
  if forgives { setup = with_allowance(edit rng, setup) }
  var crank = draw_spinner(edit rng, setup)
  crank.spin(2 * setup.slots + rng.below(2 * setup.slots))
  for _ in 0..=rng.below(6) {
    fault(edit crank, edit rng)
    crank.spin(rng.below([2, 2, setup.slots, 3 * setup.slots][rng.below(4)]))
  }

  crank.spin(rng.below(3 * setup.slots))
  crank.rig.run_until(crank.rig.now() + 1_000_000)
  expect not crank.rig.is_charging() and not crank.rig.losses().is_empty()
  crank
}

pub type WheelSize = small | common | fine

pub data Trial {
  wheel: WheelSize,
  coils: CoilCount,
  top_dead_center: Angle,
  advance: AdvanceTable,
  speed: Percent,
  allowance: Allowance,
  steps: List<(Upset, Percent)>,
}

// Runs each upset and then some good teeth, and ends by stopping the crank.
pub fn Trial.run(self, clock: Tick) -> Spinner {
  slots = [24, 36, 60][Int(@wheel)]
  setup = Setup {
    slots,
    coils: @coils,
    top_dead_center: @top_dead_center,
    advance: @advance,
    fault_allowance: if slots < 36 { 0 } else { @allowance },
  }

  var spinner = Spinner { rig: Rig(setup, clock), period: 600_000 / (@speed * slots) }

  // The first gap ends at slot `slots`, and the count is full a revolution later.
  spinner.spin(2 * slots - 1)
  expect spinner.rig.sparks().is_empty() and not spinner.rig.is_charging()
  spinner.spin(1)
  expect spinner.rig.driver.is_synced()

  for (upset, teeth) in @steps {
    upset.happen_to(edit spinner)
    spinner.spin(teeth)
  }

  spinner.rig.run_until(spinner.rig.now() + 1_000_000)
  spinner
}
