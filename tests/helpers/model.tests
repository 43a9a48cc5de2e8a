// A plain version of README.md's rules on when a coil charges and fires. It works from where the
// crank really was, and shares only the tables with the driver.

import ../../ignition { Setup, degree }
import ../../rig { Spark }
import ../../tables
import ./spinner { Reading, Spinner }

const revolution = 360 * degree

// A crank that passed the slot `first` at the time `began`, and keeps to its period. Angles are
// from slot 0, and don't wrap.
data Course { slots: Int, first: Int, began: Int, period: Int }

fn Course.angle_of(self, slot: Int) -> Int { slot * revolution / @slots }
fn Course.rpm(self) -> Int { 60_000_000 / (@period * @slots) }

fn Course.time_of(self, angle: Int) -> Int {
  @began + ((angle - @angle_of(@first)) * @slots * @period).floor_div(revolution)
}

// The time of the first tooth that comes at this time or later.
fn Course.tooth_from(self, time: Int) -> Int {
  slot = @first + (time - @began).ceil_div(@period)
  @time_of(@angle_of(if (slot + 1) % @slots == 0 { slot + 1 } else { slot }))
}

// How late the board may do anything, with a microsecond or two for rounding.
fn slack(spinner: Spinner) -> Int {
  spinner.tooth_latency + spinner.rig.driver.setup.timer_latency + 2
}

// Whether the last full revolution before this slot was faster than the rev limit.
pub fn is_over_limit(spinner: Spinner, slot: Int) -> Bool {
  setup = spinner.rig.driver.setup
  limit = setup.rev_limit else return false
  gap = slot - slot % setup.slots
  60e6 / F64(spinner.passed[gap] - spinner.passed[gap - setup.slots]) > F64(limit)
}

// Judges each top dead center since sync last came, or since the limiter last went off. The crank
// has to have been steady for all that time. A charge has to start on time or as soon as it could,
// and a spark can only be late or missing for want of half its dwell.
pub fn expect_every_spark(spinner: Spinner) {
  expect spinner.rig.driver.is_synced()
  setup = spinner.rig.driver.setup
  var first = spinner.synced
  for gap in spinner.synced..spinner.passed.size by setup.slots {
    if is_over_limit(spinner, gap) { first = gap + setup.slots }
  }

  course = Course {
    slots: setup.slots,
    first,
    began: spinner.passed[first],
    period: spinner.period,
  }

  advance = tables.advance_at(setup.advance, course.rpm(), spinner.load)
  dwell = tables.dwell_at(setup.dwell, spinner.millivolts)
  half_dwell = dwell.ceil_div(2)
  spacing = revolution / setup.coils
  late = slack(spinner)

  // Turns go on while the limiter is on, so one may be left from just before the gap.
  from = course.angle_of(first) - if first == spinner.synced { 0 } else { 20 * degree - 1 }

  // `free` is the latest that the turn before this one can have ended.
  var turn = (from - setup.top_dead_center).ceil_div(spacing)
  var free = course.began
  loop {
    top = setup.top_dead_center + turn * spacing
    deadline = course.time_of(top + 20 * degree)
    if deadline + late >= spinner.rig.now() { return }

    due = course.time_of(top - advance)
    earliest = max(due - dwell, course.tooth_from(course.time_of(top - 150 * degree - 1) + 1))
    latest = max(earliest, free) + late
    found = spinner.rig.sparks().first_where(spark => {
      spark.coil == turn.floor_mod(setup.coils)
        and course.time_of(top - 180 * degree) <= spark.charged_from <= deadline
    })

    if found is some(spark) {
      expect earliest - 2 <= spark.charged_from <= latest
      expect spark.charged_from + half_dwell <= deadline
      fires = max(due, spark.charged_from + half_dwell)
      expect fires - 2 <= spark.at <= fires + late
      free = spark.at
    } else {
      expect latest + half_dwell > deadline

      // A tooth finds that it's too late for this coil, and lets the next one have its turn.
      began = course.time_of(top - 150 * degree - 1) + 1
      free = course.tooth_from(max(max(free + 1, began), deadline - half_dwell + 1))
    }

    turn += 1
  }
}

// Judges each spark by the last tooth that had sync before it, whatever the crank did afterward. It
// passes over those that were planned on a spoiled signal, and returns how many it judged.
pub fn expect_sparks_timed(spinner: Spinner) -> Int {
  var judged = 0
  for number, spark in spinner.rig.sparks() {
    reading = spinner.readings[spinner.readings.partition_point(each => each.sparks <= number) - 1]
    if reading.is_sound {
      expect_timed(spinner, reading, spark)
      judged += 1
    }
  }

  judged
}

fn expect_timed(spinner: Spinner, reading: Reading, spark: Spark) {
  setup = spinner.rig.driver.setup
  course = course_at(spinner, reading.slot)
  angle = course.angle_of(reading.slot)

  // The top dead center that it's for is the coil's first since its last bottom dead center.
  first_top = setup.top_dead_center + spark.coil * revolution / setup.coils
  top = angle + (first_top - angle + 180 * degree).floor_mod(revolution) - 180 * degree
  expect top - angle <= 150 * degree
  if top - angle <= -20 * degree {
    expect spark.at == course.began + spinner.tooth_latency
    return
  }

  target = top - tables.advance_at(setup.advance, course.rpm(), reading.load)
  is_tooth_due = course.angle_of(next_tooth(setup, reading.slot)) <= target
  patience = if is_tooth_due { course.period } else { 0 }

  // A spark may be held to within two slots of what any of the three teeth before foretold.
  var held = course.began, slot = reading.slot
  for _ in 0..3 {
    slot = previous_tooth(setup, slot)
    earlier = course_at(spinner, slot)
    due = earlier.time_of(top - tables.advance_at(setup.advance, earlier.rpm(), reading.load))
    held = max(held, due - 2 * earlier.period)
  }

  half_charged = spark.charged_from + tables.dwell_at(setup.dwell, reading.millivolts).ceil_div(2)
  forced = spark.charged_from + setup.charge_limit - setup.timer_latency
  earliest = max(course.time_of(target) + patience, half_charged)
  expect spark.at >= min(earliest, forced) - 2
  expect spark.at <= max(earliest, held + patience) + slack(spinner)
}

// The course that a tooth foretells, from the interval that led up to it.
fn course_at(spinner: Spinner, slot: Int) -> Course {
  setup = spinner.rig.driver.setup
  before = previous_tooth(setup, slot)
  period = (spinner.passed[slot] - spinner.passed[before]) / (slot - before)
  Course { slots: setup.slots, first: slot, began: spinner.passed[slot], period }
}

fn previous_tooth(setup: Setup, slot: Int) -> Int {
  if slot % setup.slots == 0 { slot - 2 } else { slot - 1 }
}

fn next_tooth(setup: Setup, slot: Int) -> Int {
  if (slot + 2) % setup.slots == 0 { slot + 2 } else { slot + 1 }
}
