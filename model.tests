// A plain version of the notes' rules on when a coil charges and fires. It works from where the
// crank really was, and shares only the tables with the driver.

import ./ignition { Setup, degree }
import ./spinner { Spinner, tooth_latency }
import ./tables

const revolution = 360 * degree

// A crank that passed the slot `first` at the time `began`, and keeps to its period. Angles are
// from slot 0, and don't wrap.
data Course { slots: Int, first: Int, began: Int, period: Int }

fn Course.angle_of(self, slot: Int) -> Int { slot * revolution / @slots }
fn Course.rpm(self) -> Int { 60_000_000 / (@period * @slots) }

fn Course.time_of(self, angle: Int) -> Int {
  @began + ((angle - @angle_of(@first)) * @slots * @period).floor_div(revolution)
}

// The time of the first tooth that comes at this time or later.
fn Course.tooth_from(self, time: Int) -> Int {
  slot = @first + (time - @began).ceil_div(@period)
  @time_of(@angle_of(if (slot + 1) % @slots == 0 { slot + 1 } else { slot }))
}

// How late the board may do anything, with a microsecond or two for rounding.
fn slack(setup: Setup) -> Int { tooth_latency + setup.timer_latency + 2 }

// Judges each top dead center from when sync last came to the end of the run. The
// crank has to have been steady for all that time. A charge has to start on time or as soon as it
// could, and a spark can only be late or missing for want of half its dwell.
pub fn expect_every_spark(spinner: Spinner) {
  expect spinner.rig.driver.is_synced()
  synced = spinner.synced
  setup = spinner.rig.driver.setup
  course = Course {
    slots: setup.slots,
    first: synced,
    began: spinner.passed[synced],
    period: spinner.period,
  }

  advance = tables.advance_at(setup.advance, course.rpm(), spinner.load)
  dwell = tables.dwell_at(setup.dwell, spinner.millivolts)
  half_dwell = dwell.ceil_div(2)
  spacing = revolution / setup.coils
  late = slack(setup)

  // `free` is the latest that the turn before this one can have ended.
  var turn = (course.angle_of(synced) - setup.top_dead_center).ceil_div(spacing)
  var free = course.began
  loop {
    top = setup.top_dead_center + turn * spacing
    deadline = course.time_of(top + 20 * degree)
    if deadline + late >= spinner.last_slot() { return }

    due = course.time_of(top - advance)
    earliest = max(due - dwell, course.tooth_from(course.time_of(top - 150 * degree - 1) + 1))
    latest = max(earliest, free) + late
    found = spinner.rig.sparks().first_where(spark => {
      spark.coil == turn.floor_mod(setup.coils)
        and course.time_of(top - 180 * degree) <= spark.charged_from <= deadline
    })

    if found is some(spark) {
      expect earliest - 2 <= spark.charged_from <= latest
      expect spark.charged_from + half_dwell <= deadline
      fires = max(due, spark.charged_from + half_dwell)
      expect fires - 2 <= spark.at <= fires + late
      free = spark.at
    } else {
      expect latest + half_dwell > deadline

      // A tooth finds that it's too late for this coil, and lets the next one have its turn.
      began = course.time_of(top - 150 * degree - 1) + 1
      free = course.tooth_from(max(max(free + 1, began), deadline - half_dwell + 1))
    }

    turn += 1
  }
}
