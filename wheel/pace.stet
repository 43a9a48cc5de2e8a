// Finds the speed at an earlier tooth, in case a recent one was a false pulse.

part of wheel

// The speed at an earlier tooth, and how many microseconds sooner the last tooth came than if the
// crank had kept to it.
pub data Pace { period: Period, rpm: Int, time_gained: i32 }

// Looks back to a tooth that one false pulse can't have touched. The last tooth may be the pulse.
// So may the one before, if the two came in the time of one. The tooth after such a pair can still
// pass for the gap, but sync lasts no longer than that.
//
// It's none if the crank seems to have gained too little speed to matter: two slots a revolution at
// most, when a spark is planned less than half a revolution ahead.
pub fn Wheel.trusted_pace(self) -> Pace? {
  slowest = max(@earlier[0].period, max(@earlier[1].period, @earlier[2].period))
  if (slowest - @period) * @slots <= 2 * slowest { return none }

  back = if @count == 0 and @earlier[2].foretells(1, @earlier[0].at) {
    3
  } else if @earlier[1].foretells(u8(@slots_to(-2) - @slots_to(-1)), @last_tooth) {
    2
  } else {
    1
  }

  Tooth { at, period } = @earlier[back - 1]
  time_gained = ticks.offset(@last_tooth, ticks.later(at, @slots_to(-back) * period))
  Pace { period, rpm: @rpm_at(period), time_gained: i32(time_gained) }
}

// Whether a later time is this many of the tooth's periods after it, to a sixteenth of one. A much
// looser fit would take in an engine that's just catching.
fn Tooth.foretells(self, slots: u8, later: Tick) -> Bool {
  16 * (ticks.elapsed(@at, later) - slots * @period).abs() <= @period
}
