// Counts a stretch of pulses without sync, and says when it has gone on for too long.

import ../reports { SyncFailure }
import ../slots { Slots }
import ../ticks { Tick }
import ./intervals { Span }

pub type Stretch {
  pub readonly slots: Slots,

  // This stops one pulse after the one that's reported, so it can't overflow or be reported again.
  pulses: Size = 0,

  // The pulse that ended the latest gap, counting from 0, and how many teeth came between that gap
  // and the one before it.
  last_gap: Size? = none,
  teeth: Int? = none,

  // What the interval before each pulse looked like.
  pub readonly spans: ProofOnly<List<Span>> = proof_only([]),
}
  // Until it's reported, the stretch agrees with the intervals that came.
  claim @pulses == min(@spans.size, 4 * @slots + 1)
  claim if @spans.size <= 4 * @slots { @is_of(@spans) }

pub fn Stretch.new(slots: Slots) -> Stretch { Stretch { slots } }

pub fn Stretch.add(edit self, span: Span) {
  if @pulses <= @pulses_to_fail() {
    if span is :gap {
      @teeth = @last_gap.map(gap => @pulses - gap)
      @last_gap = @pulses
    }

    @pulses += 1
  }

  @spans = proof_only(@spans + [span])
}

// The report that's due, if the last pulse made the stretch too long. That pulse came at `at`.
pub fn Stretch.failure(self, at: Tick) -> SyncFailure? {
  if @pulses != @pulses_to_fail() { return none }
  SyncFailure { at, teeth: @teeth, expected: @slots - 1 }
}

// A sound wheel may need nearly this many, if it just misses one gap and a fault hides the second
// after that.
fn Stretch.pulses_to_fail(self) -> Int { 4 * @slots }

// The rest is for claims.

// Whether it has the place of the last gap in these spans, and of the one before that.
spec fn Stretch.is_of(self, spans: [Span]) -> Bool {
  last = @last_gap else return @teeth is none and every span in spans { span is not :gap }
  earlier = last - (@teeth else 0)
  0 <= earlier <= last < spans.size
    and @teeth != 0
    and every i in (if @teeth is none { 0 } else { earlier })..spans.size {
      (spans[i] is :gap) == (i == earlier or i == last)
    }
}

// Whether this many teeth came between the last two gaps of the stretch, or it has had
// fewer than two.
pub spec fn Stretch.has_counted(self, teeth: Int?) -> Bool {
  if teeth is some(apart) {
    any last in 0..@spans.size {
      0 < apart <= last and every i in last - apart..@spans.size {
        (@spans[i] is :gap) == (i == last - apart or i == last)
      }
    }
  } else {
    every last in 0..@spans.size {
      every i in 0..last { not (@spans[i] is :gap and @spans[last] is :gap) }
    }
  }
}
