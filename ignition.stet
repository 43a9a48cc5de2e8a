// An ignition driver for a crank wheel with one missing tooth.
//
// Provide a Board, and call `on_tooth` and `on_timer` from its interrupts. One call mustn't
// interrupt another.

pub module

// The stricter `must not panic` would be forced on every caller's Board too.
must only panic explicitly

import ./angles
import ./forecast { Forecast, Waited }
import ./reports
import ./rotor { Rotor }
import ./slots
import ./tables
import ./ticks
import ./wheel { Outcome, Wheel }
import ./wheel/intervals { stall_time }

// A reading of the board's clock, which counts microseconds and wraps.
pub type Tick = ticks.Tick

// slots.stet says which wheels `Driver.new` refuses, and why.
pub type Slots = slots.Slots
pub type WheelTooCoarse = slots.WheelTooCoarse

pub type Allowance = slots.Allowance
pub type SyncLoss = reports.SyncLoss
pub type SyncFailure = reports.SyncFailure
pub type Fault = reports.Fault
pub type FaultKind = reports.FaultKind
pub type LossReason = reports.LossReason
pub type Load = tables.Load
pub type AdvanceDegrees = tables.AdvanceDegrees
pub type AdvanceTable = tables.AdvanceTable
pub type Dwell = tables.Dwell
pub type DwellTable = tables.DwellTable
pub type Angle = angles.Angle
pub type Coil = rotor.Coil
pub type CoilCount = rotor.CoilCount

// A speed in rpm.
pub type RevLimit = Int where 1000 <= it <= 10_000

// Angles are in hundredths of a degree.
pub const degree = angles.degree

// The charge timer starts a charge, and the spark timer ends it. During a charge, the charge timer
// watches its limit, and between charges the spark timer watches for a stall.
pub type Timer = charge | spark

pub port Board {
  // Asks for one call of `on_timer`, in place of any that this timer was set for. If `at` has just
  // passed, the timer has to expire at once, and not wait for the clock to wrap.
  set_timer(timer: Timer, at: Tick)
  stop_timer(timer: Timer)
  start_charge(coil: Coil)

  // Cuts a coil's current, which makes the spark.
  fire(coil: Coil)
  log_sync_loss(loss: SyncLoss)

  // Four times `slots` pulses have come with no sync and no stall. The search goes on.
  log_sync_failure(failure: SyncFailure)

  // A fault was forgiven, so sync was kept. It's never called without a fault allowance.
  log_fault(fault: Fault)
}

pub data Setup {
  slots: Slots,
  coils: CoilCount,

  // How far the crank turns from the first tooth after the gap to coil 0's top dead center.
  top_dead_center: Angle,
  advance: AdvanceTable = tables.stock_advance,
  dwell: DwellTable = tables.stock_dwell,

  // The most microseconds that a coil may charge for.
  charge_limit: Dwell = 9000,

  // The most microseconds that the board takes from a timer's expiry to switching a coil, or from a
  // tooth's capture to handling it. Every charge is planned to end this much short of the limit.
  timer_latency: u16 = 100,

  // How many false pulses and dropped teeth may be forgiven in a revolution, at 400 rpm or more.
  fault_allowance: Allowance = 0,

  // A revolution that's faster than this cuts the sparks, until one that isn't.
  rev_limit: RevLimit? = none,
}

// The dwell table asks for a charge that the limit, less the timer's latency, doesn't allow.
pub data DwellOverLimit { dwell: Dwell, longest: Int }

pub DwellOverLimit is Shown {
  fn text(self) -> Text {
    "a dwell of {@dwell} us is over the {@longest} us that charge_limit and timer_latency allow"
  }
}

data Charge { coil: Coil, began: Tick, length: Dwell }

fn Charge.end(self) -> Tick { ticks.later(@began, @length) }

pub type Driver {
  pub readonly setup: Setup,
  longest_charge: Dwell,
  wheel: Wheel,

  // These two only mean something while the wheel has sync.
  rotor: Rotor,
  forecast: Forecast,
  charge: Charge? = none,
}
  claim @wheel.slots == @setup.slots and @wheel.allowance == @setup.fault_allowance
  claim @setup.slots >= 18 and (@setup.fault_allowance == 0 or @setup.slots >= 36)
  claim @wheel.is_timed_from_tooth_zero()
  claim @rotor.coils == @setup.coils and @rotor.top_dead_center == @setup.top_dead_center
  claim if @wheel.is_synced() { @rotor.is_at(@wheel.angle()) }
  claim if @charge is some(charge) and @wheel.is_synced() {
    @rotor.is_ready() and charge.coil == @rotor.coil
  }

  // A coil may charge only in the first third of a count.
  claim if @charge is not none and @wheel.phase is :counting { 3 * @wheel.count < @setup.slots }

  // So none fires in the second half, where the revolution of a top dead center that follows the
  // count may already have begun.
  claim if @charge is not none and @wheel.phase is :counting {
    @wheel.angle() + @wheel.next_sweep() < angles.revolution / 2
  }

  claim @longest_charge + @setup.timer_latency == @setup.charge_limit
  claim if @charge is some(charge) { charge.length <= @longest_charge }

  // The forecast is always the last tooth's, and a charge always has the length that it calls for.
  claim if @wheel.is_synced() { @forecast.is_for(@wheel, @setup.timer_latency) }
  claim if @charge is some(charge) and @wheel.is_synced() {
    began = ticks.offset(@wheel.last_tooth, charge.began)
    @forecast.may_fire(@rotor.lead, began, charge.length, @longest_charge)
      and (charge.length == 1 or not @forecast.should_fire(@rotor.lead, began, charge.length - 1))
  }

  // The limit never keeps a charge from half its dwell.
  claim every dwell in @setup.dwell { dwell <= @longest_charge }
  claim @forecast.dwell <= @longest_charge
  claim if @charge is some(charge) { 2 * charge.length >= @forecast.dwell }

  // These cover both handlers, and any that's added later.
  claim every pub method except [is_synced, rpm, is_limiting] {
    before Board.start_charge(_) { (old self).is_synced() }
  }

  // With `on_tooth`'s claim on the gaps, this keeps an engine that's over its limit from any new
  // charge.
  claim every pub method except [is_synced, rpm, is_limiting] {
    before Board.start_charge(_) { not (old self).is_over_limit() }
  }

  // One coil charges at a time.
  claim every pub method except [is_synced, rpm, is_limiting] {
    before Board.start_charge(_) { old @charge is none or Board.fire called }
  }

  claim every pub method except [is_synced, rpm, is_limiting] {
    if @charge is some(charge) {
      last Board.set_timer(timer, time) returned _
        and timer is :spark
        and ticks.elapsed(charge.began, time) == charge.length
        and Board.stop_timer(timer: :spark) never called
    }
  }

  // Setting a timer again can put off its interrupt. So one is set for the limit as a charge
  // starts, and is left alone for as long as that charge lasts.
  claim every pub method except [is_synced, rpm, is_limiting] {
    if @charge is some(charge) {
      Board.stop_timer(timer: :charge) never called
        and Board.set_timer(timer: :charge).calls.size == Int(Board.start_charge called)
        and every Board.set_timer(timer, time) returned _ {
          timer is :spark or ticks.elapsed(charge.began, time) == @longest_charge
        }
    }
  }

  // A timer is always set while a tooth is remembered, so the clock can't wrap past it unnoticed.
  claim every pub method except [is_synced, rpm, is_limiting] {
    if @charge is none and @wheel.phase is not :stopped {
      last Board.set_timer(timer, time) returned _
        and timer is :spark
        and time == ticks.later(@wheel.last_tooth, stall_time)
        and Board.stop_timer(timer: :spark) never called
    }
  }

  claim every pub method except [is_synced, rpm, is_limiting] {
    Board.log_sync_loss.calls.size == Int((old self).is_synced() and not @is_synced())
  }

  // Only a coil that's charging is fired.
  claim every pub method except [is_synced, rpm, is_limiting] {
    every Board.fire(coil) returned _ { (old @charge)?.coil == coil }
  }

  // A spark uses up its coil's turn. `on_tooth` claims when a coil gets another.
  claim every pub method except [is_synced, rpm, is_limiting] {
    Board.fire.calls.size <= 1
      and every Board.fire(coil) returned _ { (old self).may_fire(coil) and not @may_fire(coil) }
  }

// Without sync, only a coil that's already charging has a turn.
spec fn Driver.may_fire(self, coil: Int) -> Bool {
  if @wheel.is_synced() { @rotor.has_turn(coil) } else { @charge?.coil == coil }
}

spec fn Driver.is_over_limit(self) -> Bool {
  @is_synced() and @setup.rev_limit is some(limit) and @wheel.has_outrun(limit)
}

// Whether the next coil should be charging by this long after the last tooth, and isn't.
spec fn Driver.should_charge(self, delay: Int) -> Bool {
  @wheel.is_synced()
    and not @is_over_limit()
    and @charge is none
    and @rotor.lead <= (if @wheel.is_in_doubt() { 90 } else { 150 }) * degree
    and @forecast.should_charge(@rotor.lead, delay, @longest_charge)
}

// Whether the charge timer has been set for no later than the next coil should start charging.
spec fn Driver.has_charge_timer(self, waited: Int) -> Bool {
  every delay: Int {
    if delay >= waited and @should_charge(delay) {
      Board.stop_timer(timer: :charge) never called
        and Board.set_timer(timer: :charge).calls.size == 1
        and any Board.set_timer(timer, time) returned _ {
          timer is :charge and waited <= ticks.elapsed(@wheel.last_tooth, time) <= delay
        }
    }
  }
}

// The board should start with its coils off and its timers stopped.
pub fn Driver.new(setup: Setup) -> Driver fails DwellOverLimit | WheelTooCoarse uses nothing {
  spec is_dwell_too_long =
    setup.dwell.any(dwell => dwell + setup.timer_latency > setup.charge_limit)

  claim fails
    == (is_dwell_too_long or setup.slots < 18 or (setup.fault_allowance > 0 and setup.slots < 36))
  claim if succeeds { result.wheel.phase is :stopped and result.charge is none }

  longest = setup.charge_limit - setup.timer_latency
  for dwell in setup.dwell {
    if dwell > longest { fail DwellOverLimit { dwell, longest } }
  }

  slots.check_wheel(setup.slots, setup.fault_allowance)

  crank = Wheel(setup.slots, setup.fault_allowance)
  Driver {
    setup,
    longest_charge: longest,
    wheel: crank,
    rotor: Rotor(setup.coils, setup.top_dead_center),
    forecast: make_forecast(setup, crank, millivolts: 0, load: 0),
  }
}

pub fn Driver.is_synced(self) -> Bool uses nothing { @wheel.is_synced() }

// The speed over the last interval, or 0 without sync.
pub fn Driver.rpm(self) -> Int uses nothing { @wheel.rpm() }

// Whether the rev limiter is on, which it never is without sync.
pub fn Driver.is_limiting(self) -> Bool uses nothing {
  claim result == @is_over_limit()

  limit = @setup.rev_limit else return false

  // Dividing to get the rpm would lose a fraction that's over the limit.
  @wheel.is_synced() and limit * @wheel.last_revolution() < 60_000_000
}

// Call this for each of the sensor's pulses, in order, with the time that the hardware captured.
pub fn Driver.on_tooth(edit self, at: Tick, battery_millivolts: u16, load: Load) uses Board {
  spec passed = ticks.elapsed(old @wheel.last_tooth, at)

  claim Board.start_charge never called
  claim if old @charge is none { @charge is none }

  // A pulse that keeps sync is the next tooth, or else it shows a fault, which is reported once.
  claim Board.log_fault.calls.size
    == Int((old self).is_synced() and @is_synced() and not (old @wheel).expects(at))
  claim if Board.log_fault never called { @wheel.last_tooth == at }
  claim if Board.log_fault never called and (old self).is_synced() and @is_synced() {
    @wheel.angle_since(old @wheel) == (old @wheel).next_sweep()
  }

  claim every Board.log_fault(fault) returned _ {
    fault.at == at and (old @wheel).may_forgive() and @wheel.has_forgiven(old @wheel, fault)
  }

  // Each report counts against a revolution, and none has more than the allowance.
  claim max(@wheel.faults_now(), @wheel.faults_before()) <= @setup.fault_allowance
  claim if @is_synced() and Board.log_fault never called { @wheel.has_tallied(old @wheel, none) }
  claim every Board.log_fault(fault) returned _ { @wheel.has_tallied(old @wheel, fault) }

  // The limiter goes by these times.
  claim @wheel.has_timed_gaps(old @wheel)

  // A wrong count puts a real tooth where the missing one would be, and that's never forgiven.
  claim if (old self).is_synced() and (old @wheel).is_missing_tooth(at) { not @is_synced() }

  // A charge either goes on, with the spark timer set to end it, or its coil is fired.
  claim if old @charge is some(was) and not Board.fire(was.coil) called {
    @charge is some(charge) and charge.coil == was.coil and charge.began == was.began
  }

  // The tables are read for this tooth's speed, load and battery.
  claim if @is_synced() {
    @forecast.advance == tables.advance_at(@setup.advance, @rpm(), load)
      and @forecast.dwell == tables.dwell_at(@setup.dwell, battery_millivolts)
      and (@forecast.trusted is not some((pace, advance))
        or advance == tables.advance_at(@setup.advance, pace.rpm, load))
  }

  // With sync, a coil fires here if this tooth is 20 degrees after its top dead center, and
  // otherwise only if its spark is due. Without sync, it fires when it was already planned to.
  claim if old @charge is some(was) {
    lead = old @rotor.lead - @wheel.angle_since(old @wheel)
    began = ticks.offset(@wheel.last_tooth, was.began)
    charged = ticks.offset(was.began, at)
    if not @is_synced() {
      @charge == if charged >= was.length { none } else { was }
    } else if lead <= -20 * degree {
      @charge is none
    } else {
      @charge is not none or @forecast.may_fire(lead, began, charged, @longest_charge)
    }
  }

  // With sync, a coil only loses its turn by firing, or by being too late for half its dwell.
  claim if (old self).is_synced() and @is_synced() {
    every coil in 0..@setup.coils {
      lead = (old @rotor).lead_of(coil) - @wheel.angle_since(old @wheel)
      @rotor.lead_of(coil) == lead or Board.fire(coil) called or not @forecast.has_time(lead, 0)
    }
  }

  claim @has_charge_timer(waited: 0)

  // A search goes on from each tooth, and the first gap that it finds starts a count.
  claim @wheel.phase is not :stopped
  claim if (old @wheel).finds_gap(at) { @wheel.phase is :counting and @wheel.count == 0 }

  // A tooth that comes when it should keeps sync, or carries a count on. The count is abandoned
  // only if a coil is still charging a third of the way through it.
  claim if (old @wheel).expects(at) {
    if (old self).is_synced() or (old @wheel).is_gap_next() {
      @is_synced()
    } else if old @charge is none or 3 * (old @wheel.count + 1) < @setup.slots {
      @wheel.phase is :counting and @wheel.count == old @wheel.count + 1
    } else {
      @wheel.phase is :searching
    }
  }

  // A coil gets a new turn once a revolution, as the teeth pass its own place on the wheel. It may
  // also get one at the end of a full count, in whose last two thirds nothing has fired.
  claim every coil in 0..@setup.coils {
    if @may_fire(coil) and not (old self).may_fire(coil) {
      if (old self).is_synced() {
        (old @rotor).passes_turn_of(coil, (old @wheel).angle(), @wheel.angle_since(old @wheel))
      } else {
        old @wheel.phase is :counting
      }
    }
  }

  // A stretch without sync begins with the first pulse of all, the first after a stall, or the one
  // after the pulse that lost sync. Every pulse counts, until one gains sync.
  claim if old @wheel.phase is :stopped or passed >= stall_time {
    @wheel.pulses_without_sync() == 1
  } else if (old self).is_synced() or @is_synced() {
    @wheel.pulses_without_sync() == 0
  } else {
    @wheel.pulses_without_sync() == (old @wheel).pulses_without_sync() + 1
  }

  // The pulse that makes four times `slots` is reported, with what was counted, and no other is.
  claim Board.log_sync_failure.calls.size == Int(@wheel.pulses_without_sync() == 4 * @setup.slots)
  claim every Board.log_sync_failure(failure) returned _ {
    failure.at == at and failure.expected == @setup.slots - 1 and @wheel.has_counted(failure.teeth)
  }

  outcome = @follow_crank(at, battery_millivolts, load)
  @fire_if_due(at)
  @skip_coil_if_late()
  @set_timers(waited: 0)
  @log(outcome)
}

// Gives the wheel a pulse, and brings the rotor and the plans into line with it. It's one step
// because Driver's claims tie them all together, and have to hold between steps.
inline fn Driver.follow_crank(edit self, at: Tick, millivolts: u16, load: Load) -> Outcome {
  // Without sync, nothing revises the plan.
  claim if not @is_synced() { @charge == old @charge }

  // With sync, a charge goes on unless this pulse is 20 degrees after its top dead center.
  claim if old @charge is some(was) and @is_synced() {
    lead = old @rotor.lead - @wheel.angle_since(old @wheel)
    if lead <= -20 * degree {
      @charge is none
    } else {
      @rotor.lead == lead and @charge?.began == was.began
    }
  }

  // A coil loses its turn here only if it's too late for half its dwell.
  claim if (old self).is_synced() and @is_synced() {
    every coil in 0..@setup.coils {
      lead = (old @rotor).lead_of(coil) - @wheel.angle_since(old @wheel)
      @rotor.lead_of(coil) == lead or not @forecast.has_time(lead, 0)
    }
  }

  was_synced = @wheel.is_synced()
  last_count = @wheel.count
  outcome = @wheel.on_pulse(at)
  if not @wheel.is_synced() {
    // A charging coil still has to fire, as it was planned to. If a count went on past a third,
    // that spark and the coil's first one after sync could fall in the same revolution.
    if @charge is not none and 3 * @wheel.count >= @wheel.slots { @wheel.restart_count() }
    return outcome
  }

  // A false pulse leaves the crank where it was, and a dropped tooth adds its own sweep.
  sweep = @wheel.sweep_since(last_count)
  if not was_synced {
    prove @charge is none
    @rotor = Rotor(@setup.coils, @setup.top_dead_center)
  } else if sweep > 0 and @rotor.turn(sweep) {
    // That ended a coil's turn, so it has to fire if it's still charging. The rotor has already
    // moved on from it, and `fire_and_move_on` would skip the next coil.
    fire(edit @charge)
  }

  @forecast = make_forecast(@setup, @wheel, millivolts, load)
  if edit @charge is some(charge) {
    began = ticks.offset(@wheel.last_tooth, charge.began)
    charge.length = @forecast.charge_length(@rotor.lead, i32(began), @longest_charge)
  }

  outcome
}

// The spark timer would see to this too, unless a flood of false teeth kept its interrupt out. The
// pulse may have been captured before the charge began.
fn Driver.fire_if_due(edit self, at: Tick) {
  claim if old @charge is some(was) {
    @charge == if ticks.offset(was.began, at) >= was.length { none } else { was }
  }

  // A spark that was allowed at its planned time is still allowed now.
  claim if old @charge is some(was) and @charge is none and @is_synced() {
    began = ticks.offset(@wheel.last_tooth, was.began)
    @forecast.may_fire(old @rotor.lead, began, ticks.offset(was.began, at), @longest_charge)
  }

  if @charge is some(charge) and ticks.offset(charge.began, at) >= charge.length {
    @fire_and_move_on()
  }
}

// A coil that's too late to charge gives up its turn. If it waited for the turn to end, the next
// coil could be too late in the same way, and so could every one after that.
fn Driver.skip_coil_if_late(edit self) {
  claim every coil in 0..@setup.coils {
    lead = (old @rotor).lead_of(coil)
    @rotor.lead_of(coil) == lead or not @forecast.has_time(lead, 0)
  }

  if @is_coil_waiting() and @forecast.is_too_late(@rotor.lead, start: 0) { @rotor.move_on() }
}

fn Driver.log(self, outcome: Outcome) {
  match outcome {
    :nothing => {}
    :forgiven(fault) => Board.log_fault(fault)
    :lost(loss) => Board.log_sync_loss(loss)
  }

  if @wheel.sync_failure() is some(failure) { Board.log_sync_failure(failure) }
}

// Call this when either timer expires, with the time as it is now. It only does what's due, so an
// extra call, as from a timer that expired just as it was being revised, does no harm.
pub fn Driver.on_timer(edit self, now: Tick) uses Board {
  claim Board.log_sync_failure never called and Board.log_fault never called
  claim Board.start_charge.calls.size <= 1
  claim every Board.start_charge(coil) returned _ {
    @is_synced() and @charge is some(charge) and charge.coil == coil and charge.began == now
  }

  // A charge starts only when the forecast allows, and never before its coil's turn.
  claim if Board.start_charge called {
    @forecast.may_charge(@rotor.lead, ticks.elapsed(@wheel.last_tooth, now), @longest_charge)
      and @rotor.lead <= (if @wheel.is_in_doubt() { 90 } else { 150 }) * degree
  }

  // A charge has to end in a spark, wherever the crank has got to. So none starts while its spark
  // is a dwell or more beyond a tooth that the crank hasn't reached.
  claim if Board.start_charge called { @forecast.is_in_reach(@rotor.lead) }

  // No charge that's due is left unstarted.
  claim @has_charge_timer(ticks.elapsed(@wheel.last_tooth, now))
  claim not @should_charge(ticks.elapsed(@wheel.last_tooth, now))
  claim Board.start_charge called or @charge is none or @charge == old @charge

  // Short of a stall, only a tooth changes the count or the forecast, and no coil loses its turn
  // without firing.
  claim if ticks.elapsed(@wheel.last_tooth, now) < stall_time { identical(@wheel, old @wheel) }

  claim @forecast == old @forecast
  claim every coil in 0..@setup.coils {
    @rotor.lead_of(coil) == (old @rotor).lead_of(coil) or Board.fire(coil) called
  }

  // A coil is fired once its time is up, and until then its charge stays as it was.
  claim if old @charge is some(was) {
    if ticks.elapsed(was.began, now) >= was.length {
      Board.fire(was.coil) called
    } else {
      @charge == was and Board.start_charge never called
    }
  }

  claim if ticks.elapsed(@wheel.last_tooth, now) >= stall_time { @wheel.phase is :stopped }
  claim every coil in 0..@setup.coils {
    if @may_fire(coil) { (old self).may_fire(coil) }
  }

  if @charge is some(charge) and ticks.elapsed(charge.began, now) >= charge.length {
    @fire_and_move_on()
  }

  loss = @wheel.check_for_stall(now)
  waited = ticks.elapsed(@wheel.last_tooth, now)
  if @charge_delay(waited) == waited {
    length = @forecast.charge_length(@rotor.lead, i32(waited), @longest_charge)
    @charge = Charge { coil: @rotor.coil, began: now, length }

    // The timers that can end the charge are set before it begins.
    Board.set_timer(:charge, ticks.later(now, @longest_charge))
    @set_timers(waited)
    Board.start_charge(@rotor.coil)
  } else {
    @set_timers(waited)
  }

  if loss is some(lost) { Board.log_sync_loss(lost) }
}

inline fn make_forecast(setup: Setup, crank: Wheel, millivolts: u16, load: Load) -> Forecast {
  Forecast {
    slots: crank.slots,
    period: crank.period,
    next_sweep: crank.next_sweep(),
    overdue: crank.overdue() + setup.timer_latency,
    advance: tables.advance_at(setup.advance, crank.rpm(), load),
    dwell: tables.dwell_at(setup.dwell, millivolts),
    trusted: crank.trusted_pace()
      .map(pace => (pace, tables.advance_at(setup.advance, pace.rpm, load))),
  }
}

// Whether a coil's turn has begun, and its charge hasn't.
fn Driver.is_coil_waiting(self) -> Bool {
  @charge is none and @wheel.is_synced() and @rotor.is_ready()
}

// How long after the last tooth the next charge should start, if one should. The limiter only stops
// charges from starting, since one that has started has to end in a spark.
fn Driver.charge_delay(self, waited: Waited) -> Waited? {
  if not @is_coil_waiting() or @is_limiting() { return none }
  if @wheel.is_in_doubt() and @rotor.lead > rotor.earliest_charge_in_doubt { return none }
  @forecast.charge_delay(@rotor.lead, waited, @longest_charge)
}

// Fires the charging coil within its turn, which that ends.
fn Driver.fire_and_move_on(edit self) {
  proved require @charge is not none

  fire(edit @charge)
  if @wheel.is_synced() { @rotor.move_on() }
}

// Every spark is made here.
fn fire(edit charge: Charge?) {
  if charge.take() is some(ended) { Board.fire(ended.coil) }
}

fn Driver.set_timers(self, waited: Waited) {
  // The charge timer stays set for this charge's limit.
  if @charge is some(charge) {
    Board.set_timer(:spark, charge.end())
    return
  }

  if @charge_delay(waited) is some(delay) {
    Board.set_timer(:charge, ticks.later(@wheel.last_tooth, delay))
  } else {
    Board.stop_timer(:charge)
  }

  if @wheel.phase is :stopped {
    Board.stop_timer(:spark)
  } else {
    Board.set_timer(:spark, ticks.later(@wheel.last_tooth, stall_time))
  }
}
