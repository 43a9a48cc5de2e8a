# ignition
An ignition driver for a crank wheel with one missing tooth. Give it each tooth's timestamp, the battery's voltage and the engine's load. It finds the gap, looks up the advance and the dwell in small interpolated tables, and keeps revising two timers to charge and fire one to four coils. Each coil sparks two cylinders, so that covers a twin up to a V8.

It uses only integers, with no loop or heap in its handlers. A tooth takes about 30 ns on a desktop processor, timers included (bench/main.stet).

    stet add PATH/TO/THIS/FOLDER taxi/ignition

## Try it on a simulated engine
```stet
import taxi/ignition { Setup, degree }
import taxi/ignition/engine { Controls, Engine }

fn main() {
  var setup = Setup { slots: 36, coils: 3, top_dead_center: 60 * degree }
  setup.advance[0][0] = 8  // Try more advance at no load, up to 500 rpm.

  var taxi = Engine(setup)
  taxi.run(2s, Controls { starter: true, battery_millivolts: 9000, load: 0 })
  for spark in taxi.firings.first_items(3) {
    Console.print("coil {spark.coil} at {spark.advance.round()} degrees, {spark.rpm.round()} rpm")
  }
}
```
    coil 0 at 8 degrees, 136 rpm
    coil 1 at 8 degrees, 258 rpm
    coil 2 at 8 degrees, 317 rpm

demo/main.stet takes a longer drive, with a tired battery, a loose sensor, leaky leads, a chipped tooth and a stall. Build it with `stet build demo/main.stet -o tmp/demo`, and run tmp/demo. The engine is a sketch that lurches as a real one does, so don't tune a real one by it. To play back teeth that you've recorded, use the `Rig` in `taxi/ignition/rig`.

## Put it on a board
Provide the `Board` port, and call `on_tooth` and `on_timer` from your interrupts.
```stet
import taxi/ignition { Board, Coil, Driver, Fault, Setup, SyncFailure, SyncLoss, Tick, Timer, degree }

type MyBoard {}

MyBoard is Board {
  fn set_timer(self, timer: Timer, at: Tick) { Console.print("{timer.name} timer at {at}") }
  fn stop_timer(self, timer: Timer) { Console.print("{timer.name} timer off") }
  fn start_charge(self, coil: Coil) { Console.print("charge coil {coil}") }
  fn fire(self, coil: Coil) { Console.print("fire coil {coil}") }
  fn log_sync_loss(self, loss: SyncLoss) { Log.line("{loss}") }
  fn log_sync_failure(self, failure: SyncFailure) { Log.line("{failure}") }
  fn log_fault(self, fault: Fault) { Log.line("{fault}") }
}

fn main() {
  var driver = Driver(Setup { slots: 36, coils: 3, top_dead_center: 60 * degree })
  with Board = MyBoard {} {
    driver.on_tooth(at: 1000, battery_millivolts: 12_600, load: 20)  // For each tooth.
    driver.on_timer(now: 501_000)  // When either timer expires.
  }
}
```
The guarantees below depend on the board doing its part:
- Its clock counts microseconds in 32 bits, and `on_timer` is given the present time.
- A timer that's set for a time that has just passed expires at once.
- A timer's interrupt switches the coil within `timer_latency`. A processor that hangs leaves the coil on, so use a watchdog.
- On any board, each tooth is handled within `timer_latency` of its capture too, so set that to the longer of the two delays. A tooth that's any later can seem overdue, and cost sparks with nothing logged.
- Setting a timer may take back its interrupt if that's still waiting. Then `timer_latency` also has to be less than a slot's time, or sparks will be missed. On a 36-1 at 6,500 rpm, that's 256 microseconds.
- Teeth are handled in order, and neither handler interrupts the other.

| In the `Setup` | What it is | Default |
|-|-|-|
| `slots` | The teeth that the wheel would have without its gap: 36 for a 36-1. From 18 to 120, and it has to divide 36,000 | |
| `coils` | Half the number of cylinders. Coils are numbered in firing order, and fire at even spacings | |
| `top_dead_center` | From the first tooth after the gap to coil 0's top dead center, in hundredths of a degree | |
| `advance` | Degrees before top dead center, from -10 to 50. Five rows for 0 to 100% load, of twelve columns for 500 to 6,000 rpm | 4 to 40 |
| `dwell` | Microseconds of charge at 6, 8, 10, 12, 14 and 16 volts | 7,000 to 2,600 |
| `charge_limit` | The most microseconds that a coil may charge for | 9,000 |
| `timer_latency` | The most microseconds that a timer's interrupt, or a tooth's, may be late | 100 |
| `fault_allowance` | How many false pulses and dropped teeth may be forgiven in a revolution, from 0 to 4 | 0 |
| `rev_limit` | The rpm above which the sparks are cut, from 1,000 to 10,000, or `none` | `none` |

`Driver(setup)` fails if a dwell and the latency together are over the limit, if the wheel has under 18 slots, or if there's a fault allowance on a wheel of under 36 slots.

**Mount the gap midway between two top dead centers:** 90 degrees before one on a four, 60 on a six and 45 on a V8. Near compression, a weakly cranked engine changes speed enough to hide the gap.

**Use a wheel of 36 slots or more,** though 18 will do. A crank that changes speed too much from one tooth to the next doesn't gain sync, so it gets no sparks, and the driver says that it can't sync. With a weak battery and a badly mounted gap, cranking sparks can also be up to 10 degrees early on an 18-1, and 6 on a 36-1.

**The weakest battery that starts an engine depends on where the crank rests, and on the wheel.** The resting angle decides whether it turns over, since a crank that's just past top dead center has the longest run at the next compression. The wheel decides whether it then gains sync. The simulated four, with top dead center at 90 degrees, was cranked for ten seconds from every tenth degree:

| Volts | Of 36 resting angles, it turns over from | It starts with |
|-|-|-|
| 7.6 | 8 | Neither a 36-1 nor an 18-1 |
| 7.8 | 14, and not from 0 degrees | A 36-1 |
| 8.4 | 24 | Either |
| 9.5 | All | Either |

**A crank that lurches enough can sync at the wrong place,** with nothing logged. It has to take half as long again over one slot as over the last, and speed up enough to hide the real gap, at the same places in every turn. The simulated engines do that with under 18 slots, so those wheels are refused. In a million dry starts on each finer wheel up to a 36-1, with the teeth timed to 40 microseconds, it happened once with an 18-1 and never with 20 slots or more. An engine with more compression or a lighter flywheel needs a finer wheel.

**At high speed, a coil that has no time for half its dwell is skipped,** with nothing logged. With the stock tables, a steady speed and a `timer_latency` of up to 500, none is skipped while half the dwell and twice `timer_latency` fit in a quarter of a turn, or in a fifth with a chipped tooth. On 14 volts with the default latency, that's up to 8,800 rpm, or 7,000. On 6 volts it's 4,000, or 3,200.

**So a V8 on a weak battery misses at high speed.** With the stock dwell and a 36-1 wheel, it starts to miss at about 4,200 rpm on 6 volts, and 5,800 on 9. With timers that are never late, that's about 4,300 and 6,000. At 5,700 rpm on 6 volts it gets three sparks in five, and some of them are late.

**One sensor can't tell which way the crank is turning.** A crank that rocks back off compression may keep sync, and get a spark as it turns backward. In a simulation that let it, a twin with a 36-1 wheel got one in 12 of 300 abandoned starts, at up to 125 degrees before top dead center.

**Keep the sensor's wire away from the plug leads.** Unless it's forgiven, one false pulse costs sync and a revolution or two of sparks. At a steady speed with the stock tables, it never brings a spark more than three slots ahead of the table's angle, which is 30 degrees on a 36-1 wheel. An uneven speed can make that worse: on a scripted V8 whose speed swung 10% either way, it was five slots. Several false pulses together can't always be told from teeth, so they can fire a coil earlier than that. They can even fire it twice in one revolution, if there are as many in it as a quarter of the wheel's slots, rounded down (9 on a 36-1, and 4 on an 18-1), or fewer if the crank slows just as they come (4 on a 36-1, if it drops to half its speed).

## Holding the engine back
With a `rev_limit`, the driver times each full revolution, gap to gap, so one lurch can't trip it. When a gap ends a revolution that was faster than the limit, by any fraction of an rpm, the limiter comes on and the sparks stop. When a gap ends one that wasn't, they come back. The count that gains sync is a revolution too, and without sync the limiter is off. Nothing is logged for it, so to light a lamp, ask `is_limiting()` of the `Driver` or the `Engine`.

- **A cut lasts for whole revolutions, so the engine overshoots a little.** Set the limit below what the engine can stand. At full load, the simulated four stays within 200 rpm of a limit of 2,000. A lower limit is overshot by more, since a revolution takes longer.
- **The fuel isn't cut,** so it goes into the exhaust unburned while the limiter is on.
- **A coil that's already charging still fires,** at its usual time. So one spark can come after the limiter does.
- **The limiter knows the speed only by the teeth.** A forgiven tooth counts as though it had come on time, and if it's tooth 0, the limiter changes at tooth 1. Just under the limit, a false pulse that passes for the end of the gap can turn the limiter on until the next teeth show it up.
- **The clock leaves a margin of under a microsecond in a revolution,** which is 0.07 rpm at a limit of 2,000, 0.6 at 6,000 and 1.7 at 10,000. A steady engine that's as close as that to its limit may be cut in some turns and not in others. A dropped tooth doesn't widen the margin, though it may change which turns those are.

## Getting home with a fault
With a `fault_allowance`, a running engine keeps its sync through a few false pulses and one dropped tooth in each revolution. With the stock tables and latency, on 14 volts, at a steady 500 to 4,000 rpm, and once sync has held for two clean revolutions, one of them costs no spark and moves none by more than two slots. A sound wheel whose period changes by at most a tenth from tooth to tooth gets just the same sparks as it does with no allowance. NOTES.md has the exact rules, such as how near its time a tooth must come.

**Choose the least that covers the faults that you expect,** since each one that's forgiven is a guess. A chipped tooth takes 1, and so does an occasional bounce. Leaky leads take one for each coil, so 3 on a six, and a six with both needs 4. One fault more than the allowance loses sync, and the loss says that there were too many.

Each forgiven fault goes to `log_fault`, and isn't a loss. That can be four calls in every revolution, from the tooth's interrupt, so keep it quick. The `Rig` and the `Engine` keep these reports in `faults()`. To try it, set `chipped_tooth: 20` or `has_leaky_leads: true` in the engine's `Controls`. The leads give a false pulse 50 microseconds after every spark, if the sensor is connected.

    forgave a fault at 201000 us: tooth 20 was dropped
    forgave a fault at 190300 us: a false pulse came after tooth 10

Teeth are numbered from 0, which is the first after the gap. The time is that of the pulse that showed the fault. For a dropped tooth that's the next one, and for a false pulse that came just before a tooth, it's that tooth.

| The reports | Look for |
|-|-|
| The same tooth is dropped in every revolution | A chipped or bent tooth |
| Different teeth are dropped, or sync is lost for early gaps | A loose sensor, or one that's too far from the wheel |
| False pulses follow a tooth for each coil, and move with the advance | Leaky plug leads, or the sensor's wire beside them |
| False pulses follow the same tooth at any speed | A burr or a chip of metal there |
| One tooth is dropped, and sync is lost within a revolution | A wheel that slips on its hub. That "tooth" was the real gap |

Forgiving has limits:
- **None of it helps an engine to start.** Gaining sync takes a clean count, and nothing is forgiven under 400 rpm. So with a chipped tooth, an engine that stalls, idles under 400 rpm or loses sync won't fire again until the wheel is mended. Don't switch it off on the way home.
- **Only one tooth may be dropped,** since a second hole may be the real gap. A dropped tooth loses sync if it's within two revolutions of gaining sync, or of a different dropped tooth. So a second chip, or a stumble that passes for one, stops an engine with a chipped tooth.
- **Some other faults lose sync too.** A pulse where the missing tooth would be always does. So may a false pulse that comes just when a dropped tooth should have, or just before the tooth after it.
- **A wrong count can last for a revolution,** and the sparks are out by as much until then.
- **With a chipped tooth, some noise can still put the count wrong for good.** It has to give the very pulses of a wheel with a different tooth chipped, and the reports then name that tooth. It takes one of these:
  - false pulses that fill the gap in three revolutions running, or in two just after a stumble or another fault has moved the count, or in one just after the wheel has slipped on its hub
  - a fault that moves the count just as the tooth first chips, and doesn't show as a different dropped tooth. A stumble in the gap, and then a chipped last tooth, looks just like a chipped tooth 0
  - a slip of half a turn, with the chip opposite the gap
- **A dropped tooth shortens the dwell at high speed.** For the next revolution, a charge starts only within 90 degrees of top dead center. On a weak battery, that can cost every spark, past the limit above.
- **The crank has to turn more evenly than with no allowance.** From 400 rpm, a period that changes by more than about 15% from one tooth to the next is taken for a fault, and usually costs sync. So is one under 400 rpm, for a revolution after a fault. Away from the gap, a period may shrink by 22% if the last one shrank by 5% or showed under 400 rpm. That's enough for the simulated twin with a 36-1 to be floored from idle, unless its gap is mounted to pass just after top dead center.
- **Flooring a twin from idle can still stop it if the chip is near top dead center.** Compression slows the simulated twin to 300 rpm there, where nothing is forgiven. With a 36-1 and top dead center at 180 degrees, that's teeth 16 to 24. So open the throttle gently.
- **A crank that stumbles to half its speed for one slot passes for a dropped tooth,** and puts the count a slot ahead. Each such stumble since the count was last right counts as one of the false pulses that could fire a coil twice, above.

## If it can't sync
When pulses keep coming and don't add up, the driver calls `log_sync_failure`. The `Rig` and the `Engine` keep these reports in `sync_failures()`, apart from their `losses()`.

    can't sync at 151000 us: 14 teeth came between the last two gaps, and the setup calls for 35 teeth

A stretch without sync begins with the driver's first pulse, the first after a stall, or the one after the pulse that lost sync. It ends with sync, or with a stall, which is half a second without a pulse. Every pulse counts, true or false, and if the one that makes four times `slots` (144 on a 36-1) still leaves it without sync, that's reported. So crank for five turns or more, and fast enough not to stall. A stretch has one report at most, and the driver goes on searching. The report goes by the gaps alone, so its count can be the right one.

| Look for | What the report tends to say |
|-|-|
| A wrong `slots` | The same count at every try: the teeth that the wheel really has, such as 59 for a 60-1 |
| A damaged tooth | Too few teeth, since the hole passes for a second gap. The count runs from the real gap to the hole, or from the hole to the real gap. A hole right beside the gap makes it too long, so there are fewer than two gaps |
| Noise | A count that changes from one try to the next |
| A badly mounted gap | Fewer than two gaps, since compression hides the gap, or too few teeth |
| A weak battery | Fewer than two gaps, or too few teeth if the crank slows enough to pass for a gap. It's worse with a coarse wheel |

## What's proved
These hold for any timestamps, any allowance, any rev limit and any order of calls. They share two limits:
- The proofs stop at the Board, which has to do its part as above.
- They know the crank only by its pulses. A gap here is any interval that looks like one, and an angle is the one that the teeth have counted, carried on at the speed of the last interval. **That the count matches the real crank isn't proved.** Noise can put it wrong, and with a chipped tooth and an allowance it can stay wrong, as above.

A coil's *turn* is its one chance to fire in a revolution. A recent tooth may have been a false pulse, so the driver also keeps the speed at an earlier one, which is the *trusted pace*. The count is *in doubt* for a revolution after a very short interval or a dropped tooth.

**Sync**
- **No coil begins charging without sync.** Sync means that the latest gap came exactly a wheel's worth of teeth after the one before it. A dropped tooth that's forgiven is counted, and a false pulse that's forgiven isn't.
- **Good teeth gain sync, and keep it.** While the driver is searching, the first gap starts a count. Good teeth complete it, unless a coil is still charging a third of the way through it.
- **A pulse where the missing tooth would be always loses sync.**
- **Wraparound doesn't change an interval** of up to 71 minutes. So that a longer one can't be mistaken, a timer is always set while a tooth is remembered, and `on_timer` forgets a tooth that's half a second old.

**Charges and sparks**
- **Each coil fires at most once per revolution, as the teeth count it.** Only a charging coil is fired, and a spark uses up its turn. It gets another only when the teeth pass its place on the wheel, or at the end of a full count.
- **No coil is left charging beyond its limit.** As a charge starts, a timer is set for the limit less the latency. It isn't revised while that charge lasts, and `on_timer` fires the coil once that time has come.
- **One coil charges at a time, and starts as soon as its spark is a dwell away.** The charge timer is set to expire by that moment, and `on_timer` starts the charge then. It waits only:
  - for the limiter to go off, or for the coil before it
  - for a tooth within 150 degrees of top dead center, or 90 if the count is in doubt
  - for a tooth that's overdue by `timer_latency` or more, or that should come before the charge
  - until the charge limit wouldn't force its spark more than two slots ahead of the trusted pace
- **No charge starts while its spark is a dwell or more beyond the next tooth.** So a crank that slows against compression isn't charged for a spark that it's known to be far short of.
- **A charge starts only if it can have half its dwell by 20 degrees after top dead center.** It then gets that much, unless a tooth finds it still going at 20 degrees after, and fires it there.
- **While sync lasts, a coil is skipped only when it's too late for half its dwell.** Any of the waits above can make it too late, which is how the limiter cuts a spark. So it isn't proved that an engine gets every spark.
- **A spark is planned for the table's angle,** to the microsecond. It's put off only to get half the dwell, by a slot if a tooth should come first, or so that it's **no more than two slots ahead of the trusted pace.** Only the charge limit, or that tooth at 20 degrees, brings it sooner. A loss of sync leaves the plan as it was.

**Reports**
- **Each loss of sync is logged once,** and nothing else is logged as a loss.
- **A stretch without sync is reported once, at the pulse that makes four times `slots`,** and nothing else is reported in that way. The report has that pulse's time, the teeth that the setup calls for, and the teeth between the stretch's last two gaps, or none if it had fewer than two.
- **Every forgiven fault is reported once,** and nothing else is reported as a fault. A pulse that keeps sync is either near the next tooth's expected time, or is reported. The report has the pulse's time, and its kind and tooth agree with what was counted.
- **No more faults are forgiven in a revolution than the allowance,** which only the gap or a gain of sync renews. Forgiving needs sync, and the last period and the last revolution both have to show 400 rpm or more.

**The rev limiter**
- **It's on just when there's sync and the last revolution was timed as faster than the limit,** with no rounding of the rpm. The time runs from gap to gap, and the count that gains sync is timed too. A gap ends at the pulse that's taken for tooth 0. If that tooth was dropped, the end is a guess: two periods after the tooth before it. If a guess times a revolution to within 2 microseconds of the teeth before its two gaps, their time is used. That this gives a steady engine its true speed is only tested.
- **No coil begins charging while it's on.** The other rules here hold whether it's on or off.

Last, **the handlers can't panic, loop forever or allocate,** apart from what your Board does.

## What's only tested
The proofs leave these out:
- Working out the rpm, and looking up the advance and the dwell in their tables. The lookup is compared with a plain version in floating point.
- Which tooth gives the trusted pace, when none is needed, and when the count is in doubt.
- That the first turn after sync goes to the nearest coil.
- Which pulses are forgiven and as what kind, which of two close pulses is the tooth, the period after that or after a dropped tooth, and how long a tooth has to keep to the narrow limits after a fault.
- The time, tooth and reason that are logged for a loss, and the sentences that a loss, a failure and a fault print as.

These are judged by the crank's true time and angle. The rig's timers are always as late as `timer_latency` allows, which retards its sparks. Trials with drawn tables often handle their teeth as late too. A trial has no allowance or rev limit unless it says so. A scripted wheel's slots each take a whole number of microseconds.
- **Steady speeds.** Every charge and spark agrees with a plain model, on every wheel from 60 to 7,000 rpm, with drawn batteries, tables and limits. With the stock tables and 18, 24, 36 or 60 slots, no spark is missed up to 4,000 rpm, or up to 6,500 on 12 volts or more. The speeds at which a V8 starts to miss are tried from either side.
- **Slow boards.** With teeth and timers both up to 500 microseconds late, no spark is missed within the quarter or the fifth of a turn that's given above.
- **Starts.** With a 36-1 or 60-1 wheel and its gap mounted as above, cranking sparks are within a degree on a weak battery. On about the weakest that starts the engine, they can be two degrees late. With any wheel of 18 to 40 slots, however it's mounted, they're within 12 degrees on five batteries from the weakest up.
- **One fault.** With the stock tables, on 14 volts and up to 4,000 rpm, a dropped tooth makes no spark early or over a slot late, and a lurch of up to a quarter costs none and moves none by over half a slot. After a fault that costs sync, the sparks return at the end of the next full count.
- **One false pulse** brings no spark more than three slots early, and costs only those until sync returns: with wheels of 18 to 120 slots and one to four coils, at steady speeds from 100 to 6,500 rpm. The three slots are tried with every allowance too.
- **A sound wheel at a steady speed is never reported** as failing to sync, even with one false pulse or one dropped tooth. That's tried from every starting tooth with 18, 20 and 36 slots, and on every wheel with drawn speeds, tables, limits and allowances.
- **Repeated faults,** which are dropped teeth, lurches, stalls and bursts of false pulses, on every wheel with drawn tables, limits and allowances. No coil is overcharged, whatever the noise, and none fires twice in a revolution within the limits on noise above. Each spark is timed as the last good tooth foretold, but isn't judged if a fault has hidden the gap, or has added or dropped a tooth or been forgiven since just before it.
- **One forgiven fault** costs no sync and no spark, and moves none by over two slots, on wheels of 36 to 120 slots with one to four coils, in the conditions given above.
- **A sound wheel whose period changes by up to a tenth** at every slot gets the same charges and sparks with an allowance, and has nothing forgiven.
- **A sound simulated engine,** with its gap mounted as above, gets the same sparks with an allowance on drawn drives. A twin is floored from idle at 60 moments in its turn, at every allowance and with six chipped wheels.
- **A wrong count is lost within a revolution** once a sound wheel turns steadily, after drawn runs of slips, lurches, false pulses and dropped teeth, with an allowance. With any one tooth chipped, that's tried after a slip of up to a quarter turn, after two filled gaps, and after up to four other faults and one filled gap.
- **A rev limit,** on every wheel with drawn tables and allowances, from 1,000 to 10,000 rpm. A sound wheel gets just the charges and sparks that it would with no limit until a revolution is too fast, and the same reading of its speed throughout. Once it's back within the limit, it gets every spark that it has time for. One that's steadily over the limit gets none, even through false pulses and dropped teeth. Just outside the clock's margin, a steady crank is judged by its true speed, whichever tooth is dropped.
- **Repeated faults with a rev limit** overcharge no coil and fire none twice in a revolution. Sync and the reports are as they are with no limit, unless a coil that's charging at a loss abandons the next count. One forgiven fault beside the gap costs no spark just under the limit, in the conditions given above.
- **A board that takes back a waiting interrupt** is tried at the charge limit, and for a spark from each coil in every turn, from 1,000 to 4,000 rpm with delays of up to 500 microseconds. The other trials use the rig's, which doesn't.
- **Wraparound.** The whole driver does the same thing wherever the clock wraps, at any allowance.

The simulated board and engine are only tested, and the driver hasn't been run on real hardware.
