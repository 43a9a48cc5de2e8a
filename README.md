# ignition
This package replaces a worn distributor. It's an ignition driver for an engine whose crank has a toothed wheel with one tooth missing, such as a 36-1. You give it the time of each tooth, the battery's voltage and the engine's load. It finds the gap, works out where the crank is, and uses two timers to charge and fire one to four coils. Each coil sparks two cylinders, so that covers a twin up to a V8.

The package comes with a simulated engine to try it on. **It hasn't been run on real hardware,** so read [its limits](#limits) before you fit it to a car.

This page uses a few words in a fixed way:
- A *slot* is a place for a tooth, so a 36-1 has 36 slots and 35 teeth. Tooth 0 is the first after the gap, and the *period* is the time that one slot takes.
- The driver has *sync* once it has counted just the right number of teeth from one gap to the next. It starts no charge without sync.
- The *dwell* is how long a coil should charge, and the *advance* is how far before top dead center it should fire.
- A *fault* is a false pulse from the sensor, or a dropped tooth that gave no pulse. A *chipped* tooth is dropped in every revolution.

## Try it on the simulated engine
Make a program, and add this package to it.

    stet new garage tool empty
    cd garage
    stet add PATH/TO/THIS/FOLDER taxi/ignition

Put this in src/main.stet. It cranks a six for two seconds on a tired battery.
```stet
import taxi/ignition { Setup, degree }
import taxi/ignition/engine { Controls, Engine }

fn main() {
  var setup = Setup { slots: 36, coils: 3, top_dead_center: 60 * degree }
  setup.advance[0][0] = 8  // Try more advance at no load, up to 500 rpm.

  var taxi = Engine(setup)
  taxi.run(2s, Controls { starter: true, battery_millivolts: 9000, load: 0 })
  for spark in taxi.firings.first_items(3) {
    Console.print("coil {spark.coil} at {spark.advance.round()} degrees, {spark.rpm.round()} rpm")
  }
}
```
Then `stet run` prints the first three sparks.

    coil 0 at 8 degrees, 136 rpm
    coil 1 at 8 degrees, 258 rpm
    coil 2 at 8 degrees, 317 rpm

To try a fault, set `chipped_tooth: 20` or `has_leaky_leads: true` in the `Controls`. Leaky leads give a false pulse 50 microseconds after every spark, if the sensor is connected. The engine keeps what the driver logs in `losses()`, `sync_failures()` and `faults()`.

For a longer drive, run `stet run demo/main.stet` in this folder. To play back teeth that you've recorded, use the `Rig` in `taxi/ignition/rig`.

## Put it on a board
Provide the `Board` port, and call `on_tooth` and `on_timer` from your interrupts. They use only integers, with no loop or heap. A tooth takes about 30 ns on a desktop processor, timers included (bench/main.stet).
```stet
import taxi/ignition { Board, Coil, Driver, Fault, Setup, SyncFailure, SyncLoss, Tick, Timer, degree }

type MyBoard {}

MyBoard is Board {
  fn set_timer(self, timer: Timer, at: Tick) { Console.print("{timer.name} timer at {at}") }
  fn stop_timer(self, timer: Timer) { Console.print("{timer.name} timer off") }
  fn start_charge(self, coil: Coil) { Console.print("charge coil {coil}") }
  fn fire(self, coil: Coil) { Console.print("fire coil {coil}") }
  fn log_sync_loss(self, loss: SyncLoss) { Log.line("{loss}") }
  fn log_sync_failure(self, failure: SyncFailure) { Log.line("{failure}") }
  fn log_fault(self, fault: Fault) { Log.line("{fault}") }
}

fn main() {
  var driver = Driver(Setup { slots: 36, coils: 3, top_dead_center: 60 * degree })
  with Board = MyBoard {} {
    driver.on_tooth(at: 1000, battery_millivolts: 12_600, load: 20)  // For each tooth.
    driver.on_timer(now: 501_000)  // When either timer expires.
  }
}
```
The board has to do its part:
- Its clock counts microseconds in 32 bits, and `on_timer` is given the present time.
- A timer that's set for a time that has just passed expires at once.
- It handles each timer and each tooth within `timer_latency`, so set that to the longer of the two delays.
- It handles the teeth in order, and neither handler interrupts the other.
- It logs quickly, since a tooth's interrupt may call `log_fault` four times in a revolution.

Use a wheel of 36 slots or more, though 18 will do. Mount its gap midway between two top dead centers, which is 90 degrees before one on a four, 60 on a six and 45 on a V8. Keep the sensor's wire away from the plug leads.

| In the `Setup` | What it is | Default |
|-|-|-|
| `slots` | The wheel's slots, from 18 to 120. The number has to divide 36,000. | |
| `coils` | Half the number of cylinders. Coils are numbered in firing order, and fire at even spacings. | |
| `top_dead_center` | The angle from tooth 0 to coil 0's top dead center, in hundredths of a degree. | |
| `advance` | Degrees from -10 to 50, in five rows for 0 to 100% load and twelve columns for 500 to 6,000 rpm. | 4 to 40 |
| `dwell` | Microseconds of charge at 6, 8, 10, 12, 14 and 16 volts. | 7,000 to 2,600 |
| `charge_limit` | The most microseconds that a coil may charge for. | 9,000 |
| `timer_latency` | The most microseconds that an interrupt may be late. | 100 |
| `fault_allowance` | How many faults may be forgiven in a revolution, from 0 to 4. | 0 |
| `rev_limit` | The rpm above which the sparks are cut, from 1,000 to 10,000, or `none`. | `none` |

`Driver(setup)` fails if a dwell and the latency together are over the charge limit, if the wheel has under 18 slots, or if a wheel of under 36 slots has a fault allowance.

### Getting home with a fault
With no allowance, one fault usually costs sync and a revolution or two of sparks. With one, an engine at 400 rpm or more keeps its sync through a few false pulses and one dropped tooth in each revolution. One fault more than the allowance loses sync, and the loss says that there were too many.

Each forgiven fault is a guess, so choose the least allowance that covers what you expect. A chipped tooth takes 1, and so does an occasional bounce. Leaky leads take one for each coil, so a six with leaky leads and a chip needs 4.

### Holding the engine back
With a `rev_limit`, the driver times each full revolution from gap to gap, so one lurch can't trip it. The sparks stop after a revolution that was faster than the limit, and come back after one that wasn't. Nothing is logged for this, so to light a lamp, ask `is_limiting()` of the `Driver` or the `Engine`.

## Read the log
The driver logs each loss of sync, each forgiven fault, and a failure to gain sync.

    lost sync at 195300 us, after tooth 15: there were too many faults in one revolution
    forgave a fault at 201000 us: tooth 20 was dropped
    can't sync at 151000 us: 14 teeth came between the last two gaps, and the setup calls for 35 teeth

| If a running engine logs this | Look for this |
|-|-|
| The same tooth is dropped in every revolution. | A chipped or bent tooth |
| Different teeth are dropped, or sync is lost for early gaps. | A loose sensor, or one that's too far from the wheel |
| False pulses follow a tooth for each coil, and move with the advance. | Leaky plug leads, or the sensor's wire beside them |
| False pulses follow the same tooth at any speed. | A burr or a chip of metal there |
| One tooth is dropped, and sync is lost within a revolution. | A wheel that slips on its hub, since that "tooth" was the real gap |

The driver says that it can't sync after four times `slots` pulses, and then goes on searching. A stall, which is half a second without a tooth, starts that count again. So to get a report, crank for five turns or more without a pause.

| If it can't sync, and the report has this | Look for this |
|-|-|
| The count is the same at every try, such as 59 for a 60-1. | A wrong `slots` |
| The count changes from one try to the next. | Noise |
| There are too few teeth. | A damaged tooth, whose hole passes for a second gap. A badly mounted gap or a weak battery can do this too. |
| There are fewer than two gaps. | A damaged tooth beside the gap, a gap that compression hides, or a weak battery |

## Limits
The worst come first.

### A spark can come far from its angle
- **With a chipped tooth and an allowance, some noise can put the count wrong for good.** Every spark is then out by as much, and the reports name the wrong tooth. The noise has to give the very pulses of a wheel with a different tooth chipped, which happens in three ways:
  - False pulses fill the gap in three revolutions running, or in two just after another fault has moved the count, or in one just after the wheel has slipped on its hub.
  - A fault moves the count just as the tooth first chips, and doesn't show as a different dropped tooth. A stumble in the gap, and then a chipped last tooth, looks just like a chipped tooth 0.
  - The wheel slips by half a turn, with the chip opposite the gap.
- **A crank that lurches enough can sync at the wrong place,** with nothing logged. It has to take half as long again over one slot as over the last, and speed up enough to hide the real gap, at the same places in every turn. The simulated engines do that with under 18 slots. In a million dry starts on each finer wheel up to a 36-1, timed to 40 microseconds, it happened once with an 18-1 and never with 20 slots or more. An engine with more compression or a lighter flywheel needs a finer wheel.
- **A crank that rocks back off compression can get a spark as it turns backward,** since one sensor can't tell the direction. A simulated twin with a 36-1 got one in 12 of 300 abandoned starts, at up to 125 degrees before top dead center. A scripted one that bounced sharply got 361 in 2,000 tries, at up to 166.
- **A burst of false pulses can fire a coil early, or twice in one revolution.** Firing twice takes as many in a revolution as a quarter of the slots, rounded down (9 on a 36-1, and 4 on an 18-1). It takes fewer if the crank slows just then (4 on a 36-1, if it drops to half its speed). With an allowance, a stumble to half speed for one slot passes for a dropped tooth and puts the count a slot ahead. Each such stumble since the count was last right counts as one of those pulses.
- **Any wrong count can last for a revolution,** and the sparks are out by as much until then.
- **One false pulse can bring a spark three slots early** at a steady speed with the stock tables, which is 30 degrees on a 36-1. On a scripted V8 whose speed swung 10% either way, it was five slots.
- **Cranking sparks can be early with a weak battery and a badly mounted gap,** by up to 10 degrees on an 18-1, and 6 on a 36-1.

### A coil can be left on
- **A processor that hangs never ends the charge,** so use a watchdog.

### The engine can stop, or fail to start
- **An engine with a chipped tooth won't start.** Gaining sync takes a clean count, and nothing is forgiven under 400 rpm, even a known chip. So if it stalls, idles under 400 rpm or loses sync in any way below, it won't fire again until the wheel is mended. Don't switch it off on the way home.
- **Leaky leads and a chip where a spark falls can stop a six, even at an allowance of 4.** At 40% load, the simulated six with a 36-1 keeps going with tooth 15 chipped, but stops with tooth 4, 5, 16, 17, 28 or 29. The spark moves with the speed and the load, so a harder drive puts more teeth at risk.
- **Only one tooth may be dropped,** since a second hole may be the real gap. A dropped tooth loses sync if it's within two revolutions of gaining sync, or of a different dropped tooth. So a second chip, or a stumble that passes for one, stops a chipped engine.
- **Some false pulses lose sync at any allowance.** One where the missing tooth would be always does. So may one that comes just when a dropped tooth should have, or just before the tooth after it, and that loss can come a revolution later.
- **Flooring a twin from idle can stop it if the chip is near top dead center,** where compression slows the simulated twin to 300 rpm. With a 36-1 and top dead center at 180 degrees, that's teeth 16 to 24. So open the throttle gently.
- **With an allowance, the crank has to turn more evenly.** From 400 rpm, a period that changes by more than about 15% from one tooth to the next is taken for a fault, and usually costs sync. The same change costs sync under 400 rpm, for a revolution after a fault. There's enough extra room for the simulated twin with a 36-1 to be floored from idle, unless its gap passes just after top dead center.
- **A crank that's too uneven never gains sync.** It gets no sparks, and the driver says that it can't sync. A weak battery, a coarse wheel and a gap near compression all make that likelier.
- **The weakest battery that starts an engine depends on where the crank rests, and on the wheel.** A crank that's just past top dead center has the longest run at the next compression. The simulated four, with top dead center at 90 degrees, was cranked for ten seconds from every tenth degree:

  | Volts | Of 36 resting angles, it turns over from | It starts with |
  |-|-|-|
  | 7.6 | 8 | Neither a 36-1 nor an 18-1 |
  | 7.8 | 14, and not from 0 degrees | A 36-1 |
  | 8.4 | 24 | Either |
  | 9.5 | All | Either |

### Sparks can be late or missed, with nothing logged for them
- **At high speed on a weak battery, a chipped tooth makes the sparks late, and then costs them.** For a revolution after a dropped tooth, a charge starts only within 90 degrees of top dead center. Take a four with a 36-1 at 5,200 rpm, whose table asks for 34 degrees of advance. With tooth 20 chipped, it gets only 7 degrees on 9 volts, and no sparks at all on 6.
- **A coil that has no time for half its dwell is skipped.** With the stock tables, a steady speed and a `timer_latency` of up to 500, none is skipped while half the dwell and twice the latency fit in a quarter of a turn, or in a fifth with a chipped tooth. With the default latency, that's up to 8,800 rpm on 14 volts, or 7,000 with a chip. On 6 volts it's 4,000, or 3,200.
- **A V8 on a weak battery misses at high speed.** With the stock dwell and a 36-1, it starts to miss at about 4,200 rpm on 6 volts, and 5,800 on 9. With timers that are never late, that's about 4,300 and 6,000. At 5,700 rpm on 6 volts it gets three sparks in five, and some of them are late.
- **A slow board can cost sparks.** A tooth that's handled later than `timer_latency` can seem overdue. If setting a timer takes back its waiting interrupt, the latency also has to be less than a slot's time, which is 256 microseconds on a 36-1 at 6,500 rpm.

### The rev limiter is rough
- **The engine overshoots its limit, and a limit of 1,000 is overshot by about a quarter.** A cut lasts for whole revolutions, which take longer at a low speed. At full load, the simulated four peaks at about 1,250 rpm with a limit of 1,000, and stays within 200 rpm of a limit of 2,000. Set the limit well below what the engine can stand.
- **The fuel isn't cut,** so it goes into the exhaust unburned while the limiter is on.
- **A coil that's already charging still fires** at its usual time, so one spark can come after the limiter does.
- **The limiter knows the speed only by the teeth.** If tooth 0 is dropped, the limiter changes at tooth 1. Just under the limit, a false pulse that passes for the end of the gap can turn it on until the next teeth show that up.
- **The clock leaves a margin of under a microsecond in a revolution,** which is 0.07 rpm at a limit of 2,000, 0.6 at 6,000 and 1.7 at 10,000. A steady engine that's as close as that may be cut in some turns and not in others. A dropped tooth may change which turns those are, but doesn't widen the margin.

### The simulation and the log are only guides
- **The simulated engine is a sketch.** It lurches as a real one does, but don't tune a real one by it.
- **A failure to sync goes by the gaps alone,** so the count that it reports can be the right one.

## What's proved
These rules hold for any timestamps, allowance, rev limit and order of calls, so long as the board does its part. The proofs know the crank only by its pulses. A gap is any interval that looks like one, and an angle is what the teeth have counted, carried on at the last interval's speed. **It isn't proved that the count matches the real crank.**

A coil's *turn* is its one chance to fire in a revolution. The *trusted pace* is the speed at an earlier tooth, which is kept in case a recent one was false. The count is *in doubt* for a revolution after a very short interval or a dropped tooth.

**Sync**
- No coil begins charging without sync, which means that the latest gap came exactly a wheel's worth of teeth after the one before. A forgiven dropped tooth is counted, and a forgiven false pulse isn't.
- Good teeth gain sync and keep it. In a search, the first gap starts a count, which is abandoned if a coil is still charging a third of the way through it.
- A pulse where the missing tooth would be always loses sync.
- The clock's wraparound doesn't change an interval of up to 71 minutes. A longer one can't be mistaken, since a timer is always set to forget a tooth that's half a second old.

**Charges and sparks**
- Each coil fires at most once per revolution, as the teeth count it, and only a charging coil is fired.
- No coil is left charging beyond its limit. As a charge starts, a timer is set for the limit less the latency, and isn't revised while that charge lasts. `on_timer` fires the coil once that time has come.
- One coil charges at a time, and starts as soon as its spark is a dwell away. It waits only:
  - for the limiter to go off, or for the coil before it
  - for a tooth within 150 degrees of top dead center, or 90 if the count is in doubt
  - for a tooth that's overdue by `timer_latency` or more, or that should come before the charge
  - until the charge limit wouldn't force its spark more than two slots ahead of the trusted pace.
- No charge starts while its spark is a dwell or more beyond the next tooth.
- A charge starts only if it can have half its dwell by 20 degrees after top dead center. It then gets that much, unless a tooth finds it still going at 20 degrees after, and fires it there.
- While sync lasts, a coil is skipped only when it's too late for half its dwell. Any of the waits above can make it too late, so it isn't proved that an engine gets every spark.
- A spark is planned for the table's angle, to the microsecond. It's put off only to get half the dwell, by a slot if a tooth should come first, or to be no more than two slots ahead of the trusted pace. Only the charge limit, or that tooth at 20 degrees, brings it sooner. A loss of sync leaves the plan as it was.

**Reports**
- Each loss of sync is logged once, and nothing else is logged as a loss.
- A stretch without sync is reported once, at the pulse that makes four times `slots`, and nothing else is reported in that way. The report has that pulse's time, the teeth that the setup calls for, and the teeth between the stretch's last two gaps.
- While sync lasts, each pulse is either near the next tooth's expected time or reported once as a fault. The report has the pulse's time, and its kind and tooth agree with what was counted.
- No more faults are forgiven in a revolution than the allowance, which only the gap or a gain of sync renews. Forgiving needs sync, and both the last period and the last revolution have to show 400 rpm or more.

**The rev limiter**
- It's on just when there's sync and the last revolution was timed as faster than the limit, by any fraction of an rpm. The count that gains sync is timed too. If tooth 0 was dropped, the time rests on the guess that NOTES.md describes.
- No coil begins charging while it's on.

Last, **the handlers can't panic, loop forever or allocate,** apart from what your board does.

## What's only tested
The proofs leave out these jobs, which are tested instead:
- The driver works out the rpm, and looks up the advance and the dwell.
- It chooses the trusted pace, decides when the count is in doubt, and gives the first turn after sync to the nearest coil.
- It decides which pulses to forgive and as what, which of two close pulses is the tooth, the period after a fault, and how long the teeth have to keep near their times after one.
- It fills in the time, tooth and reason of a loss, and words each report.

Other tests judge the sparks by the crank's true time and angle. Their timers are as late as `timer_latency` allows, and their teeth often are too. They have no allowance or rev limit unless they say so, and most use slots of whole microseconds.
- **At a steady speed,** every charge and spark agrees with a plain model, on every wheel from 60 to 7,000 rpm, with drawn batteries, tables and limits. With the stock tables and 18, 24, 36 or 60 slots, no spark is missed up to 4,000 rpm, or up to 6,500 on 12 volts or more.
- **Cranking sparks** are within a degree on a weak battery, with a 36-1 or a 60-1 that's well mounted, and can be two degrees late on the weakest. With any wheel of 18 to 40 slots, however it's mounted, they're within 12 degrees.
- **A dropped tooth** makes no spark early or over a slot late, with the stock tables, on 14 volts and up to 4,000 rpm. In the same conditions, a lurch of up to a quarter costs no spark, and moves none by over half a slot. After a loss of sync, the sparks return at the end of the next full count.
- **One false pulse** brings no spark more than three slots early, at any allowance and at steady speeds from 100 to 6,500 rpm. With no allowance, it costs only the sparks until sync returns.
- **With an allowance, one fault** costs no sync and no spark, and moves none by over two slots, unless it's a pulse where the missing tooth would be. That's with the stock tables and latency, on 14 volts, at a steady 500 to 4,000 rpm, after two clean revolutions with sync. It holds beside the gap just under a rev limit too.
- **Repeated faults,** lurches and stalls overcharge no coil, with drawn tables, limits, allowances and rev limits. No coil fires twice in a revolution, short of the bursts above. Each spark is timed as the last good tooth foretold, unless a fault has hidden the gap or come since just before it.
- **A sound wheel gets the same charges and sparks with an allowance,** and has nothing forgiven, if its period changes by up to a tenth at each slot. So does a sound simulated engine with a well mounted gap, on drawn drives.
- **A sound wheel at a steady speed is never reported** as failing to sync, even with one fault.
- **A wrong count is lost within a revolution** once the wheel turns steadily, after drawn slips, lurches and faults with an allowance. With a chipped tooth, that's tried after a slip of up to a quarter turn, after two filled gaps, and after four other faults and one filled gap.
- **A rev limit** changes no spark until a revolution is too fast, and never changes the reading of the speed. It changes no sync or report, unless a charging coil abandons a count. An engine that stays over it gets no sparks, even through faults, and one that's back within it gets all that it has time for. Just outside the clock's margin, a steady crank is judged by its true speed, whichever tooth is dropped.
- **A slow board** misses no spark within the speeds given above, with interrupts up to 500 microseconds late. One that takes back a waiting interrupt is tried at the charge limit, and from 1,000 to 4,000 rpm.
- **The whole driver does the same wherever the clock wraps,** at any allowance.

The simulated board and engine are only tested. NOTES.md has the rules that must always hold and the finer ones that this page leaves out, and AGENTS.md says where the code and tests for each are.
