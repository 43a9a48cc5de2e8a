# Reviews

## 2027-01-09, at commit 8aa0145
I ran the README's two examples from another package, and the demo. I played scripted wheels through the `Rig`, with periods that aren't whole microseconds: 150,000 with one fault, and 120,000 with up to five near a rev limit, each against a run with no fault or no limit. I tried one false pulse beside every chipped tooth of a 36-1, and ran the `Engine` 960 ways, by coils, wheel, limit, load and fault. Those scripted runs overcharged no coil and fired none twice in a revolution, and nothing panicked.

Below, the setup has two coils and top dead center at 90 degrees, on 14 volts at 30% load, unless it says otherwise. The first pulse is tooth 0 at time 0, and the first turn is number 1.

### Bugs
**1. With a chipped tooth, a wrong count is kept for good, and every spark is far from its angle.**
- Input: 36 slots, an allowance of 1, a slot every 1,000 us, and 200 turns. Tooth 20 is lacking from turn 5 on. Two false pulses come, at 215,000 and 251,000, where the missing tooth would be. The second can be anywhere from 250,810 to 251,140.
- Right answer: sparks at the table's 20 degrees, or none. README.md says that "a wrong count can last for a revolution", and that with a chipped tooth an engine that loses sync "won't fire again until the wheel is mended". Rule 11 says that forgiving never hides a wrong count, though it goes on to speak only of a sound wheel.
- What it did: it lost sync at 215,000, gained it at 273,000 on the chipped tooth, and kept it to the end. All 385 sparks from then on came **170 degrees before top dead center**. It logged no further loss and no failure to sync, and reported "tooth 14 was dropped" in every turn, which is a sound tooth. With tooth 32 chipped, they all came at 50 degrees. With no allowance, the wrong sync is lost within the turn.
- It needn't lose sync first. Take an allowance of 2, tooth 34 lacking from turn 5 on, no false pulse, and one stumble, so that every pulse after 226,000 comes 1,000 us later. Sync was never lost, and the sparks were still at 30 degrees in turn 200. The reports named tooth 0. On a sound wheel, the same stumble loses sync within the turn.

**2. With tooth 0 dropped, the limiter misjudges a steady engine that's close to its limit, either way.** The harm is small, since at a steady speed I saw it only within an rpm or so of the limit. But the ticket says that exactly at the limit isn't faster, that any fraction over it is, and that a forgiven tooth counts as though it had come on time.
- Input: 36 slots, an allowance of 1, a limit of 2,000, and ten turns at exactly 2,000 rpm. Slot k passes at 2,500 k / 3 us, rounded down, so every turn takes 30,000 us. Tooth 0 is lacking in turn 5 alone.
- Right answer: the limiter never comes on, and there are 16 sparks, as with no limit. NOTES.md also says that one dropped tooth at this speed costs no spark.
- What it did: the limiter was on from 120,833 to 150,000, and there were 14 sparks.
- The other way: take 60 slots, an allowance of 1, a limit of 6,000, and 100 turns at 6,001 rpm. Slot k passes at 1,000,000 k / 6,001 us, rounded down, so every turn takes 9,998 or 9,999 us. Tooth 0 is lacking from turn 4 on. By rule 14 there should be no spark, and on a sound wheel there's none. The limiter went off in every third turn, and there were 64 sparks, up to the end of the run.

### Known gaps, for the owner to decide
README.md or NOTES.md names each of these. I tried them, and they could hurt.
- **A crank that rocks back gets a spark.** On a scripted twin with a 36-1, which bounced sharply off compression at 100 to 200 rpm, 361 sparks came while it turned backward in 2,000 tries, at up to 166 degrees before top dead center. README.md's own trial gives 125. A gentle rock got none in 2,000.
- **Sparks can stop at high speed with nothing to say so,** though rule 6 has no exception for that. On 6 volts at 5,200 rpm, a four with a 36-1, an allowance of 1 and tooth 20 chipped got no spark once the chip was found, with no loss or failure. On a sound wheel it missed none. README.md says only that a dropped tooth "shortens the dwell". On 12 volts or more, none was missed up to 7,000 rpm.
- **One false pulse can bring a spark well forward.** With no allowance, on a 36-1 at 1,667 rpm, I got 40 degrees where the table has 20. That's within rule 8.
- **A low limit is overshot by more than "a little".** At full load with a limit of 1,000, the simulated engines peak at 1,250 to 1,300 rpm. At 3,000 they stay under 3,060.
- **The open question on rule 13 is real, and small.** At exactly 2,000 rpm with that limit, 60 slots and top dead center at 58.5 degrees, a false pulse at 149,860 costs one more spark than with no limit. With an allowance of 1, it only starts that charge 225 us late.

## 2027-01-09, a second look, at commit b45f452
The review above went mostly by scripted wheels and the limiter, so I tried starts, whole drives and slow boards, from another package. Its two bugs are still open, since the code hasn't changed.
- I cranked the `Engine` 36,000 ways, by wheel, coils, mounting and battery, and judged each spark by the crank's true angle.
- I ran it on 5,700 drives with leaky leads, a chipped tooth, both or neither, taking in every tooth of a 36-1 and a 60-1.
- I played 20,000 steady wheels with late interrupts, through the `Rig` and through a board that takes back a waiting interrupt. None overcharged a coil.
- Pauses of 36 to 143 minutes and a wrong `slots` went as README.md says. The bench took 24 ns a tooth, in under 1 MB. Nothing panicked.

Settings that aren't given below are the defaults.

### Bugs
**1. A sound, coarse wheel can gain sync at the wrong place while cranking, and keep it, so the sparks are 60 degrees early.** It takes no noise, chip or allowance.
- Input: `Engine(Setup { slots: 12, coils: 1, top_dead_center: 270 * degree })`, run for 10 seconds with `Controls { starter: true, battery_millivolts: 10_500, has_fuel: false }`.
- Right answer: sparks near the table's 4 degrees, or none and a report. README.md advises against this wheel and mounting, but allows them, and says what they cost: a crank that changes speed too much "never gains sync, so it gets no sparks, and the driver says that it can't sync", and on a 12-1 cranking sparks are up to 8 or 12 degrees early. By rule 11, a wrong count is meant to show itself.
- What it did: it gained sync and kept it, and all 26 sparks came **64 degrees before top dead center**. It logged no loss and no failure. With fuel, the first spark lit and stopped the crank dead, where a real one would kick back, and only a stall was logged. With 36 slots, the same engine starts.
- How widely: I saw it with top dead center from 264 to 276 degrees, and from 10.2 to 10.9 volts. It can happen with the advised mounting too, on a very flat battery: with 16 slots, four coils, top dead center at 45 degrees, the crank resting at 99 and 4,399 millivolts, all 31 sparks came 45 to 69 degrees after top dead center, with nothing logged. I never saw it with 18 slots or more.

**2. On a board that's slow, but within README.md's terms, a coil or the whole engine gets no sparks, and nothing says so.**
- Input: a `Rig` with 120 slots, one coil and top dead center at 180 degrees, on 14 volts at 30% load. A sound wheel turns 100 times at 4,000 rpm, so slot k passes at 125 k us. Each tooth is handled 100 us after its capture, which is just as late as the default timers are: `run_until(at + 100)`, and then `tooth(at, 14_000, 30)`.
- Right answer: a spark in every turn once there's sync, or a report, by rule 6. README.md's only limit on a late tooth is that "interrupts have to take less time than a tooth does", and that's for a board that takes back a waiting interrupt. These take 100 us, and a tooth takes 125.
- What it did: it had sync from 30,000 on, and gave **no spark at all**, with no loss or failure while the wheel turned. With two coils and top dead center at 90 degrees, coil 1 never fired, so there were 98 sparks. With teeth handled 87 us late there were 197, and at 88 us there were 98.
- README.md's own example fails too. It allows 256 us on a 36-1 at 6,500 rpm. With `timer_latency: 200`, teeth handled 200 us late, two coils and top dead center at 90 degrees, coil 1 never fired. Each of these cases is the same on a board that takes back a waiting interrupt.

### Known gaps, for the owner to decide
README.md or NOTES.md names each of these. With a chipped tooth, each one strands the car, since sync doesn't come back.
- **Leaky leads and a chipped tooth together stop the engine if the chip is where a spark falls,** though README.md says that "a six with both needs 4". Take a six with a 36-1, top dead center at 60 degrees and an allowance of 4. Crank it for two seconds, and then run it at 40% load with both faults. With tooth 4, 5, 16, 17, 28 or 29 chipped, it lost sync within two seconds and stopped. Flooring it and then lifting off did that for 9 of the 35 teeth, and for 14 of the 59 on a 60-1. Either fault alone cost a six no sync.
- **With an allowance, flooring a twin from idle often loses sync.** With a 36-1, top dead center at 180 degrees and an allowance of 1, I went from no load at 570 rpm to full load at 60 moments in the turn. A sound wheel lost sync at 28 of them, and at none with no allowance. With tooth 9 chipped, those 28 stopped the engine. A four, or a twin with a 60-1, kept its sync in this trial.
- **One false pulse can be forgiven, and still cost a chipped engine its sync a turn later.** Take 36 slots, an allowance of 4, a slot every 1,000 us, and tooth 20 lacking from turn 5 on. After a false pulse anywhere from 236,710 to 236,750, sync was lost at 273,000. That pulse isn't "just when a dropped tooth should have" come, so README.md's list of faults that lose sync leaves it out. Only NOTES.md has the rule.
