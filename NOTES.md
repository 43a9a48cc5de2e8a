# Notes

## Rules that must always hold
Each holds at any fault allowance and any rev limit.
1. No coil begins charging until the gap has been confirmed by a full tooth count.
2. Each coil fires at most once per revolution, which runs from that coil's own bottom dead center. The limit is noise that no driver can tell from a crank that's speeding up, and README.md says how much that takes.
3. No coil charges beyond its limit, even if the engine stops or the sensor fails.
4. Timer wraparound never changes a calculated interval.
5. Every loss of synchronization is logged, once.
6. A turning engine gets its sparks, or else the driver says that it can't sync or that the limiter is on. README.md gives the limits on a slow board, and on the time that a coil has to charge.
7. A tooth takes a few integer operations, and no signal can crash the driver.
8. At a steady speed with the stock tables, one false pulse never brings a spark more than three slots ahead of the table's angle. A missed spark is better than an early one, but rules 2 and 3 come first.
9. Once four times `slots` pulses in a row have come with no sync and no stall, that has been reported as a failure to sync, exactly once. Nothing else is reported in this way, and a sound wheel at a steady speed never is, even with one false pulse or one dropped tooth.
10. Forgiving never hides a wrong count. Once a sound wheel turns steadily again, within a revolution the count is right or sync is lost. So it is with a chipped tooth, short of the noise that README.md gives as the limit.
11. Every forgiven fault is reported exactly once, and no revolution has more than the allowance.
12. A rev limit only cuts sparks. An engine that never turns a revolution faster than its limit, as its teeth show it, gets exactly the charges and sparks that it would with no limit. While the limiter is on, the driver keeps its sync, reads the speed and reports faults just as it would with none.
13. An engine that stays over its limit doesn't go on getting sparks.

## Other rules
These are the ones that neither SPEC.md nor README.md gives.

### Sync
- While faults aren't being forgiven, an interval from half the last period up to 1.5 times it is a tooth, and one from 1.5 up to 2.75 times it is the gap. Anything else, or either one at the wrong count, loses sync.
- A gap at the wrong count starts a new count, unless it comes straight after another gap. A count that fails before there was sync isn't logged by itself.
- A stall is logged as a loss even when the engine was just switched off. Until then, `is_synced` and `rpm` keep their last values.
- A stretch without sync begins with the driver's first pulse, the first after a stall, or the one after the pulse that lost sync. Every pulse counts, true or false.
- In a failure to sync, a gap is any interval that looks like one, at whatever count, even straight after another. It belongs to the pulse that ends it. So the gap that lost sync is left out, and one that ends at the stretch's first pulse, or at the reported one, counts.

### Charges and sparks
- A very short interval is one of three quarters of the last period or less. Just after a dropped tooth, it's measured from when that tooth was due. For the next revolution the count is in doubt, and no dropped tooth is forgiven, since the period may be a false pulse's.
- The first tooth that finds a coil too late for half its dwell passes the turn to the next coil.
- Beyond the end of a table's axis, its last entry holds.

### Forgiving faults
- Counting in the last tooth's periods, a tooth that's one slot away has to come from 0.85 up to 1.16, one that's two away from 1.71 up to 2.32, and one that's three away from 2.75 up to 3.5. A tooth that's one slot away may come from 0.78 if the last period shows under 400 rpm, or was shorter than the one before by a twentieth or more. For a revolution after any forgiven fault, these limits hold even under 400 rpm, and a tooth outside them loses sync.
- A pulse that fits the next tooth is that tooth. One that fits the tooth after it shows a dropped tooth, which is counted as though it had come on time. One from 0.5 up to 1.5 periods into the gap is where the missing tooth would be, even if the tooth before the gap was dropped. One that's too late for both teeth loses sync, and any other is false.
- A false pulse doesn't put off a stall.
- Of two pulses that both fit a tooth, the first is the tooth, unless the second is nearer to the expected time. The second never takes the first's place by the 0.78 edge, or if the period before them showed under 400 rpm. The report has the second one's time, and the number of the tooth that the false one followed.
- A dropped tooth is reported with the time of the next pulse. It counts from when it was due, for the two revolutions that have to follow a gain of sync or a different dropped tooth.
- A dropped tooth beside the gap, or a false pulse inside it, counts against the allowance of the revolution that's ending.

### The rev limiter
- A revolution ends at the pulse that's taken for tooth 0. If a nearer pulse takes its place, the revolution is judged again.
- A dropped tooth 0 ends its revolution at a guess, which is two periods after the tooth before it. If that times a revolution to within 2 microseconds of the time between the teeth before its two gaps, the difference is put down to rounding, and those teeth's time stands.
- When the limiter goes off, a coil whose turn has begun is charged if it still has time for half its dwell.
- A cut changes which coil, if any, is charging when sync is lost, and so whether the next count is abandoned. Sync can then return a revolution sooner or later than with no limit.
