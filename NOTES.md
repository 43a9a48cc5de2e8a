# Notes

## Rules that must always hold
Each holds at any fault allowance and any rev limit.
1. No coil begins charging until the gap has been confirmed by a full tooth count.
2. Each coil fires at most once per revolution, which runs from that coil's own bottom dead center. The limit is noise that no driver can tell from a crank that's speeding up: as many false pulses in a revolution as a quarter of the wheel's slots, rounded down (9 on a 36-1, and 4 on an 18-1), or fewer if the crank slows just as they come (4 on a 36-1, if it drops to half its speed). With an allowance, each stumble that has passed for a dropped tooth since the count was last right counts as one of those pulses.
3. No coil charges beyond its limit, even if the engine stops or the sensor fails.
4. Timer wraparound never changes a calculated interval.
5. Every loss of synchronization is logged, once.
6. A turning engine gets its sparks, or else the driver says that it can't sync or that the limiter is on. README.md gives the limits on a slow board, and on the time that a coil has to charge.
7. A tooth takes a few integer operations, and no signal can crash the driver.
8. At a steady speed with the stock tables, one false pulse never brings a spark more than three slots ahead of the table's angle. A missed spark is better than an early one, but rules 2 and 3 come first.
9. Once four times `slots` pulses in a row have come with no sync and no stall, that has been reported as a failure to sync, exactly once. Nothing else is reported in this way.
10. A sound wheel at a steady speed is never reported, even with one false pulse or one dropped tooth.
11. Forgiving never hides a wrong count. Once a sound wheel turns steadily again, within a revolution the count is right or sync is lost. So it is with a chipped tooth, short of the noise that README.md gives as the limit.
12. Every forgiven fault is reported exactly once, and no revolution has more than the allowance.
13. An engine that never turns a revolution faster than its limit, as its teeth show it, gets exactly the charges and sparks that it would with no limit.
14. An engine that stays over its limit doesn't go on getting sparks.
15. While the limiter is on, the driver keeps its sync, reads the speed and reports faults just as it does with no limit.

## Other rules
- One coil charges at a time.
- A coil that's charging when sync is lost fires when it was already planned to, and not at once.
- While faults aren't being forgiven, an interval from half the last period up to 1.5 times it is a tooth, and one from 1.5 up to 2.75 times it is the gap. Anything else, or either one at the wrong count, loses sync.
- A gap at the wrong count starts a new count, unless it comes straight after another gap. A count is abandoned if a coil is still charging a third of the way through it.
- Half a second without a tooth is a stall, and is logged even when the engine was just switched off. Until then `is_synced` and `rpm` keep their last values, but no charge starts once a tooth is overdue by `timer_latency`. Any sooner, it may only be waiting for its interrupt.
- A count that fails before there was sync isn't a loss of sync, and isn't logged by itself.
- In a failure to sync, a gap is any interval that looks like one, at whatever count, even straight after another. It belongs to the pulse that ends it. So the gap that lost sync is left out, and one that ends at the stretch's first pulse, or at the reported one, counts.
- A charge starts only after a tooth that's within 150 degrees of the coil's top dead center, and after the previous coil has fired or been skipped. At high speed, either can shorten the dwell.
- A charge that isn't due before the next tooth waits for that tooth, however late it is.
- An interval of three quarters of the last period or less may be a false pulse, so for the next revolution a charge starts only after a tooth that's within 90 degrees of top dead center.
- A spark is put off until its coil has had half its dwell, and is skipped if that would be more than 20 degrees after top dead center. The first tooth that finds this passes the turn to the next coil. A coil that's still charging at a tooth 20 or more degrees after it fires there.
- If a tooth should come before a spark, the spark waits up to one slot for that tooth. The charge limit overrides all waiting.
- When a tooth comes early, a spark is planned no more than two slots ahead of where the speed before that tooth would put it. A charge doesn't start so soon that its limit would end it before then.
- Beyond the end of a table's axis, its last entry holds.

## Forgiving faults
- The allowance is from 0 to 4 faults a revolution, and has to be 0 on a wheel of under 36 slots. Faults are forgiven only with an allowance, with sync, and while the last full revolution and the last tooth's period both show 400 rpm or more. Nothing is forgiven under 400 rpm, even a known chip.
- **How near a tooth must come.** Counting in the last tooth's periods, a tooth that's one slot away has to come from 0.85 up to 1.16, one that's two away from 1.71 up to 2.32, and one that's three away from 2.75 up to 3.5. The first two just take in a period that changes by a tenth at every slot. A tooth that's one slot away may come from 0.78 if the last period shows under 400 rpm, or was shorter than the one before by a twentieth or more.
- A pulse that fits the next tooth is that tooth. One that fits the tooth after it shows a dropped tooth, which is counted as though it had come on time. A pulse that's too late for both loses sync, and any other is false.
- A false pulse isn't counted, and doesn't put off a stall. Of two pulses that both fit a tooth, the first is the tooth, unless the second is nearer to the expected time and fits without the 0.78 edge, and the period before them showed 400 rpm or more. The report has the second one's time, and the number of the tooth that the false one followed.
- A pulse where the missing tooth would be loses sync. That's from 0.5 up to 1.5 periods into the gap, even if the tooth before the gap was dropped.
- A dropped tooth loses sync, as it would with no allowance, if it was due less than two revolutions after sync was gained, or after a different tooth was dropped.
- One fault more than the allowance loses sync, and the reason is too many faults.
- The allowance is renewed on gaining sync, and as the gap is passed. A dropped tooth beside the gap, or a false pulse inside it, counts against the revolution that's ending.
- A crank that stumbles to half its speed looks like a dropped tooth, and would put the count ahead. So for a revolution after a dropped tooth, a charge starts only after a tooth that's within 90 degrees of top dead center.
- For a revolution after any forgiven fault, a tooth has to come as near its time as above even if the crank slows to under 400 rpm, or sync is lost. Rules 2 and 11 come first.
- No dropped tooth is forgiven for a revolution after an interval of three quarters of the last period or less was counted. The period may then be a false pulse's, and rules 2 and 8 come first.
- With the stock tables, on 14 volts, at a steady speed from 500 to 4,000 rpm, and after two clean revolutions with sync, one dropped tooth or one false pulse costs no sync and no spark, and moves no spark by more than two slots, unless the pulse is where the missing tooth would be.
- A sound wheel whose period changes by at most a tenth from tooth to tooth gets the same charges and sparks at any allowance, with nothing forgiven.

## The rev limiter
- The limit is a whole number of rpm from 1,000 to 10,000, or none.
- The limiter is on while there's sync and the last full revolution, gap to gap, was faster than the limit by any fraction of an rpm. The count that gains sync is such a revolution. Nothing is logged for it.
- The limiter goes by the teeth, and its cut starts at the gap, even if a false pulse passed for the end of that gap.
- A dropped tooth 0 ends its revolution at the time when it was due, though the limiter can't change until tooth 1 shows the drop. If that guess times a revolution to within 2 microseconds of the time between the teeth before its two gaps, the difference is put down to rounding, and those teeth's time stands. If a nearer pulse takes the place of tooth 0, the revolution is judged again.
- No charge starts while the limiter is on. A coil that's already charging can only be stopped by a spark, so it fires at its usual time, and not at once. Rules 3 and 8 come first.
- When the limiter goes off, a coil whose turn has begun is charged if it still has time for half its dwell.
- A cut changes which coil, if any, is charging when sync is lost, and so whether the next count is abandoned. Sync can then return a revolution sooner or later than with no limit.
