# Notes

## Open questions
- **What are the two timers for?** The spec doesn't say how many coils there are. Here one timer starts a charge and the other ends it, and up to four coils take turns, so that the driver suits a six or a V8. The price is that only one coil charges at a time, as with the distributor.
- **Where does a revolution begin?** For each coil, at its own bottom dead center. Counting from the gap would allow two sparks in one compression stroke, whenever the advance moved a spark across the gap.
- **What if sync is lost in the middle of a charge?** A coil can't be switched off without a spark. It fires when it was already planned to, since firing at once could kick the engine backward.

## Rules that must always hold
1. No coil begins charging until the gap has been confirmed by a full tooth count.
2. Each coil fires at most once per revolution.
3. No coil charges beyond its limit, even if the engine stops or the sensor fails.
4. Timer wraparound never changes a calculated interval.
5. Every loss of synchronization is logged, once.
6. A turning engine gets its sparks, on the right coil and close to the table's angle, even in a rough start.
7. A tooth takes a few integer operations, and no signal can crash the driver.
