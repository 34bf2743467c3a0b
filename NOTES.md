# Notes

## Open questions
SPEC.md is a short brief, so these were decided here. Each changes the numbers.
- **How is a fullness level held?** A new container arrives as soon as one has been picked up, so
  the bay stays at exactly that level. A real bay drifts, and takes its arrivals in bursts.
- **What is a day?** 24 hours of a longer trial, since containers stay for days. The bad day is the
  one with the most extra moves in any trial.
- **May the crane tidy up?** No. It moves only what is above the wanted container, and only within
  the bay.
- **Is a missed appointment booked again?** No. The rule goes on seeing the old booking.

## Rules that must always hold
1. Only the top container of a stack ever moves.
2. No stack is ever higher than the height limit.
3. No container is lost or doubled, and a truck leaves with the one that it came for.
4. The move counts in the report are those of a plain simulation of one bay at a time.
5. A rule sees booked pickup times, and never when a truck will really come.
6. The comparison is fair: every rule meets the same trucks, and the same options give the same
   report.
