# Notes

## Open questions about the spec
- **Which replacement rules can a committee supply?** The spec names none. The program offers two,
  modeled on German works council elections, and each applies only once the committee has named it.
  The first takes the group's next candidate from the same list. Failing that, the second gives the
  seat to the highest unused quotient of a list that still has a candidate of the group. Under
  both, those outside the group who hold the lowest quotients give way.
- **What if the minimum can't be met?** The seats stay with their holders, and the result says that
  the minimum isn't met, and why.
- **Where do an exhausted list's seats go?** To the next highest quotients of the other lists. They
  stay vacant only when no list can fill them.
- **Can a list without votes win a seat?** No, not even one that would stay vacant or that the
  minimum needs.
- **Can one person stand on two lists?** No. A name that's already entered is refused, so namesakes
  need something to tell them apart, such as a department.

## Rules that must always hold
1. Seats go to the highest quotients, compared exactly, with no rounding.
2. A tie that decides who sits is settled by our drawing of lots, never by the program.
3. Nobody gets two seats.
4. Every replacement names a rule that we supplied, and leaves the number of seats unchanged.
5. Nobody loses a seat unless the minimum needs it, and a minimum that isn't met is reported.
6. Trying a recount figure never changes the real figures or lots.
7. What we entered isn't lost without our being told.
