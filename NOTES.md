# Notes

## Open questions for the owner
- **May two buses borrow from one cycle?** For now a cycle makes one grant, even if the winner
  leaves some of its seconds unused. Other buses may cross in the borrowed green.
- **Does a grant "help" if the bus then waits longer at the next red?** For now it does: a bus
  takes any grant that gets it through that junction sooner, with no look ahead.
- **May a repayment delay a bus?** For now it may delay an emptier bus, even beyond the time that
  the bus would take with no priority at all. It never cuts off a fuller one.
- **How much notice does a signal need?** For now a cycle may change until the second it begins.

## Rules that must always hold
1. Pedestrians always get their full crossing time, across either street, in every cycle.
2. Every second borrowed from a cross street is repaid within the junction's set number of cycles.
   A cycle that repays doesn't lend, so a debt is never rolled over.
3. A cycle never lends more seconds than the engineers allow.
4. A fuller bus never loses a cycle to an emptier one, unless that cycle has already begun.
5. A timeline can be driven: the bus crosses each junction on green, and each arrival follows from
   the crossing before it, whatever grants it has won or lost since it was booked.
6. The past stays as it was. A cycle that has begun keeps its grant and is still repaid, even if
   the bus is cancelled.
7. Only engineers change junctions, and only planners change routes and departures.
