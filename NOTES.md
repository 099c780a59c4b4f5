# Notes

## Rules that must always hold
1. No walk or clearance is ever cut short, on either street, even across a retiming. A green lasts
   for the walk that was in force when it began, and so does a hold. No junction is entered or
   changed to have a clearance of 0.
2. Every second borrowed from a cross street is repaid within the junction's set number of cycles.
   A cycle that repays doesn't lend, so a debt is never rolled over.
3. A cycle never lends more seconds than the engineers allowed when it began.
4. An emptier bus's grant or repayment never takes a cycle or a green from a fuller bus, unless the
   cycle that lends has begun. From then on both are fixed, and may hold up any bus.
5. A timeline can be driven: the bus crosses each junction on a green that the junction's cycles
   show, and each arrival follows from the crossing before it, by the route's travel time or the
   reported one, whatever grants it has won or lost since it was booked. A cycle that hasn't begun
   lends only to a bus that's to cross in those seconds.
6. The past stays as it was. A cycle that has begun keeps its lights and its grant, and is still
   repaid, even if the bus is cancelled. A crossing that's been made keeps its time, its arrival
   and its delay. Unless the clock is set back, that goes for whatever a read has shown as past,
   however long a change takes to save and however many are waiting.
7. Only engineers change junctions, and only planners change routes and bookings. Only controllers
   and planners report buses.
8. No junction or departure is changed more than 10 days after the last such change or
   confirmation, and only the admin confirms. Deleting what's past its 30 days isn't such a change,
   and nor is a request in which no report is accepted.
9. A bus arrives exactly when its last accepted report for that leg has it arrive, through any later
   change or restart, unless a planner has since moved it to another time.
10. A moved bus keeps its id and its place in a tie.
11. A refused request to change a departure changes neither field, and no timeline.
12. Once a hold has begun, no retiming puts off the end of the corridor's green. Grants are left out
    of that comparison.
13. The only admin can't leave, even if several try at once.

## Other rules

### Grants
- A grant helps if it gets its bus across that junction sooner, even if the bus then waits longer at
  the next red. If a longer and an earlier green would do equally well, the bus gets the longer one.
- A repayment may delay an emptier bus beyond the time that it would take with no priority at all.
- A cycle may change until the second it begins, with no margin.

### Junctions and routes
- `lendable_seconds` can't be more than the cross street's green less its walk (400 `shortens_walk`).
- A junction that's saved with a clearance of 0 has to be given clearances in its next change, even
  one that only stops its lending (400). That makes the change a retiming.
- A change that isn't a retiming leaves a waiting timing's `takes_effect_at` where it is.
- A leg's travel time includes its stations. Buses don't queue behind each other, both directions
  share the corridor green, and a route may pass a junction twice.

### Departures
- A departure has to be in the future (400 `too_late`), within 366 days (400 `too_early`), and on a
  whole second.
- A refusal names the first departure with an unknown route or a time that can't be booked, or the
  first leg with an unknown junction. A field that isn't well formed is named before any of those.
- Any planner may change or cancel any departure until it crosses its last junction (409 `finished`).
  A cancelled departure is deleted, though a grant that it keeps still shows its id.
- A bus may be moved even once its `departs_at` has passed. A `departs_at` that's sent is checked
  even if it's the one that the bus has. `finished` comes before those checks, and `under_way` after.
- A change to a departure that has neither field names `passengers` as the one at fault.

### Reports
- A report changes a leg's travel time for that bus alone.
- A report for a leg that the route doesn't have is `not_next`. Any text that isn't a departure's id
  is `not_found`, and any whole second up to now is `too_late`, even one before 1970.
- A report that's carried forward replaces an earlier one for the next leg, and its delay is shown on
  that leg.

### Time
- Reading routes never waits for a change, and a disk that's only full holds up no read.
- If the machine's clock is set back to before the last change to a junction or a departure, or the
  last confirmation, the service's time stands still there until the clock catches up. The 10 days
  count from there too, and a confirmation doesn't move it back.
- The 10 days and the 300 seconds are counted in whole seconds, and a fraction is dropped.
- A confirmation may be made at any time. One that's made before the very first change starts the
  10 days for it.
- `check_clock` comes after the check of the caller's role, and before any other check of the change
  but that its fields are well formed.
- Departures and grants are kept for 30 days, counted back from the last change to a junction or a
  departure, or the last confirmation, and then deleted.

### Sizes
- A name has 1 to 64 ASCII letters, digits and hyphens. A green or a walk is 1 to 600 seconds, and a
  debt is repaid within 1 to 10 cycles. A route has 1 to 100 legs, each of 1 to 7,200 seconds. A bus
  carries 0 to 1,000 passengers.
- A request's reports may take 1 MiB between them (413).
- There may be 2,000 junctions and 10,000 routes (409 `over_quota`).
