# Notes

## Open questions for the owner
- **May a junction that's saved with a clearance of 0 be told to stop lending?** A change sends the
  whole junction, and a clearance of 0 gets 400. So for now its only change is a retiming that gives
  it clearances, and while it's repaying, that has to wait for a gap between its debts.

## Rules that must always hold
1. No walk or clearance is ever cut short, on either street, even across a retiming.
   A green lasts for the walk that was in force when it began, and so does a hold. A retiming
   waits for that walk, by whole cycles if it has to. No junction is entered or changed to have a
   clearance of 0.
2. Every second borrowed from a cross street is repaid within the junction's set number of cycles.
   A cycle that repays doesn't lend, so a debt is never rolled over.
3. A cycle never lends more seconds than the engineers allowed when it began.
4. A fuller bus never loses a cycle to an emptier one, unless that cycle has already begun or is
   repaying one that has.
5. A timeline can be driven: the bus crosses each junction on a green that the junction's cycles
   show, and each arrival follows from the crossing before it, by the route's travel time or the
   reported one, whatever grants it has won or lost since it was booked. A cycle that hasn't begun
   lends only to a bus that's to cross in those seconds, after a report too.
6. The past stays as it was. A cycle that has begun keeps its grant and is still repaid, even if
   the bus is cancelled. A retiming never changes its lights. Unless the clock is set back, a cycle
   that's been shown as begun keeps those lights, and a crossing that's been shown as made keeps its
   time, however long a change takes to save and however many are waiting. A report or a move alters
   no cycle that has begun, and no crossing that's been made, nor the arrival or the delay there.
7. Only engineers change junctions, and only planners change routes and bookings. Only controllers
   and planners report buses.
8. No junction or departure is changed more than 10 days after the last such change or
   confirmation, and only the admin confirms. Deleting what's past its 30 days isn't such a change.
   Nor is a request in which no report is accepted: it doesn't save the time or start the 10 days
   again, though it gets `check_clock` when a change would.
9. A bus arrives exactly when its last accepted report for that leg has it arrive, through any later
   change or restart, unless a planner has since moved it to another time.
10. A moved bus keeps its id and its place in a tie.
11. A refused request to change a departure changes neither field, and no timeline.
12. Once a hold has begun, no retiming puts off the end of the corridor's green. Grants are left out
    of that comparison.
13. The only admin can't leave, even if several try at once.

## Other rules
- A cycle makes one grant, even if the winner leaves some of its seconds unused.
- A grant helps if it gets its bus across that junction sooner, even if the bus then waits longer at
  the next red.
- A repayment may delay an emptier bus, even beyond the time that the bus would take with no priority
  at all. It never cuts off a fuller one while the cycle that lends has yet to begin.
- The repayment of a cycle that has begun is fixed, and may hold up a fuller bus.
- A cycle may change until the second it begins, with no margin.
- A read that has waited 30 seconds for a change gets 504, and never the old plan. Reading routes
  doesn't wait, and a disk that's only full holds up no read.
- `lendable_seconds` can't be more than the cross street's green less its walk (400 `shortens_walk`).
- A retiming is refused while the junction is repaying a cycle that has begun (409
  `still_repaying`). Setting `lendable_seconds` to 0 lets that debt run out.
- Moving `cycle_starts_at` by whole cycles isn't a retiming. It's never refused as `still_repaying`
  or `still_holding`, and leaves `takes_effect_at` as it was.
- A junction can't be deleted, and a route can't be edited. Enter a new route under another name.
- A leg's travel time includes its stations, and only a report changes it, for that bus alone. Buses
  don't queue behind each other, both directions share the corridor green, and a route may pass a
  junction twice.
- A report for a leg that the route doesn't have is `not_next`. Any text that isn't a departure's id
  is `not_found`, and any whole second up to now is `too_late`, even one before 1970.
- A request's reports may take 1 MiB between them (413).
- A report that's carried forward replaces an earlier one for the next leg, and its delay is shown on
  that leg.
- If a longer and an earlier green would do equally well, the bus gets the longer one.
- A departure has to be in the future (400 `too_late`), within 366 days (400 `too_early`), and on a
  whole second.
- A refusal names the first departure with an unknown route or a time that can't be booked, or the
  first leg with an unknown junction. A field that isn't well formed is named before any of those.
- Any planner may change or cancel any departure until it crosses its last junction (409 `finished`).
  A cancelled departure is deleted, though a grant that it keeps still shows its id.
- A bus that has crossed a junction can't be moved. Until then it may be, even once its `departs_at`
  has passed. `finished` comes before the checks of the new time, and `under_way` after them. A
  `departs_at` that's sent is checked even if it's the one that the bus has.
- A change to a departure that has neither field names `passengers` as the one at fault.
- If the machine's clock is set back to before the last change to a junction or a departure, or the
  last confirmation, the service's time stands still there until the clock catches up. The 10 days
  count from there too, and a confirmation doesn't move it back.
- The 10 days and the 300 seconds are counted in whole seconds, and a fraction is dropped.
- A confirmation may be made at any time. One that's made before the very first change starts the
  10 days for it.
- `check_clock` comes after the check of the caller's role, and before any other check of the change
  but that its fields are well formed.
- Departures and grants are kept for 30 days, counted back from the last change to a junction or a
  departure, or the last confirmation, and then deleted.
- Sizes: a name has 1 to 64 ASCII letters, digits and hyphens. A green, walk or clearance is 1 to
  600 seconds, and a debt is repaid within 1 to 10 cycles. A route has 1 to 100 legs, each of 1 to
  7,200 seconds. A bus carries 0 to 1,000 passengers.
- Quotas, besides those in README.md: 2,000 junctions and 10,000 routes (409 `over_quota`).
