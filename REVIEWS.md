# Reviews

## 2027-01-08, at 5e4306f: no bug found

### What was tried
On the built server:
- About 3,400 random bookings, moves, recounts, cancellations, reports and retimings, in real time on
  short cycles, with 37 kills. After each, the timelines, grants, cycles and `replanned` were
  compared with a planner that was written for this review, and the refusals with README.md.
- 36 callers at once moving, recounting and sending stale reports for the same buses, and then a kill.
- Each role and a stranger on the routes, repeated keys, and a member who left and joined again.
- Odd times (the years 0 and 9999, a leap second, fractions), odd JSON, and another list's `from`.
- Five large timetables, such as 10,000 buses in one second and 200,000 crossings at one junction.
  The slowest change took 2.8 seconds, and a kill lost nothing.

On the simulated clock: setting it back and ahead, and ties after a restart under an earlier clock.

### For the owner to decide
README.md or NOTES.md names each of these, so none counts as a bug. Each was seen, and could hurt a
user. A is README.md's bus, with 80 passengers at 07:00:00.

1. **A wrong date at the very first change can't be undone.** The junctions were entered under a
   clock ten years fast. After it was put right, a restart and `POST /clock` (204), a booking for
   that morning got `too_late`. Only a new data folder mends that. Should the admin be able to move
   the saved time back?
2. **One change under a fast clock stops the service until that date.** With the clock three days
   fast, a report for next week's bus was accepted. Back at 06:51, A was `finished`, a booking for
   08:00 got `too_late`, and `/cycles` listed the lights of three days later, with no warning.
   `POST /clock` gave 204 and mended nothing. The same answer would settle this.
3. **Setting the clock back can wipe out a debt.** At 07:00:50, calle-45 had lent A 6 seconds. The
   clock was set back to 06:59:30, and A was cancelled. The grant vanished, and the 07:01 cycle
   repaid nothing, though SPEC.md has every borrowed second repaid.
4. **A bus that never left can't be put off once its first crossing is due.** At 07:00:36, moving A
   to 07:10 got `under_way`. From 07:01:15 a report got `finished` too, so it has to be booked
   again under a new id. This bears on the first open question in NOTES.md.
5. **Moving a reported bus doesn't move its timeline.** A reported bus that was moved half an hour
   earlier got 200, the same arrival, and a `delay_seconds` of 1,860. Two minutes later got
   `contradicts_report`. No request withdraws a report, and the advice to report first stops at two
   hours: a report three hours on got `out_of_range`. This is the second open question.
6. **A repayment can cut off a fuller bus.** At 07:00:01, just after A's cycle began, a bus with 250
   passengers was moved to 07:00:50. It reached calle-45 at 07:01:25, usually green, and waited 35
   seconds because that cycle repays A's grant. The next cycle could have repaid it in time. Rule 4
   allows this, but NOTES.md also says that a repayment "never cuts off a fuller one", with no
   exception. Should a repayment that's still to come give way, or should that line change?
