# Reviews

## 2027-01-08, at 5e4306f: no bug found

### What was tried
On the built server:
- About 3,400 random bookings, moves, recounts, cancellations, reports and retimings, in real time on
  short cycles, with 37 kills. After each, the timelines, grants, cycles and `replanned` were
  compared with a planner that was written for this review, and the refusals with README.md.
- 36 callers at once moving, recounting and sending stale reports for the same buses, and then a kill.
- Each role and a stranger on the routes, repeated keys, and a member who left and joined again.
- Odd times (the years 0 and 9999, a leap second, fractions), odd JSON, and another list's `from`.
- Five large timetables, such as 10,000 buses in one second and 200,000 crossings at one junction.
  The slowest change took 2.8 seconds, and a kill lost nothing.

On the simulated clock: setting it back and ahead, and ties after a restart under an earlier clock.

### For the owner to decide
README.md or NOTES.md names each of these, so none counts as a bug. Each was seen, and could hurt a
user. A is README.md's bus, with 80 passengers at 07:00:00.

1. **A wrong date at the very first change can't be undone.** The junctions were entered under a
   clock ten years fast. After it was put right, a restart and `POST /clock` (204), a booking for
   that morning got `too_late`. Only a new data folder mends that. Should the admin be able to move
   the saved time back?
2. **One change under a fast clock stops the service until that date.** With the clock three days
   fast, a report for next week's bus was accepted. Back at 06:51, A was `finished`, a booking for
   08:00 got `too_late`, and `/cycles` listed the lights of three days later, with no warning.
   `POST /clock` gave 204 and mended nothing. The same answer would settle this.
3. **Setting the clock back can wipe out a debt.** At 07:00:50, calle-45 had lent A 6 seconds. The
   clock was set back to 06:59:30, and A was cancelled. The grant vanished, and the 07:01 cycle
   repaid nothing, though SPEC.md has every borrowed second repaid.
4. **A bus that never left can't be put off once its first crossing is due.** At 07:00:36, moving A
   to 07:10 got `under_way`. From 07:01:15 a report got `finished` too, so it has to be booked
   again under a new id. This bears on the first open question in NOTES.md.
5. **Moving a reported bus doesn't move its timeline.** A reported bus that was moved half an hour
   earlier got 200, the same arrival, and a `delay_seconds` of 1,860. Two minutes later got
   `contradicts_report`. No request withdraws a report, and the advice to report first stops at two
   hours: a report three hours on got `out_of_range`. This is the second open question.
6. **A repayment can cut off a fuller bus.** At 07:00:01, just after A's cycle began, a bus with 250
   passengers was moved to 07:00:50. It reached calle-45 at 07:01:25, usually green, and waited 35
   seconds because that cycle repays A's grant. The next cycle could have repaid it in time. Rule 4
   allows this, but NOTES.md also says that a repayment "never cuts off a fuller one", with no
   exception. Should a repayment that's still to come give way, or should that line change?

## 2027-01-08, at 939db7c: no bug found

This second review looked where the one above didn't, and left its six gaps as they are.

### What was tried
On the built server, with its clock shifted where days had to pass:
- Five minutes of 24 readers and 5 writers on short cycles, with 7,000 other buses booked and 8 kills.
  In 150,000 reads, no begun cycle or made crossing changed. The cycles that were shown kept their
  clearances, and lent and repaid just what the grants say.
- 36 days of a full timetable a day. Booking each took under 0.4 seconds, and memory reached 312 MB.
  Old rows were deleted, also from 200,000 crossings at once, and after the clock had been a year fast.
- Data saved by the builds of 39df60f and 877ca53. It opened with the same timelines and grants, and
  took a move and a report. Those builds then refused to start on it, and lost nothing.
- A journal that was cut short, emptied, removed or had a bit flipped, and a second server on the
  same folder, also through a link. The server refused to start each time. A write to a folder that
  had been replaced while in use got 503.
- 200 changes at once with callers hanging up, a stop while busy, and a booking whose time passed, or
  whose planner was dismissed, while its body was being sent. Each reply agreed with what was saved.
- Retried timetables of up to 5,000 buses, cycles 360 days ahead, paging past cancelled buses, form
  bodies, and members' names that look alike.

On the simulated disk: repeats, reused keys and stale reports while it's full. None held up a read.

### For the owner to decide
Each was seen, and could hurt a user. None counts as a bug: README.md allows the first two, and the
last two are the server library's defaults.

1. **Retimings can keep the cross street red for as long as they go on.** A junction with a 60-second
   cycle was retimed 21 times, 30 seconds apart, each time to start its cycle 59 seconds later. The
   corridor's green lasted 664 seconds, and nothing was repaid. Should a hold have a limit?
2. **A burst of single reports holds up everyone.** With 200,000 crossings booked, 200 requests of
   one report each were sent at once. 83 got 503 and weren't saved, and a read of a junction's cycles
   waited 29 seconds. README.md says to send reports together, but nothing makes a caller do so.
3. **A retry is only safe for a day.** A timetable of three buses was sent again under the same
   `idempotency-key`. After 23 hours that booked nothing, and after 25 it booked all three again.
   README.md names no limit. Should it, or should keys last longer?
4. **The only admin can leave.** After their `DELETE /me` (204), a restart with the same `ADMIN_NAME`
   added no admin. Eleven days later an engineer's change got `check_clock`, with nobody to confirm
   the date. A restart with a new `ADMIN_NAME` mended it, which the log says and README.md doesn't.

## 2027-01-08: the owner's answers

All ten gaps above are settled. Four were mended, and README.md has their rules: moving a reported
bus, retimings during a hold, reads in a burst, and the only admin's leaving. The other six stay as
built.
