# Borrowed Seconds of Green

This is an HTTP service that gives Bogotá's timetabled buses priority at traffic lights, while it
protects the streets that cross their corridor. When a bus would meet a red, the service borrows a
few seconds of green from the cross street, and repays them in the following cycles. Such a loan is
called a grant.

Engineers enter each junction's cycle and the seconds that it can lend. Planners book departures, and
get back a timeline that shows each grant and when it's repaid. Controllers report the buses that run
late or early. The service only makes the plan, and doesn't drive or watch the real lights.

## Running it

Build the server and start it:

    stet build
    ADMIN_NAME=admin ADMIN_PASSWORD='a long password' tmp/main

It listens on `HOST` and `PORT` (127.0.0.1:8080), and keeps its data in the folder `DATA` (data).

The examples on this page follow on from each other, so run them in order in a second shell. They
need curl and GNU date. First have the admin appoint an engineer, a planner and a controller:

```sh
token() { curl -s 127.0.0.1:8080/$1 -d "name=$2&password=a+long+password" | sed 's/.*"token":"\([^"]*\)".*/\1/'; }
call() { curl -s -H "Authorization: Bearer $1" -X $2 "127.0.0.1:8080$3" --json "$4" -w '\n'; }

admin=$(token login admin); elena=$(token join elena); pablo=$(token join pablo); carla=$(token join carla)
call $admin PUT /staff/elena '{"role": "engineer"}'
call $admin PUT /staff/pablo '{"role": "planner"}'
call $admin PUT /staff/carla '{"role": "controller"}'
```

Then enter two junctions and a route, and book a bus for tomorrow morning:

```sh
for name in calle-45 calle-53; do
  call $elena PUT /junctions/$name '{
    "cycle_starts_at": "2027-01-01T00:00:00-05:00",
    "corridor": {"green": 30, "walk": 20, "clearance": 3},
    "cross": {"green": 24, "walk": 12, "clearance": 3},
    "lendable_seconds": 8, "repay_within_cycles": 2}'
done

call $pablo POST /routes '{"name": "B10", "legs": [
  {"junction": "calle-45", "travel_seconds": 35},
  {"junction": "calle-53", "travel_seconds": 40}]}'

day=$(date -d tomorrow +%F)
booked=$(call $pablo POST /departures \
  '{"route": "B10", "passengers": 80, "departs_at": "'$day'T07:00:00-05:00"}')
id=$(echo "$booked" | sed 's/.*"id":"\([^"]*\)".*/\1/')
echo "$booked"
```

The reply has the bus's timeline. It's indented here, and your id and date will differ:

```json
{
  "departure": {
    "id": "06649611fc10e0c77189ff7c973b43ce",
    "route": "B10",
    "passengers": 80,
    "departs_at": "2027-01-09T07:00:00-05:00",
    "finishes_at": "2027-01-09T07:01:15-05:00",
    "delay_seconds": 0,
    "timeline": [
      {
        "junction": "calle-45",
        "arrives_at": "2027-01-09T07:00:35-05:00",
        "crosses_at": "2027-01-09T07:00:35-05:00",
        "wait_seconds": 0,
        "delay_seconds": 0,
        "grant": {
          "departure": "06649611fc10e0c77189ff7c973b43ce",
          "kind": "longer_green",
          "cycle_starts_at": "2027-01-09T07:00:00-05:00",
          "green_from": "2027-01-09T07:00:30-05:00",
          "seconds": 6,
          "repayments": [{"cycle_starts_at": "2027-01-09T07:01:00-05:00", "seconds": 6}]
        }
      },
      {
        "junction": "calle-53",
        "arrives_at": "2027-01-09T07:01:15-05:00",
        "crosses_at": "2027-01-09T07:01:15-05:00",
        "wait_seconds": 0,
        "delay_seconds": 0
      }
    ]
  },
  "replanned": []
}
```

The bus reaches Calle 45 at 07:00:35, just after the green would have ended. So it gets a longer
green of 6 seconds, which the 07:01 cycle repays, and then reaches Calle 53 on green. If a fuller bus
were booked for 06:59:56, it would take that cycle. The first would then wait until 07:01:00, meet a
red at Calle 53, and get an `earlier_green` there instead.

## How it plans

A cycle is `corridor green | clearance | cross green | clearance`, in whole seconds. A street's
`walk` is the least green that the pedestrians who cross alongside its traffic need. A
`clearance` is the amber and all-red after a green, and is 1 to 600 seconds. A junction that an
earlier release saved with 0 runs as it did until it's retimed.

- Buses are planned one at a time, fullest first. The earlier booking wins a tie.
- A bus that would meet a red gets a longer or an earlier green: whichever gets it across sooner, or
  else whichever borrows less. The seconds come out of that cycle's cross green.
- They're repaid by ending the corridor green early in the following cycles, as soon as there's room
  without cutting off a pedestrian or a bus that's already planned. What can't be repaid within
  `repay_within_cycles` isn't lent.
- A cycle makes one grant at most, and none while it repays. Any bus may use the borrowed green.
- Every change plans the whole future again. Crossings that were made, and cycles that have begun,
  stay as they are. So does such a cycle's repayment, which may hold up a fuller bus. The reply's
  `replanned` lists the other departures whose timelines changed, if only in a grant that they share
  with another bus.

## Moving a departure

This has the bus depart 20 seconds later, and then moves it back:

```sh
call $pablo PATCH /departures/$id '{"departs_at": "'$day'T07:00:20-05:00"}'
call $pablo PATCH /departures/$id '{"departs_at": "'$day'T07:00:00-05:00"}'
```

Each reply has `departure` and `replanned`. The first move has the bus cross Calle 45 at 07:00:55 on
an `earlier_green` of 5 seconds, and the second brings back its first timeline.

Send `departs_at`, `passengers` or both, and no null. The new time is checked as a booking's is. The
bus keeps its id, its route and its place in a tie, and is listed by its new time.

- A bus that has crossed its first junction can't be moved (409 `under_way`).
- A move to another time drops the bus's report, so its first leg takes the route's time again.
  Sending the `departs_at` that it already has, or `passengers` alone, keeps the report, and so does a
  refused request.

## Reporting a late or early bus

Crossings are planned, and not observed. The service only knows where a bus is from its booking and
its reports, so a crossing counts as made once its time has come, even if the real bus is stuck short
of it. This says that the bus will reach Calle 45 20 seconds late:

```sh
call $carla POST /reports '{"reports": [
  {"departure": "'$id'", "leg": 0, "arrives_at": "'$day'T07:00:55-05:00"}]}'
```

The reply is `{"results":["accepted"],"replanned":[]}`. The bus now crosses at 07:00:55 on an
`earlier_green` of 5 seconds, and its longer green is gone, as its timeline shows:

```sh
call $carla GET /departures/$id
```

Legs count from 0, up to 99, and times are whole seconds. A bus's next leg is the first whose crossing
is still to come, even if the bus hasn't departed, or is shown as waiting at that red.

- A report for the next leg sets the arrival there, and replaces any earlier report for it.
- A report for an earlier leg is carried forward. The bus reaches its next junction at the reported
  time plus the route's travel times from the reported junction to that one.
- Later legs take the route's travel times. The bus keeps its rank and its `departs_at`.
- Each junction in a timeline has `delay_seconds`: how much longer that leg takes than the route says,
  which is negative if the bus is early. The departure's own `delay_seconds` is their sum.

A request has 1 to 1,000 reports, and a field that isn't well formed refuses them all. They're judged
in order, at the same second, and then the plan is made once. `replanned` leaves out the departures
with an accepted report. Each result is the first of these that applies:

| Result | Meaning |
|-|-|
| `not_found` | There's no such departure |
| `finished` | It has crossed its last junction |
| `not_next` | The leg comes after its next leg |
| `too_late` | The reported time isn't after now |
| `out_of_range` | The next leg would take under 1 or over 7,200 seconds, from the crossing before it or from `departs_at` |
| `accepted` | Only these change the plan, and for each bus the last one counts |

## Retiming a junction

A new junction, a change to `lendable_seconds` alone, or moving `cycle_starts_at` by whole cycles
counts at once. Any other change is a retiming, which never cuts into a cycle:

- While the junction is repaying a cycle that has begun, a retiming gets 409 `still_repaying`.
  Setting `lendable_seconds` to 0 lets that debt run out.
- The cycle that has begun runs to its end as it was. The new timing takes effect at the first of its
  own cycle starts that's after now and not before that end.
- In any gap between the two, the corridor holds green. That's no loan: buses cross without a grant,
  and nothing is repaid. The junction's cycles show the hold as an early start to the first new
  cycle's corridor green, and during the hold they begin with that cycle.
- A junction is always shown with its newest timing. `takes_effect_at` is that first cycle's start
  while it's still to come, and otherwise null.
- Another retiming before then replaces the waiting one, and the running cycle or the hold goes on
  until the newest takes effect.
- A hold that has begun keeps its walk. If a new timing would end the corridor's green sooner than
  that, it waits for the first of its cycle starts that wouldn't.
- From the second that a hold begins until the new timing takes effect, a retiming that would end the
  corridor's green later than the waiting timing would gets 409 `still_holding`, and changes nothing.
  Grants are left out of that comparison. The message says when the waiting timing takes effect.

## The clock

A change is judged at the second that its turn comes, and may take a few seconds to save. A read of
cycles, grants, junctions or departures waits for the changes that were being saved when it was made,
and not for those that are queued behind them. So whatever had begun by then is shown as it will stay.
If the disk fails and leaves a change in doubt (503 `unsure`), those reads wait until it works again.
A read that has waited 30 seconds gets 504, and never the old plan.

Changes to a large timetable are saved one at a time, and those to a small one up to 64 together. One
that has queued for 30 seconds gets 503, and isn't saved.

The service goes by the machine's clock, and saves the time with each change to a junction or a
departure, which includes an accepted report. The time between changes isn't recorded. So if the clock
is set back, a cycle that ran since the last change may be planned again, and what it borrowed may
then never be repaid.

If the clock is more than 10 days (240 hours) after the last such change, any further one gets 409
`check_clock`, and nothing is changed or deleted. The very first change never does. Put the clock
right, or if it is right, have the admin confirm it by sending the true time. This example takes that
from `date`, so check that against another clock first:

```sh
call $admin POST /clock '{"now": "'$(date -u +%FT%TZ)'"}'
```

If that's within 300 seconds of the machine's clock, the reply is 204. It counts as a change made at
the clock's time, and alters no timeline. Otherwise the reply is 409 `clock_differs`.

A clock that's up to 10 days fast is believed, and so is any date at the very first change. After a
change under such a clock, the buses before its time count as finished, and bookings before it get
`too_late`, even once the clock is put right.

A request in which no report is accepted changes nothing, so it doesn't save the time or start the 10
days again. It still gets `check_clock` when a change would.

## Admins

To add another admin, restart the server with a new `ADMIN_NAME` and its `ADMIN_PASSWORD`. Each name
works only once, and mustn't be a member's already. An admin may leave while there's another, but the
only admin's `DELETE /me` gets 409 `last_admin`.

## Backups

Everything that the service saves, including the accounts, is in the folder `DATA`. If the journal
in that folder is damaged, the server says so and won't start, so keep copies on another machine.

- **To back up,** stop the server with SIGTERM, and wait for it to exit. Copy the whole folder, as in
  `cp -a data backup`, and start the server again. Keep the copy private, since it has the password
  hashes and the sessions.
- **To restore,** stop the server and set the folder aside, as in `mv data data.damaged`. Put the
  copy in its place with `cp -a backup data`, and start the server.

Whatever was saved after the copy is lost, so a member who has since logged out is logged in again.
Set `DATA_THERE=1` once there's data, and the server will refuse to start on a missing folder, and
not begin a new one.

These steps were tried by hand, on a small timetable whose journal had one bit flipped. Copying the
folder while the server runs wasn't tried, and nor was the backup tool that the server's log suggests.

## The API

Times are RFC 3339, and replies give them in Bogotá time. Engineers, planners and controllers are the
staff, and may read everything.

| Request | Who | What it does |
|-|-|-|
| `POST /join`, `/login`, `/logout`, `DELETE /me` | anyone | Accounts. A new one has no role, and sees nothing |
| `PUT /staff/:name` | admin | Sets `role`, which has to be sent, to `engineer`, `planner`, `controller` or null |
| `POST /clock` | admin | Confirms the machine's clock |
| `PUT /junctions/:name` | engineer | Enters or changes a junction |
| `GET /junctions`, `/junctions/:name` | staff | The junctions |
| `GET /junctions/:name/cycles?at=&limit=` | staff | What the lights will do, from now or from `at` |
| `GET /junctions/:name/grants?since=` | staff | What it lends, to whom, and when that's repaid |
| `POST /routes`, `DELETE /routes/:name` | planner | Adds a route, or removes one with no departures |
| `GET /routes`, `/routes/:name` | staff | The routes |
| `POST /departures` | planner | Books a bus, and returns its timeline |
| `POST /timetables` | planner | Books all of `{"departures": […]}`, or none |
| `PATCH /departures/:id`, `DELETE /departures/:id` | planner | Changes `departs_at` or `passengers`, or cancels |
| `POST /reports` | controller, planner | Says when buses will reach their junctions |
| `GET /departures?since=`, `/departures/:id` | staff | The timetable, or one bus's current timeline |

A junction can't be deleted, and a route can't be edited, so enter a new route under another name.

A list has `items` and `next`. Pass `next` as `from` for the following page, and `limit` for its size.
A refusal has an `error` code and a `message`, and may name the `field` at fault, such as
`departures[1].route`. Send an `idempotency-key` header to retry a write safely. A key lasts a day,
and after that the same request is done again.

Up to 10,000 unfinished departures may be booked, with 200,000 junction crossings between them. At
that size a change took about half a second, or two to four if it moved every grant, and the server
used about 400 MB. A request of 1,000 reports costs as much as another change that moves as many
grants. So send reports together, and load a day's buses with `/timetables`. Finished buses aren't
in the quota, and stay in memory for 30 days, so allow up to 50 MB more for each such timetable
that's run in that time. NOTES.md has the smaller rules.

## What's proved and what's tested

`stet prove --thorough` checks the proofs, which cover every input. `stet test --thorough --scripts`
runs the tests, which only try some.

### The three promises in SPEC.md

**Pedestrian crossing time is never shortened.** It's proved that each green lasts for its walk and is
followed by its whole clearance, whatever is lent or repaid, and across a retiming too. It's also
proved that changing a junction leaves its running cycle's lights alone. The server checks the grants
and those lights again at each save. A hold is proved to last for the walk that's noted for it, but
that this was the walk in force when the hold began is only tested.

**Every borrowed second is repaid within the set number of cycles.** It's proved that each grant is
planned to be repaid in full and in time, and that no cycle both lends and repays. A cycle that has
begun keeps its grant until that's 30 days old. The server checks these again at each save. The cross
street's green is proved to be shorter by just what a cycle lends, and longer by what it repays. That
a debt is repaid as early as there's room is only tested.

**When a bus loses a grant, all its later arrivals and grants are worked out again.** It's proved that
after every request, each arrival follows from the crossing before it, by the route's travel time or
the reported one. At each junction ahead, the bus crosses on the first green that the stored grants
give it. A cycle that hasn't begun lends only to a bus that crosses in those seconds, so no grant is
left over from an old timeline. This proof starts from an empty store, and the server doesn't check it
as it runs. Which buses a reply lists as `replanned` is only tested.

### What else is proved

- **Fuller buses win.** No bus waits in a cycle that lends to an emptier one, or to one as full with
  a later id, and none loses its green to such a bus's repayment. The exception is a grant whose cycle
  has begun. That ids are in the order of booking is only tested.
- **A bus gets the best grant that's left.** It only borrows if that helps, within the lendable
  seconds, and in a cycle that hasn't begun. No other grant that there's room to repay would get it
  across sooner, or as soon for less. Finding all that room is only tested.
- **A departure keeps its route and its past crossings,** with their arrivals and delays, until it's
  cancelled or deleted as old. No route is edited, and no junction is deleted.
- **A move or a recount sets just the fields that were sent,** on just that booking. A bus is only
  moved to a time that's ahead, and before its first crossing. A move drops its report, and nothing
  else does.
- **A bus arrives when its last accepted report says.** Only a next leg's travel time is ever set,
  and planning again doesn't alter it. Which result a report gets, that the request saves it, and that
  no other request sets such a time, are only tested.
- **A retiming takes effect at the first cycle start that it can,** and nothing is lent until then.
  Which changes are retimings is proved, and so is when a junction counts as repaying. A hold's green
  is never made to end later, leaving grants aside, and `still_holding` is only given if no start would
  end it in time. No change saves a clearance of 0.
- **Each role changes only its own part.** Engineers change junctions, planners change routes and
  bookings, controllers and planners report buses, and the admin gives roles.
- **A change is made within 10 days of the saved time,** and saves its own. The very first change and
  deleting old history are the exceptions. Only the admin moves that time on by more.
- **A reply's timeline has the stored junctions, arrivals, crossings, waits and each leg's delay.**

At each save, the server also checks the rules in src/rules/, which cover the roles, the 10 days, the
past, moves and holds. A change that broke one wouldn't be saved.

### Where the proofs stop

- They're about the plan. The service doesn't see the real lights or buses.
- They judge what has begun by the machine's clock as a change starts. If that's set back, a cycle
  that ran since the last change can lose its grant and go unrepaid (see "The clock").
- They don't show that a request is accepted, or never panics.
- They trust the store library, and leave out times so large that they overflow, which the API refuses.

### What else is only tested

- Valid requests are accepted and stored as they were sent. Others get the right refusal and change
  nothing, and a request with no accepted report saves no time.
- `/cycles` lists the right cycles. Replies show times, grants, repayments and a departure's total
  delay correctly.
- Only the staff may read, and an admin always remains.
- A confirmation has to be within 300 seconds of the clock, and alters no timeline. Old departures
  and grants do get deleted.
- A read waits for a change that's being saved, so what it shows as past is final. It doesn't wait
  for the queue behind that change.
- The service copes with simultaneous changes, crashes, a failing disk and the largest timetable.

One test compares the whole plan with a slow, separate planner on random corridors, through every
kind of change. Another watches the lights that the API shows through such changes.
