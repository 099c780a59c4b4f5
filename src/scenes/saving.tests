// What a read shows, and how long it waits, while changes are queued or being saved.
import random
import tasks
import server/scenarios { Reply, TestClient }
import ../main { crash_and_restart, with_server }
import ./support/dates { at, set_clock }
import ./support/forms {
  batch_form, booking_form, junction_form, report_form, route_form, timetable_form,
}
import ./support/people { Staff, open_corridor }
import ./support/readings { crossings, cycles, delays, read_everything }
import ./support/requests { Change, book, make_change, move, retime }

with scenarios

// Starts a change at `starts` that takes three seconds to save. Returns what `look` sees two
// seconds into that, and again four seconds later.
fn look_during_and_after<T: Owned>(
  starts: Str,
  change: concurrent fn() -> Reply,
  look: concurrent fn() -> T,
) -> (T, T) {
  set_clock(starts)
  scenarios.set_disk_fault(:slow(3s))
  (reply, during, after) = tasks.all(
    change,
    () => {
      scenarios.wait(2s)
      look()
    },
    () => {
      scenarios.wait(6s)
      look()
    },
  )
  scenarios.set_disk_fault(:ok)
  expect 200 <= reply.status() <= 201
  (during, after)
}

test "a cycle that begins while a cancellation is being saved is never shown with the grant" {
  with_server(() => {
    Staff { elena, pablo, .. } = open_corridor()
    id = book(pablo, "07:00:00", 80)
    (during, after) = look_during_and_after(
      "06:59:59",
      () => pablo.delete("/departures/{id}"),
      () => {
        tasks.map(["cycles", "grants"], list => elena.get("/junctions/calle-45/{list}"))
      },
    )

    for seen in [during, after] {
      expect seen[0].text_at("cycles.0.starts_at") == at("07:00:00")
      expect seen[0].int_at("cycles.0.corridor_green.seconds") == 30
      expect seen[0].int_at("cycles.0.lent_seconds") == 0
      expect seen[1].int_at("items.size") == 0
    }
  })
}

test "a cycle that begins while a retiming is being saved is only shown with the new timing" {
  with_server(() => {
    Staff { elena, pablo, .. } = open_corridor()
    _ = book(pablo, "07:00:00", 80)
    form = junction_form(starts: at("07:00:00"), corridor_green: 5, corridor_walk: 5)
    (during, after) = look_during_and_after(
      "06:59:59",
      () => elena.put("/junctions/calle-45", form),
      () => cycles(elena, 1),
    )
    expect during == ["07:00:00: corridor 07:00:00 for 5, cross 07:00:08 for 24"]
    expect after == during
  })
}

test "a bus that crosses while a change is being saved is only shown with its new time" {
  with_server(() => {
    Staff { elena, pablo, .. } = open_corridor()
    id = book(pablo, "07:00:00", 80)
    set_clock("06:59:59")

    // The save outlasts the engineer's patience, and a request's time limit.
    scenarios.set_disk_fault(:slow(40s))
    (_, too_soon, seen, _) = tasks.all(
      () => elena.with_timeout(1s).put("/junctions/calle-45", junction_form(lendable: 0)),
      () => {
        scenarios.wait(2s)
        pablo.with_timeout(1m).get("/departures/{id}")
      },
      () => {
        scenarios.wait(36s)
        crossings(pablo, id)
      },
      () => {
        scenarios.wait(40s)
        scenarios.set_disk_fault(:ok)
      },
    )
    expect seen == ["07:01:00", "07:01:52"]
    expect too_soon.status() == 504
  })
}

test "once a cycle or a hold has begun, every read shows every change from before it" {
  set_time_limit(5m)
  with_server(() => {
    Staff { elena, pablo, .. } = open_corridor()
    id = book(pablo, "07:00:00", 80)
    if each(false, true) { _ = retime(elena, now: "06:59:30", starts: "07:00:30") }

    // This looks ahead and then sets the clock back. The store's time wouldn't go back with it if
    // the sweep saved anything meanwhile, so the sweep is left to catch up first.
    scenarios.wait(2s)
    set_clock("07:00:00")
    unchanged = read_everything(elena, id)

    kind = each(Change.all)
    (during, after) = look_during_and_after(
      "06:59:59",
      () => make_change(kind, elena, pablo, id),
      () => read_everything(elena, id),
    )
    expect during == after and after != unchanged
  })
}

test "a cycle is shown alike from its first second, while changes queue for a slow disk" (
  seed: u64,
) {
  set_time_limit(5m)
  with_server(() => {
    Staff { elena, pablo, .. } = open_corridor()
    id = book(pablo, "07:00:00", 80)
    var rng = random.new(seed)
    changes =
      List.filled_by(4, _ => (1ms * rng.below(4000), Change.all[rng.below(Change.all.size)]))
    looks = List.filled_by(4, _ => 2501ms + 1ms * rng.below(3000))

    set_clock("06:59:57")
    scenarios.set_disk_fault(:slow(1ms * (1 + rng.below(3000))), optional: true)
    (_, seen) = tasks.all(
      () => tasks.map(changes, ((delay, kind)) => {
        scenarios.wait(delay)
        make_change(kind, elena, pablo, id)
      }),
      () => tasks.map(looks, delay => {
        scenarios.wait(delay)
        cycles(elena, 1)
      }),
    )

    settled = cycles(elena, 1)
    expect settled[0].starts_with("07:00:00") and seen.all(shown => shown == settled)
  })
}

// Books so many crossings for tomorrow, at another junction, that changes are saved one by one.
fn fill_timetable(planner: TestClient) {
  route = route_form("B11", legs: List.filled(100, ("calle-53"[..], 60)))
  expect planner.post("/routes", route).status() == 201
  booking = booking_form(at("07:00:00", days_later: 1), 1, route: "B11")
  expect planner.post("/timetables", timetable_form(List.filled(501, booking))).status() == 201
}

test "a read doesn't wait for the changes that are queued, and they leave alone what it showed" {
  set_time_limit(5m)
  with_server(() => {
    Staff { elena, pablo, .. } = open_corridor()
    id = book(pablo, "07:00:00", 80)
    fill_timetable(pablo)
    set_clock("06:59:58")
    scenarios.set_disk_fault(:slow(3s))

    // All of these arrive before the cycle begins, but only the recount has its turn by then.
    (_, _, seen) = tasks.all(
      () => pablo.patch("/departures/{id}", `{"passengers":90}`),
      () => {
        scenarios.wait(1s)
        tasks.map(Change.all, kind => make_change(kind, elena, pablo, id))
      },
      () => {
        scenarios.wait(2s)
        cycles(elena.with_timeout(2s), 1)
      },
    )

    expect seen == ["07:00:00: corridor 07:00:00 for 36, cross 07:00:39 for 18"]
    expect cycles(elena, 1) == seen and pablo.get("/departures/{id}").status() == 404
  })
}

test "a report that runs out of time in the queue gets 503, and isn't saved" {
  set_time_limit(5m)
  with_server(() => {
    Staff { pablo, .. } = open_corridor()
    ids = List.filled_by(6, hour => book(pablo, "1{hour}:00:00", 80))
    fill_timetable(pablo)
    scenarios.set_disk_fault(:slow(8s))
    statuses = tasks.map_index(6, hour => {
      late = report_form(ids[hour], 0, at("1{hour}:00:55"))
      pablo.with_timeout(1m).post("/reports", batch_form([late])).status()
    })

    scenarios.set_disk_fault(:ok)
    expect statuses.sorted() == [200, 200, 200, 200, 503, 503]
    for hour, id in ids {
      expect delays(pablo, id)[0] == if statuses[hour] == 200 { 20 } else { 0 }
    }

    expect move(pablo, ids[0], "09:00:00").status() == 200
  })
}

test "changes to a small timetable share their writes to a slow disk" {
  set_time_limit(5m)
  with_server(() => {
    Staff { pablo, .. } = open_corridor()
    scenarios.set_disk_fault(:slow(1s))
    replies = tasks.map_index(100, passengers => {
      pablo.with_timeout(6s).post("/departures", booking_form(at("07:00:00"), passengers))
    })

    expect replies.all(reply => reply.status() == 201)
  })
}

test "whatever fails during a change, a cycle that's been shown as begun keeps its lights" {
  set_time_limit(5m)
  with_server(() => {
    Staff { elena, pablo, .. } = open_corridor()
    id = book(pablo, "07:00:00", 80)
    set_clock("06:59:59")
    scenarios.set_disk_fault(:slow(3s), optional: true)
    path = "/junctions/calle-45/grants"
    (_, seen, _) = simulate(
      () => tasks.all(
        () => pablo.delete("/departures/{id}"),
        () => {
          scenarios.wait(2s)
          elena.get(path)
        },
        // The disk is slow for long enough to save the change or undo it. A restart after a power
        // cut syncs so often that, at this speed, it would outlast a simulated stop's 30 seconds.
        () => {
          scenarios.wait(10s)
          scenarios.set_disk_fault(:ok)
        },
      )
    )

    settled = elena.get(path)
    expect settled.status() == 200
    if seen.end is :status(200) { expect seen.body == settled.body }
  })
}

test "a change that the disk could neither save nor undo doesn't alter what was shown" {
  with_server(() => {
    Staff { elena, pablo, .. } = open_corridor()
    id = book(pablo, "07:00:00", 80)
    set_clock("06:59:59")
    path = "/junctions/calle-45/grants"
    faults = "error(Disk.sync_yielding, 1, failed(other)), error(Disk.truncate_and_reopen, 1, failed(other))"
    seen = simulate(replay: faults, () => {
      expect pablo.delete("/departures/{id}").text_at("error") == "unsure"
      set_clock("07:00:01")
      shown = elena.get(path)
      crash_and_restart()
      shown
    })

    expect seen.status() == 200 and seen.body == elena.get(path).body
  })
}

test "reads go on at once if the disk is full, and wait for one that's failing to be mended" {
  with_server(() => {
    Staff { elena, pablo, .. } = open_corridor()
    (fault, refusal, read) =
      each((scenarios.DiskFault.full, 507, 200), (scenarios.DiskFault.error, 503, 504))
    scenarios.set_disk_fault(fault)
    expect elena.put("/junctions/calle-45", junction_form(lendable: 0)).status() == refusal
    expect elena.with_timeout(1m).get("/junctions/calle-45").status() == read
    expect pablo.get("/routes/B10").status() == 200

    scenarios.set_disk_fault(:ok)
    expect elena.get("/junctions/calle-45").int_at("lendable_seconds") == 8
  })
}
