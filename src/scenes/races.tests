// Changes that are made at the same time, or sent again.
import tasks
import server/scenarios { Reply, TestClient }
import ../main { with_server }
import ./support/dates { at, set_clock }
import ./support/forms { amendment_form, batch_form, booking_form, junction_form, report_form }
import ./support/people { Staff, hire, open_corridor }
import ./support/readings { accepted_alone, crossings, delays, grants }
import ./support/requests { book, report }

with scenarios

// Three buses that want the same cycle at calle-45. The first to arrive is the fullest.
fn book_rival(planner: TestClient, rival: Int) -> Reply {
  form = booking_form(at("06:59:5{6 + rival}"), 100 - rival)
  planner.with_header("idempotency-key", "rival-{rival}").post("/departures", form)
}

fn expect_fullest_rival_wins(client: TestClient, replies: [Reply]) {
  ids = replies.map(reply => reply.text_at("departure.id"))
  expect client.get("/departures").int_at("items.size") == 3
  expect client.get("/junctions/calle-45/grants").text_at("items.0.departure") == ids[0]
  expect ids.map(id => crossings(client, id)[0]) == ["07:00:31", "07:01:00", "07:01:00"]
}

test "the fullest bus wins when planners book at the same time" {
  with_server(() => {
    planners = [open_corridor().pablo, hire("paula", "planner"), hire("pedro", "planner")]
    replies = simulate(only: [], () => tasks.map_index(3, i => book_rival(planners[i], i)))
    expect_fullest_rival_wins(planners[0], replies)
  })
}

test "a recount, a cancellation and a lower limit at the same time give one plan" {
  with_server(() => {
    Staff { elena, pablo, .. } = open_corridor()
    (loser, winner) = (book(pablo, "07:00:00", 80), book(pablo, "06:59:56", 160))
    third = book(pablo, "06:59:58", 40)
    replies = simulate(only: [], () => tasks.map_index(3, change => match change {
      0 => pablo.patch("/departures/{third}", `{"passengers":81}`)
      1 => pablo.delete("/departures/{winner}")
      else => elena.put("/junctions/calle-53", junction_form(lendable: 5))
    }))

    expect replies.all(reply => reply.status() == 200)
    expect crossings(pablo, third) == ["07:00:33", "07:01:13"]
    expect crossings(pablo, loser) == ["07:01:00", "07:01:55"]
  })
}

test "whatever fails, two reports and a recount at the same time give one plan" {
  set_time_limit(5m)
  with_server(() => {
    Staff { pablo, carla, .. } = open_corridor()
    late = book(pablo, "07:00:00", 80)
    other = book(pablo, "07:03:00", 40)
    changes = [
      (carla, "POST", "/reports", batch_form([report_form(late, 0, at("07:03:31"))])),
      (pablo, "POST", "/reports", batch_form([report_form(other, 0, at("07:03:34"))])),
      (pablo, "PATCH", "/departures/{other}", amendment_form(passengers: 90)),
    ]

    replies = simulate(() => tasks.map(changes, ((client, method, path, form)) => {
      client.call(method, path, form)
    }))

    for row, (client, method, path, form) in changes {
      if replies[row].end is not :status(200) {
        expect client.call(method, path, form).status() == 200
      }
    }

    expect [late, other].map(id => crossings(carla, id)[0]) == ["07:03:31", "07:03:34"]
    expect grants(carla, "calle-45") == ["07:03:00: longer_green 5"]
  })
}

test "whatever fails, two moves and a report at the same time give one plan" {
  set_time_limit(5m)
  with_server(() => {
    Staff { pablo, carla, .. } = open_corridor()
    first = book(pablo, "07:00:00", 80)
    second = book(pablo, "07:03:20", 80)
    changes = [
      (pablo, "PATCH", "/departures/{first}", amendment_form(at("07:03:00"))),
      (pablo, "PATCH", "/departures/{second}", amendment_form(at("07:03:10"), passengers: 40)),
      (carla, "POST", "/reports", batch_form([report_form(second, 0, at("07:03:34"))])),
    ]

    replies = simulate(() => tasks.map(changes, ((client, method, path, form)) => {
      client.call(method, path, form)
    }))

    plan = pablo.get("/departures/{second}")
    was_moved = plan.text_at("departs_at") == at("07:03:10")
    expect (plan.int_at("passengers") == 40) == was_moved

    // The report stands if it's saved after the move, which is only made once however it's retried.
    is_reported =
      replies[2].end is not :status(200) or (was_moved and plan.int_at("delay_seconds") != 0)
    for row, (client, method, path, form) in changes {
      if replies[row].end is not :status(200) {
        expect client.call(method, path, form).status() == 200
      }
    }

    (crosses, delay) = if is_reported { ("07:03:34", -11) } else { ("07:04:00", 0) }
    expect [first, second].map(id => crossings(carla, id)[0]) == ["07:03:35", crosses]
    expect delays(carla, second) == [delay, 0, delay]
    expect grants(carla, "calle-45") == ["07:03:00: longer_green 6"]
  })
}

test "whatever fails, an acknowledged booking is kept and a retry doesn't book it twice" {
  set_time_limit(5m)
  with_server(() => {
    Staff { pablo, .. } = open_corridor()
    for reply in simulate(() => tasks.map_index(3, i => book_rival(pablo, i))) {
      if reply.end is :status(201) {
        expect pablo.get("/departures/{reply.text_at("departure.id")}").status() == 200
      }
    }

    expect_fullest_rival_wins(pablo, tasks.map_index(3, i => book_rival(pablo, i)))
  })
}

test "an idempotency key lasts a day" {
  with_server(() => {
    Staff { pablo, .. } = open_corridor()
    retrying = pablo.with_header("idempotency-key", "first")
    form = booking_form(at("07:00:00", days_later: 7), 80)
    (now, count) = each(("03:59:00", 1), ("04:01:00", 2))
    for _ in 0..2 {
      expect retrying.post("/departures", form).status() == 201
      set_clock(now, days_later: 1)
    }

    expect pablo.get("/departures").int_at("items.size") == count
  })
}

test "a stale report that's retried gets its first reply, though it would now be accepted" {
  with_server(() => {
    Staff { pablo, carla, .. } = open_corridor()
    id = book(pablo, "07:00:00", 80)
    retrying = carla.with_header("idempotency-key", "first")
    for now in ["07:00:30", "07:00:40"] {
      expect report(retrying, now, id, leg: 1, arrives: "07:01:20").text_at("results.0")
        == "not_next"
    }

    expect delays(carla, id) == [0, 0, 0]
    expect report(carla, now: "07:00:40", id, leg: 1, arrives: "07:01:20").body == accepted_alone
  })
}

test "a report that's retried gets its first reply, and doesn't replace a later one" {
  with_server(() => {
    Staff { pablo, carla, .. } = open_corridor()
    id = book(pablo, "07:00:00", 80)
    retrying = carla.with_header("idempotency-key", "first")
    _ = report(retrying, now: "06:59:00", id, leg: 0, arrives: "07:00:55")
    _ = report(carla, now: "06:59:10", id, leg: 0, arrives: "07:00:20")
    now = each("06:59:20", "07:05:00")
    expect report(retrying, now, id, leg: 0, arrives: "07:00:55").body == accepted_alone
    expect delays(carla, id) == [-15, 0, -15]
  })
}
