// Reporting the buses that run late or early.
import json
import server/scenarios
import ../main { crash_and_restart, with_server }
import ./support/dates { at, set_clock }
import ./support/forms { batch_form, junction_form, report_form }
import ./support/people { Staff, open_corridor }
import ./support/readings { accepted_alone, crossings, cycles, delays, grants, refusal_in }
import ./support/requests { book, report }

with scenarios

test "a late bus gets other grants, which outlast a restart, until it's reported on time" {
  with_server(() => {
    Staff { pablo, carla, .. } = open_corridor()
    id = book(pablo, "07:00:00", 80)
    first = carla.get("/departures/{id}").body
    expect report(carla, now: "06:59:00", id, leg: 0, arrives: "07:00:55").body == accepted_alone
    if each(false, true) { crash_and_restart() }

    expect crossings(carla, id) == ["07:00:55", "07:01:35"]
    expect grants(carla, "calle-45") == ["07:00:00: earlier_green 5"]
    expect grants(carla, "calle-53") == ["07:01:00: longer_green 6"]
    expect delays(carla, id) == [20, 0, 20]
    expect carla.get("/departures").int_at("items.0.delay_seconds") == 20
    expect carla.get("/departures/{id}").text_at("departs_at") == at("07:00:00")

    expect report(carla, now: "06:59:30", id, leg: 0, arrives: "07:00:35").body == accepted_alone
    expect carla.get("/departures/{id}").body == first and delays(carla, id) == [0, 0, 0]
  })
}

test "an early bus gives up the grant that it no longer needs" {
  with_server(() => {
    Staff { pablo, carla, .. } = open_corridor()
    id = book(pablo, "07:00:00", 80)
    expect report(carla, now: "06:59:00", id, leg: 0, arrives: "07:00:20").body == accepted_alone
    expect crossings(carla, id) == ["07:00:20", "07:01:00"]
    expect delays(carla, id) == [-15, 0, -15]
    expect grants(carla, "calle-45").is_empty() and grants(carla, "calle-53").is_empty()
  })
}

test "a cycle that has begun still lends and is repaid, though its bus is reported late" {
  with_server(() => {
    Staff { pablo, carla, .. } = open_corridor()
    id = book(pablo, "07:00:00", 80)
    expect report(carla, now: "07:00:10", id, leg: 0, arrives: "07:00:55").body == accepted_alone
    lights = cycles(carla, 2)
    expect lights == [
      "07:00:00: corridor 07:00:00 for 36, cross 07:00:39 for 18",
      "07:01:00: corridor 07:01:00 for 24, cross 07:01:27 for 30",
    ]

    expect crossings(carla, id) == ["07:01:00", "07:01:52"]
    expect carla.get("/departures/{id}").text_at("timeline.1.arrives_at") == at("07:01:40")
    expect grants(carla, "calle-53") == ["07:01:00: earlier_green 8"]

    expect report(carla, now: "07:00:20", id, leg: 0, arrives: "07:01:26").body == accepted_alone
    expect crossings(carla, id) == ["07:02:00", "07:02:52"]
    expect grants(carla, "calle-53") == ["07:02:00: earlier_green 8"]
    expect cycles(carla, 2) == lights
  })
}

test "a report for a crossing that counts as made is carried forward to the next leg" {
  with_server(() => {
    Staff { pablo, carla, .. } = open_corridor()
    id = book(pablo, "07:00:00", 80)
    made = carla.get("/departures/{id}").json_at("timeline.0")
    now = each("07:00:35", "07:00:40")
    expect report(carla, now, id, leg: 0, arrives: "07:00:52").body == accepted_alone

    plan = carla.get("/departures/{id}")
    expect plan.json_at("timeline.0") == made
    expect plan.text_at("timeline.1.arrives_at") == at("07:01:32")
    expect crossings(carla, id) == ["07:00:35", "07:01:32"]
    expect grants(carla, "calle-53") == ["07:01:00: longer_green 3"]
    expect delays(carla, id) == [0, 17, 17]
  })
}

test "a late bus keeps its rank, and keeps its arrival when it's outranked" {
  with_server(() => {
    Staff { pablo, carla, .. } = open_corridor()
    late = book(pablo, "07:00:00", 80)
    other = book(pablo, "07:03:00", 40)
    first = carla.get("/departures/{other}").json_at("timeline")
    expect crossings(carla, other) == ["07:03:35", "07:04:15"]

    reply = report(carla, now: "06:59:00", late, leg: 0, arrives: "07:03:31")
    expect reply.json_at("replanned") == json.encode([other])
    expect grants(carla, "calle-45") == ["07:03:00: longer_green 2"]
    expect crossings(carla, late) == ["07:03:31", "07:04:11"]
    expect crossings(carla, other) == ["07:04:00", "07:04:52"]

    set_clock("06:59:30")
    expect pablo.patch("/departures/{other}", `{"passengers":90}`).status() == 200
    expect carla.get("/departures/{other}").json_at("timeline") == first
    expect crossings(carla, late) == ["07:03:31", "07:04:11"]
    expect delays(carla, late) == [176, 0, 176]
    plan = carla.get("/departures/{late}")
    expect plan.text_at("timeline.0.grant.departure") == other
    expect plan.int_at("timeline.0.grant.seconds") == 6
  })
}

test "stale reports don't sink the rest, and the last accepted one counts" {
  with_server(() => {
    Staff { pablo, carla, .. } = open_corridor()
    id = book(pablo, "07:00:00", 80)
    set_clock("06:59:00")
    reply = carla.post("/reports", batch_form([
      report_form("unknown", 0, at("07:00:45")),
      report_form(id, 0, at("07:00:45")),
      report_form(id, 0, at("07:00:33")),
      report_form(id, 1, at("07:02:00")),
      report_form(id, 0, at("06:59:00")),
      report_form(id, 0, at("07:00:00")),
      report_form(id, 0, at("09:00:01")),
    ]))

    expect reply.json_at("results") == json.encode([
      "not_found", "accepted", "accepted", "not_next", "too_late", "out_of_range", "out_of_range",
    ])
    expect crossings(carla, id) == ["07:00:33", "07:01:13"]
    expect grants(carla, "calle-45") == ["07:00:00: longer_green 4"]
    expect report(carla, now: "07:01:13", id, leg: 1, arrives: "07:02:00").text_at("results.0")
      == "finished"
  })
}

test "reports need a controller or a planner, and one that isn't well formed refuses them all" {
  with_server(() => {
    Staff { elena, pablo, carla } = open_corridor()
    id = book(pablo, "07:00:00", 80)
    (first, good) = (carla.get("/departures/{id}").body, report_form(id, 0, at("07:00:55")))
    set_clock("06:59:00")
    for (bad, field) in [
      (report_form(id, -1, at("07:00:55")), "leg"),
      (report_form(id, 100, at("07:00:55")), "leg"),
      (report_form(id, 0, at("07:00:55.5")), "arrives_at"),
      (report_form(id, 0, at("noon")), "arrives_at"),
      (good.replace(json.quote(id), "7"), "departure"),
      (good.replace(`"leg":0,`, ""), "leg"),
    ] {
      expect refusal_in(carla.post("/reports", batch_form([good, bad])))
        == "400 bad_request reports[1].{field}"
    }

    for count in [0, 1001] {
      expect refusal_in(carla.post("/reports", batch_form(List.filled(count, good))))
        == "400 bad_request reports"
    }

    expect elena.post("/reports", batch_form([good])).status() == 403
    expect carla.get("/departures/{id}").body == first
    expect pablo.post("/reports", batch_form([good])).body == accepted_alone
    expect carla.post("/reports", batch_form(List.filled(1000, good))).int_at("results.size")
      == 1000
  })
}

test "a reported arrival outlasts a change to the junctions" {
  with_server(() => {
    Staff { elena, pablo, carla } = open_corridor()
    id = book(pablo, "07:00:00", 80)
    _ = report(carla, now: "06:59:00", id, leg: 0, arrives: "07:00:55")
    set_clock("06:59:30")
    for name in ["calle-45", "calle-53"] {
      expect elena.put("/junctions/{name}", junction_form(lendable: 0)).status() == 200
    }

    expect carla.get("/departures/{id}").text_at("timeline.0.arrives_at") == at("07:00:55")
    expect crossings(carla, id) == ["07:01:00", "07:02:00"]
  })
}

test "a bus that's waiting at a red can still be reported there" {
  with_server(() => {
    Staff { pablo, carla, .. } = open_corridor()
    id = book(pablo, "07:00:00", 80)
    _ = book(pablo, "06:59:56", 160)
    expect report(carla, now: "07:00:59", id, leg: 1, arrives: "07:02:00").text_at("results.0")
      == "not_next"
    expect report(carla, now: "07:00:59", id, leg: 0, arrives: "07:01:05").body == accepted_alone
    expect crossings(carla, id)[0] == "07:01:05" and delays(carla, id) == [30, 0, 30]

    expect report(carla, now: "07:01:05", id, leg: 1, arrives: "07:01:06").body == accepted_alone
    set_clock("08:00:00")
    expect delays(carla, id) == [30, -39, -9]
  })
}

test "a bus whose own report is stale is still listed as replanned" {
  with_server(() => {
    Staff { pablo, carla, .. } = open_corridor()
    late = book(pablo, "07:00:00", 80)
    other = book(pablo, "07:03:00", 40)
    reports = [report_form(other, 1, at("07:05:00")), report_form(late, 0, at("07:03:31"))]
    expect carla.post("/reports", batch_form(reports)).json_at("replanned") == json.encode([other])
  })
}

test "an odd but well-formed report is only stale, and alters nothing" {
  with_server(() => {
    Staff { pablo, carla, .. } = open_corridor()
    id = book(pablo, "07:00:00", 80)
    before = carla.get("/departures/{id}").body
    for (odd, verdict) in [
      (report_form("", 0, at("07:00:55")), "not_found"),
      (report_form("ñ".repeat(40_000), 0, at("07:00:55")), "not_found"),
      (report_form(id, 99, at("07:00:55")), "not_next"),
      (report_form(id, 0, "0001-03-01T07:00:55-05:00"), "too_late"),
      (report_form(id, 0, "9999-03-01T07:00:55-05:00"), "out_of_range"),
    ] {
      expect carla.post("/reports", batch_form([odd])).text_at("results.0") == verdict
    }

    expect carla.get("/departures/{id}").body == before
  })
}

test "a request's reports may take 1 MiB between them" {
  with_server(() => {
    Staff { pablo, carla, .. } = open_corridor()
    id = book(pablo, "07:00:00", 80)
    letters = each(1_000_000, 1_100_000)
    reports = [id, "x".repeat(letters)].map(departure => report_form(departure, 0, at("07:00:55")))
    reply = carla.post("/reports", batch_form(reports))
    if letters == 1_000_000 {
      expect reply.json_at("results") == `["accepted","not_found"]`
    } else {
      expect reply.status() == 413 and crossings(carla, id)[0] == "07:00:35"
    }
  })
}
