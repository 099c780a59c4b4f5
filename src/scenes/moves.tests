// Moving a departure to another time.
import json
import server/scenarios { Reply }
import ../main { crash_and_restart, with_server }
import ./support/dates { at, set_clock }
import ./support/forms { amendment_form }
import ./support/people { Staff, open_corridor }
import ./support/readings {
  accepted_alone, crossings, cycles, delays, expect_plan_for_07_00_20, grants, read_everything,
  refusal_in,
}
import ./support/requests { book, move, report }

with scenarios

test "a bus that's moved later gets other grants, which outlast a restart, until it's moved back" {
  with_server(() => {
    Staff { pablo, .. } = open_corridor()
    id = book(pablo, "07:00:00", 80)
    set_clock("06:50:00")
    first = pablo.get("/departures/{id}").body
    moved = move(pablo, id, "07:00:20")
    expect moved.status() == 200 and moved.json_at("replanned") == "[]"
    expect moved.text_at("departure.id") == id and moved.text_at("departure.route") == "B10"
    expect moved.text_at("departure.departs_at") == at("07:00:20")
    expect moved.int_at("departure.passengers") == 80
    expect moved.int_at("departure.delay_seconds") == 0
    if each(false, true) { crash_and_restart() }

    expect pablo.get("/departures/{id}").body == moved.json_at("departure")
    expect_plan_for_07_00_20(pablo, id)
    expect move(pablo, id, "07:00:00").json_at("departure") == first
  })
}

test "a bus that's moved earlier gives up the grant that it no longer needs" {
  with_server(() => {
    Staff { pablo, .. } = open_corridor()
    id = book(pablo, "07:00:00", 80)
    set_clock("06:50:00")
    expect move(pablo, id, "06:59:45").status() == 200
    expect crossings(pablo, id) == ["07:00:20", "07:01:00"]
    expect grants(pablo, "calle-45").is_empty() and grants(pablo, "calle-53").is_empty()
  })
}

test "a moved bus counts from when it was first booked in a tie" {
  with_server(() => {
    Staff { pablo, .. } = open_corridor()
    first = book(pablo, "07:00:00", 80)
    set_clock("06:50:00")
    second = book(pablo, "07:03:20", 80)
    expect crossings(pablo, second) == ["07:03:55", "07:04:35"]

    expect move(pablo, first, "07:03:00").json_at("replanned") == json.encode([second])
    expect crossings(pablo, first) == ["07:03:35", "07:04:15"]
    expect crossings(pablo, second) == ["07:04:00", "07:04:52"]
    expect grants(pablo, "calle-45") == ["07:03:00: longer_green 6"]
    expect grants(pablo, "calle-53") == ["07:04:00: earlier_green 8"]

    // Nor does the later booking get ahead by being moved.
    expect move(pablo, second, "07:03:21").json_at("replanned") == "[]"
    expect crossings(pablo, second) == ["07:04:00", "07:04:52"]
  })
}

test "one request moves a bus and recounts it, and plans once" {
  with_server(() => {
    Staff { pablo, .. } = open_corridor()
    first = book(pablo, "07:00:00", 80)
    set_clock("06:50:00")
    second = book(pablo, "07:03:20", 80)
    plan = pablo.get("/departures/{second}").body

    both = pablo.patch("/departures/{first}", amendment_form(at("07:03:00"), passengers: 40))
    expect both.json_at("replanned") == "[]" and both.int_at("departure.passengers") == 40
    expect pablo.get("/departures/{second}").body == plan
    expect crossings(pablo, first) == ["07:03:55", "07:04:35"]
    for leg in 0..2 {
      expect both.text_at("departure.timeline.{leg}.grant.departure") == second
    }
  })
}

fn listed_ids(list: Reply) -> List<Text> {
  List.filled_by(list.int_at("items.size"), row => list.text_at("items.{row}.id"))
}

test "departures are listed by their new times" {
  with_server(() => {
    Staff { pablo, .. } = open_corridor()
    first = book(pablo, "07:00:00", 80)
    set_clock("06:50:00")
    second = book(pablo, "07:03:20", 80)
    expect move(pablo, first, "07:10:00").status() == 200
    expect listed_ids(pablo.get("/departures")) == [second, first]
    expect listed_ids(pablo.get("/departures?since={at("07:05:00")}")) == [first]
  })
}

test "a refused request changes neither field, and no timeline" {
  with_server(() => {
    Staff { elena, pablo, carla } = open_corridor()
    id = book(pablo, "07:00:00", 80)
    set_clock("06:50:00")
    (before, good) = (read_everything(pablo, id), amendment_form(at("07:00:20"), passengers: 10))
    for (bad, refusal) in [
      (amendment_form(at("06:50:00"), passengers: 10), "400 too_late departs_at"),
      (amendment_form(at("06:50:00", days_later: 367), passengers: 10), "400 too_early departs_at"),
      (amendment_form(at("07:00:20.5"), passengers: 10), "400 bad_request departs_at"),
      (amendment_form(at("07:00:20"), passengers: 1001), "400 bad_request passengers"),
      (`{}`, "400 bad_request passengers"),
      (`{"departs_at": null, "passengers": 10}`, "400 bad_request departs_at"),
      (good.replace(":10}", ":null}"), "400 bad_request passengers"),
      (good.replace("}", `,"route":"B10"}`), "400 unknown_name route"),
    ] {
      expect refusal_in(pablo.patch("/departures/{id}", bad)) == refusal
    }

    expect [carla, elena].map(client => move(client, id, "07:00:20").status()) == [403, 403]
    expect move(pablo, "unknown", "07:00:20").status() == 404
    expect read_everything(pablo, id) == before
  })
}

test "a bus is moved until it crosses its first junction, and a cycle that has begun still lends" {
  with_server(() => {
    Staff { pablo, .. } = open_corridor()
    id = book(pablo, "07:00:00", 80)
    set_clock("07:00:34")
    lights = cycles(pablo, 2)
    expect move(pablo, id, "07:09:45").status() == 200
    expect crossings(pablo, id) == ["07:10:20", "07:11:00"]
    expect grants(pablo, "calle-45") == ["07:00:00: longer_green 6"] and cycles(pablo, 2) == lights
  })
}

test "a bus that has crossed a junction can't be moved" {
  with_server(() => {
    Staff { pablo, .. } = open_corridor()
    id = book(pablo, "07:00:00", 80)
    (now, refusal) =
      each(("07:00:35", "409 under_way departs_at"), ("07:01:15", "409 finished no field"))
    set_clock(now)
    before = read_everything(pablo, id)
    form = amendment_form(at("07:10:00"), passengers: 10)
    expect refusal_in(pablo.patch("/departures/{id}", form)) == refusal
    expect read_everything(pablo, id) == before
  })
}

test "a move to another time drops the bus's report, and moving it back doesn't restore it" {
  with_server(() => {
    Staff { pablo, carla, .. } = open_corridor()
    id = book(pablo, "07:00:00", 80)
    expect report(carla, now: "06:00:00", id, leg: 0, arrives: "07:00:55").body == accepted_alone
    restarts = each(false, true)
    for (departs, first, second) in [
      ("07:02:00", "07:02:35", "07:03:15"),
      ("06:30:00", "06:30:35", "06:31:15"),
      ("07:00:00", "07:00:35", "07:01:15"),
    ] {
      expect move(pablo, id, departs).status() == 200
      if restarts { crash_and_restart() }

      expect crossings(pablo, id) == [first, second] and delays(pablo, id) == [0, 0, 0]
      expect grants(pablo, "calle-45") == ["{departs}: longer_green 6"]
      expect grants(pablo, "calle-53").is_empty()
    }
  })
}

test "a bus keeps its report through a recount, the time that it has, and a refused move" {
  with_server(() => {
    Staff { pablo, carla, .. } = open_corridor()
    id = book(pablo, "07:00:00", 80)
    expect report(carla, now: "06:00:00", id, leg: 0, arrives: "07:00:55").body == accepted_alone
    for form in [amendment_form(at("07:00:00"), passengers: 90), `{"passengers":100}`] {
      expect pablo.patch("/departures/{id}", form).status() == 200
      expect crossings(pablo, id) == ["07:00:55", "07:01:35"] and delays(pablo, id) == [20, 0, 20]
    }

    before = read_everything(pablo, id)
    expect refusal_in(move(pablo, id, "05:59:00")) == "400 too_late departs_at"
    expect read_everything(pablo, id) == before
  })
}

test "a bus that has departed may be recounted, unless the time that it had is sent too" {
  with_server(() => {
    Staff { pablo, .. } = open_corridor()
    id = book(pablo, "07:00:00", 80)
    set_clock("07:00:01")
    refused = pablo.patch("/departures/{id}", amendment_form(at("07:00:00"), passengers: 90))
    expect refusal_in(refused) == "400 too_late departs_at"
    expect pablo.get("/departures/{id}").int_at("passengers") == 80

    recounted = pablo.patch("/departures/{id}", amendment_form(passengers: 90))
    expect recounted.status() == 200 and recounted.int_at("departure.passengers") == 90
    expect crossings(pablo, id) == ["07:00:35", "07:01:15"]
  })
}
