// Giving a junction a new timing, and the hold that may lead to it.
import json
import server/scenarios { TestClient }
import ../main { crash_and_restart, with_server }
import ./support/dates { at, set_clock }
import ./support/forms { booking_form, junction_form, route_form }
import ./support/people { Staff, hire, open_corridor }
import ./support/readings { crossings, cycles, refusal_in }
import ./support/requests { book, retime }

with scenarios

test "a new junction, its lendable seconds and another start of the same cycle count at once" {
  with_server(() => {
    elena = hire("elena", "engineer")
    for form in [
      junction_form(),
      junction_form(lendable: 0),
      junction_form(starts: at("05:00:00")),
    ] {
      expect elena.put("/junctions/calle-45", form).json_at("junction.takes_effect_at") == "null"
    }
  })
}

test "retiming a junction replans its buses, once it has repaid what it owes" {
  with_server(() => {
    Staff { elena, pablo, .. } = open_corridor()
    (first, second) = (book(pablo, "07:00:00", 80), book(pablo, "07:10:00", 80))
    retimed = junction_form(starts: at("00:00:10"))

    set_clock("07:01:58")
    expect elena.put("/junctions/calle-45", retimed).text_at("error") == "still_repaying"
    stopped = elena.put("/junctions/calle-45", junction_form(lendable: 0))
    expect stopped.json_at("replanned") == json.encode([second])
    expect crossings(pablo, second) == ["07:11:00", "07:11:52"]

    set_clock("07:02:00")
    expect elena.put("/junctions/calle-45", retimed).text_at("junction.takes_effect_at")
      == at("07:03:10")
    expect crossings(pablo, second) == ["07:10:35", "07:11:15"]
    expect not pablo.get("/departures/{second}").contains("grant")
    expect crossings(pablo, first)[0] == "07:00:35"
    expect pablo.get("/departures/{first}").text_at("timeline.0.grant.green_from") == at("07:00:30")
  })
}

test "a retiming lets the people who are crossing finish, and then holds the corridor green" {
  with_server(() => {
    Staff { elena, .. } = open_corridor()
    retimed = retime(elena, now: "07:00:35", starts: "07:00:35")
    expect retimed.status() == 200
    expect cycles(elena, 3) == [
      "07:00:00: corridor 07:00:00 for 30, cross 07:00:33 for 24",
      "07:01:35: corridor 07:01:00 for 65, cross 07:02:08 for 24",
      "07:02:35: corridor 07:02:35 for 30, cross 07:03:08 for 24",
    ]

    expect retimed.text_at("junction.takes_effect_at") == at("07:01:35")
    shown = elena.get("/junctions/calle-45/cycles")
    expect (shown.int_at("cycles.1.lent_seconds"), shown.int_at("cycles.1.repaid_seconds"))
      == (0, 0)
  })
}

test "buses cross in a hold without a grant, and the first new cycle lends as usual" {
  with_server(() => {
    Staff { elena, pablo, .. } = open_corridor()
    expect pablo.post("/routes", route_form("B11", [("calle-45", 1), ("calle-53", 40)])).status()
      == 201
    _ = retime(elena, now: "07:00:35", starts: "07:00:35")
    plans = ["07:00:39", "07:01:31", "07:02:06"].map(departs => {
      pablo.post("/departures", booking_form(at(departs), 80, route: "B11"))
    })

    first = "departure.timeline.0"
    expect plans.map(plan => plan.text_at("{first}.crosses_at"))
      == [at("07:01:00"), at("07:01:32"), at("07:02:07")]
    expect plans.map(plan => plan.json_at(first).contains("grant")) == [false, false, true]
    expect plans[2].text_at("{first}.grant.kind") == "longer_green"
    expect plans[2].text_at("{first}.grant.green_from") == at("07:02:05")
    expect plans[2].int_at("{first}.grant.seconds") == 3
    expect plans[2].text_at("{first}.grant.repayments.0.cycle_starts_at") == at("07:02:35")
    expect cycles(elena, 2)[1] == "07:01:35: corridor 07:01:00 for 68, cross 07:02:11 for 21"
  })
}

test "a retiming during the corridor's green leaves both streets their turn" {
  with_server(() => {
    Staff { elena, .. } = open_corridor()
    expect retime(elena, now: "07:00:05", starts: "06:59:32").text_at("junction.takes_effect_at")
      == at("07:01:32")
    expect cycles(elena, 2) == [
      "07:00:00: corridor 07:00:00 for 30, cross 07:00:33 for 24",
      "07:01:32: corridor 07:01:00 for 62, cross 07:02:05 for 24",
    ]
  })
}

test "a cycle has begun in its first second, and a timing that starts as it ends needs no hold" {
  with_server(() => {
    Staff { elena, .. } = open_corridor()
    set_clock("07:00:00")
    form = junction_form(starts: at("07:01:00"), cross_green: 54)
    retimed = elena.put("/junctions/calle-45", form)
    expect retimed.text_at("junction.takes_effect_at") == at("07:01:00")
    expect retimed.int_at("junction.cross.green") == 54
    expect cycles(elena, 2) == [
      "07:00:00: corridor 07:00:00 for 30, cross 07:00:33 for 24",
      "07:01:00: corridor 07:01:00 for 30, cross 07:01:33 for 54",
    ]
  })
}

test "a retiming during a hold replaces the waiting one, and the hold goes on" {
  with_server(() => {
    Staff { elena, .. } = open_corridor()
    _ = retime(elena, now: "07:00:35", starts: "07:00:35")
    expect retime(elena, now: "07:01:10", starts: "07:00:11").text_at("junction.takes_effect_at")
      == at("07:01:11")
    expect cycles(elena, 1) == ["07:01:11: corridor 07:01:00 for 41, cross 07:01:44 for 24"]
  })
}

// Has calle-45 hold green from 07:01:00, for a timing that takes effect at 07:01:39. The corridor's
// green is then to end at 07:02:09.
fn schedule_a_hold(engineer: TestClient) {
  expect retime(engineer, now: "07:00:40", starts: "07:01:39").status() == 200
}

test "once a hold has begun, a retiming that would end the corridor's green later is refused" {
  with_server(() => {
    Staff { elena, .. } = open_corridor()
    schedule_a_hold(elena)
    (now, starts, green) = each(
      ("07:01:10", "07:02:09", 30),
      ("07:01:00", "07:01:40", 30),
      ("07:01:10", "07:01:40", 30),
      ("07:01:38", "07:01:40", 30),
      ("07:01:10", "07:01:39", 31),
    )
    if each(false, true) { crash_and_restart() }

    set_clock(now)
    before = (elena.get("/junctions/calle-45").body, cycles(elena, 3))
    refusal =
      elena.put("/junctions/calle-45", junction_form(starts: at(starts), corridor_green: green))
    expect refusal.status() == 409 and refusal.text_at("error") == "still_holding"
    expect refusal.text_at("message").contains(at("07:01:39"))
    expect (elena.get("/junctions/calle-45").body, cycles(elena, 3)) == before
    expect before.1[0] == "07:01:39: corridor 07:01:00 for 69, cross 07:02:12 for 24"
  })
}

test "during a hold, a junction may be changed so that the corridor's green ends no later" {
  with_server(() => {
    Staff { elena, .. } = open_corridor()
    schedule_a_hold(elena)
    (form, takes_effect, lights) = each(
      (junction_form(starts: at("07:01:20")), "07:01:20", "for 50, cross 07:01:53"),
      (
        junction_form(starts: at("07:01:49"), corridor_green: 20),
        "07:01:49",
        "for 69, cross 07:02:12",
      ),
      (junction_form(starts: at("07:01:39"), lendable: 0), "07:01:39", "for 69, cross 07:02:12"),
    )
    set_clock("07:01:10")
    expect elena.put("/junctions/calle-45", form).text_at("junction.takes_effect_at")
      == at(takes_effect)
    expect cycles(elena, 1) == ["{takes_effect}: corridor 07:01:00 {lights} for 24"]
  })
}

test "a retiming may put off a hold's end until it begins, and start another once it's over" {
  with_server(() => {
    Staff { elena, .. } = open_corridor()
    schedule_a_hold(elena)
    if each(false, true) {
      expect retime(elena, now: "07:00:59", starts: "07:01:40").status() == 200
      expect cycles(elena, 2)[1] == "07:01:40: corridor 07:01:00 for 70, cross 07:02:13 for 24"
    } else {
      expect retime(elena, now: "07:01:39", starts: "07:02:09").text_at("junction.takes_effect_at")
        == at("07:03:09")
      expect cycles(elena, 1) == ["07:01:39: corridor 07:01:00 for 69, cross 07:02:12 for 24"]
    }
  })
}

test "a grant doesn't count in whether a retiming would end a hold's green later" {
  with_server(() => {
    Staff { elena, pablo, .. } = open_corridor()
    schedule_a_hold(elena)

    // The first bus has a longer green of 6 under the waiting timing. The second has none, but gets
    // one of 11 once the junction lends more.
    (departs, starts, status, seconds) =
      each(("07:01:39", "07:01:40", 409, 75), ("07:01:43", "07:01:38", 200, 79))
    _ = book(pablo, departs, 80)
    set_clock("07:01:10")
    form = junction_form(starts: at(starts), lendable: 12)
    expect elena.put("/junctions/calle-45", form).status() == status
    expect elena.get("/junctions/calle-45/cycles").int_at("cycles.0.corridor_green.seconds")
      == seconds
  })
}

test "a retiming during a hold lets the people who began to cross with it finish" {
  with_server(() => {
    Staff { elena, .. } = open_corridor()
    _ = retime(elena, now: "07:00:35", starts: "07:00:35")

    // The hold's walk of 20 seconds ends at 07:01:20, even if another timing came in between.
    set_clock("07:01:00")
    if each(false, true) {
      brisk = junction_form(starts: at("07:01:49"), corridor_green: 7, corridor_walk: 7)
      expect elena.put("/junctions/calle-45", brisk).status() == 200
      crash_and_restart()
    }

    (starts, expected) = each(
      ("07:01:02", "07:01:39: corridor 07:01:00 for 46, cross 07:01:49 for 24"),
      ("07:01:12", "07:01:49: corridor 07:01:00 for 56, cross 07:01:59 for 24"),
      ("07:01:13", "07:01:13: corridor 07:01:00 for 20, cross 07:01:23 for 24"),
    )
    brisk = junction_form(starts: at(starts), corridor_green: 7, corridor_walk: 7)
    expect elena.put("/junctions/calle-45", brisk).status() == 200
    expect cycles(elena, 1) == [expected]
  })
}

test "a shorter walk counts for a hold that has yet to begin" {
  with_server(() => {
    Staff { elena, .. } = open_corridor()
    _ = retime(elena, now: "07:00:35", starts: "07:00:35")
    set_clock("07:00:59")
    brisk = junction_form(starts: at("07:01:02"), corridor_green: 7, corridor_walk: 7)
    expect elena.put("/junctions/calle-45", brisk).status() == 200
    expect cycles(elena, 2)[1] == "07:01:02: corridor 07:01:00 for 9, cross 07:01:12 for 24"
  })
}

test "a cycle that followed a hold keeps its early green through the next retiming" {
  with_server(() => {
    Staff { elena, .. } = open_corridor()
    _ = retime(elena, now: "07:00:35", starts: "07:00:35")
    _ = retime(elena, now: "07:01:35", starts: "07:00:00")
    expect cycles(elena, 2) == [
      "07:01:35: corridor 07:01:00 for 65, cross 07:02:08 for 24",
      "07:03:00: corridor 07:02:35 for 55, cross 07:03:33 for 24",
    ]
  })
}

test "putting the old timing back before the cycle ends leaves every cycle as it was" {
  with_server(() => {
    Staff { elena, .. } = open_corridor()
    _ = retime(elena, now: "07:00:35", starts: "07:00:35")
    expect retime(elena, now: "07:00:45", starts: "00:00:00").text_at("junction.takes_effect_at")
      == at("07:01:00")
    expect elena.get("/junctions/calle-45/cycles").body
      == elena.get("/junctions/calle-53/cycles").body
  })
}

test "a hold outlasts a change to the lendable seconds and a restart, until the timing takes effect" {
  with_server(() => {
    Staff { elena, .. } = open_corridor()
    _ = retime(elena, now: "07:00:35", starts: "07:00:35")
    set_clock("07:01:10")
    stopped = elena.put("/junctions/calle-45", junction_form(starts: at("07:00:35"), lendable: 0))
    expect stopped.text_at("junction.takes_effect_at") == at("07:01:35")

    crash_and_restart()
    (now, waiting) = each(("07:01:34", json.quote(at("07:01:35"))), ("07:01:35", "null"))
    set_clock(now)
    expect elena.get("/junctions/calle-45").json_at("takes_effect_at") == waiting
    expect elena.get("/junctions").json_at("items.0.takes_effect_at") == waiting
    expect cycles(elena, 1) == ["07:01:35: corridor 07:01:00 for 65, cross 07:02:08 for 24"]
  })
}

test "cycles are listed from any time in a changeover, with the grants that come after it" {
  with_server(() => {
    Staff { elena, pablo, .. } = open_corridor()
    _ = retime(elena, now: "07:00:05", starts: "07:00:59")
    _ = book(pablo, "07:01:54", 80)
    (from, count) = each(("07:00:06", 2), ("07:00:59", 2), ("07:01:00", 1), ("07:01:59", 1))
    shown = elena.get("/junctions/calle-45/cycles?at={at(from)}&limit={count}")
    expect shown.int_at("cycles.size") == count
    expect shown.text_at("cycles.{count - 1}.starts_at") == at("07:01:59")
    expect shown.int_at("cycles.{count - 1}.lent_seconds") == 1
  })
}

test "a junction that's repaying may have its cycles' start moved, but only by whole cycles" {
  with_server(() => {
    Staff { elena, pablo, .. } = open_corridor()
    _ = book(pablo, "07:00:00", 80)
    moved = retime(elena, now: "07:00:01", starts: "08:00:00")
    expect moved.status() == 200 and moved.json_at("junction.takes_effect_at") == "null"
    expect moved.json_at("replanned") == "[]"
    expect refusal_in(retime(elena, now: "07:00:01", starts: "08:00:01"))
      == "409 still_repaying no field"
  })
}

test "moving the cycles' start by whole cycles leaves a hold as it is" {
  with_server(() => {
    Staff { elena, .. } = open_corridor()
    schedule_a_hold(elena)
    moved = retime(elena, now: "07:01:10", starts: "08:01:39")
    expect moved.status() == 200 and moved.text_at("junction.takes_effect_at") == at("07:01:39")
    expect cycles(elena, 1) == ["07:01:39: corridor 07:01:00 for 69, cross 07:02:12 for 24"]
  })
}
