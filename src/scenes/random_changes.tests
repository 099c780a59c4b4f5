// Makes changes of every kind at random, while a watcher notes what the lights do.
import random
import time
import server/scenarios { Reply, TestClient }
import ../api/times
import ../junction { Junction }
import ../samples { any_junction, minute_junction }
import ../main { with_server }
import ./support/dates { clock_time, from_now, set_clock }
import ./support/forms { amendment_form, batch_form, junction_form, report_form }
import ./support/people { Staff, open_corridor }
import ./support/requests { book, move }
import ./support/watcher { Watcher }

with scenarios

fn enter_timing(engineer: TestClient, timing: Junction) -> Reply {
  engineer.put(
    "/junctions/calle-45",
    junction_form(
      starts: "{Moment.from_seconds(timing.first_cycle)}",
      corridor_green: timing.corridor.green,
      corridor_walk: timing.corridor.walk,
      corridor_clearance: timing.corridor.clearance,
      cross_green: timing.cross.green,
      cross_walk: timing.cross.walk,
      cross_clearance: timing.cross.clearance,
      lendable: timing.lendable,
      repay_within: timing.repay_within,
    ),
  )
}

// Cancels or recounts the bus that was booked last, unless it has finished.
fn change_latest(planner: TestClient, edit buses: List<Text>, edit rng: random.Rng) {
  path = "/departures/{buses[buses.size - 1]}"
  is_cancelled = rng.below(3) == 0
  reply = if is_cancelled {
    planner.delete(path)
  } else {
    planner.patch(path, amendment_form(passengers: rng.below(4)))
  }

  if reply.status() != 200 {
    expect reply.text_at("error") == "finished"
    expect planner.get(path).text_at("finishes_at") <= from_now()
  } else if is_cancelled {
    _ = buses.pop()
  }
}

// Has any of the buses reach calle-45 within 40 seconds. Notes the arrival, if that's to stand.
fn report_any(
  client: TestClient,
  buses: [Text],
  edit arrivals: Map<Text, Text>,
  edit rng: random.Rng,
) {
  id = rng.choice(buses) else return
  now = Clock.now().seconds()
  plan = client.get("/departures/{id}")
  is_ahead = plan.text_at("timeline.0.crosses_at") > times.in_bogota(now)
  arrives = times.in_bogota(now + 2 + rng.below(39))
  reply = client.post("/reports", batch_form([report_form(id, 0, arrives)]))
  if is_ahead and arrives <= plan.text_at("departs_at") {
    expect reply.text_at("results.0") == "out_of_range"
  } else if is_ahead {
    expect reply.text_at("results.0") == "accepted"
    arrivals[id] = arrives
  }
}

// Has any of the buses depart within 20 seconds, unless it's too late for that. At another
// time, it's to reach calle-45 by the route's 35 seconds.
fn move_any(
  planner: TestClient,
  buses: [Text],
  edit arrivals: Map<Text, Text>,
  edit rng: random.Rng,
) {
  id = rng.choice(buses) else return
  before = planner.get("/departures/{id}")
  now = Clock.now().seconds()
  new_time = now + 2 + rng.below(19)
  departs = times.in_bogota(new_time)
  reply = move(planner, id, clock_time(departs))
  if before.text_at("timeline.0.crosses_at") <= times.in_bogota(now) {
    has_finished = before.text_at("finishes_at") <= times.in_bogota(now)
    expect reply.text_at("error") == if has_finished { "finished" } else { "under_way" }
  } else {
    expect reply.text_at("departure.departs_at") == departs
    if departs != before.text_at("departs_at") { arrivals[id] = times.in_bogota(new_time + 35) }
  }
}

test "through any changes, cycles run whole, debts are repaid and buses cross on green" (
  seed: u64,
) {
  set_time_limit(5m)
  with_server(() => {
    Staff { elena, pablo, .. } = open_corridor()
    var rng = random.new(seed), watcher = Watcher { timing: minute_junction }, buses = List<Text>()
    var arrivals = Map<Text, Text>()
    set_clock("07:00:00")
    for _ in 0..20 {
      // Requests take time, so this keeps a second from ending in the middle of a step.
      set_clock(clock_time(from_now()))
      watcher.watch(elena, seconds: rng.below(20))
      if rng.below(3) == 0 { report_any(pablo, buses, edit arrivals, edit rng) }
      if rng.below(3) == 0 { move_any(pablo, buses, edit arrivals, edit rng) }
      if rng.below(2) == 0 {
        departs = from_now(1s)
        buses.push(book(pablo, clock_time(departs), passengers: rng.below(4)))
        continue
      }

      if not buses.is_empty() and rng.below(2) == 0 { change_latest(pablo, edit buses, edit rng) }

      timing = any_junction(edit rng, least_clearance: if rng.below(4) == 0 { 0 } else { 1 })
      reply = enter_timing(elena, timing)
      if timing.corridor.clearance == 0 or timing.cross.clearance == 0 {
        expect reply.status() == 400 and reply.text_at("field").ends_with(".clearance")
      } else if reply.status() == 200 {
        watcher.timing = timing
      } else {
        next = elena.get("/junctions/calle-45/cycles").text_at("cycles.0.starts_at")
        is_holding = next > from_now()
        expect reply.text_at("error") == if is_holding { "still_holding" } else { "still_repaying" }
      }
    }

    for _ in 0..4 { watcher.watch(elena, seconds: 30) }
    watcher.expect_whole_walks_and_clearances()
    watcher.expect_debts_to_be_repaid()
    for id in buses {
      plan = pablo.get("/departures/{id}")
      if arrivals.get(id) is some(arrives) {
        expect plan.text_at("timeline.0.arrives_at") == arrives
      }

      crosses = plan.text_at("timeline.0.crosses_at")
      expect watcher.saw_corridor_green(time.parse(crosses) else panic("it's a time"))
    }
  })
}
