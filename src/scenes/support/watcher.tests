// Stands at calle-45 and writes down each cycle as it begins. It knows only what the API shows.
import json { Json }
import server/scenarios { TestClient }
import ../../junction { Junction }

data Green { from: Moment, seconds: Int }
data Cycle { starts_at: Moment, corridor_green: Green, cross_green: Green }
data Listing is Json { cycles: List<Cycle> }

fn Green.ends(self) -> Moment { @from + 1s * @seconds }

pub data Watcher {
  timing: Junction,                    // The one that the engineers last entered.
  seen: List<(Cycle, Junction)> = [],  // Each with the timing in which it began.
  walks: Map<Moment, Int> = Map(),     // The corridor's walk as each of its greens began.
}

// Lets up to 30 seconds pass, in which nobody changes anything.
pub fn Watcher.watch(edit self, client: TestClient, seconds: Int) {
  listing = json.decode<Listing>(client.get("/junctions/calle-45/cycles?limit=8").body)
  scenarios.move_clock(1s * seconds)
  for cycle in listing.cycles {
    began = cycle.corridor_green.from
    if began <= Clock.now() and not @walks.has(began) { @walks[began] = @timing.corridor.walk }

    if @seen.last() is some((running, _)) and cycle.starts_at <= running.starts_at {
      expect cycle == running
    } else if cycle.starts_at <= Clock.now() {
      @seen.push((cycle, @timing))
    }
  }
}

pub fn Watcher.expect_whole_walks_and_clearances(self) {
  for at, (cycle, timing) in @seen {
    (corridor, cross) = (cycle.corridor_green, cycle.cross_green)
    expect corridor.seconds >= timing.corridor.walk
    expect corridor.seconds >= (@walks.get(corridor.from) else panic("the green has begun"))
    expect cross.from - corridor.ends() == 1s * timing.corridor.clearance
    expect cross.seconds >= timing.cross.walk
    if @seen.get(at + 1) is some((next, _)) {
      expect next.corridor_green.from - cross.ends() == 1s * timing.cross.clearance
    }
  }
}

// Adds up what the cross street has lost and gained, going by the length of its green alone.
pub fn Watcher.expect_debts_to_be_repaid(self) {
  var due = Deque<Int>()  // For each second that's owed, the last cycle that may repay it.
  for at, (cycle, timing) in @seen {
    lent = timing.cross.green - cycle.cross_green.seconds
    expect lent <= timing.lendable
    for _ in 0..lent { due.push_back(at + timing.repay_within) }
    for _ in 0..-lent { expect due.pop_front() is not none }
    expect due.all(last => last > at)
  }
}

pub fn Watcher.saw_corridor_green(self, time: Moment) -> Bool {
  @seen.any(((cycle, _)) => cycle.corridor_green.from <= time < cycle.corridor_green.ends())
}
