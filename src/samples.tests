// Values that several modules' tests share.
import random
import ./junction { Junction, Phase }

// A cycle of 60 seconds. The corridor has green for seconds 0 to 29 and can spare 10, and the cross
// street has green for seconds 33 to 56 and lends 8.
pub const minute_junction = Junction {
  first_cycle: 0,
  corridor: Phase { green: 30, walk: 20, clearance: 3 },
  cross: Phase { green: 24, walk: 12, clearance: 3 },
  lendable: 8,
  repay_within: 2,
}

// Short cycles, so that buses and repayments often get in each other's way. Some have a
// corridor walk that's longer than another's whole cycle. The API refuses a clearance of 0, but the
// planner still meets one in a junction that an earlier release saved.
pub fn any_junction(edit rng: random.Rng, least_clearance: Int = 0) -> Junction {
  extra = if rng.below(3) == 0 { rng.below(25) } else { 0 }
  (green, walk) = (3 + rng.below(6) + extra, 1 + rng.below(3) + extra)
  corridor = Phase { green, walk, clearance: least_clearance + rng.below(3) }
  cross = Phase {
    green: 3 + rng.below(8),
    walk: 1 + rng.below(3),
    clearance: least_clearance + rng.below(3),
  }

  Junction {
    first_cycle: rng.below(100),
    corridor,
    cross,
    lendable: rng.below(cross.green - cross.walk + 1),
    repay_within: 1 + rng.below(3),
  }
}
