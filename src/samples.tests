// Values that several modules' tests share.
import ./junction { Junction, Phase }

// A cycle of 60 seconds. The corridor has green for seconds 0 to 29 and can spare 10, and the cross
// street has green for seconds 33 to 56 and lends 8.
pub const minute_junction = Junction {
  first_cycle: 0,
  corridor: Phase { green: 30, walk: 20, clearance: 3 },
  cross: Phase { green: 24, walk: 12, clearance: 3 },
  lendable: 8,
  repay_within: 2,
}
