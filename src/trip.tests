import ./samples { minute_junction }
import ./signal { Loan, Signal }

fn two_lenders(now: Time) -> List<Lender> { List.filled(2, Lender(Signal(minute_junction), now)) }

fn bus(departs: Time) -> Trip {
  legs: List<Leg> = [Leg { lender: 0, travel: 35 }, Leg { lender: 1, travel: 40 }]
  Trip { id: "bus", legs, departs, made: [] }
}

// The bus's grants at each junction.
fn grants(lenders: [Lender]) -> List<List<Grant>> {
  lenders.map(lender => lender.grants.values().filter(grant => grant.departure == "bus"))
}

test "a grant at one signal brings the bus to the next on green" {
  var lenders = two_lenders(now: -1)
  expect follow(edit lenders, bus(departs: 0)) == [35, 75]

  loan = Loan { cycle: 0, kind: :longer_green, seconds: 6, repayments: [6] }
  expect grants(lenders) == [[Grant("bus", minute_junction, loan)], []]
}

test "without that grant, it needs one at the next signal instead" {
  var lenders = two_lenders(now: -5)
  _ = follow(edit lenders, Trip { id: "rival", legs: bus(0).legs[..1], departs: -4, made: [] })
  expect follow(edit lenders, bus(departs: 0)) == [60, 112]

  loan = Loan { cycle: 1, kind: :earlier_green, seconds: 8, repayments: [8] }
  expect grants(lenders) == [[], [Grant("bus", minute_junction, loan)]]
}

test "a bus on its way goes on from its last crossing" {
  var lenders = two_lenders(now: 105)
  expect follow(edit lenders, Trip { ..bus(departs: 0), made: [60] }) == [60, 120]
}
