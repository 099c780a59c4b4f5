// A loan as it's stored. It has times in place of cycle numbers, so that it still reads correctly
// after its junction is retimed.
import ./junction { Junction, Time }
import ./signal { Kind, Loan }

pub data Grant {
  departure: Text,
  kind: Kind,
  green_from: Time,  // The first borrowed second.
  seconds: Int,
  cycle_length: Int,
  repayments: List<Int>,
}

pub fn Grant.new(departure: Str, junction: Junction, take loan: Loan) -> Grant {
  position = match loan.kind {
    :longer_green => junction.corridor.green
    :earlier_green => junction.cycle_length() - loan.seconds
  }

  Grant {
    departure,
    kind: loan.kind,
    green_from: junction.start_of(loan.cycle) + position,
    seconds: loan.seconds,
    cycle_length: junction.cycle_length(),
    repayments: loan.repayments,
  }
}

pub fn Grant.loan(self, cycle: Int) -> Loan {
  Loan { cycle, kind: @kind, seconds: @seconds, repayments: @repayments }
}

// The end of the last cycle that repays it.
pub fn Grant.settles(self, cycle_start: Time) -> Time {
  cycle_start + (1 + @repayments.size) * @cycle_length
}
