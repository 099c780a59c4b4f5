// Controllers and planners report the buses that run late or early.
import json { Json }
import time { Timestamp }
import server/http { Request, Response, SignedIn }
import server/verbs { Verbs }
import ../report { Report, Verdict }
import ../schedule
import ./stored_plan
import ./quotas

pub fn add_routes(edit router: http.Router<Text>) {
  options = http.Options { ..quotas.replanning, max_body: 1 << 20 }
  router.with(options, group => group.write("POST /reports", send))
}

type LegNumber = Int where 0 <= it <= 99
type WholeSecond = Timestamp where it.to_parts().1 == 0, "must be a whole second"

data ReportForm is Json { departure: Text, leg: LegNumber, arrives_at: WholeSecond }

fn ReportForm.report(self) -> Report {
  Report { departure: @departure, leg: @leg, arrives: @arrives_at.to_parts().0 }
}

type ReportForms = List<ReportForm> where 1 <= it.size <= 1000

data BatchForm is Json { reports: ReportForms }

data Outcome is Json { results: List<Verdict>, replanned: List<Text> }

fn send(caller: SignedIn<Text>, request: Request, batch: BatchForm) -> Response {
  reports = batch.reports.map(form => form.report())
  stored_plan.change_arrivals(request, caller, state => {
    results = report.enter_all(edit state, reports)
    var reported = Set<Text>()
    for row, verdict in results {
      if verdict is :accepted { reported.add(reports[row].departure) }
    }

    if reported.is_empty() {
      return :all_stale(http.json_of(200, Outcome { results, replanned: [] }))
    }

    replanned = schedule.replan(edit state).filter(id => not reported.has(id))
    :accepted(http.json_of(200, Outcome { results, replanned }))
  })
}
