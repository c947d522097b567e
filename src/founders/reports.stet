// The route by which founders read a closed test's report. ../report.stet works it out.
import format
import json { Json }
import server/http { Request, SignedIn }
import server/verbs { Verbs }
import ../access
import ../report { Report }
import ../state { database, PriceTest, State }

pub fn add_routes(edit router: http.Router<Text>) {
  // The largest report takes longer than a request's usual CPU time.
  router.with(
    http.Options { slow: :finish },
    group => group.read("GET /tests/:id/report", show_report),
  )
}

pub data ReportReply is Json { title: Text, report: format.Flat<Report> }

fn show_report(caller: SignedIn<Text>, request: Request, id: Str) -> ReportReply {
  database.read(request, state => report_on(state, caller, id))
}

pub fn report_on(state: State, founder: SignedIn<Text>, id: Str) -> ReportReply {
  // A closed test's founder gets the report on its own grid and all of its answers.
  claim if state.tests.row((founder.id, id)) is some(own) and own.status is :closed {
    succeeds and result.report.value == report.make(own.grid, state.unseal_answers(founder, id))
  } else {
    fails
  }

  answers = state.unseal_answers(founder, id)
  PriceTest { title, grid, .. } = access.own_test(state, founder.id, id)
  ReportReply { title, report: format.Flat(report.make(grid, answers)) }
}
