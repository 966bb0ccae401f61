// Refuses a query parameter that its route doesn't take. The server library would skip it, and a
// search with a mistyped filter would then look as if every seed had matched.
import error
import url
import server/http

const paging: List<Text> = ["limit", "after"]
const run_filters: List<Text> = ["script_id"]
const outcome_filters: List<Text> = ["longer_than_us", "stalled", "lost", "rolled_back"]

// These are the fields of the `http.Query` records that each route's handler takes.
table taken_by(route: Str) -> List<Text> {
  "GET /scripts"               => paging
  "GET /runs"                  => run_filters + paging
  "GET /runs.csv"              => run_filters
  "GET /runs/:id/outcomes"     => outcome_filters + ["order"] + paging
  "GET /runs/:id/outcomes.csv" => outcome_filters
  else                         => []
}

fn check_names(route: Str, target: Str) {
  query = target.cut('?').1 else return
  taken = taken_by(route)
  for given in url.parse_query(query) {
    if not taken.has(given.name) {
      fail error.with_field(error.bad_request("isn't a parameter of this route"), given.name)
    }
  }
}

// Every request goes through this on the way to its route.
pub data OnlyKnown {}

pub OnlyKnown is http.Order<Text> {
  fn answer(self, edit arrived: http.Arrived<Text>, steps: http.OrderSteps<Text>) -> http.Response {
    arrived.require_path()
    found = arrived.require_route()
    if found.needs_caller {
      arrived.require_caller()
      method = if found.method == "HEAD" { "GET" } else { found.method }
      check_names("{method} {arrived.pattern(found)}", arrived.request().target())
    }

    arrived.run(steps, found)
  }
}
