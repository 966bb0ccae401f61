// Refuses a query parameter that its route doesn't take. The server library would skip it, and a
// search with a mistyped filter would then look as if every seed had matched.
//
// The library doesn't say what a route reads. So a module whose handlers take `http.Query` records
// names those in a list of `Taken`, beside its routes, and main.stet gathers the lists.
import error
import format
import url
import server/http

// The parameters of one route. A route that has no `Taken` takes none.
pub data Taken { route: Text, names: List<Text> }

pub fn fields_of<Record: http.Query>() -> List<Text> {
  format.names_of<Record, http.InQuery>().map(name => Text(name))
}

// Every request goes through this on the way to its route.
pub data OnlyKnown { taken: List<Taken> }

fn OnlyKnown.check_names(self, route: Str, target: Str) {
  query = target.cut('?').1 else return
  for given in url.parse_query(query) {
    if not @taken.any(each => each.route == route and each.names.has(given.name)) {
      fail error.with_field(error.bad_request("isn't a parameter of this route"), given.name)
    }
  }
}

pub OnlyKnown is http.Order<Text> {
  fn answer(self, edit arrived: http.Arrived<Text>, steps: http.OrderSteps<Text>) -> http.Response {
    arrived.require_path()
    found = arrived.require_route()
    if found.needs_caller {
      arrived.require_caller()
      method = if found.method == "HEAD" { "GET" } else { found.method }
      @check_names("{method} {arrived.pattern(found)}", arrived.request().target())
    }

    arrived.run(steps, found)
  }
}
