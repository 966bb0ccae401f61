// The routes for studying a run's outcomes.
import error
import json { Json }
import sql
import server/auth { Owner }
import server/db { Tx }
import server/http { SignedIn }
import server/owned
import server/row_ids { Id }
import server/verbs { Verbs }
import ./access { Outcomes, Runs }
import ./outcomes { Outcome }
import ./parameters { Taken, fields_of }
import ./run { Run, Status }
import ./runs

const list_route = "GET /runs/:id/outcomes"

pub const queries: List<Taken> = [
  Taken {
    route: list_route,
    names: fields_of<Search>() + fields_of<Sorting>() + fields_of<Paging>(),
  },
]

pub fn add_routes(edit router: http.Router<Text>) { router.query(list_route, list) }

// Each filter has a field here, and a branch in `conditions`.
pub data Search {
  stalled: Bool? = none,
  longer_than_us: Int? = none,
  lost: Bool? = none,
  rolled_back: Bool? = none,
}

// A filter with no value gets 400, and isn't taken as left out.
pub Search is http.Query { null_is_none = false }

// A filter that was given, as it's written in a query and as it's tested in the database.
data Condition { written: Text, sql: sql.Where<Outcomes> }

// They're in the order that an export shows them.
fn Search.conditions(self) -> List<Condition> {
  var given = List<Condition>()
  if @longer_than_us is some(limit_us) {
    given.push(Condition { written: "longer_than_us={limit_us}", sql: "longest_us > {limit_us}" })
  }

  if @stalled is some(wanted) {
    given.push(Condition { written: "stalled={wanted}", sql: "(stalls > 0) = {wanted}" })
  }

  if @lost is some(wanted) {
    given.push(Condition { written: "lost={wanted}", sql: "(lost_messages > 0) = {wanted}" })
  }

  if @rolled_back is some(wanted) {
    given.push(Condition { written: "rolled_back={wanted}", sql: "(rollbacks > 0) = {wanted}" })
  }

  given
}

// The filters that were given, as in "stalled=true&lost=false", or none if there weren't any.
pub fn Search.as_query(self) -> Text? {
  given = @conditions().map(condition => condition.written)
  if given.is_empty() { none } else { given.join("&") }
}

pub fn matching(owner: Owner, found: Run, search: Search) -> sql.Rows<Outcomes> {
  // An empty list would look as if there had been none.
  if search.rolled_back is not none and not found.counts_rollbacks() {
    fail error.conflict(
      "This run is from before rollbacks were counted. Run its script again.",
      code: "rollbacks_not_counted",
    )
  }

  var rows = access.outcomes(owner, found.id)
  for condition in search.conditions() { rows = rows.where(condition.sql) }
  rows
}

type Order = seed | longest
data Sorting is http.Query { order: Order = :seed }
type Paging = owned.Wanted<1000>

// `router.query` reads the run and its outcomes at one moment, so the progress is true of the
// items.
data OutcomePage is Json {
  items: List<Outcome>,
  next: Text?,
  status: Status,
  seeds_done: Int,
  seed_count: Int,
}

fn list(
  engineer: SignedIn<Text>,
  edit tx: Tx,
  id: Id<Runs>,
  search: Search,
  sorting: Sorting,
  paging: Paging,
) -> OutcomePage {
  found = runs.find(edit tx, engineer.owner(), id)
  order: sql.Order<Outcome> = match sorting.order {
    :seed => "seed"
    :longest => "longest_us desc, seed desc"
  }

  page = tx.page<Outcome>(matching(engineer.owner(), found, search), order, paging.page())
  OutcomePage {
    items: page.items,
    next: page.next,
    status: found.status(),
    seeds_done: found.seeds_done,
    seed_count: found.seed_count,
  }
}
