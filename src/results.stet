// The routes for studying a run's outcomes.
import error
import json { Json }
import sql
import server/auth { Owner }
import server/db { Tx }
import server/http { SignedIn }
import server/owned
import server/row_ids { Id }
import server/verbs { Verbs }
import ./access { Outcomes, Runs }
import ./outcomes { Outcome }
import ./parameters { Taken, fields_of }
import ./run { Run, Status }
import ./runs

const list_route = "GET /runs/:id/outcomes"

pub const queries: List<Taken> = [
  Taken {
    route: list_route,
    names: fields_of<Search>() + fields_of<Sorting>() + fields_of<Paging>(),
  },
]

pub fn add_routes(edit router: http.Router<Text>) { router.query(list_route, list) }

pub data Search {
  stalled: Bool? = none,
  longer_than_us: Int? = none,
  lost: Bool? = none,
  rolled_back: Bool? = none,
}

// A filter with no value gets 400, and isn't taken as left out.
pub Search is http.Query { null_is_none = false }

// The filters that were given, as in "stalled=true&lost=false", or none if there weren't any.
pub fn Search.as_query(self) -> Text? {
  var given = List<Text>()
  if @longer_than_us is some(limit_us) { given.push("longer_than_us={limit_us}") }
  if @stalled is some(is_stalled) { given.push("stalled={is_stalled}") }
  if @lost is some(has_lost) { given.push("lost={has_lost}") }
  if @rolled_back is some(has_any) { given.push("rolled_back={has_any}") }
  if given.is_empty() { none } else { given.join("&") }
}

pub fn matching(owner: Owner, found: Run, search: Search) -> sql.Rows<Outcomes> {
  // An empty list would look as if there had been none.
  if search.rolled_back is not none and not found.counts_rollbacks() {
    fail error.conflict(
      "This run is from before rollbacks were counted. Run its script again.",
      code: "rollbacks_not_counted",
    )
  }

  var rows = access.outcomes(owner, found.id)
  if search.stalled is some(is_stalled) { rows = rows.where("(stalls > 0) = {is_stalled}") }
  if search.longer_than_us is some(limit_us) { rows = rows.where("longest_us > {limit_us}") }
  if search.lost is some(has_lost) { rows = rows.where("(lost_messages > 0) = {has_lost}") }
  if search.rolled_back is some(has_any) { rows = rows.where("(rollbacks > 0) = {has_any}") }
  rows
}

type Order = seed | longest
data Sorting is http.Query { order: Order = :seed }
type Paging = owned.Wanted<1000>

// `router.query` reads the run and its outcomes at one moment, so the progress is true of the
// items.
data OutcomePage is Json {
  items: List<Outcome>,
  next: Text?,
  status: Status,
  seeds_done: Int,
  seed_count: Int,
}

fn list(
  engineer: SignedIn<Text>,
  edit tx: Tx,
  id: Id<Runs>,
  search: Search,
  sorting: Sorting,
  paging: Paging,
) -> OutcomePage {
  found = runs.find(edit tx, engineer.owner(), id)
  order: sql.Order<Outcome> = match sorting.order {
    :seed => "seed"
    :longest => "longest_us desc, seed desc"
  }

  page = tx.page<Outcome>(matching(engineer.owner(), found, search), order, paging.page())
  OutcomePage {
    items: page.items,
    next: page.next,
    status: found.status(),
    seeds_done: found.seeds_done,
    seed_count: found.seed_count,
  }
}
