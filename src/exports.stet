// The routes that export runs as CSV, for design reviews. A file's columns are the fields of a
// record, so their names are its headings.
import csv { Csv }
import error
import format { Flat }
import sql { Row }
import tasks
import server/db { Tx }
import server/http { Response, SignedIn }
import server/row_ids { Id }
import server/sheets
import server/verbs { Verbs }
import ./access { Runs }
import ./outcomes { Outcome, Tally }
import ./parameters { Taken, fields_of }
import ./results { Search }
import ./run { Run, Status }
import ./runs

const runs_route = "GET /runs.csv"
const outcomes_route = "GET /runs/:id/outcomes.csv"

pub const queries: List<Taken> = [
  Taken { route: runs_route, names: fields_of<runs.Filter>() },
  Taken { route: outcomes_route, names: fields_of<Search>() },
]

pub fn add_routes(edit router: http.Router<Text>) {
  router.query(runs_route, export_runs)

  // The largest run has 100,000 rows.
  router.with(http.Options { cpu: 2s, priority: :low }, group => {
    group.query(outcomes_route, export_outcomes)
  })
}

// Returns a file with a row for each item. Excel needs the byte-order mark, and `sheets.download`
// would leave it off a sheet for programs.
fn download<Item, Line: Csv>(
  name: Str,
  take sheet: csv.Writer,
  items: [Item],
  line_of: fn(Item) -> Line,
) -> Response {
  sheet.write_header<Line>()
  for chunk in items.chunks(100) {
    if not tasks.yield_now() { fail error.unavailable("the export was interrupted") }
    for item in chunk {
      sheet.write_record(line_of(item)) catch _ { panic("each field fits in a cell") }
    }
  }

  http.user_file_download(sheets.content_type, name, concat(["\u{feff}", sheet.take_text()]))
}

// ## Runs

data NamedRun is Row { script_name: Text, run: Run }

data RunLine is Csv {
  script_name: Str,
  status: Status,
  script_id: Int,
  run_id: Int,
  first_seed: Int,
  seed_count: Int,
  seeds_done: Int,
  stalled_seeds: Int,
  totals: Flat<Tally>,
}

fn NamedRun.line(self) -> RunLine {
  RunLine {
    script_name: @script_name,
    status: @run.status(),
    script_id: @run.script_id.value,
    run_id: @run.id.value,
    first_seed: @run.first_seed,
    seed_count: @run.seed_count,
    seeds_done: @run.seeds_done,
    stalled_seeds: @run.stalled_seeds,
    totals: @run.totals,
  }
}

// One row for each of the engineer's runs that matches the filter.
fn export_runs(engineer: SignedIn<Text>, edit tx: Tx, filter: runs.Filter) -> Response {
  owner = engineer.owner()
  found = tx.all<NamedRun>("""
    select script.name as script_name, run.*
    from {runs.matching(owner, filter)} join {access.scripts(owner)} on script.id = run.script_id
    order by run.id
    """)

  // A sheet for people keeps a script's name from running as a formula.
  download("runs.csv", csv.Writer.for_people(',', [:words]), found, named => named.line())
}

// ## Outcomes

data OutcomeLine is Csv { outcome: Flat<Outcome> }

// A file may be renamed or cut up, so each row says what it was filtered by.
data FilteredLine is Csv { outcome: Flat<Outcome>, filter: Str }

// One row for each seed that matches the search.
fn export_outcomes(
  engineer: SignedIn<Text>,
  edit tx: Tx,
  id: Id<Runs>,
  search: Search,
) -> Response {
  found = runs.find(edit tx, engineer.owner(), id)

  // Nothing in the file would show a reviewer that seeds were missing.
  if found.status() is :running {
    fail error.conflict("The run isn't done yet.", code: "still_running")
  }

  rows = results.matching(engineer.owner(), found, search)
  matches = tx.all<Outcome>("select * from {rows} order by seed")
  stem = "run-{found.id.value}-outcomes"

  // A sheet for people would put the filter in quotes. No cell here is text that anyone typed.
  sheet = csv.Writer.for_programs(',')
  if search.as_query() is some(filter) {
    download("{stem}-filtered.csv", sheet, matches, each => FilteredLine {
      outcome: Flat(each),
      filter,
    })
  } else {
    download("{stem}.csv", sheet, matches, each => OutcomeLine { outcome: Flat(each) })
  }
}
