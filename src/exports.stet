// The routes that export runs as CSV, for design reviews.
import csv
import error
import sql { Row }
import tasks
import server/db { Tx }
import server/http { Response, SignedIn }
import server/row_ids { Id }
import server/sheets
import server/verbs { Verbs }
import ./access { Runs }
import ./outcomes { Outcome, Tally }
import ./parameters { Taken, fields_of }
import ./results { Search }
import ./run { Run }
import ./runs

const runs_route = "GET /runs.csv"
const outcomes_route = "GET /runs/:id/outcomes.csv"

pub const queries: List<Taken> = [
  Taken { route: runs_route, names: fields_of<runs.Filter>() },
  Taken { route: outcomes_route, names: fields_of<Search>() },
]

pub fn add_routes(edit router: http.Router<Text>) {
  router.query(runs_route, export_runs)

  // The largest run has 100,000 rows.
  router.with(http.Options { cpu: 2s, priority: :low }, group => {
    group.query(outcomes_route, export_outcomes)
  })
}

const tally_columns: List<Text> = [
  "swaps", "rejections", "stalls", "collisions", "longest_us", "lost_messages", "rollbacks",
]

fn write_numbers(edit sheet: csv.Writer, numbers: [Int]) {
  for number in numbers { sheet.write_cell("{number}") }
}

fn write_tally(edit sheet: csv.Writer, tally: Tally) {
  write_numbers(edit sheet, [
    tally.swaps,
    tally.rejections,
    tally.stalls,
    tally.collisions,
    tally.longest_us,
    tally.lost_messages,
  ])
  sheet.write_cell(if tally.rollbacks is some(count) { "{count}" } else { "" })
}

data NamedRun is Row { script_name: Text, run: Run }

// One row for each of the engineer's runs that matches the filter.
fn export_runs(engineer: SignedIn<Text>, edit tx: Tx, filter: runs.Filter) -> Response {
  owner = engineer.owner()
  found = tx.all<NamedRun>("""
    select script.name as script_name, run.*
    from {runs.matching(owner, filter)} join {access.scripts(owner)} on script.id = run.script_id
    order by run.id
    """)

  var sheet = csv.Writer.for_people(',', [:words])
  columns: List<Text> = [
    "script_name", "status", "script_id", "run_id", "first_seed", "seed_count", "seeds_done",
    "stalled_seeds",
  ]
  sheet.write_row(columns + tally_columns)
  for named in found {
    each = named.run
    sheet.write_cell(named.script_name)
    sheet.write_cell(each.status().name)
    write_numbers(edit sheet, [
      each.script_id.value,
      each.id.value,
      each.first_seed,
      each.seed_count,
      each.seeds_done,
      each.stalled_seeds,
    ])
    write_tally(edit sheet, each.totals.value)
    sheet.end_row()
  }

  sheets.download("runs.csv", sheet)
}

// One row for each seed that matches the search.
fn export_outcomes(
  engineer: SignedIn<Text>,
  edit tx: Tx,
  id: Id<Runs>,
  search: Search,
) -> Response {
  found = runs.find(edit tx, engineer.owner(), id)

  // Nothing in the file would show a reviewer that seeds were missing.
  if found.status() is :running {
    fail error.conflict("The run isn't done yet.", code: "still_running")
  }

  rows = results.matching(engineer.owner(), found, search)

  // A file may be renamed or cut up, so each row says what it was filtered by.
  filter = search.as_query()

  // A sheet for people would put the filter in quotes. No cell here is text that anyone typed.
  var sheet = csv.Writer.for_programs(',')
  var columns: List<Text> = ["seed", "final_host"]
  columns += tally_columns
  if filter is not none { columns.push("filter") }
  sheet.write_row(columns)
  for outcome in tx.all<Outcome>("select * from {rows} order by seed") {
    if not tasks.yield_now() { fail error.unavailable("the export was interrupted") }
    sheet.write_cell("{outcome.seed}")
    sheet.write_cell(outcome.final_host.name)
    write_tally(edit sheet, outcome.tally.value)
    if filter is some(query) { sheet.write_cell(query) }
    sheet.end_row()
  }

  suffix = if filter is none { "" } else { "-filtered" }
  name = "run-{found.id.value}-outcomes{suffix}.csv"

  // `sheets.download` only gives a sheet for people its byte-order mark.
  http.user_file_download(sheets.content_type, name, concat(["\u{feff}", sheet.take_text()]))
}
