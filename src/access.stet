// Which rows an engineer may reach. A statement takes each table from one of these functions, and
// the library adds the owner's condition, so a handler can't forget it.
import sql
import server/auth { Owner }
import server/db { Tx }
import server/http { SignedIn }
import server/members
import server/owned
import server/row_ids { Id }
import server/tables
import server/verbs
import ./database

pub type Scripts {}

Scripts is tables.OfMember {
  name = "script"
  member_column = "member_id"
}

pub Scripts is row_ids.Table {
  Key = Int
  fn column() -> row_ids.Column { Scripts.whole().ids_in("id") }
}

pub type Runs {}

Runs is tables.OfMember {
  name = "run"
  member_column = "member_id"
}

pub Runs is row_ids.Table {
  Key = Int
  fn column() -> row_ids.Column { Runs.whole().ids_in("id") }
}

pub type Outcomes {}

Outcomes is tables.OfParent {
  Parent = Runs
  name = "outcome"
  parent_column = "run_id"
}

// ## Reading

pub fn scripts(owner: Owner) -> sql.Rows<Scripts> { Scripts.readable(owner) }

pub fn runs(owner: Owner) -> sql.Rows<Runs> { Runs.readable(owner) }

pub fn outcomes(owner: Owner, run_id: Id<Runs>) -> sql.Rows<Outcomes> {
  Outcomes.under(Runs.as_parents(owner)).writable().under_parent(run_id).read_only()
}

// ## Writing

// An engineer whose lock this transaction holds. Every write needs one, and a route or a batch gets
// it before it touches any of their scripts, runs or jobs. So an engineer's writes take turns, and
// a quota that one has checked still holds when it commits.
pub check Locked { pub readonly owner: Owner }

fn lock(edit tx: Tx, take owner: Owner) -> Locked {
  tx.lock(owner)
  Locked { owner }
}

pub Locked is verbs.Caller<Text> {
  checks = []
  fn admit(take by: SignedIn<Text>, _given: (), edit tx: Tx) -> Locked { lock(edit tx, by.owner()) }
}

pub Locked is owned.Worker<Owner> {
  fn admit(take owner: Owner, _work: Str, edit tx: Tx) -> Locked { lock(edit tx, owner) }
}

pub fn Locked.scripts(self) -> sql.Writable<Scripts> { Scripts.writable(@owner) }

pub fn Locked.runs(self) -> sql.Writable<Runs> { Runs.writable(@owner) }

pub fn Locked.outcomes(self, run_id: Id<Runs>) -> sql.Writable<Outcomes> {
  Outcomes.under(Runs.as_parents(@owner)).writable().under_parent(run_id)
}

// Their rows and their jobs are deleted with it.
pub fn delete_account(edit tx: Tx, engineer: SignedIn<Text>) {
  // This locks the account's row. The library has every request take that before the engineer's
  // lock, so the order has to be the same here.
  members.end_sessions(edit tx, engineer.id, members.as_self(), database.accounts)
  _ = lock(edit tx, engineer.owner())
  members.remove_account(edit tx, engineer.id, members.as_self(), database.accounts)
}
