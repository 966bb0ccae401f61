// Which rows an engineer may reach. A statement takes each table from one of these functions, and
// the library adds the owner's condition, so a handler can't forget it.
import sql
import server/auth { Owner }
import server/row_ids { Id }
import server/tables

pub type Scripts {}

Scripts is tables.OfMember {
  name = "script"
  member_column = "member_id"
}

pub Scripts is row_ids.Table {
  Key = Int
  fn column() -> row_ids.Column { Scripts.whole().ids_in("id") }
}

pub type Runs {}

Runs is tables.OfMember {
  name = "run"
  member_column = "member_id"
}

pub Runs is row_ids.Table {
  Key = Int
  fn column() -> row_ids.Column { Runs.whole().ids_in("id") }
}

pub type Outcomes {}

Outcomes is tables.OfParent {
  Parent = Runs
  name = "outcome"
  parent_column = "run_id"
}

pub fn scripts(owner: Owner) -> sql.Writable<Scripts> { Scripts.writable(owner) }

pub fn runs(owner: Owner) -> sql.Writable<Runs> { Runs.writable(owner) }

pub fn outcomes(owner: Owner, run_id: Id<Runs>) -> sql.Writable<Outcomes> {
  Outcomes.under(Runs.as_parents(owner)).writable().under_parent(run_id)
}
