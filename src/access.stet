// Which rows an engineer may reach. A statement takes each table from one of these functions, and
// the library adds the owner's condition, so a handler can't forget it.
import sql
import server/auth { Owner }
import server/row_ids
import server/tables

pub type Scripts {}

Scripts is tables.OfMember {
  name = "script"
  member_column = "member_id"
}

pub Scripts is row_ids.Table {
  Key = Int
  fn column() -> row_ids.Column { Scripts.whole().ids_in("id") }
}

pub fn scripts(owner: Owner) -> sql.Writable<Scripts> { Scripts.writable(owner) }
