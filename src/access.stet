// Who is calling, and which rows they may reach. A statement takes each table from one of these
// functions, so a handler can't use a table without a caller who may.
import json { Json }
import sql
import server/db { Tx }
import server/http
import server/members_sql
import server/row
import server/row_ids
import server/tables

// In order of rank, since the library knows a role by its number. An admin is a registrar who can
// also manage other registrars' accounts.
pub type Role = courier | registrar | admin
pub Role is Json

// A registrar or an admin.
pub type Registrar = http.Staff<Text>

pub type Places {}
Places is tables.Shared { name = "place" }

pub Places is row_ids.Table {
  Key = Int
  fn column() -> row_ids.Column { Places.whole().ids_in("id") }
}

pub fn places(_: Registrar) -> sql.Writable<Places, sql.Everyone> { Places.rows() }

pub type Pieces {}
Pieces is tables.Shared { name = "piece" }

pub Pieces is row_ids.Table {
  Key = Int
  fn column() -> row_ids.Column { Pieces.whole().ids_in("id") }
}

pub fn pieces(_: Registrar) -> sql.Writable<Pieces, sql.Everyone> { Pieces.rows() }

pub type Stays {}
Stays is tables.Shared { name = "stay" }

pub Stays is row_ids.Table {
  Key = Int
  fn column() -> row_ids.Column { Stays.whole().ids_in("id") }
}

// These can only be read. stays.stet makes every change.
pub fn stays(_: Registrar) -> sql.Rows<Stays> { Stays.rows().read_only() }

// An account keeps its name for good, so a record can be signed with it.
pub fn name_of(edit tx: Tx, account_id: Str) -> Text {
  row.required(
    tx.one<Text>("select name from {members_sql.member_names()} where id = {account_id}")
  )
}

pub type Corrections {}
Corrections is tables.Shared { name = "correction" }

pub Corrections is row_ids.Table {
  Key = Int
  fn column() -> row_ids.Column { Corrections.whole().ids_in("id") }
}

pub fn corrections(_: Registrar) -> sql.Writable<Corrections, sql.Everyone> { Corrections.rows() }
