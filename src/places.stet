// The places where a piece can be: rooms of the gallery, and the institutions that borrow from it.
import error
import json { Json }
import sql { Row }
import server/db { Page, Tx }
import server/http { Created }
import server/row_ids { Id }
import server/verbs { Verbs }
import ./access { Places, Registrar }
import ./fields { Paging, UniqueName }

pub fn add_routes(edit router: http.Router<Text>) {
  router.change("POST /places", add_place)
  router.read("GET /places", list_places)
}

pub type Kind = gallery | storage | lab | loan
pub Kind is Json, Row

pub data Place is Json, Row { id: Id<Places>, name: Text, kind: Kind }

data NewPlace is Json { name: UniqueName, kind: Kind }

fn add_place(registrar: Registrar, edit tx: Tx, new: NewPlace) -> Created<Place> {
  added = tx.execute_one<Place>("""
    insert into {access.places(registrar)} (name, kind) values ({new.name}, {new.kind})
    on conflict (name) do nothing returning *
    """)
  Created(added else fail error.conflict("another place has that name", code: "taken"))
}

fn list_places(registrar: Registrar, paging: Paging) -> Page<Place> {
  db.page<Place>(access.places(registrar), "id", paging.page())
}

// For a field of a request, which gets 400 if there's no such place.
pub fn check_exists(registrar: Registrar, edit tx: Tx, id: Int, field: Str = "place_id") {
  _ = error.check_field(field, tx.find<Place>(access.places(registrar), id), "isn't a place")
}

pub fn borrowers_among(rows: sql.Rows<Places>) -> sql.Rows<Places> {
  rows.where("kind = {Kind.loan}")
}
