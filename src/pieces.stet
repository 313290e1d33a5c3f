// The pieces whose locations are recorded.
import error
import json { Json }
import sql { Row }
import server/db { Page, Tx }
import server/http { Created }
import server/row_ids { Id }
import server/verbs { Verbs }
import ./access { Pieces, Registrar }
import ./fields { Name, NewAccessionNumber, Paging, Sought }

pub fn add_routes(edit router: http.Router<Text>) {
  router.change("POST /pieces", add_piece)
  router.read("GET /pieces", list_pieces)
  router.query("GET /pieces/:id", find)
}

pub data Piece is Json, Row { id: Id<Pieces>, accession_number: Text, title: Text }

data NewPiece is Json { accession_number: NewAccessionNumber, title: Name }

fn add_piece(registrar: Registrar, edit tx: Tx, new: NewPiece) -> Created<Piece> {
  added = tx.execute_one<Piece>("""
    insert into {access.pieces(registrar)} (accession_number, title)
    values ({new.accession_number}, {new.title})
    on conflict (accession_number) do nothing returning *
    """)
  Created(added else fail error.conflict("another piece has that accession number", code: "taken"))
}

data Lookup { accession_number: Sought? = none }
Lookup is http.Query { null_is_none = false }

fn list_pieces(registrar: Registrar, lookup: Lookup, paging: Paging) -> Page<Piece> {
  var rows = access.pieces(registrar).read_only()
  if lookup.accession_number is some(number) { rows = rows.where("accession_number = {number}") }
  db.page<Piece>(rows, "id", paging.page())
}

// Fails with 404 if there's no such piece.
pub fn find(registrar: Registrar, edit tx: Tx, id: Int) -> Piece {
  error.found(tx.find<Piece>(access.pieces(registrar), id))
}

// A number that no piece has is left out.
pub fn ids_by_number(registrar: Registrar, edit tx: Tx, numbers: [Text]) -> Map<Text, Int> {
  found = tx.all<Piece>(
    "select * from {access.pieces(registrar)} where accession_number = any({numbers}) order by id"
  )
  Map.of(found, piece => (copy piece.accession_number, piece.id.value))
}
