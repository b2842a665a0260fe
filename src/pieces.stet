// The repertoire, which is every piece that the orchestra plays.
import calls { Edit, Seen }
import extra/text_order
import server/backend { Staff, Tx, User }
import ./access
import ./facts
import ./fingerprint
import ./lineup
import ./naming
import ./rows { Piece }
import ./state { State }

part proofs/pieces

pub type PieceDetails = rows.PieceDetails

// `players` leaves out the sections that are blank. Removing a piece removes its entries, so
// `fingerprint` is here to notice one that has just been corrected.
pub data ListedPiece {
  key id: Text,
  details: PieceDetails,
  players: Int,
  entry_count: Int,
  blank_count: Int,
  is_finished: Bool,
  fingerprint: Text,
}

// The count is found by a subtraction, which an entry for a section that's gone would throw out.
// The rows are always valid (state.stet), so there's no such entry.
pub spec fn counts_blanks(db: State, piece: ListedPiece) -> Bool {
  if db.is_valid() {
    piece.blank_count == facts.blanks_in(db, piece.id)
      and piece.is_finished == facts.are_filled_in(db, [piece.id])
  }
}

export query list(_user: User, db: State) -> List<ListedPiece> {
  claim succeeds
    and result.size == db.pieces.entries().size
    and every (id, _) in db.pieces.entries() {
      any piece in result { piece.id == id }
    }

  claim succeeds and every piece in result { counts_blanks(db, piece) }

  by_composer(db).map(((id, piece)) => listed(db, id, piece))
}

export query one(_user: User, db: State, id: Text) -> ListedPiece {
  claim if succeeds { result.id == id and counts_blanks(db, result) }

  with_id(db, id)
}

export mutation add(_: Staff, edit db: State, edit tx: Tx, details: PieceDetails) -> Text {
  id = tx.new_id()
  check_details(db, id, details)
  db.pieces.insert(id, Piece { details })
  id
}

export mutation update(
  _: Staff,
  edit db: State,
  id: Text,
  change: Edit<PieceDetails>,
) -> PieceDetails {
  // The form had shown the piece as it was, and what was typed is saved.
  claim if succeeds {
    (old db).pieces.row(id) is some(was) and change.over(was.details) == result
  }

  claim if succeeds { db.pieces.row(id)?.details == result }
  claim db.pieces.differs_only_at((old db).pieces, id)

  details = change.over(access.piece(db, id).details)
  check_details(db, id, details)
  db.pieces.put(id, Piece { details })
  details
}

export mutation remove(_: Staff, edit db: State, seen: Seen<ListedPiece>) {
  // The screen had shown just what it would be sent now.
  claim if succeeds { with_id(old db, seen.value.id) == seen.value }

  // The piece goes, and no other piece or its entries go with it.
  claim if succeeds { db.pieces.row(seen.value.id) is none }
  claim db.pieces.differs_only_at((old db).pieces, seen.value.id)
  claim every key: (Text, Text) {
    key.0 == seen.value.id or db.entries.row(key) == (old db).entries.row(key)
  }

  id = seen.value.id
  seen.check_unchanged(with_id(db, id))
  if db.programs.all().values().first_where(it => it.plays(id)) is some(program) {
    fail calls.invalid("Take it out of {program.details.mention()} first.")
  }

  db.pieces.remove(id)
  _ = db.entries.remove_range(:under(id))
}

pub fn by_composer(db: State) -> List<(Text, Piece)> {
  claim is_permutation(result, db.pieces.entries())

  db.pieces.all().to_list().sorted_by(((_, piece)) => {
    text_order.sort_key("{piece.details.composer} {piece.details.title}")
  })
}

pub fn with_id(db: State, id: Str) -> ListedPiece {
  claim succeeds == (db.pieces.row(id) is not none)
  claim if succeeds { result.id == id and counts_blanks(db, result) }

  listed(db, id, access.piece(db, id))
}

fn listed(db: State, id: Str, piece: Piece) -> ListedPiece {
  claim result.id == id and counts_blanks(db, result)

  entries = db.entries.all().under(id).to_list()
  spec keys = db.entries.all().under(id).rows_left().keys()
  prove entries.size == keys.size
  prove if db.is_valid() {
    db.sections.entries().size - keys.size == facts.blanks_in(db, id)
  } by {
    each_section_is_filled_or_blank(db, id, keys)
  }

  blank_count = db.sections.size() - entries.size
  ListedPiece {
    id,
    details: piece.details,
    players: entries.sum(((_, entry)) => Int(entry.needs.players)),
    entry_count: entries.size,
    blank_count,
    is_finished: lineup.is_finished(db, blank_count),
    fingerprint: fingerprint.of(entries),
  }
}

// If a piece were listed twice, some leaders would fill in one copy and some the other.
fn check_details(db: State, id: Str, details: PieceDetails) {
  for row in db.pieces.all() {
    if row.key() != id and identity(row.value().details) == identity(details) {
      fail calls.invalid("That piece is already in the repertoire.", field: "title")
    }
  }
}

fn identity(details: PieceDetails) -> (Text, Text) {
  (naming.key(details.composer), naming.key(details.title))
}
