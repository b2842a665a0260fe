// The repertoire, which is every piece that the orchestra plays.
import calls { Edit, Seen }
import unicode
import extra/text_order
import server/backend { Staff, Tx, User }
import ./access
import ./fingerprint
import ./rows { Piece }
import ./state { State }

pub type PieceDetails = rows.PieceDetails

// `players` leaves out the sections that are blank. Removing a piece removes its entries, so
// `fingerprint` is here to notice one that has just been corrected.
pub data ListedPiece {
  key id: Text,
  details: PieceDetails,
  players: Int,
  entry_count: Int,
  blank_count: Int,
  fingerprint: Text,
}

export query list(_user: User, db: State) -> List<ListedPiece> {
  by_composer(db).map(((id, piece)) => listed(db, id, piece))
}

export query one(_user: User, db: State, id: Text) -> ListedPiece { with_id(db, id) }

export mutation add(_: Staff, edit db: State, edit tx: Tx, details: PieceDetails) -> Text {
  id = tx.new_id()
  check_details(db, id, details)
  db.pieces.insert(id, Piece { details })
  id
}

export mutation update(
  _: Staff,
  edit db: State,
  id: Text,
  change: Edit<PieceDetails>,
) -> PieceDetails {
  // The form had shown the piece as it was, and what was typed is saved.
  claim if succeeds {
    (old db).pieces.row(id) is some(was) and change.over(was.details) == result
  }

  claim if succeeds { db.pieces.row(id)?.details == result }

  details = change.over(access.piece(db, id).details)
  check_details(db, id, details)
  db.pieces.put(id, Piece { details })
  details
}

export mutation remove(_: Staff, edit db: State, seen: Seen<ListedPiece>) {
  id = seen.value.id
  seen.check_unchanged(with_id(db, id))
  if db.programs.all().values().first_where(it => it.plays(id)) is some(program) {
    fail calls.invalid("Take it out of “{program.details.title}” first.")
  }

  db.pieces.remove(id)
  _ = db.entries.remove_range(:under(id))
}

pub fn by_composer(db: State) -> List<(Text, Piece)> {
  var pieces = db.pieces.all().to_list()
  text_order.sort_by(edit pieces, ((_, piece)) => "{piece.details.composer} {piece.details.title}")
  pieces
}

pub fn with_id(db: State, id: Str) -> ListedPiece { listed(db, id, access.piece(db, id)) }

fn listed(db: State, id: Str, piece: Piece) -> ListedPiece {
  entries = db.entries.all().under(id).values()
  ListedPiece {
    id,
    details: piece.details,
    players: entries.sum(entry => Int(entry.needs.players)),
    entry_count: entries.size,
    blank_count: db.sections.size() - entries.size,
    fingerprint: fingerprint.of(entries),
  }
}

// If a piece were listed twice, some leaders would fill in one copy and some the other.
fn check_details(db: State, id: Str, details: PieceDetails) {
  for row in db.pieces.all() {
    if row.key() != id and identity(row.value().details) == identity(details) {
      fail calls.invalid("That piece is already in the repertoire.", field: "title")
    }
  }
}

fn identity(details: PieceDetails) -> (Text, Text) {
  (unicode.name_key(details.composer), unicode.name_key(details.title))
}
