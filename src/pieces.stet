// The repertoire, which is every piece that the orchestra plays.
import extra/text_order
import server/backend { User }
import ./rows { PieceDetails }
import ./state { State }

pub data ListedPiece { key id: Text, details: PieceDetails }

// Gives the pieces by composer, and then by title.
export query list(_user: User, db: State) -> List<ListedPiece> {
  var pieces =
    db.pieces.all().map(row => ListedPiece { id: row.key(), details: row.value().details })
  text_order.sort_by(edit pieces, piece => "{piece.details.composer} {piece.details.title}")
  pieces
}
