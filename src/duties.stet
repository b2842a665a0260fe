// A leader's own entries, across the whole repertoire.
import server/backend { User }
import ./access
import ./facts
import ./lineup { Line }
import ./pieces { PieceDetails }
import ./programs { Billing }
import ./state { State }

// One of the user's sections in one piece. `concerts` are the programs that have it, by date.
pub data Duty { piece_id: Text, piece: PieceDetails, line: Line, concerts: List<Billing> }

export query mine(user: User, db: State) -> List<Duty> {
  section_ids = access.led_section_ids(db, user)
  concerts = programs.by_date(db).map(((_, program)) => (program, programs.billing(db, program)))
  var duties = List<Duty>()
  for (piece_id, piece) in pieces.by_composer(db) {
    for section_id in section_ids {
      duties.push(Duty {
        piece_id,
        piece: piece.details,
        line: lineup.line_of(db, piece_id, section_id, access.section(db, section_id)),
        concerts: concerts
          .filter(((program, _)) => program.plays(piece_id))
          .map(((_, billing)) => billing),
      })
    }
  }

  duties
}

export query blank_count(user: User, db: State) -> Int {
  claim succeeds
    and result == db.sections.entries().sum(((id, _)) => {
      if db.leads(user.id, id) { facts.blanks_of(db, id) } else { 0 }
    })

  access.led_section_ids(db, user).sum(section_id => unanswered(db, section_id))
}

// The pieces for which a section has no entry.
pub data Blanks { section_id: Text, piece_ids: List<Text> }

// For each of the user's sections.
export query blanks(user: User, db: State) -> List<Blanks> {
  access.led_section_ids(db, user).map(section_id => Blanks {
    section_id,
    piece_ids: db.pieces.all().keys().filter(id => not db.entries.has((id, section_id))),
  })
}

fn unanswered(db: State, section_id: Text) -> Int {
  claim if db.sections.row(section_id) is not none { result == facts.blanks_of(db, section_id) }

  db.pieces.all().keys().count(piece_id => not db.entries.has((piece_id, section_id)))
}
