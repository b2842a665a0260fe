// A leader's own entries, across the whole repertoire.
import server/backend { User }
import ./access
import ./facts
import ./lineup { Line }
import ./pieces { PieceDetails }
import ./programs { Billing }
import ./state { State }

// One of the user's sections in one piece. `concerts` are the programs that have it, by date.
pub data Duty { piece_id: Text, piece: PieceDetails, line: Line, concerts: List<Billing> }

export query mine(user: User, db: State) -> List<Duty> {
  section_ids = access.led_section_ids(db, user)
  concerts = programs.by_date(db).map(((_, program)) => (program, programs.billing(db, program)))
  var duties = List<Duty>()
  for (piece_id, piece) in pieces.by_composer(db) {
    for section_id in section_ids {
      duties.push(Duty {
        piece_id,
        piece: piece.details,
        line: lineup.line_of(db, piece_id, section_id, access.section(db, section_id)),
        concerts: concerts
          .filter(((program, _)) => program.plays(piece_id))
          .map(((_, billing)) => billing),
      })
    }
  }

  duties
}

export query blank_count(user: User, db: State) -> Int {
  claim succeeds
    and result == db.sections.entries().sum(((id, _)) => {
      if db.leads(user.id, id) { facts.blanks_of(db, id) } else { 0 }
    })

  access.led_section_ids(db, user).sum(section_id => unanswered(db, section_id).size)
}

// The pieces for which a section has no entry.
pub data Blanks { section_id: Text, piece_ids: List<Text> }

// For each of the user's sections.
export query blanks(user: User, db: State) -> List<Blanks> {
  claim succeeds and every id: Text {
    db.leads(user.id, id) == any it in result { it.section_id == id }
  }

  claim succeeds and every it in result {
    it.piece_ids.size == facts.blanks_of(db, it.section_id) and every id: Text {
      it.piece_ids.has(id)
        == (db.pieces.row(id) is not none and facts.is_blank(db, id, it.section_id))
    }
  }

  access.led_section_ids(db, user)
    .map(section_id => Blanks { section_id, piece_ids: unanswered(db, section_id) })
}

fn unanswered(db: State, section_id: Text) -> List<Text> {
  claim if db.sections.row(section_id) is not none {
    result.size == facts.blanks_of(db, section_id)
  }

  db.pieces.all().keys().filter(piece_id => not db.entries.has((piece_id, section_id)))
}
