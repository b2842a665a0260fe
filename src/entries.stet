// What section leaders record for each piece.
import calls { Edit, Seen }
import server/backend { Tx, User }
import ../share/needs { Needs }
import ./access
import ./facts
import ./instruments
import ./lineup { Line, Load, count_in }
import ./rows { Entry }
import ./staging { Item }
import ./state { State }

// `on_stage` leaves out the lines that are blank.
pub data Sheet { lines: List<Line>, on_stage: List<Load>, is_finished: Bool }

export query sheet(_user: User, db: State, piece_id: Text) -> Sheet {
  claim succeeds == (db.pieces.row(piece_id) is not none)
  claim if succeeds { lineup.shows_entries(db, piece_id, result.lines) }
  claim if succeeds {
    every item: Item {
      count_in(result.on_stage, item) == facts.needed(db, piece_id, item)
    }
  }

  claim if succeeds { result.is_finished == facts.are_filled_in(db, [piece_id]) }

  _ = access.piece(db, piece_id)
  setup = lineup.setup_of(db, piece_id)
  Sheet {
    lines: lineup.lines_of(db, piece_id),
    on_stage: lineup.loads(db, setup.counts),
    is_finished: lineup.is_finished(db, setup.blank_section_ids.size),
  }
}

// Fills in an entry, or corrects it. The Edit begins from none if the leader saw a blank.
export mutation save(
  edit db: State,
  edit tx: Tx,
  piece_id: Text,
  section_id: Text,
  change: Edit<Needs?>,
) -> Needs? {
  claim db.entries.differs_only_at((old db).entries, (piece_id, section_id))

  // The leader had seen the entry as it was, and it's now what they typed, and never a blank.
  spec was = needs_in(old db, piece_id, section_id)
  claim if succeeds { change.over(was) == result }
  claim if succeeds {
    result is not none and needs_in(db, piece_id, section_id) == result
  }

  // A leader whose screen is up to date is only refused for a mistake in their instruments.
  claim if change.over(was) returns some(typed) {
    succeeds
      == (may_edit(old db, old tx.user_id, piece_id, section_id)
        and has_known_instruments(old db, typed))
  }

  saved = access.own_needs(db, tx.user_id, piece_id, section_id)
  needs = change.over(saved) else fail calls.invalid("Enter how many players the piece needs.")
  record(edit db, piece_id, section_id, needs, tx.user_id, tx.now)
  needs
}

// The short way to fill in a blank for a piece that the section doesn't play.
export mutation mark_tacet(edit db: State, edit tx: Tx, piece_id: Text, section_id: Text) {
  claim db.entries.differs_only_at((old db).entries, (piece_id, section_id))

  // It works for any of a leader's blanks, and never replaces an answer.
  claim succeeds
    == (may_edit(old db, old tx.user_id, piece_id, section_id)
      and needs_in(old db, piece_id, section_id) is none)
  claim if succeeds { needs_in(db, piece_id, section_id) == Needs { players: 0 } }

  if access.own_needs(db, tx.user_id, piece_id, section_id) is not none {
    fail calls.invalid("Someone has just filled that in. Check it, and correct it if it's wrong.")
  }

  record(edit db, piece_id, section_id, Needs { players: 0 }, tx.user_id, tx.now)
}

// `piece_ids` are the blanks that the leader was asked about, so a piece that has been added since,
// or that had an entry then, isn't answered unseen.
export mutation mark_rest_tacet(
  edit db: State,
  edit tx: Tx,
  section_id: Text,
  piece_ids: List<Text>,
) {
  claim succeeds == (old db).leads(old tx.user_id, section_id)

  // Each of those that's still blank becomes an ordinary tacet, which isn't a correction.
  claim if succeeds {
    every id in piece_ids {
      if db.pieces.row(id) is not none and facts.is_blank(old db, id, section_id) {
        db.entries.row((id, section_id)) == tacet_by(old tx.user_id, old tx.now)
      }
    }
  }

  // Every answer stays just as it was, and so does every other blank.
  claim every key: (Text, Text) {
    identical(db.entries.row(key), (old db).entries.row(key))
      or ((old db).entries.row(key) is none and key.1 == section_id and piece_ids.has(key.0))
  }

  // Nothing but entries changes, so no tick does. No piece needs more or less of anything.
  claim identical(db, State { ..old db, entries: db.entries })
  claim every id: Text {
    every item: Item { facts.needed(db, id, item) == facts.needed(old db, id, item) }
  }

  access.check_leads(db, tx.user_id, section_id)
  for piece_id in piece_ids {
    if db.pieces.has(piece_id) and not db.entries.has((piece_id, section_id)) {
      record(edit db, piece_id, section_id, Needs { players: 0 }, tx.user_id, tx.now)
    }
  }
}

// Makes an entry blank again, for a leader who is no longer sure of it.
export mutation clear(
  edit db: State,
  edit tx: Tx,
  piece_id: Text,
  section_id: Text,
  seen: Seen<Needs?>,
) {
  claim db.entries.differs_only_at((old db).entries, (piece_id, section_id))

  // It works just when the leader has seen the entry as it is.
  claim succeeds
    == (may_edit(old db, old tx.user_id, piece_id, section_id)
      and seen.value == needs_in(old db, piece_id, section_id))
  claim if succeeds { db.entries.row((piece_id, section_id)) is none }

  seen.check_unchanged(access.own_needs(db, tx.user_id, piece_id, section_id))
  db.entries.remove((piece_id, section_id))
}

fn record(
  edit db: State,
  piece_id: Text,
  section_id: Text,
  needs: Needs,
  author_id: Str,
  now: Moment,
) {
  // The leader's answer is saved, and every other entry stays as it was. So edits to different
  // sections both survive, whichever arrives first.
  claim if succeeds { db.entries.row((piece_id, section_id))?.needs == needs }
  claim db.entries.differs_only_at((old db).entries, (piece_id, section_id))

  instruments.check_picked(db, needs.instruments.map(need => need.instrument_id))
  previous = db.entries.get((piece_id, section_id))?.needs

  // Saving the form as it was isn't a correction.
  if previous == needs { return }
  db.entries.put((piece_id, section_id), Entry { needs, previous, author_id, saved_at: now })
}

spec fn needs_in(db: State, piece_id: Text, section_id: Text) -> Needs? {
  db.entries.row((piece_id, section_id))?.needs
}

spec fn tacet_by(author_id: Text, saved_at: Moment) -> Entry {
  Entry { needs: Needs { players: 0 }, previous: none, author_id, saved_at }
}

spec fn may_edit(db: State, user_id: Str, piece_id: Str, section_id: Str) -> Bool {
  db.leads(user_id, section_id) and db.pieces.row(piece_id) is not none
}

// Each is on the orchestra's list, and is given once.
spec fn has_known_instruments(db: State, needs: Needs) -> Bool {
  needs.instruments.all_distinct(need => need.instrument_id)
    and every need in needs.instruments { db.instruments.row(need.instrument_id) is not none }
}
