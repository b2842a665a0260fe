// What the saved rows say, in the brief's words, for the claims on what the screens are sent. It's
// never built, and reads the tables itself, so that it doesn't share a slip with the code.
import ./rows { Billing, Hall, HallDetails, InstrumentLoan, Piece, Program, Section }
import ./staging { Item, Part, needed_by }
import ./state { State }

// One of the orchestra's sections has no entry for the piece. A tacet is an entry.
pub spec fn is_blank(db: State, piece_id: Text, section_id: Text) -> Bool {
  db.sections.row(section_id) is not none and db.entries.row((piece_id, section_id)) is none
}

pub spec fn blanks_in(db: State, piece_id: Text) -> Int {
  db.sections.entries().count(((section_id, _)) => is_blank(db, piece_id, section_id))
}

pub spec fn blanks_of(db: State, section_id: Text) -> Int {
  db.pieces.entries().count(((piece_id, _)) => is_blank(db, piece_id, section_id))
}

// The leaders are asked for as many blanks as the repertoire shows.
pub proof fn blanks_agree(db: State) {
  claim db.pieces.entries().sum(((id, _)) => blanks_in(db, id))
    == db.sections.entries().sum(((id, _)) => blanks_of(db, id))

  count_both_ways(db, db.pieces.entries(), db.sections.entries())
}

proof fn count_both_ways(db: State, pieces: [(Text, Piece)], sections: [(Text, Section)]) {
  claim pieces.sum(
    ((piece_id, _)) => sections.count(((section_id, _)) => is_blank(db, piece_id, section_id))
  )
    == sections.sum(
      ((section_id, _)) => pieces.count(((piece_id, _)) => is_blank(db, piece_id, section_id))
    )
}

// How many of an item a piece needs, with all the sections added together.
pub spec fn needed(db: State, piece_id: Text, item: Item) -> Int {
  db.sections.entries().sum(((section_id, section)) => {
    needs = db.entries.row((piece_id, section_id))?.needs
    needed_by(Part { section_id, seating: section.details.seating, needs }, item)
  })
}

// A program's pieces in concert order, as often as each is played.
pub spec fn pieces_in(program: Program) -> [Text] {
  claim every id: Text {
    result.has(id) == any slot in program.slots { slot.feature == :piece(id) }
  }

  claim result.is_empty() == every slot in program.slots { slot.feature is :intermission }

  program.slots.filter_map(slot => if slot.feature is :piece(id) { some(id) } else { none })
}

// A program that has been removed plays nothing.
pub spec fn played(db: State, program_id: Text) -> [Text] {
  if db.programs.row(program_id) is some(program) { pieces_in(program) } else { [] }
}

// The pieces of all these programs.
pub spec fn toured(db: State, program_ids: [Text]) -> [Text] {
  // A proof's text has no limit, so it needs this to look these ids up.
  claim every id in result { id.size <= Size.max_items() }

  program_ids.flat_map(id => played(db, id))
}

// No piece is short with this many, and nothing travels that no piece needs.
pub spec fn is_most_needed(db: State, piece_ids: [Text], item: Item, count: Int) -> Bool {
  (every piece_id in piece_ids { needed(db, piece_id, item) <= count })
    and (count == 0 or any piece_id in piece_ids { needed(db, piece_id, item) == count })
}

// Every section has answered. With no sections there are no blanks, but nobody has answered either.
pub spec fn are_filled_in(db: State, piece_ids: [Text]) -> Bool {
  db.sections.entries().size > 0 and every piece_id in piece_ids {
    every section_id: Text { not is_blank(db, piece_id, section_id) }
  }
}

// Its program has yet to be chosen. Intermissions aren't pieces, and a removed concert needs none.
pub spec fn lacks_pieces(db: State, program_id: Text) -> Bool {
  db.programs.row(program_id) is some(program)
    and every slot in program.slots { slot.feature is :intermission }
}

// These are the names of just the sections that are blank in any of the pieces.
pub spec fn names_the_blanks(db: State, piece_ids: [Text], names: [Text]) -> Bool {
  every name: Text {
    names.has(name) == any (section_id, section) in db.sections.entries() {
      section.details.name == name
        and any piece_id in piece_ids { is_blank(db, piece_id, section_id) }
    }
  }
}

pub spec fn hall_of(db: State, program: Program) -> Hall? {
  db.halls.row(try program.details.hall_id)
}

// A hall's name takes the place of a typed venue.
pub spec fn billing(db: State, program: Program) -> Billing {
  venue: Text = if hall_of(db, program) is some(hall) {
    hall.details.name
  } else {
    program.details.venue
  }

  Billing { title: program.details.title, venue, date: program.details.date }
}

pub spec fn lent(hall: HallDetails, item: Item) -> Int {
  match item {
    :seat(:chair) => hall.chairs
    :seat(:stool) => hall.stools
    :seat(:bench) => hall.benches
    :stand => hall.stands
    :instrument(_) => lent_among(hall.instruments, item)
  }
}

pub spec fn lent_among(loans: [InstrumentLoan], item: Item) -> Int {
  loans.sum(loan => if item == :instrument(loan.instrument_id) { loan.count } else { 0 })
}

// A concert borrows nothing without a hall, and none of an item that it has marked.
pub spec fn may_borrow(db: State, program_id: Text, item: Item) -> Int {
  program = db.programs.row(program_id) else return 0
  offered_to(db, program, item)
}

pub spec fn offered_to(db: State, program: Program, item: Item) -> Int {
  hall = hall_of(db, program) else return 0
  if program.marked.has(item) { 0 } else { lent(hall.details, item) }
}

// With this many on the truck and what each concert may borrow, no piece is short.
pub spec fn is_enough(db: State, program_ids: [Text], item: Item, count: Int) -> Bool {
  every id in program_ids {
    every piece_id in played(db, id) {
      needed(db, piece_id, item) <= may_borrow(db, id, item) + count
    }
  }
}

// With one fewer, some piece would be short.
pub spec fn is_just_enough(db: State, program_ids: [Text], item: Item, count: Int) -> Bool {
  is_enough(db, program_ids, item, count)
    and (count == 0 or not is_enough(db, program_ids, item, count - 1))
}

// ## What a change leaves alone

// Every program and tour that's still there has the same ticks, and a new one has none.
pub spec fn keeps_ticks(before: State, after: State) -> Bool {
  every id: Text {
    (if after.programs.row(id) is some(now) {
      if before.programs.row(id) is some(was) {
        identical(now.loaded, was.loaded)
      } else {
        now.loaded.is_empty()
      }
    })
      and if after.tours.row(id) is some(now) {
        if before.tours.row(id) is some(was) {
          identical(now.loaded, was.loaded)
        } else {
          now.loaded.is_empty()
        }
      }
  }
}

// These are all that a setup, a changeover, or whether a list is final depends on.
pub spec fn keeps_the_stage(before: State, after: State) -> Bool {
  identical(after.sections, before.sections)
    and identical(after.entries, before.entries)
    and every id: Text {
      after.programs.row(id)?.slots == before.programs.row(id)?.slots
    }
}
