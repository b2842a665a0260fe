// The concerts' programs. running_order.stet changes what's in one.
import calls { Edit, Seen }
import server/backend { Staff, Tx, User }
import server/store
import ./access
import ./facts
import ./halls
import ./pieces { ListedPiece }
import ./rows { Program, Slot, Tour }
import ./state { State }

pub type ProgramDetails = rows.ProgramDetails
pub type Billing = rows.Billing

// What a stage manager has made of a program, and so what they decide on when they remove it.
pub data Outline { id: Text, details: ProgramDetails, billing: Billing, slot_ids: List<Text> }

// `piece` is none for an intermission.
pub data ListedSlot { key id: Text, piece: ListedPiece? }

pub data ListedProgram { outline: Outline, slots: List<ListedSlot>, blank_count: Int }

// A piece that's played twice has its blanks counted once.
spec fn blanks_in(db: State, program: Program) -> Int {
  program.piece_ids().sum(piece_id => facts.blanks_in(db, piece_id))
}

spec fn counts_blanks(db: State, shown: ListedProgram) -> Bool {
  db.programs.row(shown.outline.id) is some(program) and shown.blank_count == blanks_in(db, program)
}

// Gives the programs by date, and then those that have none.
export query list(_user: User, db: State) -> List<ListedProgram> {
  claim if succeeds {
    result.size == db.programs.entries().size and every (id, _) in db.programs.entries() {
      any shown in result { shown.outline.id == id }
    }
  }

  claim if succeeds and db.is_valid() {
    every shown in result { counts_blanks(db, shown) }
  }

  by_date(db).map(((id, program)) => listed(db, id, program))
}

export query one(_user: User, db: State, id: Text) -> ListedProgram {
  claim if succeeds and db.is_valid() { counts_blanks(db, result) }

  listed(db, id, access.program(db, id))
}

// On tour, most concerts repeat an earlier one, so a program can begin with another's running
// order.
export mutation add(
  _: Staff,
  edit db: State,
  edit tx: Tx,
  details: ProgramDetails,
  same_as: Text?,
) -> Text {
  // It has the other's running order or else none, and nothing is marked or on its truck yet.
  claim if succeeds {
    db.programs.differs_only_at((old db).programs, result)
      and db.programs.row(result) is some(added)
      and added.details == details
      and added.loaded.is_empty()
      and added.marked.is_empty()
      and if same_as is some(other_id) {
        (old db).programs.row(other_id)?.slots == added.slots
      } else {
        added.slots.is_empty()
      }
  }

  if details.hall_id is some(hall_id) { _ = access.hall(db, hall_id) }
  var slots = List<Slot>()
  if same_as is some(other_id) { slots = access.program(db, other_id).slots }
  id = tx.new_id()
  db.programs.insert(id, Program { details, slots })
  id
}

export mutation update(
  _: Staff,
  edit db: State,
  id: Text,
  change: Edit<ProgramDetails>,
) -> ProgramDetails {
  claim facts.keeps_ticks(old db, db) and facts.keeps_the_stage(old db, db)
  claim db.programs.differs_only_at((old db).programs, id)

  // The form had shown the heading as it was. It doesn't show the running order, the marks or the
  // ticks, so it leaves those alone.
  claim if succeeds {
    (old db).programs.row(id) is some(was)
      and change.over(was.details) == result
      and db.programs.row(id) == Program { ..was, details: result }
  }

  program = access.program(db, id)
  details = change.over(program.details)
  if details.hall_id is some(hall_id) { _ = access.hall(db, hall_id) }
  db.programs.put(id, Program { ..program, details })
  details
}

export mutation remove(_: Staff, edit db: State, seen: Seen<Outline>) {
  // Just that program goes, and the screen had shown its heading and its running order as they
  // were.
  claim db.programs.differs_only_at((old db).programs, seen.value.id)
  claim if succeeds {
    db.programs.row(seen.value.id) is none
      and (old db).programs.row(seen.value.id) is some(was)
      and was.details == seen.value.details
      and was.slots.map(slot => slot.id) == seen.value.slot_ids
  }

  claim if succeeds {
    every it: Text {
      has_left((old db).tours.row(it), db.tours.row(it), seen.value.id)
    }
  }

  claim facts.keeps_ticks(old db, db)

  id = seen.value.id
  seen.check_unchanged(outline(db, id, access.program(db, id)))
  leave_tours(edit db.tours, id)
  db.programs.remove(id)
}

// The concert isn't on the tour, and nothing else about that has changed.
spec fn has_left(before: Tour?, after: Tour?, program_id: Str) -> Bool {
  was = before else return after is none
  after is some(now)
    and identical(now, Tour { ..was, program_ids: now.program_ids })
    and every it: Text {
      now.program_ids.has(it) == (was.program_ids.has(it) and it != program_id)
    }
}

fn leave_tours(edit tours: store.Table<Text, Tour>, program_id: Str) {
  claim every id: Text { has_left((old tours).row(id), tours.row(id), program_id) }

  ids = tours.all().keys()
  for done, id in ids {
    invariant every it: Text {
      has_left((old tours).row(it), tours.row(it), program_id)
        or (not ids[..done].has(it) and identical(tours.row(it), (old tours).row(it)))
    }

    if tours.get(id) is some(tour) and tour.program_ids.has(program_id) {
      tours.put(id, Tour { ..tour, program_ids: tour.program_ids.filter(it => it != program_id) })
    }
  }
}

pub fn by_date(db: State) -> List<(Text, Program)> {
  claim is_permutation(result, db.programs.entries())

  db.programs.all().to_list().sorted_by(((_, program)) => {
    if program.details.date is some(date) {
      (0, date.year, date.month, date.day)
    } else {
      (1, 0, 0, 0)
    }
  })
}

pub fn billing(db: State, program: Program) -> Billing {
  claim result == facts.billing(db, program)

  var venue: Text = program.details.venue
  if halls.of_program(db, program) is some(hall) { venue = hall.details.name }
  Billing { title: program.details.title, venue, date: program.details.date }
}

fn outline(db: State, id: Str, program: Program) -> Outline {
  Outline {
    id,
    details: program.details,
    billing: billing(db, program),
    slot_ids: program.slots.map(slot => slot.id),
  }
}

fn listed(db: State, id: Str, program: Program) -> ListedProgram {
  claim if succeeds {
    result.outline.id == id and (if db.is_valid() { result.blank_count == blanks_in(db, program) })
  }

  ListedProgram {
    outline: outline(db, id, program),
    slots: program.slots.map(slot => match slot.feature {
      :piece(piece_id) => ListedSlot { id: slot.id, piece: pieces.with_id(db, piece_id) }
      :intermission => ListedSlot { id: slot.id, piece: none }
    }),
    blank_count: program.piece_ids().sum(piece_id => pieces.with_id(db, piece_id).blank_count),
  }
}
