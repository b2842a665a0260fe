// Putting a program's pieces in concert order. Each change names its slots by id, and never sends
// the whole order, so it can't undo another stage manager's.
import calls
import server/backend { Staff, Tx }
import ../share/ordering
import ./access
import ./rows { Feature, Slot }
import ./state { State }

export mutation add_piece(_: Staff, edit db: State, edit tx: Tx, program_id: Text, piece_id: Text) {
  claim keeps_the_rest(old db, db, program_id)
  claim if succeeds {
    features(db, program_id) == features(old db, program_id) + [:piece(piece_id)]
  }

  _ = access.piece(db, piece_id)
  append(edit db, program_id, Slot { id: tx.new_id(), feature: :piece(piece_id) })
}

export mutation add_intermission(_: Staff, edit db: State, edit tx: Tx, program_id: Text) {
  claim keeps_the_rest(old db, db, program_id)
  claim if succeeds {
    features(db, program_id) == features(old db, program_id) + [:intermission]
  }

  append(edit db, program_id, Slot { id: tx.new_id(), feature: :intermission })
}

// Puts a slot just before another, or last if `before_id` is none.
export mutation move(_: Staff, edit db: State, program_id: Text, slot_id: Text, before_id: Text?) {
  claim keeps_the_rest(old db, db, program_id)
  claim if succeeds {
    is_permutation(slots(db, program_id), slots(old db, program_id))
  }

  claim if succeeds {
    ordering.is_moved(
      slots(old db, program_id),
      slots(db, program_id),
      slot => slot.id,
      slot_id,
      before_id,
    )
  }

  var program = access.program(db, program_id)
  program.slots = ordering.moved(program.slots, slot => slot.id, slot_id, before_id)
    else fail calls.invalid("The running order has just changed. Check it, and move that again.")
  db.programs.put(program_id, program)
}

export mutation remove(_: Staff, edit db: State, program_id: Text, slot_id: Text) {
  claim keeps_the_rest(old db, db, program_id)
  claim if succeeds {
    slots(db, program_id) == slots(old db, program_id).filter(slot => slot.id != slot_id)
  }

  var program = access.program(db, program_id)
  program.slots.retain(slot => slot.id != slot_id)
  db.programs.put(program_id, program)
}

fn append(edit db: State, program_id: Str, slot: Slot) {
  var program = access.program(db, program_id)
  program.slots.push(slot)
  db.programs.put(program_id, program)
}

// The program keeps its heading, its marks and its ticks. No other changes, though a copy has the
// same slots.
spec fn keeps_the_rest(before: State, after: State, program_id: Text) -> Bool {
  (was, now) = (before.programs.row(program_id), after.programs.row(program_id))
  after.programs.differs_only_at(before.programs, program_id)
    and identical(now?.details, was?.details)
    and identical(now?.loaded, was?.loaded)
    and identical(now?.marked, was?.marked)
}

spec fn slots(db: State, program_id: Str) -> [Slot] { db.programs.row(program_id)?.slots else [] }

spec fn features(db: State, program_id: Str) -> [Feature] {
  slots(db, program_id).map(slot => slot.feature)
}
