// The halls that the orchestra plays in, what each of them lends, and what a concert may borrow.
import calls { Edit, Seen }
import extra/text_order
import server/backend { Staff, Tx, User }
import ./access
import ./facts
import ./instruments
import ./lineup { Load }
import ./naming
import ./rows { Hall, Program }
import ./staging { Counts, Item, count_of }
import ./state { State }

pub type HallDetails = rows.HallDetails
pub type InstrumentLoan = rows.InstrumentLoan

// `loads` has all that it lends, with their names.
pub data ListedHall { key id: Text, details: HallDetails, loads: List<Load> }

export query list(_user: User, db: State) -> List<ListedHall> {
  var found = db.halls.all().map(row => listed(db, row.key(), row.value()))
  text_order.sort_by(edit found, hall => hall.details.name)
  found
}

export mutation add(_: Staff, edit db: State, edit tx: Tx, details: HallDetails) -> Text {
  claim facts.keeps_ticks(old db, db) and facts.keeps_the_stage(old db, db)
  claim if succeeds {
    db.halls.differs_only_at((old db).halls, result)
      and db.halls.row(result) is some(added)
      and is_as_typed(added.details, details)
  }

  id = tx.new_id()
  saved = without_empty_loans(details)
  check_details(db, id, saved)
  db.halls.insert(id, Hall { details: saved })
  id
}

export mutation update(
  _: Staff,
  edit db: State,
  id: Text,
  change: Edit<HallDetails>,
) -> HallDetails {
  claim facts.keeps_ticks(old db, db) and facts.keeps_the_stage(old db, db)
  claim db.halls.differs_only_at((old db).halls, id) and identical(db.programs, (old db).programs)

  // The form had shown the hall as it was, and what was typed is saved.
  claim if succeeds {
    (old db).halls.row(id) is some(was)
      and is_as_typed(result, change.over(was.details))
      and db.halls.row(id)?.details == result
  }

  details = without_empty_loans(change.over(access.hall(db, id).details))
  check_details(db, id, details)
  db.halls.put(id, Hall { details })
  details
}

export mutation remove(_: Staff, edit db: State, seen: Seen<ListedHall>) {
  claim facts.keeps_ticks(old db, db) and facts.keeps_the_stage(old db, db)

  // Just that hall goes, and the screen had shown it as it was.
  claim db.halls.differs_only_at((old db).halls, seen.value.id)
  claim if succeeds {
    db.halls.row(seen.value.id) is none
      and (old db).halls.row(seen.value.id)?.details == seen.value.details
  }

  id = seen.value.id
  hall = access.hall(db, id)
  seen.check_unchanged(listed(db, id, hall))
  concerts = db.programs.all().values().filter(program => program.details.hall_id == id)
  if not concerts.is_empty() {
    booked = naming.some_of(concerts.map(program => program.details.mention()))
    fail calls.invalid("{hall.details.name} can't be removed while it's the hall for {booked}.")
  }

  db.halls.remove(id)
}

// Marks an item "Bring our own" at one concert, or takes the mark off.
export mutation set_marked(
  _: Staff,
  edit db: State,
  program_id: Text,
  item: Item,
  is_marked: Bool,
) {
  claim facts.keeps_ticks(old db, db) and facts.keeps_the_stage(old db, db)

  // It changes one item's mark, at one concert.
  claim db.programs.differs_only_at((old db).programs, program_id)
  claim if succeeds {
    (old db).programs.row(program_id) is some(was)
      and db.programs.row(program_id) is some(saved)
      and saved.details == was.details
      and every other: Item {
        saved.marked.has(other) == if other == item { is_marked } else { was.marked.has(other) }
      }
  }

  var program = access.program(db, program_id)
  if is_marked {
    if program.details.hall_id is none {
      fail calls.invalid("That concert has no hall, so it already brings everything.")
    }

    if item is :instrument(id) { _ = access.instrument(db, id) }
    _ = program.marked.add(item)
  } else {
    _ = program.marked.swap_remove(item)
  }

  db.programs.put(program_id, program)
}

pub fn of_program(db: State, program: Program) -> Hall? {
  id = try program.details.hall_id
  some(db.halls.get(id) else panic("a hall isn't removed while a program has it"))
}

// The most of each item that a concert may borrow.
pub fn on_offer(db: State, program: Program) -> Counts {
  claim every item: Item {
    count_of(result, item) == facts.offered_to(db, program, item)
  }

  hall = of_program(db, program) else return Map()
  var offered = lent_by(hall.details)
  offered.retain((item, _) => not program.marked.has(item))
  offered
}

fn listed(db: State, id: Str, hall: Hall) -> ListedHall {
  ListedHall { id, details: hall.details, loads: lineup.loads(db, lent_by(hall.details)) }
}

fn lent_by(hall: HallDetails) -> Counts {
  claim every item: Item { count_of(result, item) == facts.lent(hall, item) }

  var lent: Counts = Map()
  for done, loan in hall.instruments {
    invariant every item: Item {
      count_of(lent, item)
        == if item is :instrument(_) { facts.lent_among(hall.instruments[..done], item) } else { 0 }
    }

    staging.add(edit lent, :instrument(loan.instrument_id), loan.count)
  }

  staging.add(edit lent, :seat(:chair), hall.chairs)
  staging.add(edit lent, :seat(:stool), hall.stools)
  staging.add(edit lent, :seat(:bench), hall.benches)
  staging.add(edit lent, :stand, hall.stands)
  lent
}

spec fn is_as_typed(saved: HallDetails, typed: HallDetails) -> Bool {
  saved == HallDetails { ..typed, instruments: saved.instruments }
    and saved.instruments == typed.instruments.filter(loan => loan.count > 0)
}

// A hall that lends none of an instrument mustn't keep it on the orchestra's list. This comes
// before the check, so such a loan doesn't hold up a form if its instrument has just been removed.
fn without_empty_loans(details: HallDetails) -> HallDetails {
  claim is_as_typed(result, details)

  HallDetails { ..details, instruments: details.instruments.filter(loan => loan.count > 0) }
}

fn check_details(db: State, id: Str, details: HallDetails) {
  claim if succeeds {
    every loan in details.instruments { db.instruments.row(loan.instrument_id) is not none }
  }

  if naming.taken(db.halls, it => it.details.name, details.name, id) is some(other) {
    fail calls.invalid("There's already a hall called {other}.", field: "name")
  }

  instruments.check_picked(db, details.instruments.map(loan => loan.instrument_id))
}
