// The halls that the orchestra plays in, what each of them lends, and what a concert may borrow.
import calls { Edit, Seen }
import extra/text_order
import server/backend { Staff, Tx, User }
import ./access
import ./lineup { Load }
import ./naming
import ./rows { Hall, Program }
import ./staging { Counts, Item }
import ./state { State }

pub type HallDetails = rows.HallDetails
pub type InstrumentLoan = rows.InstrumentLoan

// `loads` has all that it lends, with their names.
pub data ListedHall { key id: Text, details: HallDetails, loads: List<Load> }

export query list(_user: User, db: State) -> List<ListedHall> {
  var found = db.halls.all().map(row => listed(db, row.key(), row.value()))
  text_order.sort_by(edit found, hall => hall.details.name)
  found
}

export mutation add(_: Staff, edit db: State, edit tx: Tx, details: HallDetails) -> Text {
  id = tx.new_id()
  db.halls.insert(id, Hall { details: checked(db, id, details) })
  id
}

export mutation update(
  _: Staff,
  edit db: State,
  id: Text,
  change: Edit<HallDetails>,
) -> HallDetails {
  details = checked(db, id, change.over(access.hall(db, id).details))
  db.halls.put(id, Hall { details })
  details
}

export mutation remove(_: Staff, edit db: State, seen: Seen<ListedHall>) {
  id = seen.value.id
  hall = access.hall(db, id)
  seen.check_unchanged(listed(db, id, hall))
  concerts = db.programs.all().values().filter(program => program.details.hall_id == id)
  if not concerts.is_empty() {
    booked = naming.some_of(concerts.map(program => program.details.mention()))
    fail calls.invalid("{hall.details.name} can't be removed while it's the hall for {booked}.")
  }

  db.halls.remove(id)
}

// Marks an item "Bring our own" at one concert, or takes the mark off.
export mutation set_marked(
  _: Staff,
  edit db: State,
  program_id: Text,
  item: Item,
  is_marked: Bool,
) {
  var program = access.program(db, program_id)
  if is_marked {
    if program.details.hall_id is none {
      fail calls.invalid("That concert has no hall, so it already brings everything.")
    }

    if item is :instrument(id) { _ = access.instrument(db, id) }
    _ = program.marked.add(item)
  } else {
    _ = program.marked.swap_remove(item)
  }

  db.programs.put(program_id, program)
}

pub fn of_program(db: State, program: Program) -> Hall? {
  id = try program.details.hall_id
  some(db.halls.get(id) else panic("a hall isn't removed while a program has it"))
}

// The most of each item that a concert may borrow.
pub fn on_offer(db: State, program: Program) -> Counts {
  hall = of_program(db, program) else return Map()
  var offered = lent_by(hall.details)
  offered.retain((item, _) => not program.marked.has(item))
  offered
}

fn listed(db: State, id: Str, hall: Hall) -> ListedHall {
  ListedHall { id, details: hall.details, loads: lineup.loads(db, lent_by(hall.details)) }
}

fn lent_by(hall: HallDetails) -> Counts {
  var lent: Counts = Map()
  for loan in hall.instruments {
    staging.add(edit lent, :instrument(loan.instrument_id), loan.count)
  }

  staging.add(edit lent, :seat(:chair), hall.chairs)
  staging.add(edit lent, :seat(:stool), hall.stools)
  staging.add(edit lent, :seat(:bench), hall.benches)
  staging.add(edit lent, :stand, hall.stands)
  lent
}

// Returns what to save. An instrument of which it lends none is left out, so that can be removed.
fn checked(db: State, id: Str, details: HallDetails) -> HallDetails {
  for row in db.halls.all() {
    other = row.value().details.name
    if row.key() != id and naming.key(other) == naming.key(details.name) {
      fail calls.invalid("There's already a hall called {other}.", field: "name")
    }
  }

  instruments = details.instruments.filter(loan => loan.count > 0)
  var earlier = Set<Text>()
  for loan in instruments {
    instrument = db.instruments.get(loan.instrument_id)
      else fail calls.invalid("One of those instruments has been taken off the orchestra's list.")
    if not earlier.add(loan.instrument_id) {
      fail calls.invalid("{instrument.name} is listed twice.")
    }
  }

  HallDetails { ..details, instruments }
}
