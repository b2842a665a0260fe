// The list of large instruments that sections pick from.
import calls { Edit, Seen }
import extra/text_order
import server/backend { Staff, Tx, User }
import server/store
import ./access
import ./naming
import ./rows { Instrument, Program }
import ./staging { Item }
import ./state { State }
import ./facts

pub type InstrumentName = rows.Name

pub data ListedInstrument { key id: Text, name: InstrumentName }

export query list(_user: User, db: State) -> List<ListedInstrument> {
  var listed =
    db.instruments.all().map(row => ListedInstrument { id: row.key(), name: row.value().name })
  text_order.sort_by(edit listed, instrument => instrument.name)
  listed
}

export mutation add(edit db: State, edit tx: Tx, name: InstrumentName) -> Text {
  access.check_may_add_instrument(db, tx)
  id = tx.new_id()
  check_name(db, id, name)
  db.instruments.insert(id, Instrument { name })
  id
}

export mutation rename(
  _: Staff,
  edit db: State,
  id: Text,
  change: Edit<InstrumentName>,
) -> InstrumentName {
  // The form had shown the name as it was, and what was typed is saved.
  claim if succeeds {
    (old db).instruments.row(id) is some(was) and change.over(was.name) == result
  }

  claim if succeeds { db.instruments.row(id)?.name == result }
  claim db.instruments.differs_only_at((old db).instruments, id)

  name = change.over(access.instrument(db, id).name)
  check_name(db, id, name)
  db.instruments.put(id, Instrument { name })
  name
}

export mutation remove(_: Staff, edit db: State, seen: Seen<ListedInstrument>) {
  // Just that instrument goes, and the screen had shown its name as it was.
  claim db.instruments.differs_only_at((old db).instruments, seen.value.id)
  claim if succeeds {
    db.instruments.row(seen.value.id) is none
      and (old db).instruments.row(seen.value.id)?.name == seen.value.name
  }

  claim if succeeds {
    every it: Text {
      is_unmarked((old db).programs.row(it), db.programs.row(it), :instrument(seen.value.id))
    }
  }

  claim facts.keeps_ticks(old db, db)

  id = seen.value.id
  name = access.instrument(db, id).name
  seen.check_unchanged(ListedInstrument { id, name })
  for row in db.entries.all() {
    if row.value().asks_for(id) {
      piece = access.piece(db, row.key().0).details
      fail calls.invalid("{name} can't be removed while {piece.title} ({piece.composer}) needs it.")
    }
  }

  if db.programs.all().values().first_where(it => it.loaded.has(:instrument(id))) is some(program) {
    concert = program.details.mention()
    fail calls.invalid("{name} is on the truck for {concert}. Untick it there first.")
  }

  carriers = db.tours.all().values().filter(tour => tour.loaded.has(:instrument(id)))
  if not carriers.is_empty() {
    tours = naming.some_of(carriers.map(tour => Text("“{tour.name}”")))
    fail calls.invalid("{name} is on the truck for {tours}. Untick it there first.")
  }

  lenders = db.halls.all().values().filter(hall => hall.lends(id))
  if not lenders.is_empty() {
    halls = naming.some_of(lenders.map(hall => Text(hall.details.name)))
    fail calls.invalid("{name} can't be removed while it's lent by {halls}.")
  }

  remove_marks(edit db.programs, :instrument(id))
  db.instruments.remove(id)
}

// The item isn't marked, and nothing else about the program has changed.
spec fn is_unmarked(before: Program?, after: Program?, item: Item) -> Bool {
  was = before else return after is none
  after is some(now)
    and identical(now, Program { ..was, marked: now.marked })
    and every it: Item { now.marked.has(it) == (was.marked.has(it) and it != item) }
}

fn remove_marks(edit programs: store.Table<Text, Program>, item: Item) {
  claim every id: Text { is_unmarked((old programs).row(id), programs.row(id), item) }

  ids = programs.all().keys()
  for done, id in ids {
    invariant every it: Text {
      is_unmarked((old programs).row(it), programs.row(it), item)
        or (not ids[..done].has(it) and identical(programs.row(it), (old programs).row(it)))
    }

    var program = programs.get(id) else continue
    if program.marked.swap_remove(item) { programs.put(id, program) }
  }
}

// An instrument that was listed twice would be packed twice. If an old release did list it twice,
// the name belongs to the one that comes first.
fn check_name(db: State, id: Str, name: Str) {
  var holders = naming.holders(db.instruments, it => it.name, name)
  text_order.sort_by(edit holders, holder => holder.name)
  if holders.first() is some(other) and other.id != id {
    fail calls.invalid("{other.name} is already on the list.")
  }
}

// For the instruments that an entry asks for, or that a hall lends.
pub fn check_picked(db: State, ids: [Text]) {
  claim succeeds
    == (ids.all_distinct(id => id) and every id in ids { db.instruments.row(id) is not none })

  var earlier = Set<Text>()
  for id in ids {
    instrument = db.instruments.get(id)
      else fail calls.invalid("One of those instruments has been taken off the orchestra's list.")
    if not earlier.add(id) { fail calls.invalid("{instrument.name} is listed twice.") }
  }
}
