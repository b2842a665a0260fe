// The list of large instruments that sections pick from.
import calls { Edit, Seen }
import extra/text_order
import server/backend { Staff, Tx, User }
import server/store
import ./access
import ./naming
import ./rows { Instrument, Program }
import ./staging { Item }
import ./state { State }

pub type InstrumentName = rows.Name

pub data ListedInstrument { key id: Text, name: InstrumentName }

export query list(_user: User, db: State) -> List<ListedInstrument> { by_name(db) }

export mutation add(edit db: State, edit tx: Tx, name: InstrumentName) -> Text {
  access.check_may_add_instrument(db, tx)
  id = tx.new_id()
  check_name(db, id, name)
  db.instruments.insert(id, Instrument { name })
  id
}

export mutation rename(
  _: Staff,
  edit db: State,
  id: Text,
  change: Edit<InstrumentName>,
) -> InstrumentName {
  // The form had shown the name as it was, and what was typed is saved.
  claim if succeeds {
    (old db).instruments.row(id) is some(was) and change.over(was.name) == result
  }

  claim if succeeds { db.instruments.row(id)?.name == result }
  claim db.instruments.differs_only_at((old db).instruments, id)

  name = change.over(access.instrument(db, id).name)
  check_name(db, id, name)
  db.instruments.put(id, Instrument { name })
  name
}

export mutation remove(_: Staff, edit db: State, seen: Seen<ListedInstrument>) {
  // Just that instrument goes, and the screen had shown its name as it was.
  claim db.instruments.differs_only_at((old db).instruments, seen.value.id)
  claim if succeeds {
    db.instruments.row(seen.value.id) is none
      and (old db).instruments.row(seen.value.id)?.name == seen.value.name
  }

  id = seen.value.id
  name = access.instrument(db, id).name
  seen.check_unchanged(ListedInstrument { id, name })
  for row in db.entries.all() {
    if row.value().asks_for(id) {
      piece = access.piece(db, row.key().0).details
      fail calls.invalid("{name} can't be removed while {piece.title} ({piece.composer}) needs it.")
    }
  }

  if db.programs.all().values().first_where(it => it.loaded.has(:instrument(id))) is some(program) {
    concert = program.details.mention()
    fail calls.invalid("{name} is on the truck for {concert}. Untick it there first.")
  }

  carriers = db.tours.all().values().filter(tour => tour.loaded.has(:instrument(id)))
  if not carriers.is_empty() {
    tours = naming.some_of(carriers.map(tour => Text("“{tour.name}”")))
    fail calls.invalid("{name} is on the truck for {tours}. Untick it there first.")
  }

  lenders = db.halls.all().values().filter(hall => hall.lends(id))
  if not lenders.is_empty() {
    halls = naming.some_of(lenders.map(hall => Text(hall.details.name)))
    fail calls.invalid("{name} can't be removed while it's lent by {halls}.")
  }

  remove_marks(edit db.programs, :instrument(id))
  db.instruments.remove(id)
}

fn remove_marks(edit programs: store.Table<Text, Program>, item: Item) {
  for (id, program) in programs.all().to_list() {
    if program.marked.has(item) {
      _ = programs.update(id, it => { _ = it.marked.swap_remove(item) })
    }
  }
}

pub fn by_name(db: State) -> List<ListedInstrument> {
  var listed =
    db.instruments.all().map(row => ListedInstrument { id: row.key(), name: row.value().name })
  text_order.sort_by(edit listed, instrument => instrument.name)
  listed
}

pub fn called(db: State, name: Str) -> ListedInstrument? {
  by_name(db).first_where(it => naming.key(it.name) == naming.key(name))
}

// An instrument that was listed twice would be packed twice.
fn check_name(db: State, id: Str, name: Str) {
  if called(db, name) is some(other) and other.id != id {
    fail calls.invalid("{other.name} is already on the list.")
  }
}
