// Tours that have been saved under a name. packing.stet has their lists and their ticks.
import calls { Edit, Seen }
import extra/text_order
import server/backend { Staff, Tx, User }
import ./access
import ./facts
import ./naming
import ./rows { Tour }
import ./state { State }

pub type TourName = rows.LongName

pub data ListedTour { key id: Text, name: TourName, program_ids: List<Text> }

export query list(_user: User, db: State) -> List<ListedTour> {
  var found = db.tours.all().map(row => listed(row.key(), row.value()))
  text_order.sort_by(edit found, tour => tour.name)
  found
}

export query one(_user: User, db: State, id: Text) -> ListedTour { listed(id, access.tour(db, id)) }

// The ids come from a tour's link, which may name a concert twice, or one that has been removed.
export mutation add(
  _: Staff,
  edit db: State,
  edit tx: Tx,
  program_ids: List<Text>,
  name: TourName,
) -> Text {
  claim facts.keeps_ticks(old db, db)
  claim if succeeds {
    db.tours.differs_only_at((old db).tours, result)
      and db.tours.row(result) is some(added)
      and added.name == name
      and every it: Text {
        added.program_ids.has(it) == (program_ids.has(it) and db.programs.row(it) is not none)
      }
  }

  id = tx.new_id()
  check_name(db, id, name)
  db.tours.insert(id, Tour {
    name,
    program_ids: db.programs.all().keys().filter(it => program_ids.has(it)),
  })

  id
}

export mutation rename(_: Staff, edit db: State, id: Text, change: Edit<TourName>) -> TourName {
  claim facts.keeps_ticks(old db, db)
  claim db.tours.differs_only_at((old db).tours, id)

  // The form had shown the name as it was, and only that changes.
  claim if succeeds {
    (old db).tours.row(id) is some(was)
      and change.over(was.name) == result
      and db.tours.row(id) == Tour { ..was, name: result }
  }

  tour = access.tour(db, id)
  name = change.over(tour.name)
  check_name(db, id, name)
  db.tours.put(id, Tour { ..tour, name })
  name
}

// This names one concert, and never sends them all, so it can't undo another stage manager's
// change.
export mutation set_concert(
  _: Staff,
  edit db: State,
  id: Text,
  program_id: Text,
  is_on_tour: Bool,
) {
  claim facts.keeps_ticks(old db, db)
  claim db.tours.differs_only_at((old db).tours, id)
  claim if succeeds {
    (old db).tours.row(id) is some(was)
      and db.tours.row(id) is some(saved)
      and saved.name == was.name
      and every other: Text {
        saved.program_ids.has(other)
          == if other == program_id { is_on_tour } else { was.program_ids.has(other) }
      }
  }

  var tour = access.tour(db, id)
  if not is_on_tour {
    tour.program_ids.retain(it => it != program_id)
  } else if not tour.program_ids.has(program_id) {
    _ = access.program(db, program_id)
    tour.program_ids.push(program_id)
  }

  db.tours.put(id, tour)
}

export mutation remove(_: Staff, edit db: State, seen: Seen<ListedTour>) {
  claim facts.keeps_ticks(old db, db)

  // Just that tour goes, and the screen had shown its name and its concerts as they were.
  claim db.tours.differs_only_at((old db).tours, seen.value.id)
    and identical(db.programs, (old db).programs)
  claim if succeeds {
    db.tours.row(seen.value.id) is none
      and (old db).tours.row(seen.value.id) is some(was)
      and was.name == seen.value.name
      and was.program_ids == seen.value.program_ids
  }

  id = seen.value.id
  seen.check_unchanged(listed(id, access.tour(db, id)))
  db.tours.remove(id)
}

fn listed(id: Str, tour: Tour) -> ListedTour {
  ListedTour { id, name: tour.name, program_ids: tour.program_ids }
}

fn check_name(db: State, id: Str, name: Str) {
  if naming.taken(db.tours, it => it.name, name, id) is some(other) {
    fail calls.invalid("There's already a tour called {other}.")
  }
}
