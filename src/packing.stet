// What has to travel, and how much of it is on the truck.
import server/backend { Staff, User }
import ./access
import ./lineup { Load }
import ./programs
import ./rows { Program }
import ./sections
import ./staging { Counts, Item, Setup, count_of }
import ./state { State }

// A piece of a program, or a concert of a tour. Each gets a column.
pub data Source { title: Text, is_finished: Bool }

// `load` is what to pack, and `needed` has a count for each source.
pub data PackingLine { load: Load, needed: List<Int>, loaded: Int }

// The counts may grow until `waiting_for` has no sections left in it.
pub data PackingList { sources: List<Source>, lines: List<PackingLine>, waiting_for: List<Text> }

export query of_program(_user: User, db: State, program_id: Text) -> PackingList {
  program = access.program(db, program_id)
  titles = program.piece_ids().map(id => Text(access.piece(db, id).details.title))
  setups = program.piece_ids().map(id => lineup.setup_of(db, id))
  list_for(db, titles, setups, program.loaded)
}

// A program that has been removed is left out, so that an old link to a tour still works.
export query of_tour(_user: User, db: State, program_ids: List<Text>) -> PackingList {
  concerts = programs.by_date(db).filter(((id, _)) => program_ids.has(id))
  titles = concerts.map(((_, program)) => Text(program.details.title))
  list_for(db, titles, concerts.map(((_, program)) => whole_concert(db, program)), Map())
}

// `count` is what the stage manager saw when they ticked the box. If a leader has asked for more
// since, the list goes on showing the rest as still to load.
export mutation set_loaded(_: Staff, edit db: State, program_id: Text, item: Item, count: Size) {
  var program = access.program(db, program_id)
  if count == 0 {
    _ = program.loaded.swap_remove(item)
  } else {
    if item is :instrument(id) { _ = access.instrument(db, id) }
    program.loaded[item] = count
  }

  db.programs.put(program_id, program)
}

fn whole_concert(db: State, program: Program) -> Setup {
  setups = program.piece_ids().map(id => lineup.setup_of(db, id))
  Setup {
    counts: staging.packing_for(setups),
    blank_section_ids: setups.flat_map(setup => setup.blank_section_ids),
  }
}

fn list_for(db: State, titles: [Text], setups: [Setup], loaded: Counts) -> PackingList {
  var packed = staging.packing_for(setups)

  // What's on the truck stays on the list, even once nothing needs it.
  for item, _ in loaded { packed[item] = count_of(packed, item) }

  PackingList {
    sources: List.filled_by(setups.size, i => Source {
      title: titles[i],
      is_finished: setups[i].blank_section_ids.is_empty(),
    }),
    lines: lineup.loads(db, packed).map(load => PackingLine {
      needed: setups.map(setup => Int(count_of(setup.counts, load.item))),
      loaded: count_of(loaded, load.item),
      load,
    }),
    waiting_for: sections.names(db, setups.flat_map(setup => setup.blank_section_ids)),
  }
}
