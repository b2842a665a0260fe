// What has to travel, and how much of it is on the truck.
import server/backend { Staff, User }
import ./access
import ./facts
import ./halls
import ./lineup { Load }
import ./programs
import ./rows { Billing, PieceDetails, Program, Tour }
import ./sections
import ./staging { Counts, Item, Setup, count_of }
import ./state { State }

part specs/packing
part proofs/packing

// A piece of a program, or a concert of a tour. Each gets a column.
pub type Subject = piece(PieceDetails) | concert(Billing)
pub data Source { subject: Subject, is_finished: Bool }

// Which figures a list has. A tour's concerts each borrow a different amount, so it has no one
// count of what's from the hall.
pub type Borrowing = nothing | at_a_concert | on_tour

// The count is final on an unfinished list too, if no more could be borrowed.
pub data FromHall { count: Int, is_final: Bool, is_marked: Bool }

// `bring` names the item too. `by_source` has what each piece needs, or what each concert must
// bring. `loaded` is how many have been ticked onto the truck.
pub data PackingLine {
  bring: Load,
  need: Size,
  from_hall: FromHall?,
  by_source: List<Int>,
  loaded: Int,
}

// The counts may grow until it's finished. That waits for the concerts that are `without_pieces`,
// for the blank sections that `waiting_for` names, and for the orchestra to have sections at all.
// `program_ids` are the concerts that it was asked for, since a page goes on showing one list while
// it waits for the next.
pub data PackingList {
  program_ids: List<Text>,
  borrowing: Borrowing,
  sources: List<Source>,
  lines: List<PackingLine>,
  without_pieces: List<Billing>,
  waiting_for: List<Text>,
  has_sections: Bool,
  is_finished: Bool,
}

// ## The queries

export query of_program(_user: User, db: State, program_id: Text) -> PackingList {
  claim if db.is_valid() { succeeds == (db.programs.row(program_id) is not none) }
  claim if succeeds { packs_for(db, facts.played(db, program_id), result) }
  claim if succeeds { brings_for(db, [program_id], result) }
  claim if succeeds { shows_loans(db, program_id, result) }
  claim if succeeds { says_if_final(db, [program_id], result) }
  claim if succeeds {
    db.programs.row(program_id) is some(saved) and shows_ticks(result, saved.loaded)
  }

  // Each piece has one column, however often it's played.
  claim if succeeds {
    db.programs.row(program_id) is some(saved)
      and result.sources.size == saved.piece_ids().size
      and every i, id in saved.piece_ids() { has_piece_column(db, result, i, id) }
  }

  program = access.program(db, program_id)
  subjects = program.piece_ids().map(id => Subject.piece(access.piece(db, id).details))
  setups = setups_in(db, program)
  sources = List.filled_by(setups.size, i => Source {
    subject: subjects[i],
    is_finished: lineup.is_finished(db, setups[i].blank_section_ids.size),
  })

  on_offer = halls.on_offer(db, program)
  haul = Haul {
    borrowing: if program.details.hall_id is none { :nothing } else { :at_a_concert },
    to_bring: staging.surplus(staging.packing_for(setups), on_offer),
    columns: setups.map(setup => setup.counts),
    on_offer,
    marked: program.marked,
  }

  list = list_for(db, [program_id], [program], sources, setups, haul, program.loaded)

  // The list is right for the setups, and they're right for the pieces.
  proof list_covers(db, facts.pieces_in(program), setups, list)
  prove every i, id in program.piece_ids() { has_piece_column(db, list, i, id) } by {
    column_is_headed(db, list, i, subjects[i], [id], setups[i])
  }

  proof program_brings_enough(db, program_id, program, haul, list)
  list
}

// A program that has been removed is left out, so that an old link to a tour still works.
export query of_tour(_user: User, db: State, program_ids: List<Text>) -> PackingList {
  claim succeeds and is_list_for_tour(db, program_ids, result)

  list_for_tour(db, program_ids, Map())
}

export query of_saved_tour(_user: User, db: State, tour_id: Text) -> PackingList {
  claim succeeds == (db.tours.row(tour_id) is not none)
  claim if succeeds {
    db.tours.row(tour_id) is some(saved)
      and is_list_for_tour(db, saved.program_ids, result)
      and shows_ticks(result, saved.loaded)
  }

  tour = access.tour(db, tour_id)
  list_for_tour(db, tour.program_ids, tour.loaded)
}

// ## Making a list

// What a list takes from its concerts' halls. `columns` has the counts for each source.
data Haul {
  borrowing: Borrowing,
  to_bring: Counts,
  columns: List<Counts>,
  on_offer: Counts = Map(),
  marked: Set<Item> = Set(),
}

fn list_for_tour(db: State, program_ids: [Text], loaded: Counts) -> PackingList {
  claim is_list_for_tour(db, program_ids, result) and shows_ticks(result, loaded)

  concerts = programs.by_date(db).filter(((id, _)) => program_ids.has(id))
  on_tour = concerts.map(((_, program)) => program)
  setups = on_tour.map(program => whole_concert(db, program))
  sources = List.filled_by(setups.size, i => Source {
    subject: :concert(programs.billing(db, on_tour[i])),
    is_finished: on_tour[i].has_pieces()
      and lineup.is_finished(db, setups[i].blank_section_ids.size),
  })

  haul = haul_on_tour(db, on_tour, setups)
  list = list_for(db, program_ids, on_tour, sources, setups, haul, loaded)
  proof concerts_stand_for_tour(db, program_ids, concerts, setups)
  proof list_covers(db, facts.toured(db, program_ids), setups, list)
  proof list_waits(db, program_ids, on_tour, setups, list)
  prove every i, (id, program) in concerts {
    heads_column(db, list, i, concert_at(db, id), facts.played(db, id))
  } by {
    column_is_headed(db, list, i, sources[i].subject, facts.pieces_in(program), setups[i])
  }

  proof tour_columns_cover(db, program_ids, concerts, setups, haul, list)
  proof tour_brings_enough(db, program_ids, concerts, setups, haul, list)
  list
}

fn setups_in(db: State, program: Program) -> List<Setup> {
  claim stand_for(db, result, facts.pieces_in(program))
  claim result.size == program.piece_ids().size
  claim every i, id in program.piece_ids() { lineup.is_setup_of(db, id, result[i]) }

  piece_ids = program.piece_ids()
  setups = piece_ids.map(id => lineup.setup_of(db, id))
  proof setups_stand_for_pieces(db, piece_ids, setups, facts.pieces_in(program))
  setups
}

fn whole_concert(db: State, program: Program) -> Setup {
  claim covers(db, facts.pieces_in(program), result)

  setups = setups_in(db, program)
  Setup {
    counts: staging.packing_for(setups),
    blank_section_ids: setups.flat_map(setup => setup.blank_section_ids),
  }
}

// Each concert borrows before the most is taken, since one hall's chairs are no use in the next.
fn haul_on_tour(db: State, concerts: [Program], setups: [Setup]) -> Haul {
  require concerts.size == setups.size
  claim hauls_for(db, concerts, setups, result)

  brought = List.filled_by(setups.size, i => Setup {
    ..setups[i],
    counts: staging.surplus(setups[i].counts, halls.on_offer(db, concerts[i])),
  })

  Haul {
    borrowing: if concerts.all(it => it.details.hall_id is none) { :nothing } else { :on_tour },
    to_bring: staging.packing_for(brought),
    columns: brought.map(setup => setup.counts),
  }
}

fn Haul.from_hall(self, item: Item, need: Size, is_finished: Bool) -> FromHall? {
  if @borrowing is not :at_a_concert { return none }
  limit = count_of(@on_offer, item)
  FromHall {
    count: min(need, limit),
    is_final: is_finished or need >= limit,
    is_marked: @marked.has(item),
  }
}

// The list for these concerts, with a column for each source and its setup.
fn list_for(
  db: State,
  program_ids: [Text],
  concerts: [Program],
  sources: [Source],
  setups: [Setup],
  haul: Haul,
  loaded: Counts,
) -> PackingList {
  require sources.size == setups.size
  claim combines(db, setups, result)
  claim waits_for(db, concerts, setups, result)
  claim shows_ticks(result, loaded)
  claim result.sources == sources and result.program_ids == program_ids
  claim shows_haul(result, haul)
  claim every i, counts in haul.columns { shows_counts(result, i, counts) }

  needs = staging.packing_for(setups)

  // What's wholly borrowed keeps its line, and so does what's on the truck once nothing needs it.
  var packed: Counts = Map()
  for item in needs.keys() + loaded.keys() {
    invariant every it, count in packed { count == count_of(haul.to_bring, it) }

    packed[item] = count_of(haul.to_bring, item)
  }

  prove every item, _ in loaded { packed.has(item) }
  prove every item: Item { is_most_in(setups, item, count_of(needs, item)) }
  blank_ids = setups.flat_map(setup => setup.blank_section_ids)
  prove every id: Text {
    blank_ids.has(id) == any setup in setups { setup.blank_section_ids.has(id) }
  }

  to_pack = lineup.loads(db, packed)
  prove every item, _ in loaded {
    any load in to_pack { load.item == item }
  }

  without_pieces =
    concerts.filter(concert => not concert.has_pieces()).map(it => programs.billing(db, it))
  is_finished = without_pieces.is_empty() and lineup.is_finished(db, blank_ids.size)
  PackingList {
    program_ids,
    borrowing: haul.borrowing,
    sources,
    lines: to_pack.map(load => PackingLine {
      need: count_of(needs, load.item),
      from_hall: haul.from_hall(load.item, count_of(needs, load.item), is_finished),
      by_source: haul.columns.map(counts => Int(count_of(counts, load.item))),
      loaded: count_of(loaded, load.item),
      bring: load,
    }),
    waiting_for: sections.names(db, blank_ids),
    has_sections: db.sections.size() > 0,
    is_finished,
    without_pieces,
  }
}

// ## Ticks

// `count` is what the stage manager saw when they ticked the box. If a leader has asked for more
// since, the list goes on showing the rest as still to load.
export mutation set_loaded(_: Staff, edit db: State, program_id: Text, item: Item, count: Size) {
  // A tick changes one item's count, and nothing else about any program or tour.
  claim db.programs.differs_only_at((old db).programs, program_id)
    and identical(db.tours, (old db).tours)
  claim if succeeds {
    (old db).programs.row(program_id) is some(was)
      and db.programs.row(program_id) is some(saved)
      and identical(saved, Program { ..was, loaded: saved.loaded })
      and is_ticked(was.loaded, saved.loaded, item, count)
  }

  var program = access.program(db, program_id)
  tick(db, edit program.loaded, item, count)
  db.programs.put(program_id, program)
}

export mutation set_loaded_on_tour(
  _: Staff,
  edit db: State,
  tour_id: Text,
  item: Item,
  count: Size,
) {
  claim db.tours.differs_only_at((old db).tours, tour_id)
    and identical(db.programs, (old db).programs)
  claim if succeeds {
    (old db).tours.row(tour_id) is some(was)
      and db.tours.row(tour_id) is some(saved)
      and identical(saved, Tour { ..was, loaded: saved.loaded })
      and is_ticked(was.loaded, saved.loaded, item, count)
  }

  var tour = access.tour(db, tour_id)
  tick(db, edit tour.loaded, item, count)
  db.tours.put(tour_id, tour)
}

spec fn is_ticked(before: Counts, after: Counts, item: Item, count: Size) -> Bool {
  every other: Item {
    count_of(after, other) == if other == item { count } else { count_of(before, other) }
  }
}

fn tick(db: State, edit loaded: Counts, item: Item, count: Size) {
  if count == 0 {
    _ = loaded.swap_remove(item)
  } else {
    if item is :instrument(id) { _ = access.instrument(db, id) }
    loaded[item] = count
  }
}
