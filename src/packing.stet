// What has to travel, and how much of it is on the truck. Each query works out a `Haul`, for a
// concert or a tour, and `list_for` lays that out. specs/packing.stet defines the claims' terms.
import server/backend { Staff, User }
import ./access
import ./facts
import ./halls
import ./lineup { Load }
import ./programs
import ./rows { Billing, PieceDetails, Program, Tour }
import ./sections
import ./staging { Counts, Item, Setup, count_of }
import ./state { State }

part specs/packing
part proofs/packing

// A piece of a program, or a concert of a tour. Each gets a column.
pub type Subject = piece(PieceDetails) | concert(Billing)
pub data Source { subject: Subject, is_finished: Bool }

// Which figures a list has. A tour's concerts each borrow a different amount, so it has no one
// count of what's from the hall.
pub type Borrowing = nothing | at_a_concert | on_tour

// The count is final on an unfinished list too, if no more could be borrowed.
pub data FromHall { count: Int, is_final: Bool, is_marked: Bool }

// `bring` names the item too. `by_source` has what each piece needs, or what each concert must
// bring. `loaded` is how many have been ticked onto the truck.
pub data PackingLine {
  bring: Load,
  need: Size,
  from_hall: FromHall?,
  by_source: List<Int>,
  loaded: Int,
}

// The counts may grow until it's finished. That waits for the concerts that are `without_pieces`,
// for the blank sections that `waiting_for` names, and for the orchestra to have sections at all.
// `program_ids` are the concerts that it was asked for, since a page goes on showing one list while
// it waits for the next.
pub data PackingList {
  program_ids: List<Text>,
  borrowing: Borrowing,
  sources: List<Source>,
  lines: List<PackingLine>,
  without_pieces: List<Billing>,
  waiting_for: List<Text>,
  has_sections: Bool,
  is_finished: Bool,
}

// ## The queries

export query of_program(_user: User, db: State, program_id: Text) -> PackingList {
  claim if db.is_valid() { succeeds == (db.programs.row(program_id) is not none) }
  claim if succeeds { packs_for(db, facts.played(db, program_id), result) }
  claim if succeeds { brings_for(db, [program_id], result) }
  claim if succeeds { shows_loans(db, program_id, result) }
  claim if succeeds { says_if_final(db, [program_id], result) }
  claim if succeeds {
    db.programs.row(program_id) is some(saved) and shows_ticks(result, saved.loaded)
  }

  // Each piece has one column, however often it's played.
  claim if succeeds {
    db.programs.row(program_id) is some(saved)
      and result.sources.size == saved.piece_ids().size
      and every i, id in saved.piece_ids() { has_piece_column(db, result, i, id) }
  }

  program = access.program(db, program_id)
  haul = haul_at_concert(db, program)
  proof concert_is_hauled(db, program_id, program, haul)
  list_for(db, [program_id], haul, program.loaded)
}

// A program that has been removed is left out, so that an old link to a tour still works.
export query of_tour(_user: User, db: State, program_ids: List<Text>) -> PackingList {
  claim succeeds and is_list_for_tour(db, program_ids, result)

  list_for(db, program_ids, haul_on_tour(db, program_ids), Map())
}

export query of_saved_tour(_user: User, db: State, tour_id: Text) -> PackingList {
  claim succeeds == (db.tours.row(tour_id) is not none)
  claim if succeeds {
    db.tours.row(tour_id) is some(saved)
      and is_list_for_tour(db, saved.program_ids, result)
      and shows_ticks(result, saved.loaded)
  }

  tour = access.tour(db, tour_id)
  list_for(db, tour.program_ids, haul_on_tour(db, tour.program_ids), tour.loaded)
}

// ## Working out what travels

// `needs` has the most that any one piece needs of each item, and the blanks in all of the pieces.
data Haul {
  needs: Setup,
  to_bring: Counts,
  lender: Lender,
  columns: List<Column>,
  without_pieces: List<Billing>,
}

// What a piece needs, or what a concert must bring.
data Column { source: Source, counts: Counts }

type Lender = nobody | one_hall(Offer) | halls_on_tour

// `limits` has the most of each item that a concert may borrow.
data Offer { limits: Counts, marked: Set<Item> }

fn haul_at_concert(db: State, program: Program) -> Haul {
  claim if succeeds { is_concert_haul(db, program, result) }

  subjects = program.piece_ids().map(id => Subject.piece(access.piece(db, id).details))
  setups = setups_in(db, program)
  needs = most_of(setups)
  prove every i, id in program.piece_ids() { tells_if_filled_in(db, [id], setups[i]) }

  offer = Offer { limits: halls.on_offer(db, program), marked: program.marked }
  Haul {
    to_bring: staging.surplus(needs.counts, offer.limits),
    lender: if program.details.hall_id is none { :nobody } else { :one_hall(offer) },
    columns: List.filled_by(setups.size, i => column_for(db, subjects[i], setups[i])),
    without_pieces: without_pieces(db, [program]),
    needs,
  }
}

// Each concert borrows before the most is taken, since one hall's chairs are no use in the next.
fn haul_on_tour(db: State, program_ids: [Text]) -> Haul {
  claim is_tour_haul(db, program_ids, result)

  concerts = programs.by_date(db).filter(((id, _)) => program_ids.has(id)).map(((_, it)) => it)
  needs = concerts.map(concert => most_of(setups_in(db, concert)))
  brought = List.filled_by(concerts.size, i => Setup {
    ..needs[i],
    counts: staging.surplus(needs[i].counts, halls.on_offer(db, concerts[i])),
  })

  haul = Haul {
    needs: most_of(needs),
    to_bring: staging.packing_for(brought),
    lender: if concerts.all(it => it.details.hall_id is none) { :nobody } else { :halls_on_tour },
    columns: List.filled_by(concerts.size, i => {
      subject = Subject.concert(programs.billing(db, concerts[i]))
      column_for(db, subject, brought[i], has_pieces: concerts[i].has_pieces())
    }),
    without_pieces: without_pieces(db, concerts),
  }

  proof tour_is_hauled(db, program_ids, concerts, needs, brought, haul)
  haul
}

// One for each of the program's pieces, however often it's played.
fn setups_in(db: State, program: Program) -> List<Setup> {
  claim stand_for(db, result, facts.pieces_in(program))
  claim result.size == program.piece_ids().size
  claim every i, id in program.piece_ids() { lineup.is_setup_of(db, id, result[i]) }

  piece_ids = program.piece_ids()
  setups = piece_ids.map(id => lineup.setup_of(db, id))
  proof setups_stand_for_pieces(db, piece_ids, setups, facts.pieces_in(program))
  setups
}

fn most_of(setups: [Setup]) -> Setup {
  claim is_most_of(setups, result)

  Setup {
    counts: staging.packing_for(setups),
    blank_section_ids: setups.flat_map(setup => setup.blank_section_ids),
  }
}

fn column_for(db: State, subject: Subject, setup: Setup, has_pieces: Bool = true) -> Column {
  is_finished = has_pieces and lineup.is_finished(db, setup.blank_section_ids.size)
  Column { source: Source { subject, is_finished }, counts: setup.counts }
}

fn without_pieces(db: State, concerts: [Program]) -> List<Billing> {
  claim names_the_empty(db, concerts, result)

  concerts.filter(concert => not concert.has_pieces()).map(it => programs.billing(db, it))
}

// ## Laying it out as a list

fn list_for(db: State, program_ids: [Text], haul: Haul, loaded: Counts) -> PackingList {
  claim lays_out(db, haul, result) and result.program_ids == program_ids
  claim if is_haul_for(db, program_ids, haul) { says_if_final(db, program_ids, result) }
  claim if is_tour_haul(db, program_ids, haul) { has_concert_columns(db, program_ids, result) }
  claim shows_ticks(result, loaded)

  // What's wholly borrowed keeps its line, and so does what's on the truck once nothing needs it.
  var packed: Counts = Map()
  for item in haul.needs.counts.keys() + loaded.keys() {
    invariant every it, count in packed { count == count_of(haul.to_bring, it) }

    packed[item] = count_of(haul.to_bring, item)
  }

  prove every item, _ in loaded { packed.has(item) }
  to_pack = lineup.loads(db, packed)
  prove every item, _ in loaded {
    any load in to_pack { load.item == item }
  }

  blank_ids = haul.needs.blank_section_ids
  is_finished = haul.without_pieces.is_empty() and lineup.is_finished(db, blank_ids.size)
  list = PackingList {
    program_ids,
    borrowing: haul.lender.borrowing(),
    sources: haul.columns.map(column => column.source),
    lines: to_pack.map(bring => {
      need = count_of(haul.needs.counts, bring.item)
      PackingLine {
        need,
        from_hall: haul.lender.from_hall(bring.item, need, is_finished),
        by_source: haul.columns.map(column => Int(count_of(column.counts, bring.item))),
        loaded: count_of(loaded, bring.item),
        bring,
      }
    }),
    without_pieces: haul.without_pieces,
    waiting_for: sections.names(db, blank_ids),
    has_sections: db.sections.size() > 0,
    is_finished,
  }

  proof list_follows_haul(db, program_ids, haul, list)
  list
}

fn Lender.borrowing(self) -> Borrowing {
  match self {
    :nobody => :nothing
    :one_hall(_) => :at_a_concert
    :halls_on_tour => :on_tour
  }
}

fn Lender.from_hall(self, item: Item, need: Size, is_finished: Bool) -> FromHall? {
  :one_hall(offer) = self else return none
  limit = count_of(offer.limits, item)
  FromHall {
    count: min(need, limit),
    is_final: is_finished or need >= limit,
    is_marked: offer.marked.has(item),
  }
}

// ## Ticks

// `count` is what the stage manager saw when they ticked the box. If a leader has asked for more
// since, the list goes on showing the rest as still to load.
export mutation set_loaded(_: Staff, edit db: State, program_id: Text, item: Item, count: Size) {
  // A tick changes one item's count, and nothing else about any program or tour.
  claim db.programs.differs_only_at((old db).programs, program_id)
    and identical(db.tours, (old db).tours)
  claim if succeeds {
    (old db).programs.row(program_id) is some(was)
      and db.programs.row(program_id) is some(saved)
      and identical(saved, Program { ..was, loaded: saved.loaded })
      and is_ticked(was.loaded, saved.loaded, item, count)
  }

  var program = access.program(db, program_id)
  tick(db, edit program.loaded, item, count)
  db.programs.put(program_id, program)
}

export mutation set_loaded_on_tour(
  _: Staff,
  edit db: State,
  tour_id: Text,
  item: Item,
  count: Size,
) {
  claim db.tours.differs_only_at((old db).tours, tour_id)
    and identical(db.programs, (old db).programs)
  claim if succeeds {
    (old db).tours.row(tour_id) is some(was)
      and db.tours.row(tour_id) is some(saved)
      and identical(saved, Tour { ..was, loaded: saved.loaded })
      and is_ticked(was.loaded, saved.loaded, item, count)
  }

  var tour = access.tour(db, tour_id)
  tick(db, edit tour.loaded, item, count)
  db.tours.put(tour_id, tour)
}

spec fn is_ticked(before: Counts, after: Counts, item: Item, count: Size) -> Bool {
  every other: Item {
    count_of(after, other) == if other == item { count } else { count_of(before, other) }
  }
}

fn tick(db: State, edit loaded: Counts, item: Item, count: Size) {
  if count == 0 {
    _ = loaded.swap_remove(item)
  } else {
    if item is :instrument(id) { _ = access.instrument(db, id) }
    loaded[item] = count
  }
}
