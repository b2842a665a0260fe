// What has to travel, and how much of it is on the truck.
import server/backend { Staff, User }
import ./access
import ./facts
import ./halls
import ./lineup { Load }
import ./programs
import ./rows { Billing, PieceDetails, Program, Tour }
import ./sections
import ./staging { Counts, Item, Setup, count_of }
import ./state { State }

part proofs/packing

// A piece of a program, or a concert of a tour. Each gets a column.
pub type Subject = piece(PieceDetails) | concert(Billing)
pub data Source { subject: Subject, is_finished: Bool }

// Which figures a list has. A tour's concerts each borrow a different amount, so it has no one
// count of what's from the hall.
pub type Borrowing = nothing | at_a_concert | on_tour

// The count is final on an unfinished list too, if no more could be borrowed.
pub data FromHall { count: Int, is_final: Bool, is_marked: Bool }

// `load` is what to bring. `by_source` has what each piece needs, or what each concert must bring.
pub data PackingLine {
  load: Load,
  need: Size,
  from_hall: FromHall?,
  by_source: List<Int>,
  loaded: Int,
}

// The counts may grow until it's finished. That waits for the concerts that are `without_pieces`,
// for the blank sections that `waiting_for` names, and for the orchestra to have sections at all.
// `program_ids` are the concerts that it was asked for, since a page goes on showing one list while
// it waits for the next.
pub data PackingList {
  program_ids: List<Text>,
  borrowing: Borrowing,
  sources: List<Source>,
  lines: List<PackingLine>,
  without_pieces: List<Billing>,
  waiting_for: List<Text>,
  has_sections: Bool,
  is_finished: Bool,
}

// What a list takes from its concerts' halls. `columns` has the counts for each source.
data Haul {
  borrowing: Borrowing,
  to_bring: Counts,
  columns: List<Counts>,
  on_offer: Counts = Map(),
  marked: Set<Item> = Set(),
}

// Whatever one of the pieces needs has one line, with the most that any of them needs. The list
// waits for just the sections that are blank in any of them.
spec fn packs_for(db: State, piece_ids: [Text], list: PackingList) -> Bool {
  list.lines.all_distinct(line => line.load.item)
    and (every item: Item {
      is_listed(list, item) or facts.is_most_needed(db, piece_ids, item, 0)
    })
    and (every line in list.lines {
      facts.is_most_needed(db, piece_ids, line.load.item, line.need)
    })
    and facts.names_the_blanks(db, piece_ids, list.waiting_for)
}

// It's final just when each of the concerts has a piece, and all of their pieces are filled in. It
// names just the concerts that have none, and says truly whether the orchestra has sections.
spec fn says_if_final(db: State, program_ids: [Text], list: PackingList) -> Bool {
  list.is_finished
      == (facts.are_filled_in(db, facts.toured(db, program_ids))
        and every id in program_ids { not facts.lacks_pieces(db, id) })
    and list.has_sections == (db.sections.entries().size > 0)
    and every billing: Billing {
      list.without_pieces.has(billing) == any id in program_ids {
        facts.lacks_pieces(db, id) and concert_at(db, id) == Subject.concert(billing)
      }
    }
}

// A truck is never packed as final for a concert about which no leader has said anything.
spec fn rests_on_answers(db: State, program_ids: [Text], list: PackingList) -> Bool {
  not list.is_finished or every id in program_ids {
    db.programs.row(id) is none or any piece_id in facts.played(db, id) {
      any (section_id, _) in db.sections.entries() {
        db.entries.row((piece_id, section_id)) is not none
      }
    }
  }
}

spec fn is_listed(list: PackingList, item: Item) -> Bool {
  any line in list.lines { line.load.item == item }
}

// At each concert, what it borrows and what the list says to bring cover every piece. With one
// fewer of anything, some piece would be short.
spec fn brings_for(db: State, program_ids: [Text], list: PackingList) -> Bool {
  every line in list.lines {
    facts.is_just_enough(db, program_ids, line.load.item, line.load.count)
  }
}

// From hall and Bring add up to Need, and nobody counts on more than the hall lends. That count is
// final just when the list is, or when no more could be borrowed.
spec fn shows_loans(db: State, program_id: Text, list: PackingList) -> Bool {
  program = db.programs.row(program_id) else return false
  if program.details.hall_id is none {
    return list.borrowing is :nothing
      and every line in list.lines { line.from_hall is none and line.load.count == line.need }
  }

  list.borrowing is :at_a_concert and every line in list.lines {
    limit = facts.may_borrow(db, program_id, line.load.item)
    line.from_hall is some(loan)
      and loan.count + line.load.count == line.need
      and 0 <= loan.count <= limit
      and loan.is_final == (list.is_finished or loan.count == limit)
      and loan.is_marked == program.marked.has(line.load.item)
  }
}

// A column is finished just when it has some pieces, with no blank.
spec fn heads_column(
  db: State,
  list: PackingList,
  column: Int,
  subject: Subject?,
  piece_ids: [Text],
) -> Bool {
  source = list.sources.get(column) else return false
  subject == source.subject
    and source.is_finished == (piece_ids.size > 0 and facts.are_filled_in(db, piece_ids))
}

// The column gives what the piece needs.
spec fn has_piece_column(db: State, list: PackingList, column: Int, id: Text) -> Bool {
  heads_column(db, list, column, piece_at(db, id), [id]) and every line in list.lines {
    line.by_source.get(column) is some(count)
      and facts.is_most_needed(db, [id], line.load.item, count)
  }
}

// The column gives what the concert must bring.
spec fn has_concert_column(db: State, list: PackingList, column: Int, id: Text) -> Bool {
  heads_column(db, list, column, concert_at(db, id), facts.played(db, id))
    and every line in list.lines {
      line.by_source.get(column) is some(count)
        and facts.is_just_enough(db, [id], line.load.item, count)
    }
}

// Each concert has a column, and each column is one of the concerts.
spec fn has_concert_columns(db: State, program_ids: [Text], list: PackingList) -> Bool {
  (every id in program_ids {
    db.programs.row(id) is none
      or any i in 0..list.sources.size { has_concert_column(db, list, i, id) }
  })
    and every i in 0..list.sources.size {
      any id in program_ids { has_concert_column(db, list, i, id) }
    }
}

spec fn says_if_borrowing(db: State, program_ids: [Text], list: PackingList) -> Bool {
  has_a_hall = any id in program_ids { db.programs.row(id)?.details.hall_id is not none }
  list.borrowing == if has_a_hall { :on_tour } else { :nothing }
}

// All that holds of a tour's list, whether or not the tour has been saved.
spec fn is_list_for_tour(db: State, program_ids: [Text], list: PackingList) -> Bool {
  list.program_ids == program_ids
    and packs_for(db, facts.toured(db, program_ids), list)
    and brings_for(db, program_ids, list)
    and says_if_final(db, program_ids, list)
    and rests_on_answers(db, program_ids, list)
    and has_concert_columns(db, program_ids, list)
    and says_if_borrowing(db, program_ids, list)
}

spec fn piece_at(db: State, id: Text) -> Subject? {
  db.pieces.row(id).map(piece => Subject.piece(piece.details))
}

spec fn concert_at(db: State, id: Text) -> Subject? {
  db.programs.row(id).map(program => Subject.concert(facts.billing(db, program)))
}

// Whatever is on the truck stays on the list, with the count that was ticked.
spec fn shows_ticks(list: PackingList, loaded: Counts) -> Bool {
  (every line in list.lines { line.loaded == count_of(loaded, line.load.item) })
    and every item, _ in loaded { is_listed(list, item) }
}

export query of_program(_user: User, db: State, program_id: Text) -> PackingList {
  claim if db.is_valid() { succeeds == (db.programs.row(program_id) is not none) }
  claim if succeeds { packs_for(db, facts.played(db, program_id), result) }
  claim if succeeds { brings_for(db, [program_id], result) }
  claim if succeeds { shows_loans(db, program_id, result) }
  claim if succeeds { says_if_final(db, [program_id], result) }
  claim if succeeds { rests_on_answers(db, [program_id], result) }
  claim if succeeds {
    db.programs.row(program_id) is some(saved) and shows_ticks(result, saved.loaded)
  }

  // Each piece has one column, however often it's played.
  claim if succeeds {
    db.programs.row(program_id) is some(saved)
      and result.sources.size == saved.piece_ids().size
      and every i, id in saved.piece_ids() { has_piece_column(db, result, i, id) }
  }

  program = access.program(db, program_id)
  subjects = program.piece_ids().map(id => Subject.piece(access.piece(db, id).details))
  setups = setups_in(db, program)
  sources = List.filled_by(setups.size, i => Source {
    subject: subjects[i],
    is_finished: lineup.is_finished(db, setups[i].blank_section_ids.size),
  })

  on_offer = halls.on_offer(db, program)
  haul = Haul {
    borrowing: if program.details.hall_id is none { :nothing } else { :at_a_concert },
    to_bring: staging.surplus(staging.packing_for(setups), on_offer),
    columns: setups.map(setup => setup.counts),
    on_offer,
    marked: program.marked,
  }

  list = list_for(db, [program_id], [program], sources, setups, haul, program.loaded)

  // The list is right for the setups, and they're right for the pieces.
  proof list_covers(db, facts.pieces_in(program), setups, list)
  prove every i, id in program.piece_ids() { has_piece_column(db, list, i, id) } by {
    column_is_headed(db, list, i, subjects[i], [id], setups[i])
  }

  proof program_brings_enough(db, program_id, program, haul, list)
  list
}

// A program that has been removed is left out, so that an old link to a tour still works.
export query of_tour(_user: User, db: State, program_ids: List<Text>) -> PackingList {
  claim succeeds and is_list_for_tour(db, program_ids, result)

  list_for_tour(db, program_ids, Map())
}

export query of_saved_tour(_user: User, db: State, tour_id: Text) -> PackingList {
  claim succeeds == (db.tours.row(tour_id) is not none)
  claim if succeeds {
    db.tours.row(tour_id) is some(saved)
      and is_list_for_tour(db, saved.program_ids, result)
      and shows_ticks(result, saved.loaded)
  }

  tour = access.tour(db, tour_id)
  list_for_tour(db, tour.program_ids, tour.loaded)
}

fn list_for_tour(db: State, program_ids: [Text], loaded: Counts) -> PackingList {
  claim is_list_for_tour(db, program_ids, result) and shows_ticks(result, loaded)

  concerts = programs.by_date(db).filter(((id, _)) => program_ids.has(id))
  on_tour = concerts.map(((_, program)) => program)
  setups = on_tour.map(program => whole_concert(db, program))
  sources = List.filled_by(setups.size, i => Source {
    subject: :concert(programs.billing(db, on_tour[i])),
    is_finished: on_tour[i].has_pieces()
      and lineup.is_finished(db, setups[i].blank_section_ids.size),
  })

  haul = haul_on_tour(db, on_tour, setups)
  list = list_for(db, program_ids, on_tour, sources, setups, haul, loaded)
  proof concerts_stand_for_tour(db, program_ids, concerts, setups)
  proof list_covers(db, facts.toured(db, program_ids), setups, list)
  proof list_waits(db, program_ids, on_tour, setups, list)
  proof final_list_rests_on_answers(db, program_ids, list)
  prove every i, (id, program) in concerts {
    heads_column(db, list, i, concert_at(db, id), facts.played(db, id))
  } by {
    column_is_headed(db, list, i, sources[i].subject, facts.pieces_in(program), setups[i])
  }

  proof tour_columns_cover(db, program_ids, concerts, setups, haul, list)
  proof tour_brings_enough(db, program_ids, concerts, setups, haul, list)
  list
}

// `count` is what the stage manager saw when they ticked the box. If a leader has asked for more
// since, the list goes on showing the rest as still to load.
export mutation set_loaded(_: Staff, edit db: State, program_id: Text, item: Item, count: Size) {
  // A tick changes one item's count, and nothing else about any program or tour.
  claim db.programs.differs_only_at((old db).programs, program_id)
    and identical(db.tours, (old db).tours)
  claim if succeeds {
    (old db).programs.row(program_id) is some(was)
      and db.programs.row(program_id) is some(saved)
      and identical(saved, Program { ..was, loaded: saved.loaded })
      and is_ticked(was.loaded, saved.loaded, item, count)
  }

  var program = access.program(db, program_id)
  tick(db, edit program.loaded, item, count)
  db.programs.put(program_id, program)
}

export mutation set_loaded_on_tour(
  _: Staff,
  edit db: State,
  tour_id: Text,
  item: Item,
  count: Size,
) {
  claim db.tours.differs_only_at((old db).tours, tour_id)
    and identical(db.programs, (old db).programs)
  claim if succeeds {
    (old db).tours.row(tour_id) is some(was)
      and db.tours.row(tour_id) is some(saved)
      and identical(saved, Tour { ..was, loaded: saved.loaded })
      and is_ticked(was.loaded, saved.loaded, item, count)
  }

  var tour = access.tour(db, tour_id)
  tick(db, edit tour.loaded, item, count)
  db.tours.put(tour_id, tour)
}

spec fn is_ticked(before: Counts, after: Counts, item: Item, count: Size) -> Bool {
  every other: Item {
    count_of(after, other) == if other == item { count } else { count_of(before, other) }
  }
}

fn tick(db: State, edit loaded: Counts, item: Item, count: Size) {
  if count == 0 {
    _ = loaded.swap_remove(item)
  } else {
    if item is :instrument(id) { _ = access.instrument(db, id) }
    loaded[item] = count
  }
}

fn setups_in(db: State, program: Program) -> List<Setup> {
  claim stand_for(db, result, facts.pieces_in(program))
  claim result.size == program.piece_ids().size
  claim every i, id in program.piece_ids() { lineup.is_setup_of(db, id, result[i]) }

  piece_ids = program.piece_ids()
  setups = piece_ids.map(id => lineup.setup_of(db, id))
  proof setups_stand_for_pieces(db, piece_ids, setups, facts.pieces_in(program))
  setups
}

fn whole_concert(db: State, program: Program) -> Setup {
  claim covers(db, facts.pieces_in(program), result)

  setups = setups_in(db, program)
  Setup {
    counts: staging.packing_for(setups),
    blank_section_ids: setups.flat_map(setup => setup.blank_section_ids),
  }
}

// Each concert borrows before the most is taken, since one hall's chairs are no use in the next.
fn haul_on_tour(db: State, concerts: [Program], setups: [Setup]) -> Haul {
  require concerts.size == setups.size
  claim hauls_for(db, concerts, setups, result)

  brought = List.filled_by(setups.size, i => Setup {
    ..setups[i],
    counts: staging.surplus(setups[i].counts, halls.on_offer(db, concerts[i])),
  })

  Haul {
    borrowing: if concerts.all(it => it.details.hall_id is none) { :nothing } else { :on_tour },
    to_bring: staging.packing_for(brought),
    columns: brought.map(setup => setup.counts),
  }
}

fn Haul.from_hall(self, item: Item, need: Size, is_finished: Bool) -> FromHall? {
  if @borrowing is not :at_a_concert { return none }
  limit = count_of(@on_offer, item)
  FromHall {
    count: min(need, limit),
    is_final: is_finished or need >= limit,
    is_marked: @marked.has(item),
  }
}

// The list for these concerts, with a column for each source and its setup.
fn list_for(
  db: State,
  program_ids: [Text],
  concerts: [Program],
  sources: [Source],
  setups: [Setup],
  haul: Haul,
  loaded: Counts,
) -> PackingList {
  require sources.size == setups.size
  claim combines(db, setups, result)
  claim waits_for(db, concerts, setups, result)
  claim shows_ticks(result, loaded)
  claim result.sources == sources and result.program_ids == program_ids
  claim shows_haul(result, haul)
  claim every i, counts in haul.columns { shows_counts(result, i, counts) }

  needs = staging.packing_for(setups)

  // What's wholly borrowed keeps its line, and so does what's on the truck once nothing needs it.
  var packed: Counts = Map()
  for item in needs.keys() + loaded.keys() {
    invariant every it, count in packed { count == count_of(haul.to_bring, it) }

    packed[item] = count_of(haul.to_bring, item)
  }

  prove every item, _ in loaded { packed.has(item) }
  prove every item: Item { is_most_in(setups, item, count_of(needs, item)) }
  blank_ids = setups.flat_map(setup => setup.blank_section_ids)
  prove every id: Text {
    blank_ids.has(id) == any setup in setups { setup.blank_section_ids.has(id) }
  }

  to_pack = lineup.loads(db, packed)
  prove every item, _ in loaded {
    any load in to_pack { load.item == item }
  }

  without_pieces =
    concerts.filter(concert => not concert.has_pieces()).map(it => programs.billing(db, it))
  is_finished = without_pieces.is_empty() and lineup.is_finished(db, blank_ids.size)
  PackingList {
    program_ids,
    borrowing: haul.borrowing,
    sources,
    lines: to_pack.map(load => PackingLine {
      need: count_of(needs, load.item),
      from_hall: haul.from_hall(load.item, count_of(needs, load.item), is_finished),
      by_source: haul.columns.map(counts => Int(count_of(counts, load.item))),
      loaded: count_of(loaded, load.item),
      load,
    }),
    waiting_for: sections.names(db, blank_ids),
    has_sections: db.sections.size() > 0,
    is_finished,
    without_pieces,
  }
}
