// The steps from the arithmetic's claims, which are about setups, to those about saved entries.
part of packing

// The setup is enough for each of these pieces and no more, and has all of their blanks.
spec fn covers(db: State, piece_ids: [Text], setup: Setup) -> Bool {
  (every item: Item {
    facts.is_most_needed(db, piece_ids, item, count_of(setup.counts, item))
  })
    and every id: Text {
      setup.blank_section_ids.has(id)
        == any piece_id in piece_ids { facts.is_blank(db, piece_id, id) }
    }
}

spec fn is_most_in(setups: [Setup], item: Item, count: Int) -> Bool {
  (every setup in setups { count_of(setup.counts, item) <= count })
    and (count == 0 or any setup in setups { count_of(setup.counts, item) == count })
}

// This is `packs_for`, said of setups.
spec fn combines(db: State, setups: [Setup], list: PackingList) -> Bool {
  list.lines.all_distinct(line => line.bring.item)
    and (every item: Item { is_listed(list, item) or is_most_in(setups, item, 0) })
    and (every line in list.lines { is_most_in(setups, line.bring.item, line.need) })
    and every name: Text {
      list.waiting_for.has(name) == any (id, section) in db.sections.entries() {
        section.details.name == name and any setup in setups { setup.blank_section_ids.has(id) }
      }
    }
}

// This is `facts.are_filled_in`, said of setups.
spec fn have_no_blanks(db: State, setups: [Setup]) -> Bool {
  db.sections.entries().size > 0 and every setup in setups { setup.blank_section_ids.is_empty() }
}

// This is `says_if_final`, said of programs and their setups.
spec fn waits_for(db: State, concerts: [Program], setups: [Setup], list: PackingList) -> Bool {
  list.has_sections == (db.sections.entries().size > 0)
    and list.is_finished
      == (have_no_blanks(db, setups) and every concert in concerts { concert.has_pieces() })
    and every billing: Billing {
      list.without_pieces.has(billing) == any concert in concerts {
        not concert.has_pieces() and facts.billing(db, concert) == billing
      }
    }
}

// The setups have the same largest counts, and the same blanks, as the pieces do.
spec fn stand_for(db: State, setups: [Setup], piece_ids: [Text]) -> Bool {
  (every item: Item {
    every count: Size {
      if is_most_in(setups, item, count) { facts.is_most_needed(db, piece_ids, item, count) }
    }
  })
    and every id: Text {
      (any setup in setups { setup.blank_section_ids.has(id) })
        == any piece_id in piece_ids { facts.is_blank(db, piece_id, id) }
    }
}

proof fn list_covers(db: State, piece_ids: [Text], setups: [Setup], list: PackingList) {
  require stand_for(db, setups, piece_ids) and combines(db, setups, list)
  claim packs_for(db, piece_ids, list)
  claim facts.are_filled_in(db, piece_ids) == have_no_blanks(db, setups)

  prove every setup in setups {
    setup.blank_section_ids.is_empty() or not facts.are_filled_in(db, piece_ids)
  } by {
    if setup.blank_section_ids.first() is some(id) {
      prove any piece_id in piece_ids { facts.is_blank(db, piece_id, id) }
    }
  }
}

proof fn list_waits(
  db: State,
  program_ids: [Text],
  concerts: [Program],
  setups: [Setup],
  list: PackingList,
) {
  require every concert in concerts {
    any id in program_ids { db.programs.row(id) == concert }
  }

  require every id in program_ids {
    if db.programs.row(id) is some(program) { concerts.has(program) }
  }

  require facts.are_filled_in(db, facts.toured(db, program_ids)) == have_no_blanks(db, setups)
  require waits_for(db, concerts, setups, list)
  claim says_if_final(db, program_ids, list)
}

proof fn concerts_stand_for_tour(
  db: State,
  program_ids: [Text],
  concerts: [(Text, Program)],
  setups: [Setup],
) {
  require every (id, program) in concerts { program_ids.has(id) and db.programs.row(id) == program }
  require every id in program_ids {
    if db.programs.row(id) is some(program) { concerts.has((id, program)) }
  }

  require setups.size == concerts.size
  require every i, setup in setups { covers(db, facts.pieces_in(concerts[i].1), setup) }
  claim stand_for(db, setups, facts.toured(db, program_ids))

  spec tour = facts.toured(db, program_ids)
  prove every piece_id in tour {
    any i in 0..setups.size { facts.pieces_in(concerts[i].1).has(piece_id) }
  }

  prove every i in 0..setups.size {
    every piece_id in facts.pieces_in(concerts[i].1) { tour.has(piece_id) }
  }
}

proof fn setups_stand_for_pieces(db: State, each_once: [Text], setups: [Setup], piece_ids: [Text]) {
  require every id: Text { each_once.has(id) == piece_ids.has(id) }
  require setups.size == each_once.size
  require every i, setup in setups { lineup.is_setup_of(db, each_once[i], setup) }
  claim stand_for(db, setups, piece_ids)

  prove every i in 0..setups.size { piece_ids.has(each_once[i]) }
}

spec fn shows_counts(list: PackingList, column: Int, counts: Counts) -> Bool {
  every line in list.lines {
    line.by_source.get(column) == Int(count_of(counts, line.bring.item))
  }
}

proof fn column_is_headed(
  db: State,
  list: PackingList,
  column: Int,
  subject: Subject,
  piece_ids: [Text],
  setup: Setup,
) {
  require covers(db, piece_ids, setup)
  require list.sources.get(column) == Source {
    subject,
    is_finished: piece_ids.size > 0
      and db.sections.entries().size > 0
      and setup.blank_section_ids.is_empty(),
  }

  claim heads_column(db, list, column, subject, piece_ids)
}

// ## From what's needed to what's brought

spec fn shows_haul(list: PackingList, haul: Haul) -> Bool {
  list.borrowing == haul.borrowing and every line in list.lines {
    line.bring.count == count_of(haul.to_bring, line.bring.item)
      and line.from_hall == haul.from_hall(line.bring.item, line.need, list.is_finished)
  }
}

spec fn is_unborrowed(db: State, program: Program, needs: Counts, brought: Counts) -> Bool {
  every item: Item {
    offered = facts.offered_to(db, program, item)
    offered >= 0 and count_of(brought, item) == max(0, count_of(needs, item) - offered)
  }
}

// Each concert's column has what it can't borrow, and the truck has the most in any column.
spec fn hauls_for(db: State, concerts: [Program], setups: [Setup], haul: Haul) -> Bool {
  has_a_hall = any concert in concerts { concert.details.hall_id is not none }
  haul.borrowing == (if has_a_hall { :on_tour } else { :nothing })
    and haul.columns.size == concerts.size
    and setups.size == concerts.size
    and (every i, column in haul.columns {
      is_unborrowed(db, concerts[i], setups[i].counts, column)
    })
    and every item: Item {
      count = count_of(haul.to_bring, item)
      (every column in haul.columns { count_of(column, item) <= count })
        and (count == 0 or any column in haul.columns { count_of(column, item) == count })
    }
}

proof fn rest_is_just_enough(db: State, id: Text, item: Item, need: Int, count: Int) {
  require facts.is_most_needed(db, facts.played(db, id), item, need)
  require facts.may_borrow(db, id, item) >= 0
  require count == max(0, need - facts.may_borrow(db, id, item))
  claim facts.is_just_enough(db, [id], item, count)
}

proof fn program_brings_enough(
  db: State,
  id: Text,
  program: Program,
  haul: Haul,
  list: PackingList,
) {
  require db.programs.row(id) == program
  require packs_for(db, facts.played(db, id), list) and shows_haul(list, haul)
  require every item: Item {
    count_of(haul.on_offer, item) == facts.offered_to(db, program, item)
  }

  require identical(haul.marked, program.marked)
  require haul.borrowing == if program.details.hall_id is none { :nothing } else { :at_a_concert }
  require every line in list.lines {
    line.bring.count == max(0, line.need - count_of(haul.on_offer, line.bring.item))
  }

  claim brings_for(db, [id], list) and shows_loans(db, id, list)

  prove every line in list.lines {
    facts.is_just_enough(db, [id], line.bring.item, line.bring.count)
  } by {
    rest_is_just_enough(db, id, line.bring.item, line.need, line.bring.count)
  }
}

// These are the tour's concerts that still exist, each with what it needs and what it must bring.
spec fn lines_up(
  db: State,
  program_ids: [Text],
  concerts: [(Text, Program)],
  setups: [Setup],
  haul: Haul,
) -> Bool {
  hauls_for(db, concerts.map(((_, program)) => program), setups, haul)
    and (every i, (id, program) in concerts {
      program_ids.has(id)
        and db.programs.row(id) == program
        and covers(db, facts.pieces_in(program), setups[i])
    })
    and every id in program_ids {
      db.programs.row(id) is none or any (other, _) in concerts { other == id }
    }
}

proof fn column_is_just_enough(
  db: State,
  id: Text,
  program: Program,
  setup: Setup,
  column: Counts,
) {
  require db.programs.row(id) == program
  require covers(db, facts.pieces_in(program), setup)
    and is_unborrowed(db, program, setup.counts, column)
  claim every item: Item { facts.is_just_enough(db, [id], item, count_of(column, item)) }

  prove every item: Item { facts.is_just_enough(db, [id], item, count_of(column, item)) } by {
    rest_is_just_enough(db, id, item, count_of(setup.counts, item), count_of(column, item))
  }
}

proof fn tour_columns_cover(
  db: State,
  program_ids: [Text],
  concerts: [(Text, Program)],
  setups: [Setup],
  haul: Haul,
  list: PackingList,
) {
  require lines_up(db, program_ids, concerts, setups, haul)
  require every i, counts in haul.columns { shows_counts(list, i, counts) }
  require list.sources.size == concerts.size
  require every i, (id, _) in concerts {
    heads_column(db, list, i, concert_at(db, id), facts.played(db, id))
  }

  claim has_concert_columns(db, program_ids, list)

  prove every i, (id, program) in concerts {
    program_ids.has(id) and has_concert_column(db, list, i, id)
  } by {
    column_is_just_enough(db, id, program, setups[i], haul.columns[i])
  }

  prove every i in 0..list.sources.size {
    any id in program_ids { has_concert_column(db, list, i, id) }
  } by {
    spec id = concerts[i].0
    prove program_ids.has(id) and has_concert_column(db, list, i, id)
  }
}

proof fn tour_brings_enough(
  db: State,
  program_ids: [Text],
  concerts: [(Text, Program)],
  setups: [Setup],
  haul: Haul,
  list: PackingList,
) {
  require lines_up(db, program_ids, concerts, setups, haul) and shows_haul(list, haul)
  claim brings_for(db, program_ids, list) and says_if_borrowing(db, program_ids, list)

  prove every i, (id, program) in concerts {
    every item: Item {
      facts.is_just_enough(db, [id], item, count_of(haul.columns[i], item))
    }
  } by {
    column_is_just_enough(db, id, program, setups[i], haul.columns[i])
  }

  prove every item: Item {
    facts.is_just_enough(db, program_ids, item, count_of(haul.to_bring, item))
  } by {
    most_is_just_enough(
      db,
      program_ids,
      concerts,
      haul.columns,
      item,
      count_of(haul.to_bring, item),
    )
  }
}

proof fn most_is_just_enough(
  db: State,
  program_ids: [Text],
  concerts: [(Text, Program)],
  columns: [Counts],
  item: Item,
  count: Int,
) {
  require columns.size == concerts.size
  require every id in program_ids {
    db.programs.row(id) is none or any (other, _) in concerts { other == id }
  }

  require every i, (id, _) in concerts {
    program_ids.has(id)
      and count_of(columns[i], item) <= count
      and facts.is_just_enough(db, [id], item, count_of(columns[i], item))
  }

  require count == 0 or any column in columns { count_of(column, item) == count }
  claim facts.is_just_enough(db, program_ids, item, count)

  if columns.find_where(column => count_of(column, item) == count) is some(i) {
    // This is the concert that would be short with one fewer.
    prove program_ids.has(concerts[i].0) and facts.is_just_enough(db, [concerts[i].0], item, count)
  }
}
