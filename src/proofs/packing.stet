// The steps from the arithmetic's claims, which are about setups, to those about saved entries.
part of packing

// The setup is enough for each of these pieces and no more, and has all of their blanks.
spec fn covers(db: State, piece_ids: [Text], setup: Setup) -> Bool {
  (every item: Item {
    facts.is_most_needed(db, piece_ids, item, count_of(setup.counts, item))
  })
    and every id: Text {
      setup.blank_section_ids.has(id)
        == any piece_id in piece_ids { facts.is_blank(db, piece_id, id) }
    }
}

spec fn is_most_in(setups: [Setup], item: Item, count: Int) -> Bool {
  (every setup in setups { count_of(setup.counts, item) <= count })
    and (count == 0 or any setup in setups { count_of(setup.counts, item) == count })
}

// This is `packs_for`, said of setups.
spec fn combines(db: State, setups: [Setup], list: PackingList) -> Bool {
  list.lines.all_distinct(line => line.load.item)
    and (every item: Item { is_listed(list, item) or is_most_in(setups, item, 0) })
    and (every line in list.lines { is_most_in(setups, line.load.item, line.need) })
    and every name: Text {
      list.waiting_for.has(name) == any (id, section) in db.sections.entries() {
        section.details.name == name and any setup in setups { setup.blank_section_ids.has(id) }
      }
    }
}

// This is `facts.are_filled_in`, said of setups.
spec fn have_no_blanks(db: State, setups: [Setup]) -> Bool {
  db.sections.entries().size > 0 and every setup in setups { setup.blank_section_ids.is_empty() }
}

// This is `says_if_final`, said of programs and their setups.
spec fn waits_for(db: State, concerts: [Program], setups: [Setup], list: PackingList) -> Bool {
  list.has_sections == (db.sections.entries().size > 0)
    and list.is_finished
      == (have_no_blanks(db, setups) and every concert in concerts { concert.has_pieces() })
    and every billing: Billing {
      list.without_pieces.has(billing) == any concert in concerts {
        not concert.has_pieces() and facts.billing(db, concert) == billing
      }
    }
}

// The setups have the same largest counts, and the same blanks, as the pieces do.
spec fn stand_for(db: State, setups: [Setup], piece_ids: [Text]) -> Bool {
  (every item: Item {
    every count: Size {
      if is_most_in(setups, item, count) { facts.is_most_needed(db, piece_ids, item, count) }
    }
  })
    and every id: Text {
      (any setup in setups { setup.blank_section_ids.has(id) })
        == any piece_id in piece_ids { facts.is_blank(db, piece_id, id) }
    }
}

proof fn list_covers(db: State, piece_ids: [Text], setups: [Setup], list: PackingList) {
  require stand_for(db, setups, piece_ids) and combines(db, setups, list)
  claim packs_for(db, piece_ids, list)
  claim facts.are_filled_in(db, piece_ids) == have_no_blanks(db, setups)

  prove every setup in setups {
    setup.blank_section_ids.is_empty() or not facts.are_filled_in(db, piece_ids)
  } by {
    if setup.blank_section_ids.first() is some(id) {
      prove any piece_id in piece_ids { facts.is_blank(db, piece_id, id) }
    }
  }
}

proof fn list_waits(
  db: State,
  program_ids: [Text],
  concerts: [Program],
  setups: [Setup],
  list: PackingList,
) {
  require every concert in concerts {
    any id in program_ids { db.programs.row(id) == concert }
  }

  require every id in program_ids {
    if db.programs.row(id) is some(program) { concerts.has(program) }
  }

  require facts.are_filled_in(db, facts.toured(db, program_ids)) == have_no_blanks(db, setups)
  require waits_for(db, concerts, setups, list)
  claim says_if_final(db, program_ids, list)
}

proof fn final_list_rests_on_answers(db: State, program_ids: [Text], list: PackingList) {
  require says_if_final(db, program_ids, list)
  claim rests_on_answers(db, program_ids, list)

  if not list.is_finished { return }
  spec section_id = db.sections.entries()[0].0
  prove every id in program_ids {
    db.programs.row(id) is none
      or any piece_id in facts.played(db, id) { db.entries.row((piece_id, section_id)) is not none }
  } by {
    if facts.played(db, id).first() is some(piece_id) {
      prove facts.toured(db, program_ids).has(piece_id)
      prove not facts.is_blank(db, piece_id, section_id)
    }
  }
}

proof fn concerts_stand_for_tour(
  db: State,
  program_ids: [Text],
  concerts: [(Text, Program)],
  setups: [Setup],
) {
  require every (id, program) in concerts { program_ids.has(id) and db.programs.row(id) == program }
  require every id in program_ids {
    if db.programs.row(id) is some(program) { concerts.has((id, program)) }
  }

  require setups.size == concerts.size
  require every i, setup in setups { covers(db, facts.pieces_in(concerts[i].1), setup) }
  claim stand_for(db, setups, facts.toured(db, program_ids))

  spec tour = facts.toured(db, program_ids)
  prove every piece_id in tour {
    any i in 0..setups.size { facts.pieces_in(concerts[i].1).has(piece_id) }
  }

  prove every i in 0..setups.size {
    every piece_id in facts.pieces_in(concerts[i].1) { tour.has(piece_id) }
  }
}

proof fn setups_stand_for_pieces(db: State, each_once: [Text], setups: [Setup], piece_ids: [Text]) {
  require every id: Text { each_once.has(id) == piece_ids.has(id) }
  require setups.size == each_once.size
  require every i, setup in setups { lineup.is_setup_of(db, each_once[i], setup) }
  claim stand_for(db, setups, piece_ids)

  prove every i in 0..setups.size { piece_ids.has(each_once[i]) }
}

spec fn shows_counts(list: PackingList, column: Int, counts: Counts) -> Bool {
  every line in list.lines {
    line.by_source.get(column) == Int(count_of(counts, line.load.item))
  }
}

proof fn column_covers(
  db: State,
  list: PackingList,
  column: Int,
  subject: Subject,
  piece_ids: [Text],
  setup: Setup,
) {
  require covers(db, piece_ids, setup) and shows_counts(list, column, setup.counts)
  require list.sources.get(column) == Source {
    subject,
    is_finished: piece_ids.size > 0
      and db.sections.entries().size > 0
      and setup.blank_section_ids.is_empty(),
  }

  claim has_column(db, list, column, subject, piece_ids)
}
