// The steps from the arithmetic's claims, which are about setups, to those about saved entries.
part of packing

// ## Setups

// The setup is enough for each of these pieces and no more, and has all of their blanks.
spec fn covers(db: State, piece_ids: [Text], setup: Setup) -> Bool {
  (every item: Item {
    facts.is_most_needed(db, piece_ids, item, count_of(setup.counts, item))
  })
    and every id: Text {
      setup.blank_section_ids.has(id)
        == any piece_id in piece_ids { facts.is_blank(db, piece_id, id) }
    }
}

spec fn is_most_in(setups: [Setup], item: Item, count: Int) -> Bool {
  (every setup in setups { count_of(setup.counts, item) <= count })
    and (count == 0 or any setup in setups { count_of(setup.counts, item) == count })
}

spec fn is_most_of(setups: [Setup], most: Setup) -> Bool {
  (every item: Item { is_most_in(setups, item, count_of(most.counts, item)) }) and every id: Text {
    most.blank_section_ids.has(id) == any setup in setups { setup.blank_section_ids.has(id) }
  }
}

// The setups have the same largest counts, and the same blanks, as the pieces do.
spec fn stand_for(db: State, setups: [Setup], piece_ids: [Text]) -> Bool {
  (every item: Item {
    every count: Size {
      if is_most_in(setups, item, count) { facts.is_most_needed(db, piece_ids, item, count) }
    }
  })
    and every id: Text {
      (any setup in setups { setup.blank_section_ids.has(id) })
        == any piece_id in piece_ids { facts.is_blank(db, piece_id, id) }
    }
}

proof fn setups_stand_for_pieces(db: State, each_once: [Text], setups: [Setup], piece_ids: [Text]) {
  require every id: Text { each_once.has(id) == piece_ids.has(id) }
  require setups.size == each_once.size
  require every i, setup in setups { lineup.is_setup_of(db, each_once[i], setup) }
  claim stand_for(db, setups, piece_ids)

  prove every i in 0..setups.size { piece_ids.has(each_once[i]) }
}

spec fn tells_if_filled_in(db: State, piece_ids: [Text], setup: Setup) -> Bool {
  facts.are_filled_in(db, piece_ids)
    == (db.sections.entries().size > 0 and setup.blank_section_ids.is_empty())
}

proof fn blanks_tell(db: State, piece_ids: [Text], setup: Setup) {
  require covers(db, piece_ids, setup)
  claim tells_if_filled_in(db, piece_ids, setup)

  if setup.blank_section_ids.first() is some(id) {
    prove any piece_id in piece_ids { facts.is_blank(db, piece_id, id) }
  }
}

// ## Hauls

spec fn names_the_empty(db: State, concerts: [Program], billings: [Billing]) -> Bool {
  every billing: Billing {
    billings.has(billing) == any concert in concerts {
      not concert.has_pieces() and facts.billing(db, concert) == billing
    }
  }
}

// What holds of a concert's haul and a tour's alike.
spec fn is_haul_for(db: State, program_ids: [Text], haul: Haul) -> Bool {
  covers(db, facts.toured(db, program_ids), haul.needs)
    and (every item: Item {
      facts.is_just_enough(db, program_ids, item, count_of(haul.to_bring, item))
    })
    and every billing: Billing {
      haul.without_pieces.has(billing) == any id in program_ids {
        facts.lacks_pieces(db, id) and concert_at(db, id) == Subject.concert(billing)
      }
    }
}

spec fn is_headed(db: State, column: Column, subject: Subject?, piece_ids: [Text]) -> Bool {
  subject == column.source.subject
    and column.source.is_finished == (piece_ids.size > 0 and facts.are_filled_in(db, piece_ids))
}

spec fn is_unborrowed(db: State, program: Program, needs: Counts, brought: Counts) -> Bool {
  every item: Item {
    offered = facts.offered_to(db, program, item)
    offered >= 0 and count_of(brought, item) == max(0, count_of(needs, item) - offered)
  }
}

spec fn is_concert_haul(db: State, program: Program, haul: Haul) -> Bool {
  covers(db, facts.pieces_in(program), haul.needs)
    and is_unborrowed(db, program, haul.needs.counts, haul.to_bring)
    and names_the_empty(db, [program], haul.without_pieces)
    and (if program.details.hall_id is none {
      haul.lender is :nobody
    } else {
      haul.lender is :one_hall(offer)
        and identical(offer.marked, program.marked)
        and every item: Item {
          count_of(offer.limits, item) == facts.offered_to(db, program, item)
        }
    })
    and haul.columns.size == program.piece_ids().size
    and every i, id in program.piece_ids() {
      is_headed(db, haul.columns[i], piece_at(db, id), [id]) and every item: Item {
        count_of(haul.columns[i].counts, item) == facts.needed(db, id, item)
      }
    }
}

proof fn rest_is_just_enough(db: State, id: Text, program: Program, needs: Setup, rest: Counts) {
  require db.programs.row(id) == program and covers(db, facts.pieces_in(program), needs)
  require is_unborrowed(db, program, needs.counts, rest)
  claim every item: Item { facts.is_just_enough(db, [id], item, count_of(rest, item)) }

  prove every item: Item { facts.is_just_enough(db, [id], item, count_of(rest, item)) } by {
    prove facts.may_borrow(db, id, item) == facts.offered_to(db, program, item)
  }
}

proof fn concert_is_hauled(db: State, id: Text, program: Program, haul: Haul) {
  require db.programs.row(id) == program and is_concert_haul(db, program, haul)
  claim is_haul_for(db, [id], haul)

  rest_is_just_enough(db, id, program, haul.needs, haul.to_bring)
}

spec fn is_concert_column(db: State, id: Text, column: Column) -> Bool {
  is_headed(db, column, concert_at(db, id), facts.played(db, id)) and every item: Item {
    facts.is_just_enough(db, [id], item, count_of(column.counts, item))
  }
}

spec fn has_columns_for(db: State, program_ids: [Text], columns: [Column]) -> Bool {
  (every id in program_ids {
    db.programs.row(id) is none or any column in columns { is_concert_column(db, id, column) }
  })
    and every column in columns {
      any id in program_ids { is_concert_column(db, id, column) }
    }
}

spec fn is_tour_haul(db: State, program_ids: [Text], haul: Haul) -> Bool {
  has_a_hall = any id in program_ids { db.programs.row(id)?.details.hall_id is not none }
  is_haul_for(db, program_ids, haul)
    and has_columns_for(db, program_ids, haul.columns)
    and if has_a_hall { haul.lender is :halls_on_tour } else { haul.lender is :nobody }
}

// These are the tour's concerts that still exist.
spec fn are_on_tour(db: State, program_ids: [Text], concerts: [Program]) -> Bool {
  (every concert in concerts {
    any id in program_ids { db.programs.row(id) == concert }
  })
    and every id in program_ids {
      if db.programs.row(id) is some(program) { concerts.has(program) }
    }
}

proof fn concerts_stand_for_tour(
  db: State,
  program_ids: [Text],
  concerts: [Program],
  needs: [Setup],
) {
  require are_on_tour(db, program_ids, concerts) and needs.size == concerts.size
  require every i, concert in concerts { covers(db, facts.pieces_in(concert), needs[i]) }
  claim stand_for(db, needs, facts.toured(db, program_ids))

  spec tour = facts.toured(db, program_ids)
  prove every piece_id in tour {
    any i in 0..needs.size { facts.pieces_in(concerts[i]).has(piece_id) }
  }

  prove every i in 0..needs.size {
    every piece_id in facts.pieces_in(concerts[i]) { tour.has(piece_id) }
  }
}

// The truck has the most in any concert's column.
proof fn most_is_just_enough(
  db: State,
  program_ids: [Text],
  concerts: [Program],
  brought: [Setup],
  item: Item,
  count: Int,
) {
  require are_on_tour(db, program_ids, concerts) and brought.size == concerts.size
  require is_most_in(brought, item, count)
  require every i, concert in concerts {
    every id in program_ids {
      if db.programs.row(id) == concert {
        facts.is_just_enough(db, [id], item, count_of(brought[i].counts, item))
      }
    }
  }

  claim facts.is_just_enough(db, program_ids, item, count)

  prove every id in program_ids { facts.is_enough(db, [id], item, count) } by {
    if db.programs.row(id) is some(program) and concerts.find(program) is some(i) {
      prove facts.is_enough(db, [id], item, count_of(brought[i].counts, item))
    }
  }

  if brought.find_where(setup => count_of(setup.counts, item) == count) is some(i) {
    // This is the concert that would be short with one fewer.
    if program_ids.first_where(id => db.programs.row(id) == concerts[i]) is some(id) {
      prove program_ids.has(id) and facts.is_just_enough(db, [id], item, count)
    }
  }
}

proof fn tour_is_hauled(
  db: State,
  program_ids: [Text],
  concerts: [Program],
  needs: [Setup],
  brought: [Setup],
  haul: Haul,
) {
  require are_on_tour(db, program_ids, concerts)
  require needs.size == concerts.size and brought.size == concerts.size
  require haul.columns.size == concerts.size
  require every i, concert in concerts {
    subject = Subject.concert(facts.billing(db, concert))
    covers(db, facts.pieces_in(concert), needs[i])
      and is_unborrowed(db, concert, needs[i].counts, brought[i].counts)
      and identical(haul.columns[i].counts, brought[i].counts)
      and haul.columns[i].source == Source {
        subject,
        is_finished: concert.has_pieces()
          and db.sections.entries().size > 0
          and needs[i].blank_section_ids.is_empty(),
      }
  }

  require is_most_of(needs, haul.needs) and names_the_empty(db, concerts, haul.without_pieces)
  require every item: Item { is_most_in(brought, item, count_of(haul.to_bring, item)) }
  claim is_haul_for(db, program_ids, haul) and has_columns_for(db, program_ids, haul.columns)

  concerts_stand_for_tour(db, program_ids, concerts, needs)
  prove every i, concert in concerts {
    every id in program_ids {
      if db.programs.row(id) == concert { is_concert_column(db, id, haul.columns[i]) }
    }
  } by {
    blanks_tell(db, facts.pieces_in(concert), needs[i])
    if db.programs.row(id) == concert {
      rest_is_just_enough(db, id, concert, needs[i], brought[i].counts)
    }
  }

  prove every id in program_ids {
    db.programs.row(id) is none or any column in haul.columns { is_concert_column(db, id, column) }
  } by {
    if db.programs.row(id) is some(program) and concerts.find(program) is some(i) {
      prove is_concert_column(db, id, haul.columns[i])
    }
  }

  prove every item: Item {
    facts.is_just_enough(db, program_ids, item, count_of(haul.to_bring, item))
  } by {
    most_is_just_enough(db, program_ids, concerts, brought, item, count_of(haul.to_bring, item))
  }
}

// ## Lists

spec fn lays_out(db: State, haul: Haul, list: PackingList) -> Bool {
  list.lines.all_distinct(line => line.bring.item)
    and (every item: Item {
      is_listed(list, item) or count_of(haul.needs.counts, item) == 0
    })
    and (every line in list.lines {
      line.need == count_of(haul.needs.counts, line.bring.item)
        and line.bring.count == count_of(haul.to_bring, line.bring.item)
        and line.from_hall == haul.lender.from_hall(line.bring.item, line.need, list.is_finished)
    })
    and list.borrowing == haul.lender.borrowing()
    and list.sources.size == haul.columns.size
    and (every i, column in haul.columns {
      list.sources[i] == column.source and every line in list.lines {
        line.by_source.get(i) == Int(count_of(column.counts, line.bring.item))
      }
    })
    and list.without_pieces == haul.without_pieces
    and list.has_sections == (db.sections.entries().size > 0)
    and list.is_finished
      == (list.has_sections
        and haul.needs.blank_section_ids.is_empty()
        and haul.without_pieces.is_empty())
    and every name: Text {
      list.waiting_for.has(name) == any (id, section) in db.sections.entries() {
        section.details.name == name and haul.needs.blank_section_ids.has(id)
      }
    }
}

proof fn list_follows_haul(db: State, program_ids: [Text], haul: Haul, list: PackingList) {
  require lays_out(db, haul, list)
  claim if is_haul_for(db, program_ids, haul) { says_if_final(db, program_ids, list) }
  claim if has_columns_for(db, program_ids, haul.columns) {
    has_concert_columns(db, program_ids, list)
  }

  if is_haul_for(db, program_ids, haul) {
    blanks_tell(db, facts.toured(db, program_ids), haul.needs)
    if haul.without_pieces.first() is some(billing) {
      prove any id in program_ids { facts.lacks_pieces(db, id) }
    }

    prove every id in program_ids {
      if facts.lacks_pieces(db, id) and db.programs.row(id) is some(program) {
        haul.without_pieces.has(facts.billing(db, program))
      }
    }
  }

  prove every i, column in haul.columns {
    every id in program_ids {
      if is_concert_column(db, id, column) { has_concert_column(db, list, i, id) }
    }
  }
}
