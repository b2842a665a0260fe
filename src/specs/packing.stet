// What the claims in packing.stet say of a packing list, in terms of the saved rows. It's never
// built, and calls none of the code that makes a list.
part of packing

// Whatever one of the pieces needs has one line, with the most that any of them needs. The list
// waits for just the sections that are blank in any of them.
spec fn packs_for(db: State, piece_ids: [Text], list: PackingList) -> Bool {
  list.lines.all_distinct(line => line.bring.item)
    and (every item: Item {
      is_listed(list, item) or facts.is_most_needed(db, piece_ids, item, 0)
    })
    and (every line in list.lines {
      facts.is_most_needed(db, piece_ids, line.bring.item, line.need)
    })
    and facts.names_the_blanks(db, piece_ids, list.waiting_for)
}

// At each concert, what it borrows and what the list says to bring cover every piece. With one
// fewer of anything, some piece would be short.
spec fn brings_for(db: State, program_ids: [Text], list: PackingList) -> Bool {
  every line in list.lines {
    facts.is_just_enough(db, program_ids, line.bring.item, line.bring.count)
  }
}

// It's final just when each of the concerts has a piece, and all of their pieces are filled in. It
// names just the concerts that have none, and says truly whether the orchestra has sections.
spec fn says_if_final(db: State, program_ids: [Text], list: PackingList) -> Bool {
  list.is_finished
      == (facts.are_filled_in(db, facts.toured(db, program_ids))
        and every id in program_ids { not facts.lacks_pieces(db, id) })
    and list.has_sections == (db.sections.entries().size > 0)
    and every billing: Billing {
      list.without_pieces.has(billing) == any id in program_ids {
        facts.lacks_pieces(db, id) and concert_at(db, id) == Subject.concert(billing)
      }
    }
}

// A truck is never packed as final for a concert about which no leader has said anything.
spec fn rests_on_answers(db: State, program_ids: [Text], list: PackingList) -> Bool {
  not list.is_finished or every id in program_ids {
    db.programs.row(id) is none or any piece_id in facts.played(db, id) {
      any (section_id, _) in db.sections.entries() {
        db.entries.row((piece_id, section_id)) is not none
      }
    }
  }
}

// That follows from `says_if_final`, so it holds of every list that's sent.
pub proof fn final_list_rests_on_answers(db: State, program_ids: [Text], list: PackingList) {
  require says_if_final(db, program_ids, list)
  claim rests_on_answers(db, program_ids, list)

  if not list.is_finished { return }
  spec section_id = db.sections.entries()[0].0
  prove every id in program_ids {
    db.programs.row(id) is none
      or any piece_id in facts.played(db, id) { db.entries.row((piece_id, section_id)) is not none }
  } by {
    if facts.played(db, id).first() is some(piece_id) {
      // Its first piece is one of the tour's, so no section is blank in it.
      prove facts.toured(db, program_ids).has(piece_id)
        and not facts.is_blank(db, piece_id, section_id)
    }
  }
}

// From hall and Bring add up to Need, and nobody counts on more than the hall lends. That count is
// final just when the list is, or when no more could be borrowed.
spec fn shows_loans(db: State, program_id: Text, list: PackingList) -> Bool {
  program = db.programs.row(program_id) else return false
  if program.details.hall_id is none {
    return list.borrowing is :nothing
      and every line in list.lines { line.from_hall is none and line.bring.count == line.need }
  }

  list.borrowing is :at_a_concert and every line in list.lines {
    limit = facts.may_borrow(db, program_id, line.bring.item)
    line.from_hall is some(loan)
      and loan.count + line.bring.count == line.need
      and 0 <= loan.count <= limit
      and loan.is_final == (list.is_finished or loan.count == limit)
      and loan.is_marked == program.marked.has(line.bring.item)
  }
}

spec fn says_if_borrowing(db: State, program_ids: [Text], list: PackingList) -> Bool {
  has_a_hall = any id in program_ids { db.programs.row(id)?.details.hall_id is not none }
  list.borrowing == if has_a_hall { :on_tour } else { :nothing }
}

// Whatever is on the truck stays on the list, with the count that was ticked.
spec fn shows_ticks(list: PackingList, loaded: Counts) -> Bool {
  (every line in list.lines { line.loaded == count_of(loaded, line.bring.item) })
    and every item, _ in loaded { is_listed(list, item) }
}

// A column is finished just when it has some pieces, with no blank.
spec fn heads_column(
  db: State,
  list: PackingList,
  column: Int,
  subject: Subject?,
  piece_ids: [Text],
) -> Bool {
  source = list.sources.get(column) else return false
  subject == source.subject
    and source.is_finished == (piece_ids.size > 0 and facts.are_filled_in(db, piece_ids))
}

// The column gives what the piece needs.
spec fn has_piece_column(db: State, list: PackingList, column: Int, id: Text) -> Bool {
  heads_column(db, list, column, piece_at(db, id), [id]) and every line in list.lines {
    line.by_source.get(column) is some(count)
      and facts.is_most_needed(db, [id], line.bring.item, count)
  }
}

// The column gives what the concert must bring.
spec fn has_concert_column(db: State, list: PackingList, column: Int, id: Text) -> Bool {
  heads_column(db, list, column, concert_at(db, id), facts.played(db, id))
    and every line in list.lines {
      line.by_source.get(column) is some(count)
        and facts.is_just_enough(db, [id], line.bring.item, count)
    }
}

// Each concert has a column, and each column is one of the concerts.
spec fn has_concert_columns(db: State, program_ids: [Text], list: PackingList) -> Bool {
  (every id in program_ids {
    db.programs.row(id) is none
      or any i in 0..list.sources.size { has_concert_column(db, list, i, id) }
  })
    and every i in 0..list.sources.size {
      any id in program_ids { has_concert_column(db, list, i, id) }
    }
}

// All that holds of a tour's list, whether or not the tour has been saved.
spec fn is_list_for_tour(db: State, program_ids: [Text], list: PackingList) -> Bool {
  list.program_ids == program_ids
    and packs_for(db, facts.toured(db, program_ids), list)
    and brings_for(db, program_ids, list)
    and says_if_final(db, program_ids, list)
    and has_concert_columns(db, program_ids, list)
    and says_if_borrowing(db, program_ids, list)
}

spec fn is_listed(list: PackingList, item: Item) -> Bool {
  any line in list.lines { line.bring.item == item }
}

spec fn piece_at(db: State, id: Text) -> Subject? {
  db.pieces.row(id).map(piece => Subject.piece(piece.details))
}

spec fn concert_at(db: State, id: Text) -> Subject? {
  db.programs.row(id).map(program => Subject.concert(facts.billing(db, program)))
}
