// Why subtracting a piece's entries from the sections leaves its blanks.
part of pieces

// The piece's entries pair off with the sections that have answered, so there are as many of each.
proof fn each_section_is_filled_or_blank(db: State, piece_id: Text, keys: [(Text, Text)]) {
  require db.is_valid() and keys.all_distinct(key => key)
  require every key in keys { key.0 == piece_id and db.entries.row(key) is not none }
  require every id: Text {
    db.entries.row((piece_id, id)) is none or keys.has((piece_id, id))
  }

  claim db.sections.entries().size - keys.size == facts.blanks_in(db, piece_id)

  spec answered = db.sections.entries().filter(((id, _)) => not facts.is_blank(db, piece_id, id))
  pigeonhole(keys, key => key.1, answered.map(((id, _)) => id))
  pigeonhole(answered, ((id, _)) => (piece_id, id), keys)
}
