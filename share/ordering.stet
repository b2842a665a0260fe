// Moving a row of a running order. The page does this too, to show a move before it's saved.

// Puts the row `id` just before the row `before_id`, or else last. Returns none if either has gone.
pub fn moved<T: Owned + Copy + Equal>(
  rows: [T],
  id_of: fn(T) -> Text,
  id: Str,
  before_id: Text?,
) -> List<T>? {
  // A move never drops a piece, or plays one twice.
  claim if result is some(order) { is_permutation(order, rows) }

  // The other rows keep their order, and the row lands where it was dropped.
  claim if result is some(order) { is_moved(rows, order, id_of, id, before_id) }

  // It's refused only if a row has gone, or is to go before itself.
  claim if result is none {
    not rows.any(it => id_of(it) == id)
      or (before_id is some(next) and (next == id or not rows.any(it => id_of(it) == next)))
  }

  var others: List<T> = copy rows
  from = try rows.find_where(it => id_of(it) == id)
  row = others.remove(from)
  proof filter_skips(rows, from, it => id_of(it) != id)
  place = if before_id is some(next) {
    try others.find_where(it => id_of(it) == next)
  } else {
    others.size
  }

  others.insert(place, row)
  proof filter_skips(others, place, it => id_of(it) != id)
  others
}

pub spec fn is_moved<T: Owned + Copy + Equal>(
  rows: [T],
  order: [T],
  id_of: fn(T) -> Text,
  id: Str,
  before_id: Text?,
) -> Bool {
  order.filter(it => id_of(it) != id) == rows.filter(it => id_of(it) != id)
    and any place, row in order {
      id_of(row) == id and order.get(place + 1).map(next => id_of(next)) == before_id
    }
}

proof fn filter_skips<T: Exact>(rows: [T], at: Int, keep: fn(T) -> Bool) {
  require 0 <= at < rows.size and not keep(rows[at])
  claim identical(rows.without(at).filter(keep), rows.filter(keep))
}

test "a row moves up, down or to the end, but not next to one that has gone" {
  rows: List<Text> = ["a", "b", "c"]
  expect moved(rows, it => it, "c", "a")?.join("") == "cab"
  expect moved(rows, it => it, "a", "c")?.join("") == "bac"
  expect moved(rows, it => it, "a", none)?.join("") == "bca"
  expect moved(rows, it => it, "a", "x") is none and moved(rows, it => it, "x", none) is none
}
