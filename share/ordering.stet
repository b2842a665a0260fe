// Moving a row of a running order. The page does this too, to show a move before it's saved.

// Puts the row `id` just before the row `before_id`, or else last. Returns none if either has gone.
pub fn moved<T: Owned + Copy + Equal>(
  rows: [T],
  id_of: fn(T) -> Text,
  id: Str,
  before_id: Text?,
) -> List<T>? {
  // A move never drops a piece, or plays one twice.
  claim if result is some(order) { is_permutation(order, rows) }

  var others: List<T> = copy rows
  row = others.remove(try rows.find_where(it => id_of(it) == id))
  place = if before_id is some(next) {
    try others.find_where(it => id_of(it) == next)
  } else {
    others.size
  }

  others.insert(place, row)
  others
}

test "a row moves up, down or to the end, but not next to one that has gone" {
  rows: List<Text> = ["a", "b", "c"]
  expect moved(rows, it => it, "c", "a")?.join("") == "cab"
  expect moved(rows, it => it, "a", "c")?.join("") == "bac"
  expect moved(rows, it => it, "a", none)?.join("") == "bca"
  expect moved(rows, it => it, "a", "x") is none and moved(rows, it => it, "x", none) is none
}
