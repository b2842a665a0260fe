// Comparing the names that people have typed, and listing them in a message.
import unicode
import server/store

// It ignores capitals, and takes any run of spaces as one, since that's how a page shows it.
pub fn key(name: Str) -> Text { unicode.name_key(unicode.words(name).join(" ")) }

// If a row other than `own_id` has this name, gives it as that row spells it.
pub fn taken<T: Owned + Copy>(
  rows: store.Table<Text, T>,
  name_of: fn(T) -> Text,
  name: Str,
  own_id: Str? = none,
) -> Text? {
  wanted = key(name)
  for row in rows.all() {
    other = name_of(row.value())
    if row.key() != own_id and key(other) == wanted { return other }
  }

  none
}

// A hall may have years of concerts, which would be too many to read.
pub fn some_of(names: [Text]) -> Text {
  if names.size > 5 { return "{names[..5].join(", ")} and {names.size - 5} more" }
  if names.size < 2 { return names.join("") }
  "{names[..names.size - 1].join(", ")} and {names[names.size - 1]}"
}

expect some_of(["A"]) == "A" and some_of(["A", "B"]) == "A and B"
expect some_of(["A", "B", "C", "D", "E"]) == "A, B, C, D and E"
expect some_of(["A", "B", "C", "D", "E", "F"]) == "A, B, C, D, E and 1 more"
