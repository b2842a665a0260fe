// Comparing the names that people have typed, and listing them in a message.
import unicode
import server/store

// It ignores capitals, and takes any run of spaces as one, since that's how a page shows it.
pub fn key(name: Str) -> Text { unicode.name_key(unicode.words(name).join(" ")) }

// A row that has some name, and how it spells that.
pub data Holder { id: Text, name: Text }

// There's at most one, unless an old release saved names that differ only in their spaces.
pub fn holders<T: Owned + Copy>(
  rows: store.Table<Text, T>,
  name_of: fn(T) -> Text,
  name: Str,
) -> List<Holder> {
  wanted = key(name)
  rows.all()
    .map(row => Holder { id: row.key(), name: name_of(row.value()) })
    .filter(holder => key(holder.name) == wanted)
}

// If a row other than `own_id` has this name, gives it as that row spells it.
pub fn taken<T: Owned + Copy>(
  rows: store.Table<Text, T>,
  name_of: fn(T) -> Text,
  name: Str,
  own_id: Str? = none,
) -> Text? {
  holders(rows, name_of, name).first_where(holder => holder.id != own_id)?.name
}

// A hall may have years of concerts, which would be too many to read.
pub fn some_of(names: [Text]) -> Text {
  if names.size > 5 { return "{names[..5].join(", ")} and {names.size - 5} more" }
  if names.size < 2 { return names.join("") }
  "{names[..names.size - 1].join(", ")} and {names[names.size - 1]}"
}

expect some_of(["A"]) == "A" and some_of(["A", "B"]) == "A and B"
expect some_of(["A", "B", "C", "D", "E"]) == "A, B, C, D and E"
expect some_of(["A", "B", "C", "D", "E", "F"]) == "A, B, C, D, E and 1 more"
