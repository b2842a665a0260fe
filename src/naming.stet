// Comparing the names that people have typed, and listing them in a message.
import unicode

// It ignores capitals, and also spacing, since a page shows any run of spaces as one.
pub fn key(name: Str) -> Text { unicode.name_key(unicode.words(name).join(" ")) }

// A hall may have years of concerts, which would be too many to read.
pub fn some_of(names: [Text]) -> Text {
  if names.size > 5 { return "{names[..5].join(", ")} and {names.size - 5} more" }
  if names.size < 2 { return names.join("") }
  "{names[..names.size - 1].join(", ")} and {names[names.size - 1]}"
}

expect some_of(["A"]) == "A" and some_of(["A", "B"]) == "A and B"
expect some_of(["A", "B", "C", "D", "E"]) == "A, B, C, D and E"
expect some_of(["A", "B", "C", "D", "E", "F"]) == "A, B, C, D, E and 1 more"
