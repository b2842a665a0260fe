// Whether two names that people have typed are the same name.
import unicode

// It ignores capitals, and also spacing, since a page shows any run of spaces as one.
pub fn key(name: Str) -> Text { unicode.name_key(unicode.words(name).join(" ")) }
