// What the saved rows say, in the brief's words, for the claims on what the screens are sent. It's
// never built, and reads the tables itself, so that it doesn't share a slip with the code.
import ./staging { Item, Part, needed_by }
import ./state { State }

// One of the orchestra's sections has no entry for the piece. A tacet is an entry.
pub spec fn is_blank(db: State, piece_id: Text, section_id: Text) -> Bool {
  db.sections.row(section_id) is not none and db.entries.row((piece_id, section_id)) is none
}

// How many of an item a piece needs, with all the sections added together.
pub spec fn needed(db: State, piece_id: Text, item: Item) -> Int {
  db.sections.entries().sum(((section_id, section)) => {
    needs = db.entries.row((piece_id, section_id))?.needs
    needed_by(Part { section_id, seating: section.details.seating, needs }, item)
  })
}
