// Feeds a piece's saved entries to staging.stet, and puts names to the counts that come back.
import extra/text_order
import ../share/families { Family }
import ../share/needs { Needs, Seating }
import ./account
import ./facts
import ./rows { Section }
import ./sections
import ./staging { Counts, Item, Part, Setup, count_of }
import ./state { State }

// Some of one item. `name` heads a row, as "Chairs" does, and `text` reads as "12 chairs".
pub data Load { key item: Item, name: Text, count: Size, text: Text }

pub spec fn count_in(listed: [Load], item: Item) -> Int {
  listed.sum(load => if load.item == item { load.count } else { 0 })
}

// What a leader asked for, and what that puts on stage.
pub data Answer { needs: Needs, loads: List<Load> }

pub data ShownEntry { answer: Answer, previous: Answer?, author: Text, saved_at: Moment }

// One section's line on a piece's sheet. `entry` is none while it's blank.
pub data Line {
  key section_id: Text,
  section: Text,
  family: Family,
  seating: Seating,
  leader_names: List<Text>,
  entry: ShownEntry?,
}

// Each section has a line, which gives what its leader saved, or else is blank.
pub spec fn shows_entries(db: State, piece_id: Text, lines: [Line]) -> Bool {
  lines.size == db.sections.entries().size
    and (every (id, _) in db.sections.entries() {
      any line in lines { line.section_id == id }
    })
    and every line in lines {
      line.entry?.answer.needs == db.entries.row((piece_id, line.section_id))?.needs
    }
}

pub spec fn is_setup_of(db: State, piece_id: Text, setup: Setup) -> Bool {
  (every item: Item {
    count_of(setup.counts, item) == facts.needed(db, piece_id, item)
  })
    and every id: Text {
      setup.blank_section_ids.has(id) == facts.is_blank(db, piece_id, id)
    }
}

// This goes by the sections and not by the entries, so that a section with no entry is noticed.
pub fn setup_of(db: State, piece_id: Str) -> Setup {
  claim is_setup_of(db, piece_id, result)
  claim result.blank_section_ids.size == facts.blanks_in(db, piece_id)

  ordered = sections.in_score_order(db)
  parts = ordered.map(((section_id, section)) => Part {
    section_id,
    seating: section.details.seating,
    needs: db.entries.get((piece_id, section_id))?.needs,
  })

  prove every i, (id, _) in ordered { (parts[i].needs is none) == facts.is_blank(db, piece_id, id) }
  staging.setup_for(parts)
}

// Whether a figure that rests on this many blanks is final. With no sections, nobody has answered.
pub fn is_finished(db: State, blank_count: Int) -> Bool {
  db.sections.size() > 0 and blank_count == 0
}

pub fn lines_of(db: State, piece_id: Str) -> List<Line> {
  claim shows_entries(db, piece_id, result)

  sections.in_score_order(db).map(((id, section)) => line_of(db, piece_id, id, section))
}

pub fn line_of(db: State, piece_id: Str, section_id: Str, section: Section) -> Line {
  details = section.details
  Line {
    section_id,
    section: details.name,
    family: details.family,
    seating: details.seating,
    leader_names: sections.leader_names(db, section),
    entry: db.entries.get((piece_id, section_id)).map(entry => ShownEntry {
      answer: answer(db, section_id, details.seating, entry.needs),
      previous: entry.previous.map(needs => answer(db, section_id, details.seating, needs)),
      author: account.name_of(db, entry.author_id),
      saved_at: entry.saved_at,
    }),
  }
}

fn answer(db: State, section_id: Str, seating: Seating, needs: Needs) -> Answer {
  setup = staging.setup_for([Part { section_id, seating, needs }])
  Answer { needs, loads: loads(db, setup.counts) }
}

// Lists the seats, then the stands, and then the instruments by name.
pub fn loads(db: State, counts: Counts) -> List<Load> {
  claim every item: Item { count_in(result, item) == count_of(counts, item) }
  claim every load in result {
    counts.has(load.item) and load.count == count_of(counts, load.item)
  }

  claim every item, _ in counts {
    any load in result { load.item == item }
  }

  claim result.all_distinct(load => load.item)

  counts.map((item, count) => load(db, item, count)).sorted_by(it => match it.item {
    :seat(seat) => (0, Int(seat), Text(""))
    :stand => (1, 0, Text(""))
    :instrument(_) => (2, 0, text_order.sort_key(it.name))
  })
}

fn load(db: State, item: Item, count: Size) -> Load {
  match item {
    :seat(seat) => Load {
      item,
      name: seat.label,
      count,
      text: count.with_noun(seat.one, seat.several),
    }
    :stand => Load { item, name: "Stands", count, text: count.with_noun("stand", "stands") }
    :instrument(id) => {
      // What an entry said before its correction may name one, and so may an old release's tick.
      name: Text = db.instruments.get(id)?.name else "A removed instrument"
      Load { item, count, text: "{count} × {name}", name }
    }
  }
}
