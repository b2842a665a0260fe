// Phrases that several screens use.
import locale
import text_search
import ../../src/lineup { Answer, Load }
import ../../src/packing { PackingList, Source }
import ../../src/pieces { PieceDetails }
import ../../src/programs { Billing }

pub fn byline(piece: PieceDetails) -> Text {
  if piece.minutes is some(minutes) {
    "{piece.composer} · {minutes} min"
  } else {
    "{piece.composer}"
  }
}

// A total that leaves out a blank section can only grow, so it's never shown as a plain number.
pub fn figure(count: Int, is_finished: Bool) -> Text {
  if is_finished { "{count}" } else if count == 0 { "?" } else { "{count}+" }
}

// The sections that a figure is waiting for. If none is blank, it's because there are none.
pub fn awaited(blank_sections: [Text]) -> Text {
  if blank_sections.is_empty() { return "the orchestra's sections to be set up" }
  locale.list(blank_sections)
}

pub fn entries_go_too(count: Int) -> Text {
  if count == 0 {
    "It has no entries."
  } else {
    "Its {count.with_noun("entry", "entries")} will go too."
  }
}

pub fn loads(listed: [Load]) -> Text {
  if listed.is_empty() { "Nothing to set out" } else { listed.map(load => load.text).join(", ") }
}

pub fn describe(answer: Answer) -> Text {
  needs = answer.needs
  summary = if needs.players == 0 {
    "Not playing"
  } else {
    "{needs.players.with_noun("player", "players")}: {loads(answer.loads)}"
  }

  if needs.note.is_blank() { summary } else { "{summary}. “{needs.note}”" }
}

pub fn when_and_where(program: Billing) -> Text {
  day = if program.date is some(date) { locale.date(date) } else { "No date yet" }
  if program.venue.is_blank() { day } else { "{day} · {program.venue}" }
}

// A tour's concerts often share a title.
pub fn program_label(program: Billing) -> Text { "{program.title} ({when_and_where(program)})" }

// These two give just the title, unless another of those that are shown has it too.
pub fn piece_heading(piece: PieceDetails, shown: [PieceDetails]) -> Text {
  is_shared = shown.count(other => text_search.equals_no_case(other.title, piece.title)) > 1
  if is_shared { "{piece.title} ({piece.composer})" } else { "{piece.title}" }
}

pub fn program_heading(program: Billing, shown: [Billing]) -> Text {
  is_shared = shown.count(other => text_search.equals_no_case(other.title, program.title)) > 1
  if is_shared { program_label(program) } else { "{program.title}" }
}

// ## Packing lists

// The heading of each piece's or concert's column.
pub fn source_headings(list: PackingList) -> List<Text> {
  works = list.sources.filter_map(source => piece_of(source))
  concerts = list.sources.filter_map(source => concert_of(source))
  list.sources.map(source => match source.subject {
    :piece(piece) => piece_heading(piece, works)
    :concert(concert) => program_heading(concert, concerts)
  })
}

// The sentences, without their periods, that both the page and the spreadsheet give.
pub fn why_unfinished(list: PackingList) -> List<Text> {
  var reasons = List<Text>()
  concerts = list.sources.filter_map(source => concert_of(source))
  headings = list.without_pieces.map(concert => program_heading(concert, concerts))
  if not headings.is_empty() {
    verb = if headings.size == 1 { "has" } else { "have" }
    reasons.push("{locale.list(headings)} {verb} no pieces yet")
  }

  if not list.has_sections or not list.waiting_for.is_empty() {
    reasons.push("Still waiting for {awaited(list.waiting_for)}")
  }

  reasons
}

fn piece_of(source: Source) -> PieceDetails? {
  if source.subject is :piece(piece) { piece } else { none }
}

fn concert_of(source: Source) -> Billing? {
  if source.subject is :concert(concert) { concert } else { none }
}
