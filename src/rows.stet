// The rows that the server saves. A row's details are the part of it that a form edits, and a form
// shows the message that follows each `where`.
import time
import ../share/families { Family }
import ../share/needs { Needs, Seating }
import ./staging { Counts, Item }

pub type UserName = Text
  where not it.is_blank() and it.char_count() <= 100, "Enter a name of up to 100 characters."

pub type Name = Text
  where not it.is_blank() and it.char_count() <= 60, "Enter a name of up to 60 characters."

// For a hall or a tour.
pub type LongName = Text
  where not it.is_blank() and it.char_count() <= 120, "Enter a name of up to 120 characters."

pub type Title = Text
  where not it.is_blank() and it.char_count() <= 120, "Enter a title of up to 120 characters."

pub type Venue = Text where it.char_count() <= 120, "Keep the venue to 120 characters."
pub type Minutes = Int where 1 <= it <= 999, "Enter from 1 to 999 minutes."
pub type Lent = Int where 0 <= it <= 999, "Enter a number from 0 to 999."

pub data SectionDetails {
  name: Name,
  family: Family,
  seating: Seating,
  leader_ids: List<Text> = [],
}

pub data Section { details: SectionDetails }

// Sections pick from one list, so that a celesta is the same item whoever asks for it.
pub data Instrument { name: Name }

pub data PieceDetails { title: Title, composer: Name, minutes: Minutes? = none }
pub data Piece { details: PieceDetails }

// One section's answer for one piece. `previous` is what it said before its latest correction.
pub data Entry { needs: Needs, previous: Needs? = none, author_id: Text, saved_at: Moment }

pub fn Entry.asks_for(self, instrument_id: Str) -> Bool {
  @needs.instruments.any(need => need.instrument_id == instrument_id)
}

pub data InstrumentLoan { key instrument_id: Text, count: Lent = 1 }

pub data HallDetails {
  name: LongName,
  chairs: Lent = 0,
  stools: Lent = 0,
  benches: Lent = 0,
  stands: Lent = 0,
  instruments: List<InstrumentLoan> = [],
}

pub data Hall { details: HallDetails }

pub fn Hall.lends(self, instrument_id: Str) -> Bool {
  @details.instruments.any(loan => loan.instrument_id == instrument_id)
}

pub type Feature = piece(id: Text) | intermission

// A place in a running order. It has an id of its own, since an encore may repeat a piece.
pub data Slot { id: Text, feature: Feature }

// `venue` is what was typed, and is only shown while there's no hall.
pub data ProgramDetails {
  title: Title,
  venue: Venue = "",
  date: time.Date? = none,
  hall_id: Text? = none,
}

// A concert as the screens name it. If it has a hall, `venue` is that hall's name.
pub data Billing { title: Title, venue: Text, date: time.Date? }

// For a message. It has the date, since a tour's concerts often share a title.
pub fn ProgramDetails.mention(self) -> Text {
  if @date is some(date) { "“{@title}” ({date})" } else { "“{@title}”" }
}

// `loaded` has a count and not a tick for each item, so that a later correction shows up as a
// shortfall. The items that are `marked` "Bring our own" aren't borrowed.
pub data Program {
  details: ProgramDetails,
  slots: List<Slot> = [],
  loaded: Counts = Map(),
  marked: Set<Item> = Set(),
}

pub fn Program.plays(self, piece_id: Str) -> Bool {
  @slots.any(slot => slot.feature is :piece(id) and id == piece_id)
}

// An intermission isn't one.
pub fn Program.has_pieces(self) -> Bool { @slots.any(slot => slot.feature is :piece(_)) }

// In concert order, and just once for a piece that's repeated.
pub fn Program.piece_ids(self) -> List<Text> {
  claim every id: Text {
    result.has(id) == any slot in @slots { slot.feature == :piece(id) }
  }

  claim result.all_distinct(id => id)

  var ids = List<Text>()
  for slot in @slots {
    if slot.feature is :piece(id) and not ids.has(id) { ids.push(id) }
  }

  ids
}

// Concerts that share a truck. Its ticks are its own, and work as a program's do.
pub data Tour { name: LongName, program_ids: List<Text>, loaded: Counts = Map() }
