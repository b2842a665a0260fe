// What one section needs for one piece. The page has this too, so that a leader sees the chairs and
// stands as they type.

pub type Count = Int where 0 <= it <= 200, "Enter a number from 0 to 200."
pub type Quantity = Int where 1 <= it <= 200, "Enter a number from 1 to 200."
pub type Note = Text where it.char_count() <= 300, "Keep the note to 300 characters."

pub table Seat | label: Str    | one: Str     | several: Str {
  chair        | "Chairs"      | "chair"      | "chairs"
  stool        | "High stools" | "high stool" | "high stools"
  bench        | "Benches"     | "bench"      | "benches"
}

pub table StandUse | label: Str {
  own              | "a stand each"
  shared           | "a stand between two"
  from_memory      | "no stands"
}

// How a section's players are usually set out. They have no seat if they play standing.
pub data Seating { seat: Seat?, stands: StandUse }

pub data InstrumentNeed { key instrument_id: Text, count: Quantity = 1 }

// No players means that the section is tacet, which is an answer and not a blank. `seats` and
// `stands` are only given if this piece departs from the section's usual seating.
pub data Needs {
  players: Count,
  seats: Count? = none,
  stands: Count? = none,
  instruments: List<InstrumentNeed> = [],
  note: Note = "",
}
  where players > 0 or ((seats else 0) == 0 and (stands else 0) == 0 and instruments.is_empty()),
    "With no players, a section can't need seats, stands or instruments."

pub fn Needs.seat_count(self, seating: Seating) -> Count {
  // Unless their leader says otherwise, everyone who sits has a seat, and there are none to spare.
  claim if @seats is none {
    result == if seating.seat is none { 0 } else { @players }
  }

  claim if @seats is some(asked) { result == asked }

  if @seats is some(asked) { return asked }
  if seating.seat is none { 0 } else { @players }
}

pub fn Needs.stand_count(self, seating: Seating) -> Count {
  // The odd player at the back of a section still has something to read from.
  claim if @stands is none and seating.stands is :shared { @players <= 2 * result <= @players + 1 }
  claim if @stands is none and seating.stands is :own { result == @players }
  claim if @stands is none and seating.stands is :from_memory { result == 0 }
  claim if @stands is some(asked) { result == asked }

  if @stands is some(asked) { return asked }
  match seating.stands {
    :own => @players
    :shared => (@players + 1) / 2
    :from_memory => 0
  }
}

// A section that usually stands gets chairs if it asks for seats.
pub fn Seating.seat_kind(self) -> Seat { @seat else :chair }

pub fn Seating.describe(self) -> Text {
  seats = if @seat is some(seat) { "On {seat.several}" } else { "Standing" }
  "{seats}, {@stands.label}"
}
