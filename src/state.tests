// These tests break each rule on purpose. The mutations never do, so nothing else would notice if a
// rule were weakened or removed.
import ../share/needs { InstrumentNeed, Needs, Seating }
import ./rows { HallDetails, InstrumentLoan, PieceDetails, ProgramDetails, SectionDetails, Slot }

// Ann leads the harps, who have filled in Boléro, and Bo leads the horns. Pat leads nothing, and
// Sam is the stage manager. The gala is in the abbey, which lends an organ, and brings its own
// piano. It's on a tour that has loaded a drum.
fn sample_state() -> State {
  var sample = State {}
  sample.sections.insert("harps", section_led_by("ann"))
  sample.sections.insert("horns", section_led_by("bo"))
  for id in ["harp", "gong", "organ", "piano", "drum"] {
    sample.instruments.insert(id, Instrument { name: "Large" })
  }

  for id in ["bolero", "pavane"] { sample.pieces.insert(id, a_piece) }
  sample.entries.insert(("bolero", "harps"), entry_by("ann", 1))
  sample.programs.insert("gala", program_of("pavane"))
  sample.programs.insert("prom", program_of("pavane"))
  sample.halls.insert("abbey", hall_lending("organ"))
  sample.tours.insert("spring", tour_of("gala", "drum"))
  sample
}

const a_piece = Piece { details: PieceDetails { title: "A piece", composer: "Ravel" } }

fn section_led_by(leader_id: Str) -> Section {
  seating = Seating { seat: :chair, stands: :own }
  Section {
    details: SectionDetails { name: "A section", family: :brass, seating, leader_ids: [leader_id] },
  }
}

fn entry_by(author_id: Str, players: Int, instrument_id: Str = "harp") -> Entry {
  needs = Needs { players, instruments: [InstrumentNeed { instrument_id }] }
  Entry { needs, author_id, saved_at: Moment.epoch() }
}

fn program_of(piece_id: Str, hall_id: Str = "abbey") -> Program {
  Program {
    details: ProgramDetails { title: "Gala", hall_id },
    slots: [Slot { id: "1", feature: :piece(piece_id) }],
    marked: Set.of([Item.instrument("piano")]),
  }
}

fn hall_lending(instrument_id: Str) -> Hall {
  Hall { details: HallDetails { name: "A hall", instruments: [InstrumentLoan { instrument_id }] } }
}

fn tour_of(program_id: Str, loaded_id: Str) -> Tour {
  var tour = Tour { name: "A tour", program_ids: [program_id] }
  tour.loaded[:instrument(loaded_id)] = 1
  tour
}

fn is_allowed(user_id: Str, make_edit: fn(edit State)) -> Bool {
  role: Role = if user_id == "sam" { :stage_manager } else { :player }
  before = sample_state()
  var after = copy before, tx = saved_state.fake_tx(user_id, Moment.epoch(), role.rank)
  make_edit(edit after)
  saved_state.run_rules(before, after, edit tx)
  tx.broken_rule is none
}

test "only a stage manager sets someone else's name" {
  expect is_allowed(each("ann", "sam"), db => db.names.put("ann", "Ann"))
  expect not is_allowed("bo", db => db.names.put("ann", "Ann"))
}

test "only a stage manager changes sections, pieces and programs" {
  user = each("ann", "pat", "sam")
  expect is_allowed(user, db => db.sections.put("horns", section_led_by(user))) == (user == "sam")
  expect is_allowed(user, db => db.pieces.put("valse", a_piece)) == (user == "sam")
  expect is_allowed(user, db => db.programs.remove("prom")) == (user == "sam")
}

test "only a stage manager changes halls and tours" {
  user = each("ann", "pat", "sam")
  expect is_allowed(user, db => db.halls.put("abbey", hall_lending("gong"))) == (user == "sam")
  expect is_allowed(user, db => db.tours.put("spring", tour_of("prom", "gong"))) == (user == "sam")
}

test "a leader may add an instrument, and only a stage manager does more" {
  (user, celesta) = (each("ann", "pat", "sam"), Instrument { name: "Celesta" })
  expect is_allowed(user, db => db.instruments.put("celesta", celesta)) == (user != "pat")
  expect is_allowed(user, db => db.instruments.put("gong", celesta)) == (user == "sam")
  expect is_allowed(user, db => db.instruments.remove("gong")) == (user == "sam")
}

test "only a section's leaders edit its entries" {
  user = each("ann", "bo", "pat", "sam")
  is_leader = user == "ann"
  expect is_allowed(user, db => db.entries.put(("pavane", "harps"), entry_by(user, 2))) == is_leader
  expect is_allowed(user, db => db.entries.put(("bolero", "harps"), entry_by(user, 2))) == is_leader
  expect is_allowed(user, db => db.entries.remove(("bolero", "harps"))) == is_leader
}

test "an entry names whoever saved it" {
  expect not is_allowed("ann", db => db.entries.put(("bolero", "harps"), entry_by("bo", 2)))
}

test "nothing new refers to what isn't there" {
  expect not is_allowed("ann", db => db.entries.put(("valse", "harps"), entry_by("ann", 1)))
  expect not is_allowed(
    "ann",
    db => db.entries.put(("bolero", "harps"), entry_by("ann", 1, "lyre")),
  )
  expect not is_allowed("sam", db => db.programs.put("gala", program_of("valse")))
  expect not is_allowed("sam", db => db.programs.put("gala", program_of("pavane", "barn")))
  expect not is_allowed("sam", db => db.halls.put("abbey", hall_lending("lyre")))
  expect not is_allowed("sam", db => db.tours.put("spring", tour_of("ball", "drum")))
  expect not is_allowed("sam", db => db.tours.put("spring", tour_of("gala", "lyre")))
}

test "nothing that's in use is removed" {
  expect not is_allowed("sam", db => db.pieces.remove(each("bolero", "pavane")))
  expect not is_allowed("sam", db => db.sections.remove("harps"))
  expect not is_allowed("sam", db => db.halls.remove("abbey"))
  expect not is_allowed("sam", db => db.instruments.remove(each("harp", "organ", "drum")))
  expect not is_allowed("sam", db => db.programs.remove("gala"))
}

test "a mark is only for an instrument that's there" {
  mark = each("gong", "lyre")
  marked = Program { ..program_of("pavane"), marked: Set.of([Item.instrument(mark)]) }
  expect is_allowed("sam", db => db.programs.put("gala", marked)) == (mark == "gong")
  expect not is_allowed("sam", db => db.instruments.remove("piano"))
}

test "an entry can go along with its piece or its section" {
  expect is_allowed("sam", db => {
    db.entries.remove(("bolero", "harps"))
    if each(true, false) { db.pieces.remove("bolero") } else { db.sections.remove("harps") }
  })
}
