// The arithmetic of a concert: what's on stage for a piece, what has to travel, and what's carried
// between two pieces.
import ../share/needs { InstrumentNeed, Needs, Seat, Seating }

pub type Item = seat(Seat) | stand | instrument(id: Text)

// How many there are of each item.
pub type Counts = Map<Item, Size>

pub fn count_of(counts: Counts, item: Item) -> Size { counts.get(item) else 0 }

// One section's part in a piece. `needs` is none while its entry is blank.
pub data Part { section_id: Text, seating: Seating, needs: Needs? }

// The items for a piece, and the sections whose needs aren't among them yet. The two are kept
// together so that nobody gets a total without learning whether it's finished.
pub data Setup { counts: Counts = Map(), blank_section_ids: List<Text> = [] }

// A changeover is only as sure as the setups on both sides of it.
pub data Changeover { carry_off: Counts, carry_on: Counts, blank_section_ids: List<Text> }

pub spec fn needed_by(part: Part, item: Item) -> Int {
  needs = part.needs else return 0
  match item {
    :seat(seat) => if seat == (part.seating.seat else :chair) {
      needs.seat_count(part.seating)
    } else {
      0
    }
    :stand => needs.stand_count(part.seating)
    :instrument(_) => among(needs.instruments, item)
  }
}

spec fn among(instruments: [InstrumentNeed], item: Item) -> Int {
  instruments.sum(need => if item == :instrument(need.instrument_id) { need.count } else { 0 })
}

pub fn setup_for(parts: [Part]) -> Setup {
  claim every item: Item {
    count_of(result.counts, item) == parts.sum(part => needed_by(part, item))
  }

  // Every blank is reported, and a tacet section is never taken for one.
  claim result.blank_section_ids
    == parts.filter(part => part.needs is none).map(part => part.section_id)
  claim result.blank_section_ids.size == parts.count(part => part.needs is none)

  var counts: Counts = Map()
  for part in parts { add_part(edit counts, part) }
  Setup {
    counts,
    blank_section_ids: parts.filter(part => part.needs is none).map(part => part.section_id),
  }
}

fn add_part(edit counts: Counts, part: Part) {
  claim every item: Item {
    count_of(counts, item) == count_of(old counts, item) + needed_by(part, item)
  }

  needs = part.needs else return
  add(edit counts, :seat(part.seating.seat_kind()), needs.seat_count(part.seating))
  add(edit counts, :stand, needs.stand_count(part.seating))
  spec seated = counts
  for done, need in needs.instruments {
    invariant every item: Item {
      count_of(counts, item) == count_of(seated, item) + among(needs.instruments[..done], item)
    }

    add(edit counts, :instrument(need.instrument_id), need.count)
  }
}

pub fn add(edit counts: Counts, item: Item, count: Size) {
  if count > 0 { counts[item] = count_of(counts, item) + count }
}

pub fn packing_for(setups: [Setup]) -> Counts {
  // No piece is short of anything.
  claim every item: Item {
    every setup in setups { count_of(setup.counts, item) <= count_of(result, item) }
  }

  // Nothing travels that no piece needs.
  claim every item: Item {
    count_of(result, item) == 0
      or any setup in setups { count_of(setup.counts, item) == count_of(result, item) }
  }

  var packed: Counts = Map()
  for setup in setups { top_up(edit packed, setup.counts) }
  packed
}

fn top_up(edit packed: Counts, wanted: Counts) {
  claim every item: Item {
    count_of(packed, item) == max(count_of(old packed, item), count_of(wanted, item))
  }

  for item, count in wanted {
    if count > count_of(packed, item) { packed[item] = count }
  }
}

spec fn leaves_exactly(change: Changeover, from: Counts, to: Counts) -> Bool {
  every item: Item {
    count_of(from, item) - count_of(change.carry_off, item) + count_of(change.carry_on, item)
      == count_of(to, item)
  }
}

// The crew is never sent for what isn't there, or to carry something off and then on again.
spec fn wastes_no_trip(change: Changeover, from: Counts) -> Bool {
  every item: Item {
    count_of(change.carry_off, item) <= count_of(from, item)
      and (count_of(change.carry_off, item) == 0 or count_of(change.carry_on, item) == 0)
  }
}

pub spec fn leads_between(change: Changeover, from: Setup, to: Setup) -> Bool {
  leaves_exactly(change, from.counts, to.counts)
    and wastes_no_trip(change, from.counts)
    and change.blank_section_ids == from.blank_section_ids + to.blank_section_ids
}

// The stage is bare before the first piece and after the last.
pub spec fn stage_at(setups: [Setup], position: Int) -> Setup {
  if 0 <= position < setups.size { setups[position] } else { Setup {} }
}

// Returns the changeover before each piece, and then the one that clears the stage.
pub fn changeovers_for(setups: [Setup]) -> List<Changeover> {
  claim result.size == setups.size + 1

  // Every changeover leaves exactly the next piece's setup, carries no more than it has to, and
  // reports the blanks on both sides of it.
  claim every i, change in result {
    leads_between(change, stage_at(setups, i - 1), stage_at(setups, i))
  }

  bare = Setup {}
  List.filled_by(
    setups.size + 1,
    i => changeover(setups.get(i - 1) else bare, setups.get(i) else bare),
  )
}

fn changeover(from: Setup, to: Setup) -> Changeover {
  claim leads_between(result, from, to)

  Changeover {
    carry_off: surplus(from.counts, to.counts),
    carry_on: surplus(to.counts, from.counts),
    blank_section_ids: from.blank_section_ids + to.blank_section_ids,
  }
}

// What `counts` has beyond what `other` does.
pub fn surplus(counts: Counts, other: Counts) -> Counts {
  claim every item: Item {
    count_of(result, item) == max(0, count_of(counts, item) - count_of(other, item))
  }

  var extra: Counts = Map()
  for item, count in counts {
    if count > count_of(other, item) { extra[item] = count - count_of(other, item) }
  }

  extra
}

// Whatever a changeover calls for is waiting in the wings, in whichever order the pieces are
// played.
pub proof fn the_wings_never_run_out(setups: [Setup], from: Size, to: Size, item: Item) {
  require from < setups.size and to < setups.size
  claim count_of(changeover(setups[from], setups[to]).carry_on, item)
    <= count_of(packing_for(setups), item) - count_of(setups[from].counts, item)
}
