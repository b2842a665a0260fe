import ../share/needs { InstrumentNeed }

const chair = Item.seat(:chair)
const desks = Seating { seat: :chair, stands: :shared }
const standing = Seating { seat: none, stands: :own }

fn part(section_id: Str, seating: Seating, needs: Needs?) -> Part {
  Part { section_id, seating, needs }
}

fn with_celesta(players: Int) -> Needs {
  Needs { players, instruments: [InstrumentNeed { instrument_id: "celesta" }] }
}

test "each section's odd player gets a stand, since sections don't share desks" {
  setup = setup_for([
    part("violas", desks, Needs { players: 7 }),
    part("cellos", desks, Needs { players: 5 }),
  ])
  expect count_of(setup.counts, chair) == 12 and count_of(setup.counts, :stand) == 7
}

test "a leader's own numbers replace the usual seating, even if they're zero" {
  setup = setup_for([
    part("percussion", standing, Needs { players: 3, seats: 2, stands: 6 }),
    part("violas", desks, Needs { players: 8, seats: 0, stands: 0 }),
  ])
  expect count_of(setup.counts, chair) == 2 and count_of(setup.counts, :stand) == 6
}

test "a blank section is reported, and a tacet one isn't" {
  setup = setup_for([part("violas", desks, none), part("cellos", desks, Needs { players: 0 })])
  expect setup.counts.is_empty() and setup.blank_section_ids == ["violas"]
}

test "what different sections use in different pieces is packed once" {
  first = setup_for([
    part("violas", desks, with_celesta(10)),
    part("cellos", desks, Needs { players: 2 }),
  ])
  second =
    setup_for([part("violas", desks, Needs { players: 3 }), part("cellos", desks, with_celesta(8))])
  packed = packing_for([first, second])
  expect count_of(packed, chair) == 12 and count_of(packed, :instrument("celesta")) == 1
}

test "an empty program packs nothing" { expect packing_for([]).is_empty() }

test "a changeover carries only the difference" {
  from = setup_for([part("violas", desks, Needs { players: 10 })])
  to = setup_for([part("violas", desks, with_celesta(9))])
  change = changeover(from, to)
  expect change.carry_off.keys() == [chair] and change.carry_off.values() == [1]
  expect change.carry_on.keys() == [:instrument("celesta")] and change.carry_on.values() == [1]
}

test "a changeover rests on the blanks on both sides of it, and on no others" {
  setups = [
    setup_for([part("violas", desks, none)]),
    setup_for([part("violas", desks, Needs { players: 0 })]),
    setup_for([part("cellos", desks, none)]),
  ]
  expect changeovers_for(setups).map(change => change.blank_section_ids.join(" "))
    == ["violas", "violas", "cellos", "cellos"]
}
