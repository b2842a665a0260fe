// A symphony orchestra's usual sections and instruments, so that a new stage manager needn't type
// them all.
import calls
import server/backend { Staff, Tx }
import ../share/families { Family }
import ../share/needs { Seat, Seating, StandUse }
import ./naming
import ./rows { Instrument, Name, Section, SectionDetails }
import ./state { State }

const standard_sections: List<SectionDetails> = [
  section("Flutes", :woodwind),
  section("Oboes", :woodwind),
  section("Clarinets", :woodwind),
  section("Bassoons", :woodwind),
  section("Horns", :brass),
  section("Trumpets", :brass),
  section("Low brass", :brass),
  section("Timpani", :percussion, seat: :stool),
  section("Percussion", :percussion, seat: none),
  section("Harps", :keyboards, seat: :bench),
  section("Keyboards", :keyboards, seat: :bench),
  section("Conductor", :soloists, seat: none),
  section("First violins", :strings, stands: :shared),
  section("Second violins", :strings, stands: :shared),
  section("Violas", :strings, stands: :shared),
  section("Cellos", :strings, stands: :shared),
  section("Basses", :strings, seat: :stool, stands: :shared),
]

const standard_instruments: List<Name> = [
  "Bass drum", "Celesta", "Contrabassoon", "Double bass", "Glockenspiel", "Grand piano", "Harp",
  "Harpsichord", "Marimba", "Podium", "Snare drum", "Tam-tam", "Timpani", "Tuba", "Tubular bells",
  "Vibraphone", "Xylophone",
]

fn section(
  name: Name,
  family: Family,
  seat: Seat? = :chair,
  stands: StandUse = :own,
) -> SectionDetails {
  SectionDetails { name, family, seating: Seating { seat, stands } }
}

export mutation set_up(_: Staff, edit db: State, edit tx: Tx) {
  if db.sections.size() > 0 { fail calls.invalid("The orchestra already has sections.") }
  for details in standard_sections { db.sections.insert(tx.new_id(), Section { details }) }
  for name in standard_instruments {
    if naming.taken(db.instruments, it => it.name, name) is none {
      db.instruments.insert(tx.new_id(), Instrument { name })
    }
  }
}
