// Reading and changing what's saved, as someone would from a screen that's up to date.
//
// `Server.FILE.NAME(…)` makes the call that the page would. A client's `send` sends it and returns
// the result, or fails as it would on the page. `post_call` returns the whole reply.
import calls { Edit }
import time
import server/scenarios { TestClient }
import ../../share/families { Family }
import ../../share/needs { InstrumentNeed, Needs, Seating }
import ../entries
import ../halls { InstrumentLoan }
import ../programs { ProgramDetails }
import ../running_order
import ../sections { ListedSection, SectionDetails }

// ## Sections

pub fn details_of(name: Str, family: Family, leader_ids: List<Text> = []) -> SectionDetails {
  seating = match family {
    :strings => Seating { seat: :chair, stands: :shared }
    :percussion => Seating { seat: none, stands: :own }
    else => Seating { seat: :chair, stands: :own }
  }

  SectionDetails { name, family, seating, leader_ids }
}

pub fn section_with_id(client: TestClient, id: Str) -> ListedSection {
  client.send(Server.sections.list()).first_where(it => it.id == id) else panic("not listed")
}

// ## Entries

pub fn playing(players: Int, instrument_id: Str, count: Int) -> Needs {
  Needs { players, instruments: [InstrumentNeed { instrument_id, count }] }
}

pub fn saved_needs(client: TestClient, piece_id: Str, section_id: Str) -> Needs? {
  lines = client.send(Server.entries.sheet(piece_id)).lines
  lines.first_where(line => line.section_id == section_id)?.entry?.answer.needs
}

// Saves an entry from a screen that's up to date.
pub fn fill_in(leader: TestClient, piece_id: Str, section_id: Str, needs: Needs) {
  change = Edit.of(saved_needs(leader, piece_id, section_id), some(needs))
  _ = leader.send(Server.entries.save(piece_id, section_id, change))
}

// ## Programs

pub fn add_program(manager: TestClient, title: Str, date: Str = "") -> Text {
  manager.send(Server.programs.add(ProgramDetails { title, date: time.Date.parse(date) }, none))
}

// Adds a program of these pieces, where "" stands for an intermission, and returns its id.
pub fn program_of(
  manager: TestClient,
  piece_ids: List<Text>,
  title: Str = "Gala",
  date: Str = "",
) -> Text {
  id = add_program(manager, title, date)
  for piece_id in piece_ids {
    if piece_id.is_empty() {
      manager.send(Server.running_order.add_intermission(id))
    } else {
      manager.send(Server.running_order.add_piece(id, piece_id))
    }
  }

  id
}

pub fn titles_in(client: TestClient, program_id: Str) -> List<Text> {
  slots = client.send(Server.programs.one(program_id)).slots
  slots.map(slot => Text(slot.piece?.details.title else "Intermission"))
}

// ## Halls

pub fn lending(instrument_id: Str, count: Int) -> List<InstrumentLoan> {
  [InstrumentLoan { instrument_id, count }]
}
