// Reading and changing what's saved, as someone would from a screen that's up to date. A `change_`,
// a `remove_`, `fill_in` and `clear_entry` each read the row first. A scene about a screen that's
// behind makes its own `Edit` or `Seen` instead.
//
// `Server.FILE.NAME(…)` makes the call that the page would. A client's `send` sends it and returns
// the result, or fails as it would on the page. `post_call` returns the whole reply.
import calls { Edit, Seen }
import time
import server/scenarios { TestClient }
import ../../share/families { Family }
import ../../share/needs { InstrumentNeed, Needs, Seating }
import ../entries
import ../halls { HallDetails, InstrumentLoan, ListedHall }
import ../instruments
import ../lineup { ShownEntry }
import ../pieces { PieceDetails }
import ../programs { ProgramDetails }
import ../running_order
import ../sections { ListedSection, SectionDetails }

// ## Sections

// Strings share stands, percussion plays standing, and everyone else has a chair and a stand.
pub fn usual_section(name: Str, family: Family, leader_ids: List<Text> = []) -> SectionDetails {
  seating = match family {
    :strings => Seating { seat: :chair, stands: :shared }
    :percussion => Seating { seat: none, stands: :own }
    else => Seating { seat: :chair, stands: :own }
  }

  SectionDetails { name, family, seating, leader_ids }
}

pub fn add_section(
  manager: TestClient,
  name: Str,
  family: Family,
  leader_ids: List<Text> = [],
) -> Text {
  manager.send(Server.sections.add(usual_section(name, family, leader_ids)))
}

pub fn section_with_id(client: TestClient, id: Str) -> ListedSection {
  client.send(Server.sections.list()).first_where(it => it.id == id) else panic("not listed")
}

pub fn change_section(manager: TestClient, id: Str, changed: fn(SectionDetails) -> SectionDetails) {
  was = section_with_id(manager, id).details
  _ = manager.send(Server.sections.update(id, Edit.of(was, changed(was))))
}

pub fn remove_section(manager: TestClient, id: Str) {
  manager.send(Server.sections.remove(Seen.of(section_with_id(manager, id))))
}

// ## Instruments

pub fn instrument_called(client: TestClient, name: Str) -> Text {
  listed = client.send(Server.instruments.list())
  listed.first_where(it => it.name == name)?.id else panic("not listed")
}

pub fn remove_instrument(manager: TestClient, id: Str) {
  listed = manager.send(Server.instruments.list())
  instrument = listed.first_where(it => it.id == id) else panic("not listed")
  manager.send(Server.instruments.remove(Seen.of(instrument)))
}

// ## Pieces and their entries

pub fn add_piece(
  manager: TestClient,
  title: Str,
  composer: Str = "Holst",
  minutes: Int? = none,
) -> Text {
  manager.send(Server.pieces.add(PieceDetails { title, composer, minutes }))
}

pub fn change_piece(manager: TestClient, id: Str, changed: fn(PieceDetails) -> PieceDetails) {
  was = manager.send(Server.pieces.one(id)).details
  _ = manager.send(Server.pieces.update(id, Edit.of(was, changed(was))))
}

pub fn remove_piece(manager: TestClient, id: Str) {
  manager.send(Server.pieces.remove(Seen.of(manager.send(Server.pieces.one(id)))))
}

pub fn playing(players: Int, instrument_id: Str, count: Int) -> Needs {
  Needs { players, instruments: [InstrumentNeed { instrument_id, count }] }
}

pub fn saved_entry(client: TestClient, piece_id: Str, section_id: Str) -> ShownEntry? {
  lines = client.send(Server.entries.sheet(piece_id)).lines
  lines.first_where(line => line.section_id == section_id)?.entry
}

pub fn saved_needs(client: TestClient, piece_id: Str, section_id: Str) -> Needs? {
  saved_entry(client, piece_id, section_id)?.answer.needs
}

// This also corrects an entry.
pub fn fill_in(leader: TestClient, piece_id: Str, section_id: Str, needs: Needs) {
  change = Edit.of(saved_needs(leader, piece_id, section_id), some(needs))
  _ = leader.send(Server.entries.save(piece_id, section_id, change))
}

pub fn clear_entry(leader: TestClient, piece_id: Str, section_id: Str) {
  seen = Seen.of(saved_needs(leader, piece_id, section_id))
  leader.send(Server.entries.clear(piece_id, section_id, seen))
}

// ## Programs

// Among the pieces, "" stands for an intermission.
pub fn add_program(
  manager: TestClient,
  piece_ids: List<Text>,
  title: Str = "Gala",
  date: Str = "",
  hall_id: Text? = none,
) -> Text {
  details = ProgramDetails { title, date: time.Date.parse(date), hall_id }
  id = manager.send(Server.programs.add(details, none))
  for piece_id in piece_ids {
    if piece_id.is_empty() {
      manager.send(Server.running_order.add_intermission(id))
    } else {
      manager.send(Server.running_order.add_piece(id, piece_id))
    }
  }

  id
}

pub fn titles_in(client: TestClient, program_id: Str) -> List<Text> {
  slots = client.send(Server.programs.one(program_id)).slots
  slots.map(slot => Text(slot.piece?.details.title else "Intermission"))
}

pub fn change_program(manager: TestClient, id: Str, changed: fn(ProgramDetails) -> ProgramDetails) {
  was = manager.send(Server.programs.one(id)).outline.details
  _ = manager.send(Server.programs.update(id, Edit.of(was, changed(was))))
}

pub fn set_hall(manager: TestClient, program_id: Str, hall_id: Text?) {
  change_program(manager, program_id, was => ProgramDetails { ..was, hall_id })
}

pub fn remove_program(manager: TestClient, id: Str) {
  manager.send(Server.programs.remove(Seen.of(manager.send(Server.programs.one(id)).outline)))
}

// ## Halls

pub fn lending(instrument_id: Str, count: Int) -> List<InstrumentLoan> {
  [InstrumentLoan { instrument_id, count }]
}

pub fn hall_with_id(client: TestClient, id: Str) -> ListedHall {
  client.send(Server.halls.list()).first_where(it => it.id == id) else panic("not listed")
}

pub fn change_hall(manager: TestClient, id: Str, changed: fn(HallDetails) -> HallDetails) {
  was = hall_with_id(manager, id).details
  _ = manager.send(Server.halls.update(id, Edit.of(was, changed(was))))
}

pub fn remove_hall(manager: TestClient, id: Str) {
  manager.send(Server.halls.remove(Seen.of(hall_with_id(manager, id))))
}
