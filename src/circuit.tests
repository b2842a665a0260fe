// An orchestra on the road, for the scenes about halls, marks and saved tours.
import calls { Edit, Seen }
import server/scenarios { TestClient }
import ../share/needs { Needs, Seating }
import ./entries
import ./halls { HallDetails, ListedHall }
import ./instruments
import ./pieces { PieceDetails }
import ./programs { ProgramDetails }
import ./sections { SectionDetails }
import ./testing/accounts { invited }
import ./testing/requests { details_of, fill_in, lending, playing, program_of, saved_needs }

// Sam is the stage manager, and leads the violins and the keyboards. Bo is a player who leads the
// horns. The other fields are ids.
pub data Circuit {
  sam: TestClient,
  bo: TestClient,
  horns: Text,
  piano: Text,
  overture: Text,
  concerto: Text,
  town_hall: Text,
  abbey: Text,
  leeds: Text,
  york: Text,
}

// Leeds plays both pieces in Town Hall, and York plays Overture in Abbey.
//
//                      Chairs  Stools  Benches  Stands  Piano
//     Overture needs       12                        7
//     Concerto needs       18                1      12      1
//     Town Hall lends      20                        5      1
//     Abbey lends           4       2               10
pub fn new_circuit() -> Circuit {
  ((sam, sam_id), (bo, bo_id)) = (invited("sam", :stage_manager), invited("bo"))
  violins = sam.send(Server.sections.add(details_of("Violins", :strings, [sam_id])))
  horns = sam.send(Server.sections.add(details_of("Horns", :brass, [bo_id])))
  keyboards = sam.send(Server.sections.add(SectionDetails {
    ..details_of("Keyboards", :keyboards, [sam_id]),
    seating: Seating { seat: :bench, stands: :own },
  }))

  piano = sam.send(Server.instruments.add("Piano"))
  (overture, concerto) = (add_piece(sam, "Overture"), add_piece(sam, "Concerto"))
  fill_in(sam, overture, violins, Needs { players: 10 })
  fill_in(bo, overture, horns, Needs { players: 2 })
  fill_in(sam, overture, keyboards, Needs { players: 0 })
  fill_in(sam, concerto, violins, Needs { players: 14 })
  fill_in(bo, concerto, horns, Needs { players: 4 })
  fill_in(sam, concerto, keyboards, playing(1, piano, 1))
  town_hall = sam.send(Server.halls.add(HallDetails {
    name: "Town Hall",
    chairs: 20,
    stands: 5,
    instruments: lending(piano, 1),
  }))

  abbey =
    sam.send(Server.halls.add(HallDetails { name: "Abbey", chairs: 4, stools: 2, stands: 10 }))
  leeds = program_of(sam, [overture, concerto], "Leeds")
  york = program_of(sam, [overture], "York")
  it = Circuit { sam, bo, horns, piano, overture, concerto, town_hall, abbey, leeds, york }
  it.set_hall(it.leeds, it.town_hall)
  it.set_hall(it.york, it.abbey)
  it
}

fn add_piece(manager: TestClient, title: Str) -> Text {
  manager.send(Server.pieces.add(PieceDetails { title, composer: "Holst", minutes: 9 }))
}

pub fn Circuit.hall(self, id: Str) -> ListedHall {
  @bo.send(Server.halls.list()).first_where(hall => hall.id == id) else panic("not listed")
}

// ## Changes from a screen that's up to date

pub fn Circuit.change_hall(self, id: Str, changed: fn(HallDetails) -> HallDetails) {
  was = @hall(id).details
  _ = @sam.send(Server.halls.update(id, Edit.of(was, changed(was))))
}

pub fn Circuit.set_hall(self, program_id: Str, hall_id: Text?) {
  was = @sam.send(Server.programs.one(program_id)).outline.details
  _ = @sam.send(Server.programs.update(program_id, Edit.of(was, ProgramDetails { ..was, hall_id })))
}

pub fn Circuit.clear_horns(self, piece_id: Str) {
  @bo.send(Server.entries.clear(piece_id, @horns, Seen.of(saved_needs(@bo, piece_id, @horns))))
}

pub fn Circuit.remove_hall(self, id: Str) { @sam.send(Server.halls.remove(Seen.of(@hall(id)))) }

pub fn Circuit.remove_instrument(self, id: Str) {
  listed =
    @sam.send(Server.instruments.list()).first_where(it => it.id == id) else panic("not listed")
  @sam.send(Server.instruments.remove(Seen.of(listed)))
}
