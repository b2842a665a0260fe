// An orchestra on the road, for the scenes about halls, marks and saved tours.
import calls
import server/scenarios { TestClient }
import ../share/needs { Needs, Seating }
import ./halls { HallDetails }
import ./instruments
import ./sections { SectionDetails }
import ./testing/accounts { invited }
import ./testing/requests {
  add_piece, add_program, add_section, fill_in, lending, playing, usual_section,
}

// Sam is the stage manager, and leads the violins and the keyboards. Bo is a player who leads the
// horns. The other fields are ids.
pub data Circuit {
  sam: TestClient,
  bo: TestClient,
  horns: Text,
  piano: Text,
  overture: Text,
  concerto: Text,
  town_hall: Text,
  abbey: Text,
  leeds: Text,
  york: Text,
}

// Leeds plays both pieces in Town Hall, and York plays Overture in Abbey.
//
//                      Chairs  Stools  Benches  Stands  Piano
//     Overture needs       12                        7
//     Concerto needs       18                1      12      1
//     Town Hall lends      20                        5      1
//     Abbey lends           4       2               10
pub fn new_circuit() -> Circuit {
  ((sam, sam_id), (bo, bo_id)) = (invited("sam", :stage_manager), invited("bo"))
  violins = add_section(sam, "Violins", :strings, [sam_id])
  horns = add_section(sam, "Horns", :brass, [bo_id])
  keyboards = sam.send(Server.sections.add(SectionDetails {
    ..usual_section("Keyboards", :keyboards, [sam_id]),
    seating: Seating { seat: :bench, stands: :own },
  }))

  piano = sam.send(Server.instruments.add("Piano"))
  overture = add_piece(sam, "Overture", minutes: 9)
  concerto = add_piece(sam, "Concerto", minutes: 9)
  fill_in(sam, overture, violins, Needs { players: 10 })
  fill_in(bo, overture, horns, Needs { players: 2 })
  fill_in(sam, overture, keyboards, Needs { players: 0 })
  fill_in(sam, concerto, violins, Needs { players: 14 })
  fill_in(bo, concerto, horns, Needs { players: 4 })
  fill_in(sam, concerto, keyboards, playing(1, piano, 1))
  town_hall = sam.send(Server.halls.add(HallDetails {
    name: "Town Hall",
    chairs: 20,
    stands: 5,
    instruments: lending(piano, 1),
  }))

  abbey =
    sam.send(Server.halls.add(HallDetails { name: "Abbey", chairs: 4, stools: 2, stands: 10 }))
  leeds = add_program(sam, [overture, concerto], "Leeds", hall_id: town_hall)
  york = add_program(sam, [overture], "York", hall_id: abbey)
  Circuit { sam, bo, horns, piano, overture, concerto, town_hall, abbey, leeds, york }
}
