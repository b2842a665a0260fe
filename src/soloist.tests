// An orchestra with a guest soloist, for the scenes about marking the rest tacet.
import server/scenarios { TestClient }
import ../share/needs { Needs, Seating }
import ./duties
import ./halls { HallDetails }
import ./lineup { ShownEntry }
import ./sections { SectionDetails }
import ./testing/accounts { invited }
import ./testing/requests {
  add_piece, add_program, add_section, fill_in, saved_entry, usual_section,
}

// Sam is the stage manager, and leads Solo cello along with Bo. Ann leads the violins. The other
// fields are ids.
pub data Visit {
  sam: TestClient,
  ann: TestClient,
  bo: TestClient,
  violins: Text,
  cello: Text,
  overture: Text,
  concerto: Text,
  symphony: Text,
  march: Text,
  encore: Text,
  leeds: Text,
  york: Text,
}

// Leeds plays Overture and Concerto, in a hall that lends 12 chairs and 2 stands. York plays
// Symphony and Encore, and has no hall.
//
//                 Overture  Concerto  Symphony  March  Encore
//     Violins           10        14        16      8       ?
//     Solo cello         ?         1         ?      ?       ?
pub fn new_visit() -> Visit {
  (sam, sam_id) = invited("sam", :stage_manager)
  ((ann, ann_id), (bo, bo_id)) = (invited("ann"), invited("bo"))
  violins = add_section(sam, "Violins", :strings, [ann_id])
  cello = sam.send(Server.sections.add(SectionDetails {
    ..usual_section("Solo cello", :soloists, [sam_id, bo_id]),
    seating: Seating { seat: :chair, stands: :from_memory },
  }))

  (overture, concerto) = (add_piece(sam, "Overture"), add_piece(sam, "Concerto"))
  (symphony, march) = (add_piece(sam, "Symphony"), add_piece(sam, "March"))
  encore = add_piece(sam, "Encore")
  for (piece_id, players) in [(overture, 10), (concerto, 14), (symphony, 16), (march, 8)] {
    fill_in(ann, piece_id, violins, Needs { players })
  }

  fill_in(bo, concerto, cello, Needs { players: 1 })
  hall_id = sam.send(Server.halls.add(HallDetails { name: "Town Hall", chairs: 12, stands: 2 }))
  leeds = add_program(sam, [overture, concerto], "Leeds", hall_id: hall_id)
  york = add_program(sam, [symphony, encore], "York")
  Visit { sam, ann, bo, violins, cello, overture, concerto, symphony, march, encore, leeds, york }
}

// What a leader of Solo cello would be asked about.
pub fn Visit.cello_blanks(self) -> List<Text> { @bo.send(Server.duties.blanks())[0].piece_ids }

// In the order of the table above.
pub fn Visit.entries_of(self, section_id: Str) -> List<ShownEntry?> {
  [@overture, @concerto, @symphony, @march, @encore].map(id => saved_entry(@ann, id, section_id))
}

// A row of that table, as in "? 1 0 0 0".
pub fn Visit.players_of(self, section_id: Str) -> Text {
  @entries_of(section_id)
    .map(entry => entry.map(it => Text("{it.answer.needs.players}")) else "?")
    .join(" ")
}
