// The orchestras that scenes start from. Take the first that fits, and add to it in your scene with
// requests.tests. Don't change one, since its scenes' figures were worked out by hand.
//
//     new_backstage      Two managers, two leaders, concerts and a hall. It suits most scenes.
//     new_company        A leader for each section, every entry blank, and no concerts.
//     rehearsed_company  The same with every entry filled in, for the arithmetic.
//     new_circuit        Two halls that lend different things, for borrowing, marks and tours.
//     new_visit          A soloist who is blank in most pieces, for "Mark the rest tacet".
import server/scenarios { TestClient }
import ../../share/needs { Needs, Seating }
import ../duties
import ../entries
import ../halls { HallDetails }
import ../instruments
import ../lineup { ShownEntry }
import ../programs { ProgramDetails }
import ../sections { SectionDetails }
import ./accounts { invited }
import ./requests {
  add_piece, add_program, add_section, fill_in, lending, playing, saved_entry, usual_section,
}

// ## Backstage

// Sam and Di are stage managers. Ann and Bo both lead both sections. The other fields are ids.
pub data Backstage {
  sam: TestClient,
  di: TestClient,
  ann: TestClient,
  bo: TestClient,
  violins: Text,
  percussion: Text,
  overture: Text,
  symphony: Text,
  march: Text,
  town_hall: Text,
  york: Text,
  hull: Text,
  leeds: Text,
}

const standard_instruments: List<Text> = [
  "Bass drum", "Celesta", "Contrabassoon", "Double bass", "Glockenspiel", "Grand piano", "Harp",
  "Harpsichord", "Marimba", "Podium", "Snare drum", "Tam-tam", "Timpani", "Tuba", "Tubular bells",
  "Vibraphone", "Xylophone",
]

// York plays Overture, and Hull and Leeds play Symphony. Only Leeds has a hall, which lends 12
// chairs.
//
//               Violins  Percussion
//     Overture        6       tacet
//     Symphony       16       tacet
//     March           8       blank
pub fn new_backstage() -> Backstage {
  ((sam, _), (di, _)) = (invited("sam", :stage_manager), invited("di", :stage_manager))
  ((ann, ann_id), (bo, bo_id)) = (invited("ann"), invited("bo"))
  for name in standard_instruments { _ = sam.send(Server.instruments.add(name)) }
  violins = add_section(sam, "Violins", :strings, [ann_id, bo_id])
  percussion = add_section(sam, "Percussion", :percussion, [ann_id, bo_id])
  (overture, symphony) = (add_piece(sam, "Overture"), add_piece(sam, "Symphony"))
  march = add_piece(sam, "March")
  for (piece_id, players) in [(overture, 6), (symphony, 16), (march, 8)] {
    fill_in(ann, piece_id, violins, Needs { players })
    if piece_id != march { ann.send(Server.entries.mark_tacet(piece_id, percussion)) }
  }

  town_hall = sam.send(Server.halls.add(HallDetails { name: "Leeds Town Hall", chairs: 12 }))
  (york, hull) = (add_program(sam, [overture], "York"), add_program(sam, [symphony], "Hull"))
  leeds = sam.send(Server.programs.add(ProgramDetails { title: "Leeds", hall_id: town_hall }, hull))
  Backstage {
    sam,
    di,
    ann,
    bo,
    violins,
    percussion,
    overture,
    symphony,
    march,
    town_hall,
    york,
    hull,
    leeds,
  }
}

// ## The company

// Sam is the stage manager. Ann leads the violas, who share stands, Bo leads the horns, and Cy
// leads the percussion, who play standing. The other fields are ids.
pub data Company {
  sam: TestClient,
  ann: TestClient,
  bo: TestClient,
  cy: TestClient,
  violas: Text,
  horns: Text,
  percussion: Text,
  timpani: Text,
  celesta: Text,
  overture: Text,
  nocturne: Text,
  symphony: Text,
}

// Every entry is blank.
pub fn new_company() -> Company {
  (sam, _) = invited("sam", :stage_manager)
  ((ann, ann_id), (bo, bo_id), (cy, cy_id)) = (invited("ann"), invited("bo"), invited("cy"))
  Company {
    violas: add_section(sam, "Violas", :strings, [ann_id]),
    horns: add_section(sam, "Horns", :brass, [bo_id]),
    percussion: add_section(sam, "Percussion", :percussion, [cy_id]),
    timpani: sam.send(Server.instruments.add("Timpani")),
    celesta: sam.send(Server.instruments.add("Celesta")),
    overture: add_piece(sam, "Overture", "Weber", 10),
    nocturne: add_piece(sam, "Nocturne", "Boulanger", 7),
    symphony: add_piece(sam, "Symphony", "Price", 55),
    sam,
    ann,
    bo,
    cy,
  }
}

// Every entry is filled in. No one piece needs the most of everything, and each section's largest
// turn comes in a different piece.
//
//               Players  Chairs  Stands  Celesta  Timpani
//     Overture       14      13      10                 2
//     Nocturne       16      15       9        1
//     Symphony       10       7      11                 4
pub fn rehearsed_company() -> Company {
  it = new_company()
  fill_in(it.ann, it.overture, it.violas, Needs { players: 9 })
  fill_in(it.ann, it.nocturne, it.violas, Needs { players: 12 })
  fill_in(it.ann, it.symphony, it.violas, Needs { players: 7 })
  fill_in(it.bo, it.overture, it.horns, Needs { players: 4 })
  fill_in(it.bo, it.nocturne, it.horns, Needs { players: 2, note: "Second horn starts offstage" })
  fill_in(it.bo, it.symphony, it.horns, Needs { players: 0 })
  fill_in(it.cy, it.overture, it.percussion, playing(1, it.timpani, 2))
  fill_in(it.cy, it.nocturne, it.percussion, Needs {
    ..playing(2, it.celesta, 1),
    seats: 1,
    stands: 1,
  })

  fill_in(it.cy, it.symphony, it.percussion, Needs { ..playing(3, it.timpani, 4), stands: 7 })
  it
}

// ## The circuit

// Sam is the stage manager, and leads the violins and the keyboards. Bo is a player who leads the
// horns. The other fields are ids.
pub data Circuit {
  sam: TestClient,
  bo: TestClient,
  horns: Text,
  piano: Text,
  overture: Text,
  concerto: Text,
  town_hall: Text,
  abbey: Text,
  leeds: Text,
  york: Text,
}

// Leeds plays both pieces in Town Hall, and York plays Overture in Abbey.
//
//                      Chairs  Stools  Benches  Stands  Piano
//     Overture needs       12                        7
//     Concerto needs       18                1      12      1
//     Town Hall lends      20                        5      1
//     Abbey lends           4       2               10
pub fn new_circuit() -> Circuit {
  ((sam, sam_id), (bo, bo_id)) = (invited("sam", :stage_manager), invited("bo"))
  violins = add_section(sam, "Violins", :strings, [sam_id])
  horns = add_section(sam, "Horns", :brass, [bo_id])
  keyboards = sam.send(Server.sections.add(SectionDetails {
    ..usual_section("Keyboards", :keyboards, [sam_id]),
    seating: Seating { seat: :bench, stands: :own },
  }))

  piano = sam.send(Server.instruments.add("Piano"))
  overture = add_piece(sam, "Overture", minutes: 9)
  concerto = add_piece(sam, "Concerto", minutes: 9)
  fill_in(sam, overture, violins, Needs { players: 10 })
  fill_in(bo, overture, horns, Needs { players: 2 })
  fill_in(sam, overture, keyboards, Needs { players: 0 })
  fill_in(sam, concerto, violins, Needs { players: 14 })
  fill_in(bo, concerto, horns, Needs { players: 4 })
  fill_in(sam, concerto, keyboards, playing(1, piano, 1))
  town_hall = sam.send(Server.halls.add(HallDetails {
    name: "Town Hall",
    chairs: 20,
    stands: 5,
    instruments: lending(piano, 1),
  }))

  abbey =
    sam.send(Server.halls.add(HallDetails { name: "Abbey", chairs: 4, stools: 2, stands: 10 }))
  leeds = add_program(sam, [overture, concerto], "Leeds", hall_id: town_hall)
  york = add_program(sam, [overture], "York", hall_id: abbey)
  Circuit { sam, bo, horns, piano, overture, concerto, town_hall, abbey, leeds, york }
}

// ## A soloist's visit

// Sam is the stage manager, and leads Solo cello along with Bo. Ann leads the violins. The other
// fields are ids.
pub data Visit {
  sam: TestClient,
  ann: TestClient,
  bo: TestClient,
  violins: Text,
  cello: Text,
  overture: Text,
  concerto: Text,
  symphony: Text,
  march: Text,
  encore: Text,
  leeds: Text,
  york: Text,
}

// Leeds plays Overture and Concerto, in a hall that lends 12 chairs and 2 stands. York plays
// Symphony and Encore, and has no hall.
//
//                 Overture  Concerto  Symphony  March  Encore
//     Violins           10        14        16      8       ?
//     Solo cello         ?         1         ?      ?       ?
pub fn new_visit() -> Visit {
  (sam, sam_id) = invited("sam", :stage_manager)
  ((ann, ann_id), (bo, bo_id)) = (invited("ann"), invited("bo"))
  violins = add_section(sam, "Violins", :strings, [ann_id])
  cello = sam.send(Server.sections.add(SectionDetails {
    ..usual_section("Solo cello", :soloists, [sam_id, bo_id]),
    seating: Seating { seat: :chair, stands: :from_memory },
  }))

  (overture, concerto) = (add_piece(sam, "Overture"), add_piece(sam, "Concerto"))
  (symphony, march) = (add_piece(sam, "Symphony"), add_piece(sam, "March"))
  encore = add_piece(sam, "Encore")
  for (piece_id, players) in [(overture, 10), (concerto, 14), (symphony, 16), (march, 8)] {
    fill_in(ann, piece_id, violins, Needs { players })
  }

  fill_in(bo, concerto, cello, Needs { players: 1 })
  hall_id = sam.send(Server.halls.add(HallDetails { name: "Town Hall", chairs: 12, stands: 2 }))
  leeds = add_program(sam, [overture, concerto], "Leeds", hall_id: hall_id)
  york = add_program(sam, [symphony, encore], "York")
  Visit { sam, ann, bo, violins, cello, overture, concerto, symphony, march, encore, leeds, york }
}

// What a leader of Solo cello would be asked about.
pub fn Visit.cello_blanks(self) -> List<Text> { @bo.send(Server.duties.blanks())[0].piece_ids }

// In the order of the table above.
pub fn Visit.entries_of(self, section_id: Str) -> List<ShownEntry?> {
  [@overture, @concerto, @symphony, @march, @encore].map(id => saved_entry(@ann, id, section_id))
}

// A row of that table, as in "? 1 0 0 0".
pub fn Visit.players_of(self, section_id: Str) -> Text {
  @entries_of(section_id)
    .map(entry => entry.map(it => Text("{it.answer.needs.players}")) else "?")
    .join(" ")
}
