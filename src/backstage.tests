// An orchestra whose people work at the same time and on a poor signal, for the scenes about that.
import server/scenarios { TestClient }
import ../share/needs { Needs }
import ./entries
import ./halls { HallDetails }
import ./instruments
import ./programs { ProgramDetails }
import ./testing/accounts { invited }
import ./testing/requests { add_piece, add_program, add_section, fill_in }

// Sam and Di are stage managers. Ann and Bo both lead both sections. The other fields are ids.
pub data Backstage {
  sam: TestClient,
  di: TestClient,
  ann: TestClient,
  bo: TestClient,
  violins: Text,
  percussion: Text,
  overture: Text,
  symphony: Text,
  march: Text,
  town_hall: Text,
  york: Text,
  hull: Text,
  leeds: Text,
}

const standard_instruments: List<Text> = [
  "Bass drum", "Celesta", "Contrabassoon", "Double bass", "Glockenspiel", "Grand piano", "Harp",
  "Harpsichord", "Marimba", "Podium", "Snare drum", "Tam-tam", "Timpani", "Tuba", "Tubular bells",
  "Vibraphone", "Xylophone",
]

// York plays Overture, and Hull and Leeds play Symphony. Only Leeds has a hall, which lends 12
// chairs.
//
//               Violins  Percussion
//     Overture        6       tacet
//     Symphony       16       tacet
//     March           8       blank
pub fn new_backstage() -> Backstage {
  ((sam, _), (di, _)) = (invited("sam", :stage_manager), invited("di", :stage_manager))
  ((ann, ann_id), (bo, bo_id)) = (invited("ann"), invited("bo"))
  for name in standard_instruments { _ = sam.send(Server.instruments.add(name)) }
  violins = add_section(sam, "Violins", :strings, [ann_id, bo_id])
  percussion = add_section(sam, "Percussion", :percussion, [ann_id, bo_id])
  (overture, symphony) = (add_piece(sam, "Overture"), add_piece(sam, "Symphony"))
  march = add_piece(sam, "March")
  for (piece_id, players) in [(overture, 6), (symphony, 16), (march, 8)] {
    fill_in(ann, piece_id, violins, Needs { players })
    if piece_id != march { ann.send(Server.entries.mark_tacet(piece_id, percussion)) }
  }

  town_hall = sam.send(Server.halls.add(HallDetails { name: "Leeds Town Hall", chairs: 12 }))
  (york, hull) = (add_program(sam, [overture], "York"), add_program(sam, [symphony], "Hull"))
  leeds = sam.send(Server.programs.add(ProgramDetails { title: "Leeds", hall_id: town_hall }, hull))
  Backstage {
    sam,
    di,
    ann,
    bo,
    violins,
    percussion,
    overture,
    symphony,
    march,
    town_hall,
    york,
    hull,
    leeds,
  }
}
