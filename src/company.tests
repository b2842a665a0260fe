// A small orchestra for the scenes to share.
import calls
import server/scenarios { TestClient }
import ../share/needs { Needs }
import ./instruments
import ./testing/accounts { invited }
import ./testing/requests { add_piece, add_section, fill_in, playing }

// Sam is the stage manager. Ann leads the violas, who share stands, Bo leads the horns, and Cy
// leads the percussion, who play standing. The other fields are ids.
pub data Company {
  sam: TestClient,
  ann: TestClient,
  bo: TestClient,
  cy: TestClient,
  violas: Text,
  horns: Text,
  percussion: Text,
  timpani: Text,
  celesta: Text,
  overture: Text,
  nocturne: Text,
  symphony: Text,
}

// Every entry is blank.
pub fn new_company() -> Company {
  (sam, _) = invited("sam", :stage_manager)
  ((ann, ann_id), (bo, bo_id), (cy, cy_id)) = (invited("ann"), invited("bo"), invited("cy"))
  Company {
    violas: add_section(sam, "Violas", :strings, [ann_id]),
    horns: add_section(sam, "Horns", :brass, [bo_id]),
    percussion: add_section(sam, "Percussion", :percussion, [cy_id]),
    timpani: sam.send(Server.instruments.add("Timpani")),
    celesta: sam.send(Server.instruments.add("Celesta")),
    overture: add_piece(sam, "Overture", "Weber", 10),
    nocturne: add_piece(sam, "Nocturne", "Boulanger", 7),
    symphony: add_piece(sam, "Symphony", "Price", 55),
    sam,
    ann,
    bo,
    cy,
  }
}

// Every entry is filled in. No one piece needs the most of everything, and each section's largest
// turn comes in a different piece.
//
//               Players  Chairs  Stands  Celesta  Timpani
//     Overture       14      13      10                 2
//     Nocturne       16      15       9        1
//     Symphony       10       7      11                 4
pub fn rehearsed_company() -> Company {
  it = new_company()
  fill_in(it.ann, it.overture, it.violas, Needs { players: 9 })
  fill_in(it.ann, it.nocturne, it.violas, Needs { players: 12 })
  fill_in(it.ann, it.symphony, it.violas, Needs { players: 7 })
  fill_in(it.bo, it.overture, it.horns, Needs { players: 4 })
  fill_in(it.bo, it.nocturne, it.horns, Needs { players: 2, note: "Second horn starts offstage" })
  fill_in(it.bo, it.symphony, it.horns, Needs { players: 0 })
  fill_in(it.cy, it.overture, it.percussion, playing(1, it.timpani, 2))
  fill_in(it.cy, it.nocturne, it.percussion, Needs {
    ..playing(2, it.celesta, 1),
    seats: 1,
    stands: 1,
  })

  fill_in(it.cy, it.symphony, it.percussion, Needs { ..playing(3, it.timpani, 4), stands: 7 })
  it
}
