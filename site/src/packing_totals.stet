// The totals on each line of a packing list. The table and the spreadsheet both take them from
// here.
import ../../src/packing { PackingLine, PackingList }

// With no hall, what's needed and what's brought are the same, and are just called Pack.
pub table Total | label: Str  | class: Literal {
  pack          | "Pack"      | "to-pack"
  need          | "Need"      | "need"
  from_hall     | "From hall" | "from-hall"
  bring         | "Bring"     | "to-pack"
}

pub fn totals_in(list: PackingList) -> List<Total> {
  match list.borrowing {
    :nothing => [:pack]
    :at_a_concert => [:need, :from_hall, :bring]
    :on_tour => [:need, :bring]
  }
}

// Gives the count, and whether it's final.
pub fn Total.on_line(self, list: PackingList, line: PackingLine) -> (Int, Bool) {
  match self {
    :pack | :bring => (line.bring.count, list.is_finished)
    :need => (line.need, list.is_finished)
    :from_hall => if line.from_hall is some(it) { (it.count, it.is_final) } else { (0, true) }
  }
}
