// A packing list, with the counts that each of its totals was taken from.
import ../../src/packing { PackingLine, PackingList }
import ./matrix { Column, Matrix }
import ./packing_marks { Mark }
import ./packing_ticks { Tick, Truck }
import ./packing_totals { Total, totals_in }
import ./wording

// What a column shows. A source is a piece or a concert, and goes by its position in the list.
type Shows = total(Total) | ticks(Truck) | source(Int)

// With a `truck`, there's a column for what has been loaded.
pub view PackingTable(list: PackingList, truck: Truck? = none, may_edit: Bool = false) {
  <Matrix
    names_label="Item"
    names={list.lines.map(line => line.bring.name)}
    totals={total_columns(list, truck)}
    columns={source_columns(list)}
    label="Packing list"
    empty="There's nothing to pack yet."
    class="packing"
    class.of-tour={list.sources.any(source => source.subject is :concert(_))}
  >
    view name(row, is_repeated) {
      line = list.lines.get(row) else return
      <span class="item">{line.bring.name}</span>
      if not is_repeated and truck is some(:program(id)) and line.from_hall is some(from_hall) {
        <Mark program_id={id} load={line.bring} is_saved={from_hall.is_marked} may_edit={may_edit}/>
      }
    }

    view cell(row, shows) {
      line = list.lines.get(row) else return
      match shows {
        :total(total) => {
          (count, is_final) = total.on_line(list, line)
          <span class={total.class}>{wording.figure(count, is_final)}</span>
        }
        :ticks(ticked) => <Tick truck={ticked} line={line} may_edit={may_edit}/>
        :source(source) => {
          count = line.by_source.get(source) else return
          <span class="needed" class.is-most={count > 0 and count == most_on(list, line)}>
            {figure_or_dash(count, list.sources[source].is_finished)}
          </span>
        }
      }
    }
  </Matrix>
}

fn total_columns(list: PackingList, truck: Truck?) -> List<Column<Shows>> {
  var columns = totals_in(list)
    .map(total => Column { shows: Shows.total(total), label: total.label, width: 72 })
  if truck is some(it) {
    columns.push(Column { shows: :ticks(it), label: "On the truck", width: 176, is_numeric: false })
  }

  columns
}

fn source_columns(list: PackingList) -> List<Column<Shows>> {
  headings = wording.source_headings(list)
  List.filled_by(headings.size, i => Column { shows: Shows.source(i), label: headings[i] })
}

// The total that's the largest of the counts for the line's pieces or concerts.
fn most_on(list: PackingList, line: PackingLine) -> Int {
  if list.borrowing is :on_tour { line.bring.count } else { line.need }
}

fn figure_or_dash(count: Int, is_finished: Bool) -> Text {
  if count == 0 and is_finished { "–" } else { wording.figure(count, is_finished) }
}
