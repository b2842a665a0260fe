// A packing list, with the counts that each of its totals was taken from.
import fields
import extra/data_table { Column }
import ../../src/packing { PackingLine, PackingList }
import ./matrix { Matrix }
import ./packing_marks { Mark }
import ./packing_ticks { Tick, Truck }
import ./packing_totals { Total, totals_in }
import ./wording

// A data table wants flat rows, so `position` leads back to the line.
data Row { position: Size, name: Text }

Row is fields.Fields

// With a `truck`, there's a column for what has been loaded.
pub view PackingTable(list: PackingList, truck: Truck? = none, may_tick: Bool = false) {
  live rows = List.filled_by(list.lines.size, position => {
    Row { position, name: list.lines[position].load.name }
  })

  <Matrix
    rows={@rows}
    id_of={row => "{row.position} {row.name}"}
    names={data_table.column("name", "Item", sortable: false, cell_class: "wrap")}
    totals={total_columns(list, has_ticks: truck is not none)}
    columns={source_columns(list)}
    label="Packing list"
    empty="There's nothing to pack yet."
    class="packing"
    class.of-tour={list.sources.any(source => source.subject is :concert(_))}
  >
    view cell(row, field) {
      line = list.lines.get(row.position) else return
      if field.to_int() is some(source) {
        <Needed list={list} line={line} source={source}/>
      } else if Total.from_name(field) is some(total) {
        (count, is_final) = total.on_line(list, line)
        <span class={total.class}>{wording.figure(count, is_final)}</span>
      } else if field == "loaded" and truck is some(ticked) {
        <Tick truck={ticked} line={line} may_tick={may_tick}/>
      } else {
        <span class="item">{row.name}</span>
        if field == "name" and truck is some(:program(id)) and line.from_hall is some(from_hall) {
          <Mark
            program_id={id}
            load={line.load}
            is_saved={from_hall.is_marked}
            may_edit={may_tick}
          />
        }
      }
    }
  </Matrix>
}

fn total_columns(list: PackingList, has_ticks: Bool) -> List<Column> {
  var columns = List<Column>()
  for total in totals_in(list) {
    columns.push(
      data_table.column(total.name, total.label, width: 72, numeric: true, has_data: false)
    )
  }

  if has_ticks {
    columns.push(data_table.column("loaded", "On the truck", width: 176, has_data: false))
  }

  columns
}

// A source's column is named by its position.
fn source_columns(list: PackingList) -> List<Column> {
  headings = wording.source_headings(list)
  List.filled_by(headings.size, i => {
    data_table.column("{i}", headings[i], numeric: true, has_data: false)
  })
}

view Needed(list: PackingList, line: PackingLine, source: Int) {
  count = line.by_source.get(source) else return
  is_finished = list.sources[source].is_finished
  most: Int = if list.borrowing is :on_tour { line.load.count } else { line.need }

  <span class="needed" class.is-most={count > 0 and count == most}>
    if count == 0 and is_finished { "–" } else { {wording.figure(count, is_finished)} }
  </span>
}
