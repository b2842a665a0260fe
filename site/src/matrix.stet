// A table with a column for each piece or concert. A screen scrolls to those that don't fit. Paper
// can't, so there they go in further tables, which name the rows again.
import fields
import extra/data_table { Column }

// Across upright A4, beside the rows' names. A total takes half the room of one. style.css has a
// `prints-` class for each size that this gives the first table.
const columns_on_paper = 6

// In a further table, `cell` is given the field "names_again" in place of that of `names`.
pub view Matrix<T: fields.Fields + Owned + Copy>(
  rows: List<T>,
  id_of: fn(T) -> Text,
  names: Column,
  totals: List<Column> = [],
  columns: List<Column>,
  label: Str,
  empty: Str,
  cell: view(T, Text),
  ...div,
) {
  live in_first = min(columns.size, columns_on_paper - totals.size.ceil_div(2))

  <Part
    rows={rows}
    id_of={id_of}
    columns={[names] + totals + columns}
    label={label}
    empty={empty}
    cell={cell}
    class="prints-{1 + totals.size + @in_first}"
    class.is-crowded={totals.size + columns.size > 5}
    style.--totals="{totals.size}"
    style.--columns="{@in_first}"
    ...
  />
  for i, further in columns[@in_first..].chunks(columns_on_paper) key i {
    <Part
      rows={rows}
      id_of={id_of}
      columns={[Column { ..names, field: "names_again", has_data: false }] + further}
      label="{label}, continued"
      empty={empty}
      cell={cell}
      class="continued is-crowded"
      style.--totals="0"
      style.--columns="{further.size}"
    />
  }
}

view Part<T: fields.Fields + Owned + Copy>(
  rows: List<T>,
  id_of: fn(T) -> Text,
  columns: List<Column>,
  label: Str,
  empty: Str,
  cell: view(T, Text),
  ...div,
) {
  live table = data_table.table(rows, id_of, columns, is_paged: false)

  <data_table.Table
    table={@table}
    label={label}
    empty={empty}
    cards={false}
    class="matrix pin-first"
    ...
  >
    // A native build refuses `cell` on the table itself, whose defaults would use it twice.
    view body() {
      <data_table.Rows table={@table}>
        view row(index, row) {
          <data_table.TableRow table={@table} index={index} row={row} cell={cell}/>
        }
      </data_table.Rows>
    }
  </data_table.Table>
}
