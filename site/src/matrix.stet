// A table with a column for each piece or concert. A screen scrolls to those that don't fit. Paper
// can't, so there they go in further tables, which name the rows again.
import fields
import extra/data_table

// The pieces or concerts that fit across upright A4, beside the rows' names. A total takes half the
// room of one.
const columns_on_paper = 6

// A concert's four totals and one piece fill upright A4 in the usual type. A table with more than
// that beside its names is printed with smaller headings and less padding.
const columns_in_usual_type = 5

// `shows` is the caller's own way to say what's in the column, and comes back to it for each cell.
pub data Column<C> {
  shows: C,
  label: Text,
  width: data_table.Width? = none,
  is_numeric: Bool = true,
}

// `name` draws the first cell of the row at a position, and is told if that's in a further table.
// `cell` draws each of its others.
pub view Matrix<C: Owned + Copy>(
  names_label: Str,
  names: List<Text>,
  totals: List<Column<C>> = [],
  columns: List<Column<C>>,
  label: Str,
  empty: Str,
  name: view(Int, Bool),
  cell: view(Int, C),
  ...div,
) {
  live rows = List.filled_by(names.size, position => Row { position, name: names[position] })
  live in_first = min(columns.size, columns_on_paper - totals.size.ceil_div(2))

  <OneTable
    names_label={names_label}
    rows={@rows}
    columns={totals + columns}
    on_paper={totals.size + @in_first}
    is_further={false}
    label={label}
    empty={empty}
    name={name}
    cell={cell}
    class.is-crowded={totals.size + columns.size > columns_in_usual_type}
    style.--totals="{totals.size}"
    style.--columns="{@in_first}"
    ...
  />
  for i, further in columns[@in_first..].chunks(columns_on_paper) key i {
    <OneTable
      names_label={names_label}
      rows={@rows}
      columns={further}
      on_paper={further.size}
      is_further={true}
      label="{label}, continued"
      empty={empty}
      name={name}
      cell={cell}
      class="continued is-crowded"
      style.--totals="0"
      style.--columns="{further.size}"
    />
  }
}

// A data table wants flat rows, so `position` leads back to the caller's.
data Row { position: Size, name: Text }

Row is fields.Fields

// Only the names and the first `on_paper` of the columns are printed.
view OneTable<C: Owned + Copy>(
  names_label: Str,
  rows: List<Row>,
  columns: List<Column<C>>,
  on_paper: Int,
  is_further: Bool,
  label: Str,
  empty: Str,
  name: view(Int, Bool),
  cell: view(Int, C),
  ...div,
) {
  live declared = data_columns(names_label, columns, on_paper)
  live table =
    data_table.table(rows, row => "{row.position} {row.name}", @declared, is_paged: false)

  <data_table.Table
    table={@table}
    label={label}
    empty={empty}
    cards={false}
    class="matrix pin-first"
    ...
  >
    view header(index, column) {
      <data_table.Header table={@table} index={index} column={column}/>

      // A heading can't be given a class, so this stands in for it.
      if column.cell_class == last_on_paper { <td class={last_on_paper} hidden></td> }
    }

    // A native build refuses a `cell` on the table itself, whose defaults would use it twice.
    view body() {
      <data_table.Rows table={@table}>
        view row(index, row) {
          <data_table.TableRow table={@table} index={index} row={row}>
            view cell(record, field) {
              if field.to_int() is some(position) {
                column = columns.get(position) else return
                cell(record.position, column.shows)
              } else {
                name(record.position, is_further)
              }
            }
          </data_table.TableRow>
        }
      </data_table.Rows>
    }
  </data_table.Table>
}

// style.css leaves off the paper whatever follows this class in a row.
const last_on_paper: HtmlName = "last-on-paper"

// A data table knows a column by a text. After the names, that's its position.
fn data_columns<C>(
  names_label: Str,
  columns: [Column<C>],
  on_paper: Int,
) -> List<data_table.Column> {
  var declared = List<data_table.Column>()
  declared.push(data_table.column("name", names_label, sortable: false, cell_class: "wrap"))
  for i, it in columns {
    declared.push(
      data_table.column("{i}", it.label, width: it.width, numeric: it.is_numeric, has_data: false)
    )
  }

  if on_paper < columns.size { declared[on_paper].cell_class = last_on_paper }
  declared
}
