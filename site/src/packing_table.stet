// A packing list, with the counts that each of its totals was taken from.
import browser
import calls
import csv
import fields
import icons { Icon }
import locale
import extra/data_table { Column }
import ../../src/halls
import ../../src/lineup { Load }
import ../../src/packing { PackingLine, PackingList, Source }
import ../../src/pieces { PieceDetails }
import ../../src/programs { Billing }
import ./catching_up { list_status }
import ./matrix { Matrix }
import ./wording

// A data table wants flat rows, so `position` leads back to the line.
data Row { position: Size, name: Text }

Row is fields.Fields

// The table and the spreadsheet both take their figures from here. With no hall, what's needed and
// what's brought are the same, and are just called Pack.
table Total | label: Str  | class: Literal {
  pack      | "Pack"      | "to-pack"
  need      | "Need"      | "need"
  from_hall | "From hall" | "from-hall"
  bring     | "Bring"     | "to-pack"
}

fn totals_in(list: PackingList) -> List<Total> {
  match list.borrowing {
    :nothing => [:pack]
    :at_a_concert => [:need, :from_hall, :bring]
    :on_tour => [:need, :bring]
  }
}

// Gives the count, and whether it's final.
fn Total.on_line(self, list: PackingList, line: PackingLine) -> (Int, Bool) {
  match self {
    :pack | :bring => (line.load.count, list.is_finished)
    :need => (line.need, list.is_finished)
    :from_hall => if line.from_hall is some(it) { (it.count, it.is_final) } else { (0, true) }
  }
}

// Whose ticks a list has.
pub type Truck = program(id: Text) | tour(id: Text)

// With a `truck`, there's a column for what has been loaded.
pub view PackingTable(list: PackingList, truck: Truck? = none, may_tick: Bool = false) {
  live rows = List.filled_by(list.lines.size, position => {
    Row { position, name: list.lines[position].load.name }
  })

  <Matrix
    rows={@rows}
    id_of={row => "{row.position} {row.name}"}
    names={data_table.column("name", "Item", sortable: false, cell_class: "wrap")}
    totals={total_columns(list, has_ticks: truck is not none)}
    columns={source_columns(list)}
    label="Packing list"
    empty="There's nothing to pack yet."
    class="packing"
    class.of-tour={list.sources.any(source => source.subject is :concert(_))}
  >
    view cell(row, field) {
      line = list.lines.get(row.position) else return
      if field.to_int() is some(source) {
        <Needed list={list} line={line} source={source}/>
      } else if Total.from_name(field) is some(total) {
        (count, is_final) = total.on_line(list, line)
        <span class={total.class}>{wording.figure(count, is_final)}</span>
      } else if field == "loaded" and truck is some(ticked) {
        <Loaded truck={ticked} line={line} may_tick={may_tick}/>
      } else {
        <span class="item">{row.name}</span>
        if field == "name" and truck is some(:program(id)) and line.from_hall is some(from_hall) {
          <Mark
            program_id={id}
            load={line.load}
            is_saved={from_hall.is_marked}
            may_tick={may_tick}
          />
        }
      }
    }
  </Matrix>
}

fn total_columns(list: PackingList, has_ticks: Bool) -> List<Column> {
  var columns = List<Column>()
  for total in totals_in(list) {
    columns.push(
      data_table.column(total.name, total.label, width: 72, numeric: true, has_data: false)
    )
  }

  if has_ticks {
    columns.push(data_table.column("loaded", "On the truck", width: 176, has_data: false))
  }

  columns
}

// A source's column is named by its position.
fn source_columns(list: PackingList) -> List<Column> {
  var columns = List<Column>()
  works = list.sources.filter_map(source => piece_of(source))
  concerts = list.sources.filter_map(source => concert_of(source))
  for i, source in list.sources {
    heading = match source.subject {
      :piece(piece) => wording.piece_heading(piece, works)
      :concert(concert) => wording.program_heading(concert, concerts)
    }

    columns.push(data_table.column("{i}", heading, numeric: true, has_data: false))
  }

  columns
}

fn piece_of(source: Source) -> PieceDetails? {
  if source.subject is :piece(piece) { piece } else { none }
}

fn concert_of(source: Source) -> Billing? {
  if source.subject is :concert(concert) { concert } else { none }
}

// The sentences, without their periods, that both the page and the spreadsheet give.
pub fn why_unfinished(list: PackingList) -> List<Text> {
  var reasons = List<Text>()
  concerts = list.sources.filter_map(source => concert_of(source))
  headings = list.without_pieces.map(concert => wording.program_heading(concert, concerts))
  if not headings.is_empty() {
    verb = if headings.size == 1 { "has" } else { "have" }
    reasons.push("{locale.list(headings)} {verb} no pieces yet")
  }

  if not list.has_sections or not list.waiting_for.is_empty() {
    reasons.push("Still waiting for {wording.awaited(list.waiting_for)}")
  }

  reasons
}

view Needed(list: PackingList, line: PackingLine, source: Int) {
  count = line.by_source.get(source) else return
  is_finished = list.sources[source].is_finished
  most: Int = if list.borrowing is :on_tour { line.load.count } else { line.need }

  <span class="needed" class.is-most={count > 0 and count == most}>
    if count == 0 and is_finished { "–" } else { {wording.figure(count, is_finished)} }
  </span>
}

view Mark(program_id: Text, load: Load, is_saved: Bool, may_tick: Bool) {
  live is_marked = Server.halls.set_marked.pending.last_where(
    call => call.args.program_id == program_id and call.args.item == load.item
  )?.args.is_marked else is_saved

  if may_tick {
    <label class="mark">
      <input
        type="checkbox"
        role="switch"
        aria-label="Bring our own: {load.name}"
        checked={@is_marked}
        on.change={Server.halls.set_marked(program_id, load.item, checked)}
      />
      "Bring our own"
    </label>
  } else if @is_marked {
    <span class="mark">"Bring our own"</span>
  }
}

view Loaded(truck: Truck, line: PackingLine, may_tick: Bool) {
  live wanted = line.load.count

  // A tick shows at once, and goes back if it can't be saved.
  live loaded: Int = match truck {
    :program(id) => Server.packing.set_loaded.pending.last_where(
      call => call.args.program_id == id and call.args.item == line.load.item
    )?.args.count else line.loaded
    :tour(id) => Server.packing.set_loaded_on_tour.pending.last_where(
      call => call.args.tour_id == id and call.args.item == line.load.item
    )?.args.count else line.loaded
  }

  fn tick(count: Size) {
    match truck {
      :program(id) => Server.packing.set_loaded(id, line.load.item, count)
      :tour(id) => Server.packing.set_loaded_on_tour(id, line.load.item, count)
    }
  }

  if @wanted == 0 and line.loaded == 0 { return }

  <label class="loaded">
    <input
      type="checkbox"
      aria-label="Loaded: {line.load.name}"
      disabled={not may_tick}
      checked={@loaded > 0 and @loaded >= @wanted}
      on.change={tick(if checked { @wanted } else { 0 })}
    />
    if 0 < @loaded < @wanted {
      <span class="badge danger">"{@wanted - @loaded} more to load"</span>
    } else if @loaded > @wanted {
      <span class="badge">"{@loaded} loaded"</span>
    }
  </label>
}

pub view DownloadButton(list: PackingList, status: list_status, title: Str) {
  // A press doesn't wait for the change, since its file would be short if that were taken back.
  <button
    class="ghost"
    on.click={
      if status.is_behind {
        fail calls.invalid("No spreadsheet was made. Press again once the new figures have come.")
      }
      Files.download(File([spreadsheet(list)], "{title}.csv"))
    }
  >
    <Icon name={icons.download}/>
    "Spreadsheet"
  </button>
}

fn spreadsheet(list: PackingList) -> Text {
  var sheet = csv.Writer.for_people(',', [:words])
  totals = totals_in(list)
  at_least = if list.is_finished { "" } else { " at least" }
  sheet.write_row([Text("Item")] + totals.map(total => Text("{total.label}{at_least}")))
  for line in list.lines {
    sheet.write_row([line.load.name] + totals.map(total => Text("{total.on_line(list, line).0}")))
  }

  for reason in why_unfinished(list) { sheet.write_row([reason] + totals.map(_ => Text(""))) }

  // Without the byte-order mark, Excel garbles accented letters.
  "\u{feff}{sheet.take_text()}"
}
