// How many each section has in each of a program's pieces, with who has yet to say and what has
// been corrected.
import fields
import locale
import extra/data_table { Column }
import widgets/relative_time { RelativeTime }
import ../../src/cue_sheet { Cue }
import ../../src/lineup { Answer, ShownEntry }
import ./entry_parts { PlayerCount }
import ./matrix { Matrix }
import ./wording

// A data table wants flat rows. Every piece lists the sections in the same order, so `position`
// finds this one's line in each.
data Row { position: Size, section: Text, leaders: Text }

Row is fields.Fields

pub view SectionGrid(cues: List<Cue>) {
  live played = once_each(cues)
  live rows = rows_of(@played)
  live columns = columns_of(@played)

  <div class="with-aside">
    <Matrix
      rows={@rows}
      id_of={row => row.section}
      names={data_table.column("section", "Section", sortable: false, cell_class: "wrap")}
      columns={@columns}
      label="Players in each section"
      empty="This program has no pieces yet."
    >
      view cell(row, field) {
        if field.to_int() is some(column) {
          line = @played.get(column)?.lines.get(row.position) else return
          <PlayerCount players={line.entry?.answer.needs.players}/>
        } else {
          <span class="slot">
            <strong>{row.section}</strong><small class="muted">{row.leaders}</small>
          </span>
        }
      }
    </Matrix>
    <Corrections cues={@played}/>
  </div>
}

fn once_each(cues: [Cue]) -> List<Cue> { Map.of(cues, cue => (cue.piece.id, cue)).values() }

fn rows_of(cues: [Cue]) -> List<Row> {
  lines = cues.first()?.lines else return []
  List.filled_by(lines.size, position => {
    names = lines[position].leader_names
    leaders = if names.is_empty() { "No leader" } else { locale.list(names) }
    Row { position, section: lines[position].section, leaders }
  })
}

// A piece's column is named by its position.
fn columns_of(cues: [Cue]) -> List<Column> {
  var columns = List<Column>()
  for i, cue in cues {
    columns.push(
      data_table.column("{i}", heading_of(cue, cues), width: 116, numeric: true, has_data: false)
    )
  }

  columns
}

fn heading_of(cue: Cue, cues: [Cue]) -> Text {
  wording.piece_heading(cue.piece.details, cues.map(other => other.piece.details))
}

data Correction { key subject: (Text, Text), heading: Text, was: Answer, entry: ShownEntry }

const most_corrections_shown = 8

fn latest_corrections(cues: [Cue]) -> List<Correction> {
  var found = List<Correction>()
  for cue in cues {
    for line in cue.lines {
      entry = line.entry else continue
      was = entry.previous else continue
      heading = "{line.section}, {heading_of(cue, cues)}"
      found.push(Correction { subject: (cue.piece.id, line.section_id), heading, was, entry })
    }
  }

  found.sort_by(correction => correction.entry.saved_at)
  found.reverse()
  found.truncate(most_corrections_shown)
  found
}

view Corrections(cues: List<Cue>) {
  live latest = latest_corrections(cues)

  <aside class="card stack">
    <h2>"Latest corrections"</h2>
    if @latest.is_empty() {
      <p class="muted">"When a leader corrects an entry after a rehearsal, it shows here."</p>
    }
    for correction in @latest {
      <div class="correction">
        <strong>{correction.heading}</strong>
        <del>{wording.describe(correction.was)}</del>
        <ins>{wording.describe(correction.entry.answer)}</ins>
        <small class="muted">
          "{correction.entry.author}, "<RelativeTime at={correction.entry.saved_at} is_past={true}/>
        </small>
      </div>
    }
  </aside>
}
