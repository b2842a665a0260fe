// How many each section has in each of a program's pieces, with who has yet to say and what has
// been corrected.
import locale
import widgets/relative_time { RelativeTime }
import ../../src/cue_sheet { Cue }
import ../../src/lineup { Answer, Line, ShownEntry }
import ./entry_parts { PlayerCount }
import ./matrix { Column, Matrix }
import ./wording

pub view SectionGrid(cues: List<Cue>) {
  live played = once_each(cues)
  live columns = columns_of(@played)

  // Every piece lists the sections in the same order, so a row's position finds its line in each.
  live sections: List<Line> = @played.first()?.lines else []

  <div class="with-aside">
    <Matrix
      names_label="Section"
      names={@sections.map(line => line.section)}
      columns={@columns}
      label="Players in each section"
      empty="This program has no pieces yet."
    >
      view name(row, _) {
        line = @sections.get(row) else return
        <span class="slot">
          <strong>{line.section}</strong><small class="muted">{leaders_of(line)}</small>
        </span>
      }

      view cell(row, piece) {
        line = @played.get(piece)?.lines.get(row) else return
        <PlayerCount players={line.entry?.answer.needs.players}/>
      }
    </Matrix>
    <Corrections cues={@played}/>
  </div>
}

fn once_each(cues: [Cue]) -> List<Cue> { Map.of(cues, cue => (cue.piece.id, cue)).values() }

fn leaders_of(line: Line) -> Text {
  if line.leader_names.is_empty() { "No leader" } else { locale.list(line.leader_names) }
}

// A column shows the piece at that position.
fn columns_of(cues: [Cue]) -> List<Column<Int>> {
  List.filled_by(cues.size, i => Column {
    shows: Int(i),
    label: heading_of(cues[i], cues),
    width: 116,
  })
}

fn heading_of(cue: Cue, cues: [Cue]) -> Text {
  wording.piece_heading(cue.piece.details, cues.map(other => other.piece.details))
}

data Correction { key subject: (Text, Text), heading: Text, was: Answer, entry: ShownEntry }

const most_corrections_shown = 8

fn latest_corrections(cues: [Cue]) -> List<Correction> {
  var found = List<Correction>()
  for cue in cues {
    for line in cue.lines {
      entry = line.entry else continue
      was = entry.previous else continue
      heading = "{line.section}, {heading_of(cue, cues)}"
      found.push(Correction { subject: (cue.piece.id, line.section_id), heading, was, entry })
    }
  }

  found.sort_by(correction => correction.entry.saved_at)
  found.reverse()
  found.truncate(most_corrections_shown)
  found
}

view Corrections(cues: List<Cue>) {
  live latest = latest_corrections(cues)

  <aside class="card stack">
    <h2>"Latest corrections"</h2>
    if @latest.is_empty() {
      <p class="muted">"When a leader corrects an entry after a rehearsal, it shows here."</p>
    }
    for correction in @latest {
      <div class="correction">
        <strong>{correction.heading}</strong>
        <del>{wording.describe(correction.was)}</del>
        <ins>{wording.describe(correction.entry.answer)}</ins>
        <small class="muted">
          "{correction.entry.author}, "<RelativeTime at={correction.entry.saved_at} is_past={true}/>
        </small>
      </div>
    }
  </aside>
}
