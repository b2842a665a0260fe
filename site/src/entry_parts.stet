// How an entry is shown in a list, with the buttons that its leader gets.
import widgets/relative_time { RelativeTime }
import ../../src/entries
import ../../src/lineup { Line, ShownEntry }
import ./wording

// A blank and a tacet must never look alike, so a blank has no number at all.
pub view PlayerCount(players: Int?) {
  match players {
    none => <span class="players is-blank" role="img" aria-label="Not filled in">"?"</span>
    some(0) => <span class="players is-tacet">"tacet"</span>
    some(count) => <span class="players">"{count}"</span>
  }
}

pub view EntrySummary(entry: ShownEntry) {
  if entry.answer.needs.players == 0 {
    <span class="needs muted">"Not playing"</span>
  } else {
    <span class="needs">{wording.loads(entry.answer.loads)}</span>
  }
  if not entry.answer.needs.note.is_blank() { <q>{entry.answer.needs.note}</q> }
}

pub view Signature(entry: ShownEntry) {
  <small class="signature muted wide-only">
    "{entry.author}, "<RelativeTime at={entry.saved_at} is_past={true}/>
  </small>
}

// `subject` tells this row's buttons from the other rows'.
pub view EntryButtons(piece_id: Text, line: Line, subject: Str, on.open) {
  <span class="actions">
    if line.entry is none {
      <button
        class="small"
        aria-label="Mark tacet: {subject}"
        on.click={await Server.entries.mark_tacet(piece_id, line.section_id)}
      >
        "Mark tacet"
      </button>
      <button class="small" aria-label="Fill in {subject}" on.click={on.open()}>"Fill in"</button>
    } else {
      <button class="small" aria-label="Edit {subject}" on.click={on.open()}>"Edit"</button>
    }
  </span>
}
