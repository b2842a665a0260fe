// A leader's entries, beginning with the blanks that the next concert is waiting for.
import text_search
import ../../src/duties { Duty }
import ../../src/programs { Billing }
import ./entry_form { EntryDialog }
import ./entry_parts { EntryButtons, EntrySummary, PlayerCount, Signature }
import ./layout { Shell }
import ./today { is_past }
import ./wording

view MyEntriesScreen(edit search: Text = "") at "/my-entries" in Shell {
  live mine = await Server.duties.mine()
  live found = @mine.filter(duty => {
    @search.words().all(word => text_search.contains("{duty.piece.composer} {subject(duty)}", word))
  })

  live blank = @found.filter(duty => duty.line.entry is none).sorted_by(duty => urgency(duty))
  live filled = @found.filter(duty => duty.line.entry is not none)

  // The dialog isn't in its row, which moves to the other list when anyone fills it in.
  var open_id: (Text, Text)? = none

  <title>"My entries"</title>
  <header>
    <hgroup>
      <h1>"My entries"</h1>
      <p>"Say what you need for each piece, and correct it after rehearsals."</p>
    </hgroup>
    <input
      class="search"
      type="search"
      aria-label="Search"
      placeholder="Search"
      value={edit @search}
    />
  </header>
  if @mine.is_empty() {
    <p class="empty">
      "Pieces are listed here once you lead a section and the repertoire has some."
    </p>
  } else if @found.is_empty() {
    <p class="empty">"Nothing matches that search."</p>
  } else if @mine.all(duty => duty.line.entry is not none) {
    <p class="alert success">"Nobody is waiting for you. Every piece is filled in."</p>
  }
  <DutyList
    class="blank"
    title="Still to fill in"
    listed={@blank}
    on.open={@open_id = id_of(value)}
  />
  <DutyList class="filled" title="Filled in" listed={@filled} on.open={@open_id = id_of(value)}/>
  if @mine.first_where(duty => @open_id == id_of(duty)) is some(open) {
    <EntryDialog
      piece_id={open.piece_id}
      piece_title={open.piece.title}
      line={open.line}
      on.close={@open_id = none}
    />
  }
}

view DutyList(title: Str, listed: List<Duty>, on.open: Duty, ...section) {
  if listed.is_empty() { return }

  <section ...>
    <h2>{title}</h2>
    <ul class="list lines">
      for duty in listed key id_of(duty) { <DutyRow duty={duty} on.open={on.open(duty)}/> }
    </ul>
  </section>
}

view DutyRow(duty: Duty, on.open) {
  <li tabindex="-1">
    <PlayerCount players={duty.line.entry?.answer.needs.players}/>
    <div>
      <span class="composer">"{duty.piece.composer} · {duty.line.section}"</span>
      <a class="work" href="/pieces/{duty.piece_id}">{duty.piece.title}</a>
      if duty.line.entry is some(entry) {
        <EntrySummary entry={entry}/>
      } else if next_concert(duty) is some(concert) {
        <span class="needs warning">"Needed for {wording.program_label(concert)}"</span>
      } else {
        <span class="needs muted">"Not in a coming concert"</span>
      }
    </div>
    if duty.line.entry is some(entry) { <Signature entry={entry}/> }
    <EntryButtons
      piece_id={duty.piece_id}
      line={duty.line}
      subject={subject(duty)}
      on.open={on.open()}
    />
  </li>
}

fn id_of(duty: Duty) -> (Text, Text) { (duty.piece_id, duty.line.section_id) }
fn subject(duty: Duty) -> Text { "{duty.line.section} in {duty.piece.title}" }

fn next_concert(duty: Duty) -> Billing? {
  duty.concerts.first_where(concert => not is_past(concert.date))
}

// The soonest concert comes first, then those with no date, and then pieces that aren't programmed.
fn urgency(duty: Duty) -> (Int, Text) {
  concert = next_concert(duty) else return (2, "")
  if concert.date is some(date) { (0, "{date}") } else { (1, "") }
}
