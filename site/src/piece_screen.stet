// One piece, and what each section needs for it.
import calls
import locale
import router
import ../../share/families { Family }
import ../../src/account
import ../../src/entries { Sheet }
import ../../src/lineup { Line }
import ../../src/pieces { ListedPiece }
import ./entry_form { EntryDialog }
import ./entry_parts { EntryButtons, EntrySummary, PlayerCount, Signature }
import ./layout { Shell }
import ./parts { EditOrRemove }
import ./piece_form { PieceDialog }
import ./stage_plot { StagePlot }
import ./wording

view PieceScreen(id: Text) at "/pieces/{id}" in Shell {
  live me = await Server.account.me()
  live piece = await Server.pieces.one(id)
  live sheet = await Server.entries.sheet(id)

  // The dialog isn't in its row, which moves if the section changes family.
  var open_id: Text? = none

  <title>{@piece.details.title}</title>
  <PieceHeader piece={@piece} may_edit={@me.is_manager}/>
  <div class="with-aside">
    <div class="families">
      if not @sheet.lines.is_empty() { <StagePlot lines={@sheet.lines}/> }
      if @sheet.lines.is_empty() { <p class="empty">"The orchestra has no sections yet."</p> }
      for family in Family.all key family {
        lines = @sheet.lines.filter(line => line.family == family)
        if lines.is_empty() { continue }
        <div>
          <h2 class="family family-{family.name}">{family.label}</h2>
          <ul class="list lines">
            for line in lines {
              <LineRow
                piece_id={id}
                line={line}
                may_edit={@me.led_section_ids.has(line.section_id)}
                on.open={@open_id = line.section_id}
              />
            }
          </ul>
        </div>
      }
    </div>
    <Totals sheet={@sheet} players={@piece.players}/>
  </div>
  if @sheet.lines.first_where(line => @open_id == line.section_id) is some(open) {
    <EntryDialog
      piece_id={id}
      piece_title={@piece.details.title}
      line={open}
      on.close={@open_id = none}
    />
  }
}

view PieceHeader(piece: ListedPiece, may_edit: Bool) {
  live title = piece.details.title
  live decision = calls.deciding_on(piece)
  var is_editing = false

  <header>
    <hgroup><h1>{@title}</h1><p>{wording.byline(piece.details)}</p></hgroup>
    if may_edit {
      <EditOrRemove
        name={@title}
        label="this piece"
        detail={wording.entries_go_too(piece.entry_count)}
        on.change={@is_editing = true}
        on.remove={
          await Server.pieces.remove(@decision.seen)
          router.replace("/pieces")
        }
      />
    }
  </header>
  if @is_editing {
    <PieceDialog piece={piece} on.close={@is_editing = false}/>
  }
}

view LineRow(piece_id: Text, line: Line, may_edit: Bool, on.open) {
  <li tabindex="-1">
    <PlayerCount players={line.entry?.answer.needs.players}/>
    <div>
      <strong>{line.section}</strong>
      if line.entry is some(entry) {
        <EntrySummary entry={entry}/>
      } else if line.leader_names.is_empty() {
        <span class="needs warning">"Not filled in, and has no leader"</span>
      } else {
        <span class="needs warning">
          "Waiting for {locale.list(line.leader_names, :disjunction)}"
        </span>
      }
    </div>
    if line.entry is some(entry) { <Signature entry={entry}/> }
    if may_edit {
      <EntryButtons piece_id={piece_id} line={line} subject={line.section} on.open={on.open()}/>
    }
  </li>
}

view Totals(sheet: Sheet, players: Int) {
  live blank_count = sheet.lines.count(line => line.entry is none)

  <aside class="card stack">
    <h2>"On stage"</h2>
    if @blank_count > 0 {
      <p class="alert warning">
        "With {@blank_count.with_noun("section", "sections")} still to fill in, these may grow."
      </p>
    }
    <dl class="totals">
      <div><dt>"Players"</dt><dd>{wording.figure(players, sheet.is_finished)}</dd></div>
      for load in sheet.on_stage {
        <div><dt>{load.name}</dt><dd>{wording.figure(load.count, sheet.is_finished)}</dd></div>
      }
    </dl>
  </aside>
}
