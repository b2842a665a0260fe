// A concert from the crew's side: each piece, and what's carried on and off around it.
import icons { Icon }
import ../../src/cue_sheet { Cue, CueSheet, StageChange }
import ../../src/lineup { Line, Load }
import ./stage_plot { StagePlot }
import ./wording

pub view CueList(sheet: CueSheet) {
  if sheet.cues.is_empty() {
    <p class="empty">"The changeovers will be listed here once the program has some pieces."</p>
    return
  }

  <ol class="cues">
    for i, cue in sheet.cues {
      <ChangeStep title={change_title(i, cue)} change={cue.change}>
        if i > 0 {
          <Reseating before={sheet.cues[i - 1].lines} after={cue.lines}/>
        }
      </ChangeStep>
      <PieceStep number={i + 1} cue={cue}/>
    }
    <ChangeStep title="After the concert" change={sheet.strike}/>
  </ol>
}

fn change_title(position: Int, cue: Cue) -> Text {
  if position == 0 { return "Before the concert" }
  if cue.follows_intermission { "During the intermission" } else { "Changeover" }
}

view ChangeStep(title: Str, change: StageChange, children: view()) {
  <li class="change" class.is-provisional={not change.is_finished}>
    <span class="marker"><Icon name={icons.arrow_left_right}/></span>
    <div class="stack">
      <h3>{title}</h3>
      if not change.is_finished {
        <p class="provisional">
          "Provisional: still waiting for {wording.awaited(change.waiting_for)}."
        </p>
      } else if change.carry_off.is_empty() and change.carry_on.is_empty() {
        <p class="muted">"Nothing is carried on or off."</p>
      }
      <Carry class="carry off" label="Carry off" loads={change.carry_off}/>
      <Carry class="carry on" label="Carry on" loads={change.carry_on}/>
      children()
    </div>
  </li>
}

view Carry(label: Str, loads: List<Load>, ...div) {
  if loads.is_empty() { return }

  <div ...>
    <h4>{label}</h4>
    <ul>
      for load in loads { <li>{load.text}</li> }
    </ul>
  </div>
}

// A chair that passes from one section to another isn't carried anywhere, but still has to be
// moved.
view Reseating(before: List<Line>, after: List<Line>) {
  live changes = after.filter_map(line => {
    was = try before.first_where(
      it => it.section_id == line.section_id
    )?.entry?.answer.needs.players
    players = try line.entry?.answer.needs.players
    if players == was { none } else { some(Text("{line.section} {was} → {players}")) }
  })

  if not @changes.is_empty() {
    <div class="carry reseating">
      <h4>"Players"</h4>
      <ul>
        for change in @changes { <li>{change}</li> }
      </ul>
    </div>
  }
}

view PieceStep(number: Int, cue: Cue) {
  live piece = cue.piece

  <li class="cue">
    <span class="marker">"{number}"</span>
    <div class="card">
      <div class="stack">
        <hgroup>
          <span class="composer">{@piece.details.composer}</span>
          <h3><a href="/pieces/{@piece.id}">{@piece.details.title}</a></h3>
        </hgroup>
        <OnStage cue={cue}/>
        for line in cue.lines {
          note = line.entry?.answer.needs.note else ""
          if not note.is_blank() {
            <p class="crew-note"><strong>"{line.section}: "</strong>{note}</p>
          }
        }
      </div>
      <StagePlot lines={cue.lines}/>
    </div>
  </li>
}

view OnStage(cue: Cue) {
  <p class="on-stage">
    if cue.piece.entry_count == 0 {
      "No section has filled this in yet."
    } else {
      <strong>
        {cue.piece.players.with_noun("player", "players")}
        if not cue.piece.is_finished { " so far" }
      </strong>
    }
    for i, load in cue.on_stage {
      if i == 0 { ": " } else { ", " }
      <span>{load.text}</span>
    }
  </p>
}
