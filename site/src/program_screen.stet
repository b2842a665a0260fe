// One program: its running order, its changeovers and its packing list.
import calls
import router
import widgets/tabs
import ../../src/account
import ../../src/cue_sheet
import ../../src/halls { ListedHall }
import ../../src/packing
import ../../src/programs { ListedSlot, Outline }
import ./catching_up { Screen, list_status }
import ./cue_list { CueList }
import ./layout { Shell }
import ./order_editor { RunningOrder }
import ./packing_spreadsheet { SpreadsheetButton }
import ./packing_summary { Figure, PackingSummary }
import ./packing_table { PackingTable }
import ./packing_ticks { Truck }
import ./parts { EditOrRemove, PrintButton }
import ./program_form { ProgramDialog }
import ./section_grid { SectionGrid }
import ./today { is_past }
import ./wording

table Pane    | label: Str {
  changeovers | "Changeovers"
  packing     | "Packing list"
  sections    | "Sections"
}

view ProgramScreen(id: Text, edit show: Pane = :changeovers) at "/programs/{id}" in Shell {
  live me = await Server.account.me()
  live program = await Server.programs.one(id)
  live sheet = await Server.cue_sheet.of_program(id)
  live list = await Server.packing.of_program(id)
  live all_halls = await Server.halls.list()
  live status = list_status(@list, Screen.program(id))

  <title>{@program.outline.details.title}</title>
  <ProgramHeader program={@program.outline} all_halls={@all_halls} may_edit={@me.is_manager}/>
  if is_past(@program.outline.details.date) {
    <p class="alert">"This concert is over. Its figures follow the entries as they are today."</p>
  }
  <PackingSummary list={@list} status={@status}>
    <Figure label="Music" value={playing_time(@program.slots)}/>
  </PackingSummary>
  <tabs.Tabs
    id="panes"
    aria-label="Views of the program"
    items={Pane.all}
    selected={@show}
    on.select={@show = value}
  >
    view label(pane) { {pane.label} }
  </tabs.Tabs>
  <tabs.Panel id="panes" class="stack">
    match @show {
      :changeovers => {
        <div class="with-aside">
          <CueList sheet={@sheet}/>
          <RunningOrder program_id={id} slots={@program.slots} may_edit={@me.is_manager}/>
        </div>
      }
      :sections => <SectionGrid cues={@sheet.cues}/>
      :packing => {
        <div class="row explanation">
          <p class="muted">
            if @list.borrowing is :nothing {
              "Each item is packed for the piece that needs the most of it."
            } else {
              "Need is the most that any one piece needs. We bring what isn't borrowed."
            }
          </p>
          <SpreadsheetButton list={@list} status={@status} title={@program.outline.details.title}/>
        </div>
        <PackingTable list={@list} truck={Truck.program(id)} may_edit={@me.is_manager}/>
      }
    }
  </tabs.Panel>
}

fn playing_time(slots: [ListedSlot]) -> Text {
  played = slots.filter_map(slot => slot.piece?.details)
  lengths = played.filter_map(piece => piece.minutes)
  "{wording.figure(lengths.sum(minutes => Int(minutes)), lengths.size == played.size)} min"
}

view ProgramHeader(program: Outline, all_halls: List<ListedHall>, may_edit: Bool) {
  live title = program.details.title
  live decision = calls.deciding_on(program)
  var is_editing = false

  <header>
    <hgroup><h1>{@title}</h1><p>{wording.when_and_where(program.billing)}</p></hgroup>
    <PrintButton/>
    if may_edit {
      <EditOrRemove
        name={@title}
        label="this program"
        detail="Its pieces and their entries stay in the repertoire."
        on.change={@is_editing = true}
        on.remove={
          await Server.programs.remove(@decision.seen)
          router.replace("/")
        }
      />
    }
  </header>
  if @is_editing {
    <ProgramDialog program={program} all_halls={all_halls} on.close={@is_editing = false}/>
  }
}
