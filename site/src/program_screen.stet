// One program.
import calls
import router
import widgets/dialog
import ../../src/account
import ../../src/cue_sheet
import ../../src/programs { Outline }
import ./cue_list { CueList }
import ./layout { Shell }
import ./order_editor { RunningOrder }
import ./parts { EditOrRemove }
import ./program_form { ProgramDialog }
import ./today { is_past }
import ./wording

view ProgramScreen(id: Text) at "/programs/{id}" in Shell {
  live me = await Server.account.me()
  live program = await Server.programs.one(id)
  live sheet = await Server.cue_sheet.of_program(id)

  <title>{@program.outline.details.title}</title>
  <ProgramHeader program={@program.outline} may_edit={@me.is_manager}/>
  if is_past(@program.outline.details.date) {
    <p class="alert">"This concert is over. Its figures follow the entries as they are today."</p>
  }
  <div class="with-aside">
    <CueList sheet={@sheet}/>
    <RunningOrder program_id={id} slots={@program.slots} may_edit={@me.is_manager}/>
  </div>
}

view ProgramHeader(program: Outline, may_edit: Bool) {
  live title = program.details.title
  live decision = calls.deciding_on(program)
  var is_editing = false

  action remove() {
    skip if running

    detail = "Its pieces and their entries stay in the repertoire."
    if await dialog.confirm(
      "Remove {@title}?",
      detail: detail,
      accept: "Remove",
      is_destructive: true,
    ) {
      await Server.programs.remove(@decision.seen)
      router.replace("/")
    }
  }

  <header>
    <hgroup><h1>{@title}</h1><p>{wording.when_and_where(program.details)}</p></hgroup>
    if may_edit {
      <EditOrRemove name="this program" on.change={@is_editing = true} on.remove={remove()}/>
    }
  </header>
  if @is_editing {
    <ProgramDialog program={program} on.close={@is_editing = false}/>
  }
}
