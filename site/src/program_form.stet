// The dialogs in which a stage manager adds a program, or changes its heading.
import editing { Draft }
import router
import ../../src/programs { Outline, ProgramDetails }
import ./layout { Field }
import ./parts { FormDialog, SaveOrCancel }
import ./wording

pub view NewProgramDialog(others: List<Outline>, on.close) {
  var draft = Draft<ProgramDetails>.blank()

  <FormDialog title="New program" on.close={on.close()}>
    <form
      edits={edit @draft}
      key="new"
      on.submit={
        id = await Server.programs.add(form)
        router.push("/programs/{id}")
      }
    >
      <ProgramFields program={edit @draft}/>
      if not others.is_empty() {
        <label>
          "Copy the running order from"
          <select name="same_as">
            <option value="">"Nowhere, start empty"</option>
            for other in others key other.id {
              <option value={other.id}>{wording.program_label(other.details)}</option>
            }
          </select>
        </label>
      }
      <SaveOrCancel on.cancel={on.close()}/>
    </form>
  </FormDialog>
}

pub view ProgramDialog(program: Outline, on.close) {
  var draft = Draft.of(program.details)

  <FormDialog title="Edit program" on.close={on.close()}>
    <form
      edits={edit @draft}
      key={program.id}
      on.submit={
        await Server.programs.update(program.id, form)
        on.close()
      }
    >
      <ProgramFields program={edit @draft}/>
      <SaveOrCancel on.cancel={on.close()}/>
    </form>
  </FormDialog>
}

view ProgramFields(edit program: Draft<ProgramDetails>) {
  <Field label="Title" value={edit @program.title} required autofocus autocomplete="off"/>
  <div class="field-row">
    <Field label="Venue" value={edit @program.venue} placeholder="Optional" autocomplete="off"/>
    <Field label="Date" type="date" value={edit @program.date}/>
  </div>
}
