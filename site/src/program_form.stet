// The dialogs in which a stage manager adds a program, or changes its heading.
import editing { Draft }
import locale
import router
import ../../src/halls { ListedHall }
import ../../src/programs { Outline, ProgramDetails }
import ./layout { Field }
import ./parts { FormDialog, SaveOrCancel }
import ./their_changes { SavedField, TheirChanges, saved_field }
import ./wording

pub view NewProgramDialog(others: List<Outline>, all_halls: List<ListedHall>, on.close) {
  var draft = Draft<ProgramDetails>.blank()

  <FormDialog title="New program" on.close={on.close()}>
    <form
      edits={edit @draft}
      key="new"
      on.submit={
        id = await Server.programs.add(form)
        router.push("/programs/{id}")
      }
    >
      <ProgramFields program={edit @draft} all_halls={all_halls}/>
      if not others.is_empty() {
        <label>
          "Copy the running order from"
          <select name="same_as">
            <option value="">"Nowhere, start empty"</option>
            for other in others key other.id {
              <option value={other.id}>{wording.program_label(other.billing)}</option>
            }
          </select>
        </label>
      }
      <SaveOrCancel on.cancel={on.close()}/>
    </form>
  </FormDialog>
}

pub view ProgramDialog(program: Outline, all_halls: List<ListedHall>, on.close) {
  var draft = Draft.of(program.details)

  <FormDialog title="Edit program" on.close={on.close()}>
    <form
      edits={edit @draft}
      key={program.id}
      on.submit={
        await Server.programs.update(program.id, form)
        on.close()
      }
    >
      <TheirChanges saved={fields_of(program)}/>
      <ProgramFields program={edit @draft} all_halls={all_halls}/>
      <SaveOrCancel on.cancel={on.close()}/>
    </form>
  </FormDialog>
}

fn fields_of(program: Outline) -> List<SavedField> {
  ProgramDetails { title, venue, date, hall_id } = program.details
  [
    saved_field("Title", title),
    saved_field("Hall", if hall_id is none { "" } else { program.billing.venue }, value: hall_id),
    saved_field("Date", date.map(day => locale.date(day)) else ""),
    saved_field("Venue", venue),
  ]
}

view ProgramFields(edit program: Draft<ProgramDetails>, all_halls: List<ListedHall>) {
  <Field label="Title" value={edit @program.title} required autofocus autocomplete="off"/>
  <div class="field-row">
    <label>
      "Hall"
      <select value={edit @program.hall_id}>
        <option value="">"No hall"</option>
        for hall in all_halls { <option value={hall.id}>{hall.details.name}</option> }
      </select>
    </label>
    <Field label="Date" type="date" value={edit @program.date}/>
  </div>
  if @program.hall_id.text().is_empty() {
    <Field label="Venue" value={edit @program.venue} placeholder="Optional" autocomplete="off"/>
  }
}
