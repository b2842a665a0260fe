// The dialogs in which a stage manager adds a hall, or changes one.
import editing { Draft }
import ../../share/needs { Seat }
import ../../src/halls { HallDetails, InstrumentLoan, ListedHall }
import ./instrument_picker { CountField, InstrumentPicker, Unfinished, check_none_is_half_entered }
import ./layout { Field }
import ./parts { FormDialog, SaveOrCancel }
import ./their_changes { SavedField, TheirChanges, saved_field, saved_instruments }

pub view NewHallDialog(on.close) {
  var draft = Draft<HallDetails>.blank()
  var unfinished = Unfinished {}

  <FormDialog title="New hall" on.close={on.close()}>
    <form
      edits={edit @draft}
      key="new"
      on.submit={
        check_none_is_half_entered(@unfinished)
        _ = await Server.halls.add(form)
        on.close()
      }
    >
      <HallFields hall={edit @draft} unfinished={edit @unfinished}/>
      <SaveOrCancel on.cancel={on.close()}/>
    </form>
  </FormDialog>
}

pub view HallDialog(hall: ListedHall, on.close) {
  var draft = Draft.of(hall.details)
  var unfinished = Unfinished {}

  <FormDialog title="Edit hall" on.close={on.close()}>
    <form
      edits={edit @draft}
      key={hall.id}
      on.submit={
        check_none_is_half_entered(@unfinished)
        await Server.halls.update(hall.id, form)
        on.close()
      }
    >
      <TheirChanges saved={fields_of(hall)}/>
      <HallFields hall={edit @draft} unfinished={edit @unfinished}/>
      <SaveOrCancel on.cancel={on.close()}/>
    </form>
  </FormDialog>
}

fn fields_of(hall: ListedHall) -> List<SavedField> {
  HallDetails { name, chairs, stools, benches, stands, instruments: _ } = hall.details
  [
    saved_field("Name", name),
    saved_field(Seat.chair.label, "{chairs}"),
    saved_field(Seat.stool.label, "{stools}"),
    saved_field(Seat.bench.label, "{benches}"),
    saved_field("Stands", "{stands}"),
  ] + saved_instruments(hall.loads)
}

view HallFields(edit hall: Draft<HallDetails>, edit unfinished: Unfinished) {
  <Field label="Name" value={edit @hall.name} required autofocus autocomplete="off"/>
  <h3>"What it lends"</h3>
  <div class="field-row">
    <Field label={Seat.chair.label} value={edit @hall.chairs} inputmode="numeric"/>
    <Field label={Seat.stool.label} value={edit @hall.stools} inputmode="numeric"/>
    <Field label={Seat.bench.label} value={edit @hall.benches} inputmode="numeric"/>
    <Field label="Stands" value={edit @hall.stands} inputmode="numeric"/>
  </div>
  <InstrumentPicker
    chosen_ids={@hall.instruments.map(loan => Text(loan.instrument_id.text()))}
    unfinished={edit @unfinished}
    on.pick={@hall.instruments.push(Draft.of(InstrumentLoan { instrument_id: value }))}
    on.drop={_ = @hall.instruments.remove(value)}
  >
    view count(i, label) {
      <CountField label={label} value={edit @hall.instruments[i].count}/>
    }
  </InstrumentPicker>
}
