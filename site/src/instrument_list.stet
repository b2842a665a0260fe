// The list of large instruments, beside the sections on the orchestra's screen.
import calls
import editing { Draft }
import ../../src/account { Me }
import ../../src/instruments { ListedInstrument }
import ./name_form { NameDialog, NameField }
import ./parts { EditOrRemove }

pub view InstrumentList(listed: List<ListedInstrument>, me: Me) {
  <aside class="card stack">
    <hgroup>
      <h2>"Large instruments"</h2>
      <p>"Every section picks from this list, so nothing is packed twice."</p>
    </hgroup>
    if me.is_manager or not me.led_section_ids.is_empty() {
      <form
        class="row"
        on.submit={
          _ = await Server.instruments.add(form)
          form.reset()
        }
      >
        <div>
          <input name="name" aria-label="New instrument" placeholder="New instrument" required/>
        </div>
        <button>"Add"</button>
      </form>
    }
    if listed.is_empty() { <p class="muted">"There are none yet."</p> }
    <ul class="list compact instruments">
      for instrument in listed {
        <InstrumentRow instrument={instrument} may_edit={me.is_manager}/>
      }
    </ul>
  </aside>
}

view InstrumentRow(instrument: ListedInstrument, may_edit: Bool) {
  live decision = calls.deciding_on(instrument)
  var is_editing = false

  <li>
    <div>{instrument.name}</div>
    if may_edit {
      <EditOrRemove
        name={instrument.name}
        on.change={@is_editing = true}
        on.remove={await Server.instruments.remove(@decision.seen)}
      />
    }
    if @is_editing {
      <RenameDialog instrument={instrument} on.close={@is_editing = false}/>
    }
  </li>
}

view RenameDialog(instrument: ListedInstrument, on.close) {
  var draft = Draft.of(instrument.name)

  <NameDialog
    title="Rename instrument"
    edits={edit @draft}
    key={instrument.id}
    on.close={on.close()}
    on.submit={
      await Server.instruments.rename(instrument.id, form)
      on.close()
    }
  >
    <NameField value={edit @draft}/>
  </NameDialog>
}
