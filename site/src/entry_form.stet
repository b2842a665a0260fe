// The dialog in which a leader says what their section needs for one piece.
import calls
import editing { Draft }
import widgets/dialog
import ../../share/needs { InstrumentNeed, Needs, Seating }
import ../../src/entries
import ../../src/instruments
import ../../src/lineup { Line }
import ./instrument_picker { ChosenInstrument, InstrumentPicker, check_none_is_half_entered }
import ./layout { Field }
import ./parts { FormDialog, SaveOrCancel }

pub view EntryDialog(piece_id: Text, piece_title: Str, line: Line, on.close) {
  live saved: Needs? = line.entry?.answer.needs
  live decision = calls.deciding_on(@saved)
  var draft = Draft.of(@saved)
  var typed_instrument = ""

  action clear() {
    skip if running

    detail = "{line.section} will be shown as still to fill in. If you don't play, enter 0 instead."
    if await dialog.confirm(
      "Clear this entry?",
      detail: detail,
      accept: "Clear",
      is_destructive: true,
    ) {
      await Server.entries.clear(piece_id, line.section_id, @decision.seen)
      await on.close()
    }
  }

  <FormDialog title={line.section} subtitle={piece_title} on.close={on.close()}>
    <form
      edits={edit @draft}
      key="{piece_id} {line.section_id}"
      on.submit={
        check_none_is_half_entered(@typed_instrument)
        await Server.entries.save(piece_id, line.section_id, form)
        on.close()
      }
    >
      <SeatingFields needs={edit @draft} seating={line.seating}/>
      <InstrumentFields chosen={edit @draft.instruments} typed={edit @typed_instrument}/>
      <Field
        label="Note for the crew"
        value={edit @draft.note}
        placeholder="Optional"
        autocomplete="off"
      />
      <SaveOrCancel on.cancel={on.close()}>
        if @saved is not none {
          <button type="button" class="ghost" on.click={clear()}>"Clear entry"</button>
        }
      </SaveOrCancel>
    </form>
  </FormDialog>
}

// The seats and stands that the players would usually get are the placeholders of their fields.
view SeatingFields(edit needs: Draft<Needs?>, seating: Seating) {
  live usual = Needs { players: @needs.players.value() else 0 }

  <div class="picker">
    <div class="field-row">
      <Field label="Players" value={edit @needs.players} inputmode="numeric" required autofocus/>
      <Field
        label={seating.seat_kind().label}
        value={edit @needs.seats}
        inputmode="numeric"
        placeholder="{@usual.seat_count(seating)}"
      />
      <Field
        label="Stands"
        value={edit @needs.stands}
        inputmode="numeric"
        placeholder="{@usual.stand_count(seating)}"
      />
    </div>
    <small class="muted">
      "{seating.describe()}, unless you type other numbers. Enter 0 players if you're tacet."
    </small>
  </div>
}

view InstrumentFields(edit chosen: Draft<List<InstrumentNeed>>, edit typed: Text) {
  live loaded = Server.instruments.list()
  live listed = @loaded else []

  <InstrumentPicker
    listed={@listed}
    chosen_ids={@chosen.map(need => Text(need.instrument_id.text()))}
    typed={edit @typed}
    on.pick={@chosen.push(Draft.of(InstrumentNeed { instrument_id: value }))}
  >
    for i, need in @chosen {
      <ChosenInstrument
        listed={@listed}
        instrument_id={need.instrument_id.text()}
        value={edit @chosen[i].count}
        on.remove={_ = @chosen.remove(i)}
      />
    }
  </InstrumentPicker>
}
