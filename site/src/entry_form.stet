// The dialog in which a leader says what their section needs for one piece.
import calls { Seen }
import editing { Draft }
import widgets/dialog
import ../../share/needs { InstrumentNeed, Needs, Seating }
import ../../src/entries
import ../../src/lineup { Answer, Line }
import ./instrument_picker { CountField, InstrumentPicker, Unfinished, check_none_is_half_entered }
import ./layout { Field }
import ./parts { FormDialog, SaveOrCancel }
import ./their_changes { SavedField, TheirChanges, saved_field, saved_instruments }
import ./wording

pub view EntryDialog(piece_id: Text, piece_title: Str, line: Line, on.close) {
  live saved: Needs? = line.entry?.answer.needs
  var draft = Draft.of(@saved)
  var unfinished = Unfinished {}

  // A notice at the foot of a phone would cover the form's buttons.
  var clear_was_refused = false

  // A yes clears only the answer that the question gave, whatever has been saved since.
  action clear(answer: Answer) {
    skip if running

    @clear_was_refused = false
    effect = "{line.section} will be shown as still to fill in. If you don't play, enter 0 instead."
    if await dialog.confirm(
      "Clear this entry?",
      detail: "It says “{wording.describe(answer)}”. {effect}",
      accept: "Clear",
      is_destructive: true,
    ) {
      // allow(unchecked-edit): the question quotes `answer`, which no refresh changes.
      await Server.entries.clear(
        piece_id,
        line.section_id,
        Seen.of(some(copy answer.needs)),
      ) catch error {
        if error.code != "changed_elsewhere" { fail error }
        @clear_was_refused = true
        return
      }

      await on.close()
    }
  }

  <FormDialog title={line.section} subtitle={piece_title} on.close={on.close()}>
    <form
      edits={edit @draft}
      key="{piece_id} {line.section_id}"
      on.submit={
        check_none_is_half_entered(@unfinished)
        await Server.entries.save(piece_id, line.section_id, form)
        on.close()
      }
    >
      <TheirChanges saved={fields_of(line)}/>
      <SeatingFields needs={edit @draft} seating={line.seating}/>
      <InstrumentPicker
        chosen_ids={@draft.instruments.map(need => Text(need.instrument_id.text()))}
        unfinished={edit @unfinished}
        on.pick={@draft.instruments.push(Draft.of(InstrumentNeed { instrument_id: value }))}
        on.drop={_ = @draft.instruments.remove(value)}
      >
        view count(i, label) {
          <CountField label={label} value={edit @draft.instruments[i].count}/>
        }
      </InstrumentPicker>
      <Field
        label="Note for the crew"
        value={edit @draft.note}
        placeholder="Optional"
        autocomplete="off"
      />
      <SaveOrCancel on.cancel={on.close()}>
        if line.entry is some(entry) {
          <button type="button" class="ghost" on.click={clear(entry.answer)}>"Clear entry"</button>
        }
      </SaveOrCancel>
      if @clear_was_refused {
        <p class="form-error" role="alert">
          "That wasn't cleared, because it had changed. Check it and try again."
        </p>
      }
    </form>
  </FormDialog>
}

fn fields_of(line: Line) -> List<SavedField> {
  answer = line.entry?.answer else return []
  Needs { players, seats, stands, instruments: _, note } = answer.needs
  [
    saved_field("Players", "{players}"),
    SavedField { ..saved_field(line.seating.seat_kind().label, or_usual(seats)), id: "seats" },
    saved_field("Stands", or_usual(stands)),
    saved_field("Note", note),
  ] + saved_instruments(answer.loads)
}

fn or_usual(count: Int?) -> Text {
  if count is some(given) { "{given}" } else { "as usual" }
}

// The seats and stands that the players would usually get are the placeholders of their fields.
view SeatingFields(edit needs: Draft<Needs?>, seating: Seating) {
  live usual = Needs { players: @needs.players.value() else 0 }

  <div class="picker">
    <div class="field-row">
      <Field label="Players" value={edit @needs.players} inputmode="numeric" required autofocus/>
      <Field
        label={seating.seat_kind().label}
        value={edit @needs.seats}
        inputmode="numeric"
        placeholder="{@usual.seat_count(seating)}"
      />
      <Field
        label="Stands"
        value={edit @needs.stands}
        inputmode="numeric"
        placeholder="{@usual.stand_count(seating)}"
      />
    </div>
    <small class="muted">
      "{seating.describe()}, unless you type other numbers. Enter 0 players if you're tacet."
    </small>
  </div>
}
