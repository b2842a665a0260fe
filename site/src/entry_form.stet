// The dialog in which a leader says what their section needs for one piece.
import calls
import editing { Draft }
import icons { Icon }
import text_search
import widgets/combobox { Combobox }
import widgets/dialog
import ../../share/needs { InstrumentNeed, Needs, Seating }
import ../../src/entries
import ../../src/instruments { InstrumentName }
import ../../src/lineup { Line }
import ./layout { Field }
import ./parts { FormDialog, SaveOrCancel }

pub view EntryDialog(piece_id: Text, piece_title: Str, line: Line, on.close) {
  live saved: Needs? = line.entry?.answer.needs
  live decision = calls.deciding_on(@saved)
  var draft = Draft.of(@saved)
  var typed_instrument = ""

  // The entry would be saved without that instrument, which then wouldn't be packed.
  fn check_none_is_half_entered() {
    if not Server.instruments.add.pending.is_empty() {
      fail calls.invalid("That instrument is still being added. Save again once it's shown.")
    }

    if not @typed_instrument.is_blank() {
      fail calls.invalid("Pick that instrument from the list, or delete it.")
    }
  }

  action clear() {
    skip if running

    detail = "{line.section} will be shown as still to fill in. If you don't play, enter 0 instead."
    if await dialog.confirm(
      "Clear this entry?",
      detail: detail,
      accept: "Clear",
      is_destructive: true,
    ) {
      await Server.entries.clear(piece_id, line.section_id, @decision.seen)
      await on.close()
    }
  }

  <FormDialog title={line.section} subtitle={piece_title} on.close={on.close()}>
    <form
      edits={edit @draft}
      key="{piece_id} {line.section_id}"
      on.submit={
        check_none_is_half_entered()
        await Server.entries.save(piece_id, line.section_id, form)
        on.close()
      }
    >
      <SeatingFields needs={edit @draft} seating={line.seating}/>
      <InstrumentFields chosen={edit @draft.instruments} typed={edit @typed_instrument}/>
      <Field
        label="Note for the crew"
        value={edit @draft.note}
        placeholder="Optional"
        autocomplete="off"
      />
      <SaveOrCancel on.cancel={on.close()}>
        if @saved is not none {
          <button type="button" class="ghost" on.click={clear()}>"Clear entry"</button>
        }
      </SaveOrCancel>
    </form>
  </FormDialog>
}

// The seats and stands that the players would usually get are the placeholders of their fields.
view SeatingFields(edit needs: Draft<Needs?>, seating: Seating) {
  live usual = Needs { players: @needs.players.value() else 0 }

  <div class="picker">
    <div class="field-row">
      <Field label="Players" value={edit @needs.players} inputmode="numeric" required autofocus/>
      <Field
        label={seating.seat_kind().label}
        value={edit @needs.seats}
        inputmode="numeric"
        placeholder="{@usual.seat_count(seating)}"
      />
      <Field
        label="Stands"
        value={edit @needs.stands}
        inputmode="numeric"
        placeholder="{@usual.stand_count(seating)}"
      />
    </div>
    <small class="muted">
      "{seating.describe()}, unless you type other numbers. Enter 0 players if you're tacet."
    </small>
  </div>
}

// `id` is none for the offer to add what has been typed to the orchestra's list.
data Choice { id: Text?, name: InstrumentName }

view InstrumentFields(edit chosen: Draft<List<InstrumentNeed>>, edit typed: Text) {
  live loaded = Server.instruments.list()
  live listed = @loaded else []
  live chosen_ids = @chosen.map(need => Text(need.instrument_id.text()))

  action pick(choice: Choice) {
    queue if running

    id = choice.id else await Server.instruments.add(choice.name)
    @chosen.push(Draft.of(InstrumentNeed { instrument_id: id }))
    @typed = ""
  }

  <div class="picker">
    <label for="instrument-search">"Large instruments"</label>
    for i, need in @chosen {
      name = @listed.first_where(it => it.id == need.instrument_id.text())?.name else "…"
      <div class="row instrument-need">
        <span>{name}</span>
        <input
          aria-label="How many: {name}"
          inputmode="numeric"
          value={edit @chosen[i].count}
          required
        />
        <button
          type="button"
          class="ghost icon"
          aria-label="Drop {name}"
          on.click={_ = @chosen.remove(i)}
        >
          <Icon name={icons.x}/>
        </button>
      </div>
    }
    <Combobox
      id="instrument-search"
      placeholder="Add an instrument…"
      mode={:auto_highlight}
      text={@typed}
      options={choices(@listed, @chosen_ids, @typed.trim())}
      on.input={@typed = value}
      on.pick={pick(value)}
    >
      view row(choice) {
        if choice.id is none {
          "Add “{choice.name}” to the orchestra's list"
        } else {
          {choice.name}
        }
      }
    </Combobox>
  </div>
}

fn choices(listed: [instruments.ListedInstrument], chosen_ids: [Text], typed: Str) -> List<Choice> {
  var found = listed
    .filter(it => text_search.contains(it.name, typed) and not chosen_ids.has(it.id))
    .map(it => Choice { id: it.id, name: it.name })
  is_new = not listed.any(it => text_search.equals_no_case(it.name, typed))
  if is_new and InstrumentName.of(typed) is some(name) { found.push(Choice { id: none, name }) }
  found
}
