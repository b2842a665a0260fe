// The parts of a form that picks some of the orchestra's instruments, and says how many of each.
import calls
import icons { Icon }
import text_search
import widgets/combobox { Combobox }
import ../../src/instruments { InstrumentName, ListedInstrument }
import ./parts { PickerFrame }

// `id` is none for the offer to add what has been typed to the orchestra's list.
data Choice { id: Text?, name: InstrumentName }

// An instrument that's being added to the orchestra's list, or else has the reason why it wasn't.
pub data Addition { key name: InstrumentName, failure: Text? = none }

// What has been asked for, but isn't in the form's draft.
pub data Unfinished { typed: Text = "", additions: List<Addition> = [] }

// `count` draws the CountField for that place in `chosen_ids`, with the label that it's given.
// `on.drop` gets a place too.
pub view InstrumentPicker(
  chosen_ids: List<Text>,
  edit unfinished: Unfinished,
  on.pick: Text,
  on.drop: Int,
  count: view(Int, Text),
) {
  live listed = Server.instruments.list()
  live being_added = @unfinished.additions.filter(it => it.failure is none)
  live offered = if @listed is some(all) {
    choices(all, chosen_ids, @unfinished.typed.trim()).filter(choice => {
      not @being_added.any(it => text_search.equals_no_case(it.name, choice.name))
    })
  } else {
    []
  }

  fn pick(choice: Choice) {
    forget(choice.name)
    if choice.id is some(id) {
      if not chosen_ids.has(id) { on.pick(id) }
    } else {
      @unfinished.additions.push(Addition { name: choice.name })
      add(choice.name)
    }
  }

  action add(name: InstrumentName) {
    queue if running

    id = await Server.instruments.add(name) catch error {
      for edit it in @unfinished.additions {
        if it.name == name { it.failure = error.message }
      }

      return
    }

    await on.pick(id)
    forget(name)
  }

  fn forget(name: Str) {
    @unfinished.additions.retain(it => not text_search.equals_no_case(it.name, name))
  }

  // Someone else may have added it meanwhile.
  fn try_again(name: InstrumentName) {
    pick(Choice {
      id: @listed?.first_where(it => text_search.equals_no_case(it.name, name))?.id,
      name,
    })
  }

  <div class="picker">
    <label for="instrument-search">"Large instruments"</label>
    for i, id in chosen_ids key id {
      called = @listed?.first_where(it => it.id == id)?.name else "…"
      <div class="row instrument-need">
        <span>{called}</span>
        count(i, "How many: {called}")
        <DropButton name={called} on.remove={on.drop(i)}/>
      </div>
    }
    for addition in @unfinished.additions {
      <AdditionRow
        addition={addition}
        on.retry={try_again(addition.name)}
        on.remove={forget(addition.name)}
      />
    }
    <PickerFrame is_loading={@listed is none} no_matches="No matches">
      view picker(no_options) {
        <Combobox
          id="instrument-search"
          placeholder="Add an instrument…"
          mode={:auto_highlight}
          text={@unfinished.typed}
          options={@offered}
          no_options={no_options}
          on.input={@unfinished.typed = value}
          on.pick={
            // This isn't left for a reply, since by then the field may have the next name.
            @unfinished.typed = ""
            pick(value)
          }
        >
          view row(choice) {
            if choice.id is none {
              "Add “{choice.name}” to the orchestra's list"
            } else {
              {choice.name}
            }
          }
        </Combobox>
      }
    </PickerFrame>
  </div>
}

pub view CountField(label: Str, ...input) {
  <input aria-label={label} inputmode="numeric" required .../>
}

view AdditionRow(addition: Addition, on.retry, on.remove) {
  name = addition.name

  <div class="row instrument-need">
    <span>{name}</span>
    if addition.failure is none {
      <small class="muted">"Adding…"</small>
    } else {
      <button type="button" class="small" aria-label="Try again: {name}" on.click={on.retry()}>
        "Try again"
      </button>
      <DropButton name={name} on.remove={on.remove()}/>
    }
  </div>
  if addition.failure is some(reason) {
    <small class="field-error" role="alert">"Not added. {reason}"</small>
  }
}

view DropButton(name: Str, on.remove) {
  <button type="button" class="ghost icon" aria-label="Drop {name}" on.click={on.remove()}>
    <Icon name={icons.x}/>
  </button>
}

// The form would be saved without that instrument, and the packing lists would then be wrong.
pub fn check_none_is_half_entered(unfinished: Unfinished) {
  if unfinished.additions.any(it => it.failure is none) {
    fail calls.invalid("That instrument is still being added. Save again once it's shown.")
  }

  if unfinished.additions.first() is some(failed) {
    fail calls.invalid("{failed.name} hasn't been added. Try again, or drop it.")
  }

  if not unfinished.typed.is_blank() {
    fail calls.invalid("Pick that instrument from the list, or delete it.")
  }
}

fn choices(listed: [ListedInstrument], chosen_ids: [Text], typed: Str) -> List<Choice> {
  var found = listed
    .filter(it => text_search.contains(it.name, typed) and not chosen_ids.has(it.id))
    .map(it => Choice { id: it.id, name: it.name })
  is_new = not listed.any(it => text_search.equals_no_case(it.name, typed))
  if is_new and InstrumentName.of(typed) is some(name) { found.push(Choice { id: none, name }) }
  found
}
