// The parts of a form that picks some of the orchestra's instruments, and says how many of each.
import calls
import icons { Icon }
import text_search
import widgets/combobox { Combobox }
import ../../src/instruments { InstrumentName, ListedInstrument }
import ./parts { PickerFrame }

// `id` is none for the offer to add what has been typed to the orchestra's list.
data Choice { id: Text?, name: InstrumentName }

// `listed` is none until it has come. `children` are the rows of those that have been chosen.
pub view InstrumentPicker(
  listed: List<ListedInstrument>?,
  chosen_ids: List<Text>,
  edit typed: Text,
  on.pick: Text,
  children: view(),
) {
  action pick(choice: Choice) {
    queue if running

    id = choice.id else await Server.instruments.add(choice.name)
    await on.pick(id)
    @typed = ""
  }

  <div class="picker">
    <label for="instrument-search">"Large instruments"</label>
    children()
    <PickerFrame is_loading={listed is none}>
      <Combobox
        id="instrument-search"
        placeholder="Add an instrument…"
        mode={:auto_highlight}
        text={@typed}
        options={if listed is some(all) { choices(all, chosen_ids, @typed.trim()) } else { [] }}
        no_options={if listed is none { "" } else { "No matches" }}
        on.input={@typed = value}
        on.pick={pick(value)}
      >
        view row(choice) {
          if choice.id is none {
            "Add “{choice.name}” to the orchestra's list"
          } else {
            {choice.name}
          }
        }
      </Combobox>
    </PickerFrame>
  </div>
}

pub view ChosenInstrument(
  listed: List<ListedInstrument>?,
  instrument_id: Str,
  on.remove,
  ...input,
) {
  live called = listed?.first_where(it => it.id == instrument_id)?.name else "…"

  <div class="row instrument-need">
    <span>{@called}</span>
    <input aria-label="How many: {@called}" inputmode="numeric" required .../>
    <button type="button" class="ghost icon" aria-label="Drop {@called}" on.click={on.remove()}>
      <Icon name={icons.x}/>
    </button>
  </div>
}

// The form would be saved without that instrument, and the packing lists would then be wrong.
pub fn check_none_is_half_entered(typed: Str) {
  if not Server.instruments.add.pending.is_empty() {
    fail calls.invalid("That instrument is still being added. Save again once it's shown.")
  }

  if not typed.is_blank() {
    fail calls.invalid("Pick that instrument from the list, or delete it.")
  }
}

fn choices(listed: [ListedInstrument], chosen_ids: [Text], typed: Str) -> List<Choice> {
  var found = listed
    .filter(it => text_search.contains(it.name, typed) and not chosen_ids.has(it.id))
    .map(it => Choice { id: it.id, name: it.name })
  is_new = not listed.any(it => text_search.equals_no_case(it.name, typed))
  if is_new and InstrumentName.of(typed) is some(name) { found.push(Choice { id: none, name }) }
  found
}
