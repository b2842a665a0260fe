// The dialogs in which a stage manager adds a section, or changes one.
import calls
import editing { Draft }
import text_search
import widgets/combobox { MultiSelect, Option }
import ../../share/families { Family }
import ../../share/needs { Seat, Seating, StandUse }
import ../../src/people { Person }
import ../../src/sections { ListedSection, SectionDetails }
import ./layout { Field }
import ./parts { FormDialog, PickerFrame, SaveOrCancel }
import ./their_changes { SavedField, TheirChanges, saved_field }

pub view NewSectionDialog(on.close) {
  var draft = Draft<SectionDetails>.blank().preset((edit new) => {
    new.family.set(:strings)
    new.seating.set(Seating { seat: :chair, stands: :own })
  })

  var typed_leader = ""

  <FormDialog title="New section" on.close={on.close()}>
    <form
      edits={edit @draft}
      key="new"
      on.submit={
        check_is_picked(@typed_leader)
        _ = await Server.sections.add(form)
        on.close()
      }
    >
      <SectionFields section={edit @draft} typed_leader={edit @typed_leader}/>
      <SaveOrCancel on.cancel={on.close()}/>
    </form>
  </FormDialog>
}

pub view SectionDialog(section: ListedSection, on.close) {
  live everyone = Server.people.list()
  var draft = Draft.of(section.details)
  var typed_leader = ""

  <FormDialog title="Edit section" on.close={on.close()}>
    <form
      edits={edit @draft}
      key={section.id}
      on.submit={
        check_is_picked(@typed_leader)
        await Server.sections.update(section.id, form)
        on.close()
      }
    >
      <TheirChanges saved={fields_of(section, @everyone else [])}/>
      <SectionFields section={edit @draft} typed_leader={edit @typed_leader}/>
      <SaveOrCancel on.cancel={on.close()}/>
    </form>
  </FormDialog>
}

// A leader has just their name until `everyone` has them too.
fn fields_of(section: ListedSection, everyone: [Person]) -> List<SavedField> {
  SectionDetails { name, family, seating, leader_ids } = section.details
  leaders = List.filled_by(leader_ids.size, i => {
    everyone.first_where(it => it.id == leader_ids[i]).map(person => label_of(person))
      else section.leader_names[i]
  })

  [
    saved_field("Name", name),
    saved_field("Family", family.label),
    saved_field("Seating", seating.describe()),
    saved_field("Leaders", leaders.join(", "), value: leader_ids.join(" ")),
  ]
}

// The section would be saved without that leader.
fn check_is_picked(typed_leader: Str) {
  if not typed_leader.is_blank() {
    fail calls.invalid("Pick that person from the list, or delete their name.")
  }
}

view SectionFields(edit section: Draft<SectionDetails>, edit typed_leader: Text) {
  <div class="field-row">
    <Field label="Name" value={edit @section.name} required autofocus autocomplete="off"/>
    <label>
      "Family"
      <select value={edit @section.family}>
        for family in Family.all key family { <option value={family}>{family.label}</option> }
      </select>
    </label>
  </div>
  <div class="field-row">
    <label>
      "They sit on"
      <select value={edit @section.seating.seat}>
        for seat in Seat.all key seat { <option value={seat}>{seat.several}</option> }
        <option value="">"nothing, they stand"</option>
      </select>
    </label>
    <label>
      "They read from"
      <select value={edit @section.seating.stands}>
        for stands in StandUse.all key stands { <option value={stands}>{stands.label}</option> }
      </select>
    </label>
  </div>
  <LeaderPicker leader_ids={edit @section.leader_ids} typed={edit @typed_leader}/>
}

view LeaderPicker(edit leader_ids: Draft<List<Text>>, edit typed: Text) {
  live everyone = Server.people.list()
  live eligible = (@everyone else []).filter(person => not person.is_disabled)
  live matches = @eligible.filter(person => text_search.contains(person.name, @typed))
  live chosen = (@leader_ids.value() else []).map(id => Option {
    value: id,
    label: @eligible.first_where(person => person.id == id).map(person => label_of(person))
      else "…",
  })

  <div class="picker" form-part={edit @leader_ids}>
    <label for="leaders">"Leaders"</label>
    <PickerFrame
      is_loading={@everyone is none}
      no_matches="Nobody by that name. Invite them from People."
    >
      view picker(no_options) {
        <MultiSelect
          id="leaders"
          chosen={@chosen}
          options={@matches.map(person => Option { value: person.id, label: label_of(person) })}
          no_options={no_options}
          on.search={@typed = value}
          on.change={@leader_ids.set(value.map(option => option.value))}
        />
      }
    </PickerFrame>
    <small class="muted">"Only they can fill in this section's entries."</small>
  </div>
}

// People choose their own names, so only the address says who someone is.
fn label_of(person: Person) -> Text { "{person.name} ({person.email})" }
