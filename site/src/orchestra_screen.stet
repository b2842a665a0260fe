// The orchestra's sections, their leaders, and its large instruments.
import calls
import icons { Icon }
import locale
import widgets/dialog
import ../../share/families { Family }
import ../../src/account
import ../../src/instruments
import ../../src/sections { ListedSection }
import ../../src/standard_orchestra
import ./instrument_list { InstrumentList }
import ./layout { Shell }
import ./parts { EditOrRemove }
import ./section_form { NewSectionDialog, SectionDialog }
import ./wording

view OrchestraScreen() at "/orchestra" in Shell {
  live me = await Server.account.me()
  live all_sections = await Server.sections.list()
  live all_instruments = await Server.instruments.list()
  var is_adding = false

  // The dialog isn't in its row, which moves if the section changes family.
  var open_id: Text? = none

  <title>"Orchestra"</title>
  <header>
    <hgroup>
      <h1>"Orchestra"</h1><p>"Who leads each section, and how it's usually seated."</p>
    </hgroup>
    if @me.is_manager {
      <button class="primary" on.click={@is_adding = true}>
        <Icon name={icons.plus}/>"New section"
      </button>
    }
  </header>
  if @is_adding { <NewSectionDialog on.close={@is_adding = false}/> }
  if @all_sections.first_where(section => @open_id == section.id) is some(open) {
    <SectionDialog section={open} on.close={@open_id = none}/>
  }
  <div class="with-aside">
    <div class="families">
      if @all_sections.is_empty() { <NoSections may_edit={@me.is_manager}/> }
      for family in Family.all key family {
        members = @all_sections.filter(section => section.details.family == family)
        if members.is_empty() { continue }
        <div>
          <h2 class="family family-{family.name}">{family.label}</h2>
          <ul class="list sections">
            for section in members {
              <SectionRow
                section={section}
                may_edit={@me.is_manager}
                on.open={@open_id = section.id}
              />
            }
          </ul>
        </div>
      }
    </div>
    <InstrumentList listed={@all_instruments} me={@me}/>
  </div>
}

view NoSections(may_edit: Bool) {
  <div class="empty">
    <p>"There are no sections yet."</p>
    if may_edit {
      <button on.click={await Server.standard_orchestra.set_up()}>
        "Start with a symphony orchestra"
      </button>
    }
  </div>
}

view SectionRow(section: ListedSection, may_edit: Bool, on.open) {
  live name = section.details.name
  live decision = calls.deciding_on(section)

  action remove() {
    skip if running

    detail = wording.entries_go_too(section.entry_count)
    if await dialog.confirm(
      "Remove {@name}?",
      detail: detail,
      accept: "Remove",
      is_destructive: true,
    ) {
      await Server.sections.remove(@decision.seen)
    }
  }

  <li>
    <div><strong>{@name}</strong><small>{section.details.seating.describe()}</small></div>
    if section.leader_names.is_empty() {
      <span class="leaders badge warning">"No leader"</span>
    } else {
      <span class="leaders">{locale.list(section.leader_names)}</span>
    }
    if may_edit {
      <EditOrRemove name={@name} on.change={on.open()} on.remove={remove()}/>
    }
  </li>
}
