// The orchestra's sections, their leaders, and its large instruments.
import calls
import icons { Icon }
import locale
import widgets/dialog
import ../../share/families { Family }
import ../../src/account
import ../../src/duties
import ../../src/entries
import ../../src/instruments
import ../../src/sections { ListedSection }
import ../../src/standard_orchestra
import ./instrument_list { InstrumentList }
import ./layout { Shell }
import ./parts { EditOrRemove }
import ./section_form { NewSectionDialog, SectionDialog }
import ./wording

view OrchestraScreen() at "/orchestra" in Shell {
  live me = await Server.account.me()
  live all_sections = await Server.sections.list()
  live all_instruments = await Server.instruments.list()
  live my_blanks = await Server.duties.blanks()
  var is_adding = false

  // The dialog isn't in its row, which moves if the section changes family.
  var open_id: Text? = none

  <title>"Orchestra"</title>
  <header>
    <hgroup>
      <h1>"Orchestra"</h1><p>"Who leads each section, and how it's usually seated."</p>
    </hgroup>
    if @me.is_manager {
      <button class="primary" on.click={@is_adding = true}>
        <Icon name={icons.plus}/>"New section"
      </button>
    }
  </header>
  if @is_adding { <NewSectionDialog on.close={@is_adding = false}/> }
  if @all_sections.first_where(section => @open_id == section.id) is some(open) {
    <SectionDialog section={open} on.close={@open_id = none}/>
  }
  <div class="with-aside">
    <div class="families">
      if @all_sections.is_empty() { <NoSections may_edit={@me.is_manager}/> }
      if @me.is_manager and @me.led_section_ids.size < @all_sections.size {
        <p class="muted">
          "To mark a section tacet in all the rest, name yourself as one of its leaders."
        </p>
      }
      for family in Family.all key family {
        members = @all_sections.filter(section => section.details.family == family)
        if members.is_empty() { continue }
        <div>
          <h2 class="family family-{family.name}">{family.label}</h2>
          <ul class="list sections">
            for section in members {
              blanks = @my_blanks.first_where(it => it.section_id == section.id)?.piece_ids else []
              <SectionRow
                section={section}
                may_edit={@me.is_manager}
                blank_piece_ids={blanks}
                on.open={@open_id = section.id}
              />
            }
          </ul>
        </div>
      }
    </div>
    <InstrumentList listed={@all_instruments} me={@me}/>
  </div>
}

view NoSections(may_edit: Bool) {
  <div class="empty">
    <p>"There are no sections yet."</p>
    if may_edit {
      <button on.click={await Server.standard_orchestra.set_up()}>
        "Start with a symphony orchestra"
      </button>
    }
  </div>
}

// `blank_piece_ids` is empty unless the user leads the section.
view SectionRow(section: ListedSection, may_edit: Bool, blank_piece_ids: List<Text>, on.open) {
  live name = section.details.name
  live decision = calls.deciding_on(section)

  // A yes is for the blanks that the question counted, whatever has changed since.
  action mark_rest_tacet(piece_ids: List<Text>) {
    skip if running

    question = "Mark {@name} tacet in {piece_ids.size.with_noun("piece", "pieces")}?"
    if await dialog.confirm(question, accept: "Mark tacet") {
      await Server.entries.mark_rest_tacet(section.id, piece_ids)
    }
  }

  <li tabindex="-1">
    <div>
      <strong>{@name}</strong>
      <small>{section.details.seating.describe()}</small>
      if not blank_piece_ids.is_empty() {
        <button
          class="small mark-rest"
          aria-label="Mark the rest tacet: {@name}"
          on.click={mark_rest_tacet(blank_piece_ids)}
        >
          "Mark the rest tacet"
        </button>
      }
    </div>
    if section.leader_names.is_empty() {
      <span class="leaders badge warning">"No leader"</span>
    } else {
      <span class="leaders">{locale.list(section.leader_names)}</span>
    }
    if may_edit {
      <EditOrRemove
        name={@name}
        detail={wording.entries_go_too(section.entry_count)}
        on.change={on.open()}
        on.remove={await Server.sections.remove(@decision.seen)}
      />
    }
  </li>
}
