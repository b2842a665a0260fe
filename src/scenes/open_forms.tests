// Each form that's opened from a row, against each change that someone else can make to the rows.
import calls { Edit }
import test_tabs { BrowserTab, wait }
import server/scenarios
import ../../share/needs { Needs, Seating }
import ../instruments
import ../main { play }
import ../pieces { PieceDetails }
import ../sections { SectionDetails }
import ../testing/orchestras { Company, new_company }
import ../testing/requests { add_section, change_piece, change_section, fill_in }

table Form    | button: Str                      | field: Str {
  piece_entry | "Fill in Percussion"             | "Note for the crew"
  own_entry   | "Fill in Percussion in Overture" | "Note for the crew"
  section     | "Edit Percussion"                | "Name"
  instrument  | "Edit Timpani"                   | "Name"
}

type Change = family | seating | new_section | new_instrument | composer | entry

test "nobody else's change closes a form, or takes what has been typed" with scenarios, test_tabs {
  set_time_limit(2m)
  play(() => {
    (it, form) = (new_company(), Form.all[each(0..Form.all.size)])
    tab = screen_with(it, form)
    tab.click(form.button)
    tab.type(form.field, "Half typed")
    make(it, Change.all[each(0..Change.all.size)])
    wait(5s)
    expect tab.is_visible("Save") and tab.value(form.field) == "Half typed"
  })
}

fn screen_with(it: Company, form: Form) -> BrowserTab {
  match form {
    :piece_entry => it.cy.open_tab("/pieces/{it.overture}")
    :own_entry => it.cy.open_tab("/my-entries")
    :section | :instrument => it.sam.open_tab("/orchestra")
  }
}

fn make(it: Company, change: Change) {
  match change {
    :family =>
      change_section(it.sam, it.percussion, was => SectionDetails { ..was, family: :keyboards })
    :seating => change_section(it.sam, it.percussion, was => {
      SectionDetails { ..was, seating: Seating { seat: :stool, stands: :shared } }
    })
    :new_section => _ = add_section(it.sam, "Flutes", :woodwind)
    :new_instrument => _ = it.sam.send(Server.instruments.add("Anvil"))
    :composer => change_piece(it.sam, it.overture, was => PieceDetails { ..was, composer: "Auber" })
    :entry => fill_in(it.cy, it.overture, it.percussion, Needs { players: 2 })
  }
}
