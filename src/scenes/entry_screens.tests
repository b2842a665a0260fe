// Leaders at work on a piece's screen.
import test_tabs { BrowserTab, css, role }
import server/scenarios
import ../../share/needs { Needs }
import ../main { play }
import ../testing/accounts { invited }
import ../testing/orchestras { new_company, rehearsed_company }
import ../testing/requests { fill_in, saved_needs }

with scenarios, test_tabs

fn pick_instrument(tab: BrowserTab, typed: Str, option: Str) {
  tab.type("Large instruments", typed)
  tab.click(role(:option, option))
}

test "a piece's screen shows each section's needs, and adds them up" {
  play(() => {
    it = rehearsed_company()
    tab = invited("pat").0.open_tab("/pieces/{it.nocturne}")
    expect tab.texts(css(".lines strong")) == ["Horns", "Percussion", "Violas"]
    expect tab.texts(css(".lines .players")) == ["2", "2", "12"]
    expect tab.texts(css(".lines .needs"))
      == ["2 chairs, 2 stands", "1 chair, 1 stand, 1 × Celesta", "12 chairs, 6 stands"]
    expect tab.texts(css(".totals dt")) == ["Players", "Chairs", "Stands", "Celesta"]
    expect tab.texts(css(".totals dd")) == ["16", "15", "9", "1"]
    expect tab.is_visible("Second horn starts offstage") and tab.count(css("main button")) == 0
  })
}

test "a blank and a tacet look different, and a blank leaves the totals open" {
  play(() => {
    it = new_company()
    fill_in(it.ann, it.overture, it.violas, Needs { players: 9 })
    tab = it.bo.open_tab("/pieces/{it.overture}")
    expect tab.count(css(".lines button")) == 2
    tab.click("Mark tacet: Horns")
    expect tab.texts(css(".lines .players")) == ["tacet", "?", "9"]
    expect tab.texts(css(".lines .needs"))
      == ["Not playing", "Waiting for cy", "9 chairs, 5 stands"]
    expect tab.texts(css(".totals dd")) == ["9+", "9+", "5+"]

    tab.click("Repertoire")
    expect tab.texts(css("tbody td:nth-child(4)")) == ["?", "?", "9+"]
    expect tab.texts(css("tbody .badge")) == ["3 to fill in", "3 to fill in", "1 to fill in"]
  })
}

test "a leader fills in an entry, corrects it, and clears it" {
  play(() => {
    it = new_company()
    tab = it.ann.open_tab("/pieces/{it.overture}")
    tab.click("Fill in Violas")
    tab.type("Players", "9")
    expect tab.attribute("Chairs", "placeholder") == "9"
      and tab.attribute("Stands", "placeholder") == "5"
    tab.click("Save")
    expect tab.is_visible("9 chairs, 5 stands")

    tab.click("Edit Violas")
    tab.type("Stands", "6")
    tab.click("Save")
    expect tab.is_visible("9 chairs, 6 stands")

    tab.click("Edit Violas")
    tab.click("Clear entry")
    tab.click("Clear")
    expect tab.is_visible("Waiting for ann") and not tab.is_visible("Save")
  })
}

test "a leader picks instruments, and adds one that isn't on the list" {
  play(() => {
    it = new_company()
    tab = it.cy.open_tab("/pieces/{it.overture}")
    tab.click("Fill in Percussion")
    tab.type("Players", "2")
    pick_instrument(tab, "tim", "Timpani")
    tab.type("How many: Timpani", "4")
    pick_instrument(tab, "cel", "Celesta")
    pick_instrument(tab, "Anvil", "Add “Anvil” to the orchestra's list")
    tab.click("Drop Celesta")
    tab.click("Save")
    expect tab.is_visible("2 stands, 1 × Anvil, 4 × Timpani")
  })
}

test "an empty form isn't saved as nobody, and a mistake is explained" {
  play(() => {
    it = new_company()
    tab = it.cy.open_tab("/pieces/{it.overture}")
    tab.click("Fill in Percussion")
    tab.click("Save")
    tab.type("Players", "-1")
    tab.click("Save")
    expect tab.is_visible("Enter a number from 0 to 200.")

    tab.type("Players", "0")
    pick_instrument(tab, "tim", "Timpani")
    tab.click("Save")
    expect tab.has_text(css("form"), "With no players, a section can't need")
    expect saved_needs(it.cy, it.overture, it.percussion) is none
  })
}

test "the stage plot has a dot for each player, and a question mark for a blank" {
  play(() => {
    it = new_company()
    fill_in(it.ann, it.overture, it.violas, Needs { players: 9, seats: 10 })
    fill_in(it.bo, it.overture, it.horns, Needs { players: 0 })
    tab = it.sam.open_tab("/pieces/{it.overture}")
    expect tab.count(css(".plot circle")) == 9
      and tab.count(css(".plot .family-strings circle")) == 9
    expect tab.texts(css(".plot .is-blank text")) == ["Percussion", "?"]
    expect tab.texts(css(".plot .is-tacet text")) == ["Horns"]
  })
}
