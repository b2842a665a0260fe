// Pickers on a poor signal.
import test_tabs { BrowserTab, css, role, wait }
import server/scenarios
import ../share/needs { Needs }
import ./backstage { Backstage, new_backstage, pick }
import ./company { playing, saved_needs }
import ./instruments
import ./main { play }

with scenarios, test_tabs

fn instrument_count(it: Backstage) -> Int { it.sam.send(Server.instruments.list()).size }

fn fill_in_percussion(tab: BrowserTab) {
  tab.click("Fill in Percussion")
  tab.type("Players", "1")
}

// ## Before the list has come

test "Enter picks nothing while the instruments are loading, and then picks the one that's there" {
  play(() => {
    it = new_backstage()
    tab = it.ann.open_tab("/pieces/{it.march}")
    tab.set_network(:late_reply(3s), only: "instruments/list")
    fill_in_percussion(tab)
    pick(tab, "Large instruments", "Piano")
    expect tab.count(role(:option)) == 0 and tab.is_visible("Loading…")
    expect tab.value("Large instruments") == "Piano"

    wait(3s)
    tab.press("enter")
    tab.click("Save")
    expect saved_needs(it.ann, it.march, it.percussion)
      == playing(1, it.instrument("Grand piano"), 1)
    expect instrument_count(it) == 17
  })
}

test "with no signal, half a name doesn't become an instrument" {
  play(() => {
    it = new_backstage()
    tab = it.ann.open_tab("/pieces/{it.march}")
    tab.set_network(:offline)
    fill_in_percussion(tab)
    pick(tab, "Large instruments", "Timp")
    wait(10s)
    tab.set_network(:ok)
    wait(10s)
    expect instrument_count(it) == 17
    expect tab.value("Large instruments") == "Timp" and tab.count(css(".instrument-need")) == 0
  })
}

test "Add a piece doesn't say that nothing matches while the repertoire is on its way" {
  play(() => {
    it = new_backstage()
    tab = it.sam.open_tab("/programs/{it.york}?show=packing")
    tab.set_network(:late_reply(3s), only: "pieces/list")
    tab.click("Changeovers")
    tab.type("Add a piece", "March")
    expect not tab.has_text(css("body"), "Nothing in the repertoire matches")
    expect tab.is_visible("Loading…")

    wait(3s)
    expect tab.texts(role(:option)) == ["Holst: March"]
  })
}
