// Pickers on a poor signal.
import test_tabs { BrowserTab, css, role, wait }
import server/scenarios
import ./backstage { Backstage, new_backstage, pick }
import ./company { playing, saved_needs }
import ./instruments
import ./main { play }

with scenarios, test_tabs

fn instrument_count(it: Backstage) -> Int { it.sam.send(Server.instruments.list()).size }

fn fill_in_percussion(tab: BrowserTab) {
  tab.click("Fill in Percussion")
  tab.type("Players", "1")
}

// ## Before the list has come

test "Enter picks nothing while the instruments are loading, and then picks the one that's there" {
  play(() => {
    it = new_backstage()
    tab = it.ann.open_tab("/pieces/{it.march}")
    tab.set_network(:late_reply(3s), only: "instruments/list")
    fill_in_percussion(tab)
    pick(tab, "Large instruments", "Piano")
    expect tab.count(role(:option)) == 0 and tab.is_visible("Loading…")
    expect tab.value("Large instruments") == "Piano"

    wait(3s)
    tab.press("enter")
    tab.click("Save")
    expect saved_needs(it.ann, it.march, it.percussion)
      == playing(1, it.instrument("Grand piano"), 1)
    expect instrument_count(it) == 17
  })
}

test "with no signal, half a name doesn't become an instrument" {
  play(() => {
    it = new_backstage()
    tab = it.ann.open_tab("/pieces/{it.march}")
    tab.set_network(:offline)
    fill_in_percussion(tab)
    pick(tab, "Large instruments", "Timp")
    wait(10s)
    tab.set_network(:ok)
    wait(10s)
    expect instrument_count(it) == 17
    expect tab.value("Large instruments") == "Timp" and tab.count(css(".instrument-need")) == 0
  })
}

test "Add a piece doesn't say that nothing matches while the repertoire is on its way" {
  play(() => {
    it = new_backstage()
    tab = it.sam.open_tab("/programs/{it.york}?show=packing")
    tab.set_network(:late_reply(3s), only: "pieces/list")
    tab.click("Changeovers")
    tab.type("Add a piece", "March")
    expect not tab.has_text(css("body"), "Nothing in the repertoire matches")
    expect tab.is_visible("Loading…")

    wait(3s)
    expect tab.texts(role(:option)) == ["Holst: March"]
  })
}

// Every picker that fetches its own list. The concerts' picker has its screen's.
table Picker | button: Str            | field: Str          | query: Str         | typed: Str | offer: Str {
  entry      | "Edit Violins"         | "Large instruments" | "instruments/list" | "Tuba"     | "Tuba"
  hall       | "Edit Leeds Town Hall" | "Large instruments" | "instruments/list" | "Tuba"     | "Tuba"
  new_hall   | "New hall"             | "Large instruments" | "instruments/list" | "Tuba"     | "Tuba"
  leader     | "Edit Violins"         | "Leaders"           | "people/list"      | "sam"      | "sam (sam@example.com)"
  new_leader | "New section"          | "Leaders"           | "people/list"      | "sam"      | "sam (sam@example.com)"
  piece      | "Changeovers"          | "Add a piece"       | "pieces/list"      | "March"    | "Holst: March"
}

fn screen_with(it: Backstage, picker: Picker) -> BrowserTab {
  match picker {
    :entry => it.ann.open_tab("/pieces/{it.march}")
    :hall | :new_hall => it.sam.open_tab("/halls")
    :leader | :new_leader => it.sam.open_tab("/orchestra")
    :piece => it.sam.open_tab("/programs/{it.york}?show=packing")
  }
}

test "until any picker has its list, it says just that it's loading, whatever is typed" {
  set_time_limit(5m)
  play(() => {
    (it, picker) = (new_backstage(), Picker.all[each(0..Picker.all.size)])
    tab = screen_with(it, picker)
    if each(false, true) {
      tab.set_network(:offline)
    } else {
      tab.set_network(:late_reply(3s), only: picker.query)
    }

    tab.click(picker.button)
    said = tab.texts(css("body"))
    for typed in ["Zither", picker.typed] {
      pick(tab, picker.field, typed)
      expect tab.texts(css("body")) == said
      expect tab.value(picker.field) == typed and tab.is_visible("Loading…")
    }

    tab.set_network(:ok)
    wait(6s)
    expect not tab.is_visible("Loading…") and tab.texts(css("[role=option]")) == [picker.offer]
    expect instrument_count(it) == 17

    // With its list, it does have something to say of a name that isn't there.
    tab.type(picker.field, "Zither")
    expect ["Add “Zither”", "Nobody by that name", "Nothing in the repertoire"].any(words => {
      tab.has_text(css("body"), words)
    })
  })
}

// ## While a new instrument is being added

fn type_on(tab: BrowserTab, letters: Str) {
  for letter in letters.chars {
    tab.press(if letter == ' ' { "space" } else { "{letter}" })
  }
}

fn add_anvil_slowly(tab: BrowserTab) {
  tab.set_network(:late_reply(1s), only: "instruments/add")
  pick(tab, "Large instruments", "Anvil")
}

test "a new instrument's reply doesn't wipe the start of the next" {
  play(() => {
    it = new_backstage()
    tab = it.ann.open_tab("/pieces/{it.march}")
    fill_in_percussion(tab)
    add_anvil_slowly(tab)
    tab.type("Large instruments", "Har")
    wait(1.5s)
    type_on(tab, "p")
    tab.press("enter")
    tab.click("Save")
    expect tab.texts(css(".needs"))[0] == "1 stand, 1 × Anvil, 1 × Harp"
  })
}

test "nor all of the next, which then holds up Save" {
  play(() => {
    it = new_backstage()
    tab = it.ann.open_tab("/pieces/{it.march}")
    fill_in_percussion(tab)
    add_anvil_slowly(tab)
    tab.type("Large instruments", "Harp")
    wait(1.5s)
    expect tab.value("Large instruments") == "Harp"
    tab.press_in("Players", "enter")
    expect tab.has_text(css("form"), "Pick that instrument from the list, or delete it.")
    expect saved_needs(it.ann, it.march, it.percussion) is none
  })
}
