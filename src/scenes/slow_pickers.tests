// Pickers on a poor signal.
import test_tabs { BrowserTab, css, role, wait }
import server/scenarios
import ../entries
import ../halls
import ../instruments
import ../main { play }
import ../testing/orchestras { Backstage, new_backstage }
import ../testing/requests { instrument_called, playing, saved_needs }
import ../testing/screens { list_of, pick }

with scenarios, test_tabs

fn instrument_count(it: Backstage) -> Int { it.sam.send(Server.instruments.list()).size }

fn fill_in_percussion(tab: BrowserTab) {
  tab.click("Fill in Percussion")
  tab.type("Players", "1")
}

// ## Before the list has come

test "Enter picks nothing while the instruments are loading, and then picks the one that's there" {
  play(() => {
    it = new_backstage()
    tab = it.ann.open_tab("/pieces/{it.march}")
    tab.set_network(:late_reply(3s), only: "instruments/list")
    fill_in_percussion(tab)
    pick(tab, "Large instruments", "Piano")
    expect tab.count(role(:option)) == 0 and tab.is_visible("Loading…")
    expect tab.value("Large instruments") == "Piano"

    wait(3s)
    tab.press("enter")
    tab.click("Save")
    expect saved_needs(it.ann, it.march, it.percussion)
      == playing(1, instrument_called(it.sam, "Grand piano"), 1)
    expect instrument_count(it) == 17
  })
}

test "with no signal, half a name doesn't become an instrument" {
  play(() => {
    it = new_backstage()
    tab = it.ann.open_tab("/pieces/{it.march}")
    tab.set_network(:offline)
    fill_in_percussion(tab)
    pick(tab, "Large instruments", "Timp")
    wait(10s)
    tab.set_network(:ok)
    wait(10s)
    expect instrument_count(it) == 17
    expect tab.value("Large instruments") == "Timp" and tab.count(css(".instrument-need")) == 0
  })
}

test "Add a piece doesn't say that nothing matches while the repertoire is on its way" {
  play(() => {
    it = new_backstage()
    tab = it.sam.open_tab(list_of(it.york))
    tab.set_network(:late_reply(3s), only: "pieces/list")
    tab.click("Changeovers")
    tab.type("Add a piece", "March")
    expect not tab.has_text(css("body"), "Nothing in the repertoire matches")
    expect tab.is_visible("Loading…")

    wait(3s)
    expect tab.texts(role(:option)) == ["Holst: March"]
  })
}

// Every picker that fetches its own list. The concerts' picker has its screen's.
table Picker | button: Str            | field: Str          | query: Str         | typed: Str | offer: Str {
  entry      | "Edit Violins"         | "Large instruments" | "instruments/list" | "Tuba"     | "Tuba"
  hall       | "Edit Leeds Town Hall" | "Large instruments" | "instruments/list" | "Tuba"     | "Tuba"
  new_hall   | "New hall"             | "Large instruments" | "instruments/list" | "Tuba"     | "Tuba"
  leader     | "Edit Violins"         | "Leaders"           | "people/list"      | "sam"      | "sam (sam@example.com)"
  new_leader | "New section"          | "Leaders"           | "people/list"      | "sam"      | "sam (sam@example.com)"
  piece      | "Changeovers"          | "Add a piece"       | "pieces/list"      | "March"    | "Holst: March"
}

fn screen_with(it: Backstage, picker: Picker) -> BrowserTab {
  match picker {
    :entry => it.ann.open_tab("/pieces/{it.march}")
    :hall | :new_hall => it.sam.open_tab("/halls")
    :leader | :new_leader => it.sam.open_tab("/orchestra")
    :piece => it.sam.open_tab(list_of(it.york))
  }
}

test "until any picker has its list, it says just that it's loading, whatever is typed" {
  set_time_limit(5m)
  play(() => {
    (it, picker) = (new_backstage(), Picker.all[each(0..Picker.all.size)])
    tab = screen_with(it, picker)
    if each(false, true) {
      tab.set_network(:offline)
    } else {
      tab.set_network(:late_reply(3s), only: picker.query)
    }

    tab.click(picker.button)
    said = tab.texts(css("body"))
    for typed in ["Zither", picker.typed] {
      pick(tab, picker.field, typed)
      expect tab.texts(css("body")) == said
      expect tab.value(picker.field) == typed and tab.is_visible("Loading…")
    }

    tab.set_network(:ok)
    wait(6s)
    expect not tab.is_visible("Loading…") and tab.texts(css("[role=option]")) == [picker.offer]
    expect instrument_count(it) == 17

    // With its list, it does have something to say of a name that isn't there.
    tab.type(picker.field, "Zither")
    expect ["Add “Zither”", "Nobody by that name", "Nothing in the repertoire"].any(words => {
      tab.has_text(css("body"), words)
    })
  })
}

// ## While a new instrument is being added

fn type_on(tab: BrowserTab, letters: Str) {
  for letter in letters.chars {
    tab.press(if letter == ' ' { "space" } else { "{letter}" })
  }
}

fn add_anvil_slowly(tab: BrowserTab) {
  tab.set_network(:late_reply(1s), only: "instruments/add")
  pick(tab, "Large instruments", "Anvil")
}

test "a new instrument's reply doesn't wipe the start of the next" {
  play(() => {
    it = new_backstage()
    tab = it.ann.open_tab("/pieces/{it.march}")
    fill_in_percussion(tab)
    add_anvil_slowly(tab)
    tab.type("Large instruments", "Har")
    wait(1.5s)
    type_on(tab, "p")
    tab.press("enter")
    tab.click("Save")
    expect tab.texts(css(".needs"))[0] == "1 stand, 1 × Anvil, 1 × Harp"
  })
}

test "nor all of the next, which then holds up Save" {
  play(() => {
    it = new_backstage()
    tab = it.ann.open_tab("/pieces/{it.march}")
    fill_in_percussion(tab)
    add_anvil_slowly(tab)
    tab.type("Large instruments", "Harp")
    wait(1.5s)
    expect tab.value("Large instruments") == "Harp"
    tab.press_in("Players", "enter")
    expect tab.has_text(css("form"), "Pick that instrument from the list, or delete it.")
    expect saved_needs(it.ann, it.march, it.percussion) is none
  })
}

// Returns a tab whose form is open and can be saved, with no instruments yet.
fn form_for(it: Backstage, is_hall: Bool) -> BrowserTab {
  if is_hall {
    tab = it.sam.open_tab("/halls")
    tab.click("Edit Leeds Town Hall")
    return tab
  }

  tab = it.ann.open_tab("/pieces/{it.march}")
  fill_in_percussion(tab)
  tab
}

fn saved_instruments(it: Backstage, is_hall: Bool) -> List<Text> {
  loads = if is_hall {
    it.sam.send(Server.halls.list())[0].loads
  } else {
    it.sam.send(Server.entries.sheet(it.march)).on_stage
  }

  loads.filter(load => load.item is :instrument(_)).map(load => load.text)
}

// The next name is on the list, is new, or begins with the one that's being added.
test "between whichever two keys the reply comes, the form saves just what was typed" {
  set_time_limit(5m)
  play(() => {
    (it, is_hall, next) = (new_backstage(), each(false, true), each("Harp", "Gong", "Anvil case"))
    keys_before_reply = each(0, next.size / 2, next.size, next.size + 1)
    tab = form_for(it, is_hall)
    add_anvil_slowly(tab)
    for count in 0..=next.size + 1 {
      if count == keys_before_reply { wait(1.5s) }
      expect tab.value("Large instruments") == if count > next.size { "" } else { next[..count] }
      if count < next.size { type_on(tab, next[count..count + 1]) }
      if count == next.size { tab.press("enter") }
    }

    wait(1s)
    tab.click("Save")
    expect saved_instruments(it, is_hall) == ["1 × Anvil", "1 × {next}"]
  })
}

// It fails for want of a signal, or because someone else has just added it.
test "an instrument that couldn't be added holds up Save, until it's tried again or dropped" {
  set_time_limit(5m)
  play(() => {
    (it, is_hall, is_taken) = (new_backstage(), each(false, true), each(false, true))
    tab = form_for(it, is_hall)
    tab.set_network(if is_taken { :late_request(1s) } else { :offline })
    pick(tab, "Large instruments", "Anvil")
    if is_taken { _ = it.di.send(Server.instruments.add("Anvil")) }
    pick(tab, "Large instruments", "Harp")
    tab.type("Large instruments", "Tub")
    wait(if is_taken { 2s } else { 35s })
    tab.set_network(:ok)
    wait(2s)
    expect tab.value("Large instruments") == "Tub"
    expect tab.has_text(css(".field-error"), if is_taken { "already on" } else { "be reached" })

    tab.type("Large instruments", "")
    tab.press("tab")
    tab.click("Save")
    expect tab.has_text(css("form"), "Anvil hasn't been added")
    expect saved_instruments(it, is_hall).is_empty()

    // One of the two forms gives up on it.
    tab.click(if is_hall { "Drop Anvil" } else { "Try again: Anvil" })
    wait(1s)
    tab.click("Save")
    expect saved_instruments(it, is_hall).join(", ")
      == if is_hall { "1 × Harp" } else { "1 × Anvil, 1 × Harp" }
  })
}

test "an instrument that's added for a form which has been canceled isn't given to the next" {
  play(() => {
    it = new_backstage()
    tab = form_for(it, false)
    add_anvil_slowly(tab)
    tab.click("Cancel")
    fill_in_percussion(tab)
    tab.type("Large instruments", "Harp")
    wait(2s)
    expect tab.value("Large instruments") == "Harp" and tab.count(css(".instrument-need")) == 0
  })
}
