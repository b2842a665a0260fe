// The fields in which someone types a name, and then picks it from a list.
import test_tabs { css, role, wait }
import server/scenarios
import ../entries
import ../main { play }
import ../testing/orchestras { new_backstage, new_company }
import ../testing/requests {
  hall_with_id, instrument_called, lending, playing, saved_needs, section_with_id,
}
import ../testing/screens { pick }

with scenarios, test_tabs

test "an entry isn't saved without an instrument that has been typed but not picked" {
  play(() => {
    it = new_company()
    tab = it.cy.open_tab("/pieces/{it.overture}")
    tab.click("Fill in Percussion")
    tab.type("Players", "2")
    tab.type("Large instruments", "Timpani")
    tab.press("tab")
    tab.click("Save")
    expect saved_needs(it.cy, it.overture, it.percussion) is none
    expect tab.has_text(css("form"), "Pick that instrument from the list, or delete it.")

    tab.type("Large instruments", "Timpani")
    tab.press("enter")
    tab.click("Save")
    expect saved_needs(it.cy, it.overture, it.percussion) == playing(2, it.timpani, 1)
  })
}

test "nor without one that's still being added to the orchestra's list" {
  play(() => {
    it = new_company()
    tab = it.cy.open_tab("/pieces/{it.overture}")
    tab.click("Fill in Percussion")
    tab.type("Players", "2")
    tab.type("Large instruments", "Anvil")
    tab.set_network(:late_request(5s))
    tab.press("enter")
    tab.click("Save")
    wait(10s)
    expect saved_needs(it.cy, it.overture, it.percussion) is none

    tab.click("Save")
    expect tab.is_visible("2 stands, 1 × Anvil")
  })
}

test "a double click drops one instrument, and the next keeps its count" {
  play(() => {
    (it, is_hall) = (new_backstage(), each(false, true))
    tab = if is_hall { it.sam.open_tab("/halls") } else { it.ann.open_tab("/pieces/{it.march}") }
    tab.click(if is_hall { "Edit Leeds Town Hall" } else { "Fill in Percussion" })
    if not is_hall { tab.type("Players", "1") }
    for name in ["Harp", "Timpani"] { pick(tab, "Large instruments", name) }
    tab.type("How many: Timpani", "3")
    tab.double_click("Drop Harp")
    expect tab.texts(css(".instrument-need")) == ["Timpani"]
    expect tab.value("How many: Timpani") == "3"

    tab.type("How many: Timpani", "4")
    tab.click("Save")
    timpani = instrument_called(it.sam, "Timpani")
    if is_hall {
      expect hall_with_id(it.sam, it.town_hall).details.instruments == lending(timpani, 4)
    } else {
      expect saved_needs(it.ann, it.march, it.percussion) == playing(1, timpani, 4)
    }
  })
}

test "a section isn't saved without a leader who has been typed but not picked" {
  play(() => {
    it = new_company()
    tab = it.sam.open_tab("/orchestra")
    tab.click("Edit Percussion")
    tab.type("Leaders", "ann")
    tab.press("tab")
    tab.click("Save")
    expect tab.has_text(css("dialog"), "Pick that person from the list, or delete their name.")

    tab.type("Leaders", "ann")
    tab.click(role(:option, "ann (ann@example.com)"))
    tab.click("Save")
    expect section_with_id(it.sam, it.percussion).leader_names == ["cy", "ann"]
  })
}

test "a section is held up just while the leaders' field shows a name" {
  play(() => {
    it = new_company()
    tab = it.sam.open_tab("/orchestra")
    tab.click("New section")
    tab.type("Name", "Harps")
    tab.type("Leaders", each("a", "nobody"))
    tab.press(each("escape", "backspace", "enter", "down"))
    tab.press("tab")
    is_left_typed = not tab.value("Leaders").is_empty()
    tab.press_in("Name", "enter")
    expect tab.is_visible("Save") == is_left_typed
  })
}

// The orchestra's list has the first two.
type Wanted = celesta | timpani | anvil | gong
type Ending = enter | tab | nothing | delete
data Request { wanted: Wanted, ending: Ending, is_slow: Bool }
type Requests = List<Request> where it.size <= 3

test "a form that closes has saved every instrument that its leader picked or left typed" (
  requests: Requests,
) {
  set_time_limit(5m)
  play(() => {
    it = new_company()
    tab = it.cy.open_tab("/pieces/{it.overture}")
    tab.click("Fill in Percussion")
    tab.type("Players", "2")
    var picked = Set<Text>(), left: Text? = none, is_waiting = false
    for request in requests {
      name = request.wanted.name
      if picked.has(name) { continue }
      tab.type("Large instruments", name)
      left = name
      match request.ending {
        :enter => {
          is_slow = request.is_slow and request.wanted is :anvil | :gong
          if is_slow { tab.set_network(:late_request(5s), optional: true) }
          tab.press("enter")
          _ = picked.add(name)
          left = none
          is_waiting = is_waiting or is_slow
        }
        :tab => tab.press("tab")
        :nothing => {}
        :delete => {
          tab.type("Large instruments", "")
          left = none
        }
      }
    }

    tab.press_in("Players", "enter")
    wait(30s)
    if tab.is_visible("Save") {
      // It's only held up while something is unfinished.
      expect left is not none or is_waiting
      expect saved_needs(it.cy, it.overture, it.percussion) is none
    } else {
      if left is some(name) { _ = picked.add(name) }
      on_stage = it.cy.send(Server.entries.sheet(it.overture)).on_stage
      saved =
        on_stage.filter(load => load.item is :instrument(_)).map(load => load.name.lower_ascii())
      expect picked.size == saved.size and saved.all(name => picked.has(name))
    }
  })
}
