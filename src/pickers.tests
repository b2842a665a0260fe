// The fields in which someone types a name, and then picks it from a list.
import test_tabs { css, role, wait }
import server/scenarios
import ./company { new_company, playing, saved_needs }
import ./main { play }
import ./sections { section_with_id }

with scenarios, test_tabs

test "an entry isn't saved without an instrument that has been typed but not picked" {
  play(() => {
    it = new_company()
    tab = it.cy.open_tab("/pieces/{it.overture}")
    tab.click("Fill in Percussion")
    tab.type("Players", "2")
    tab.type("Large instruments", "Timpani")
    tab.press("tab")
    tab.click("Save")
    expect saved_needs(it.cy, it.overture, it.percussion) is none
    expect tab.has_text(css("form"), "Pick that instrument from the list, or delete it.")

    tab.type("Large instruments", "Timpani")
    tab.press("enter")
    tab.click("Save")
    expect saved_needs(it.cy, it.overture, it.percussion) == playing(2, it.timpani, 1)
  })
}

test "nor without one that's still being added to the orchestra's list" {
  play(() => {
    it = new_company()
    tab = it.cy.open_tab("/pieces/{it.overture}")
    tab.click("Fill in Percussion")
    tab.type("Players", "2")
    tab.type("Large instruments", "Anvil")
    tab.set_network(:late_request(5s))
    tab.press("enter")
    tab.click("Save")
    wait(10s)
    expect saved_needs(it.cy, it.overture, it.percussion) is none

    tab.click("Save")
    expect tab.is_visible("2 stands, 1 × Anvil")
  })
}

test "a section isn't saved without a leader who has been typed but not picked" {
  play(() => {
    it = new_company()
    tab = it.sam.open_tab("/orchestra")
    tab.click("Edit Percussion")
    tab.type("Leaders", "ann")
    tab.press("tab")
    tab.click("Save")
    expect tab.has_text(css("dialog"), "Pick that person from the list, or delete their name.")

    tab.type("Leaders", "ann")
    tab.click(role(:option, "ann"))
    tab.click("Save")
    expect section_with_id(it.sam, it.percussion).leader_names == ["cy", "ann"]
  })
}
