import test_tabs { css, wait }
import server/scenarios
import ./main { play }
import ./testing/accounts { signed_in }
import ./testing/requests { add_program }

test "a stage manager adds a program, changes its venue, and removes it" with scenarios, test_tabs {
  play(() => {
    tab = signed_in("admin").open_tab("/")
    tab.click("New program")
    tab.type("Title", "Gala")
    tab.type("Date", "2027-03-12")
    tab.click("Save")
    tab.click("Edit this program")
    tab.type("Venue", "Town Hall")
    tab.click("Save")
    expect tab.is_visible("Mar 12, 2027 · Town Hall")
    tab.click("Remove this program")
    tab.click("Remove")
    expect tab.is_visible("No concerts are coming up.")
  })
}

test "concerts are listed by date, and one is past from the day after it"
    with scenarios, test_tabs {
  play(() => {
    admin = signed_in("admin")
    _ = add_program(admin, [], "Someday")
    _ = add_program(admin, [], "Next year", "2028-01-05")
    _ = add_program(admin, [], "Tonight", "2027-03-01")
    _ = add_program(admin, [], "Last night", "2027-02-28")
    tab = admin.open_tab("/")
    expect tab.texts(css(".coming h2")) == ["Tonight", "Next year", "Someday"]
    expect tab.texts(css(".past h2")) == ["Last night"]

    tab.hide()
    wait(16h)
    tab.show()
    expect tab.texts(css(".past h2")) == ["Tonight", "Last night"]
    tab.click("Tonight")
    expect tab.has_text(css("main"), "This concert is over.")
  })
}
