// The example in README.md, step by step. Change the two together.
import test_tabs { BrowserTab, css, open_tab, role }
import server/scenarios
import ../main { play }
import ../testing/accounts { sign_in_by_form }
import ../testing/screens { pick, totals_in }

fn new_section(tab: BrowserTab, name: Str, choices: List<(Text, Text)>) {
  tab.click("New section")
  tab.type("Name", name)
  for (field, choice) in choices { tab.type(field, choice) }
  pick(tab, "Leaders", "Admin")
  tab.click("Save")
}

fn new_piece(tab: BrowserTab, title: Str, composer: Str, violins: Int) {
  tab.click("Repertoire")
  tab.click("New piece")
  tab.type("Title", title)
  tab.type(role(:field, "Composer"), composer)
  tab.click("Save")
  tab.click("Fill in Violins")
  tab.type("Players", "{violins}")
  tab.click("Save")
}

test "the README's example runs as shown" with scenarios, test_tabs {
  set_time_limit(2m)
  play(() => {
    tab = open_tab("/")
    sign_in_by_form(tab, "admin", "a-password")
    tab.click("Orchestra")
    new_section(tab, "Violins", [("They read from", "a stand between two")])
    new_section(tab, "Percussion", [
      ("Family", "Percussion"),
      ("They sit on", "nothing, they stand"),
    ])
    tab.type("New instrument", "Timpani")
    tab.click("Add")

    new_piece(tab, "Overture", "Rossini", 12)
    tab.click("Fill in Percussion")
    tab.type("Players", "1")
    pick(tab, "Large instruments", "Timpani")
    tab.type("How many: Timpani", "2")
    tab.click("Save")
    new_piece(tab, "Serenade", "Elgar", 15)

    tab.click("Programs")
    tab.click("New program")
    tab.type("Title", "York")
    tab.click("Save")
    for title in ["Overture", "Serenade"] { pick(tab, "Add a piece", title) }
    tab.click("Packing list")
    expect totals_in(tab) == "Chairs 15+ Stands 8+ Timpani 2+"
    expect tab.is_visible("Still waiting for Percussion, so these counts may grow.")

    tab.click("My entries 1 to fill in")
    tab.click("Mark tacet: Percussion in Serenade")
    tab.click("Programs")
    tab.click("York")
    tab.click("Packing list")
    expect tab.texts(css("tr")) == [
      "Item Pack On the truck Overture Serenade",
      "Chairs 15 12 15",
      "Stands 8 7 8",
      "Timpani 2 2 –",
    ]

    tab.click("Changeovers")
    expect tab.texts(css(".change"))[1]
      == "Changeover Carry off 2 × Timpani Carry on 3 chairs 1 stand Players Percussion 1 → 0 Violins 12 → 15"
  })
}
