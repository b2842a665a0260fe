// A list that's behind a change which has been made on its own screen.
import test_tabs { BrowserTab, css, wait }
import server/scenarios
import ./backstage { Backstage, new_backstage, pick }
import ./circuit { list_of, spreadsheet_of, totals_in, tour_of }
import ./main { play }
import ./tours

with scenarios, test_tabs

// The screen and the printout have to agree.
fn is_warning(tab: BrowserTab) -> Bool {
  is_on_screen = tab.has_text(css("main"), "figures are out of date")
  tab.set_printing(true)
  expect tab.has_text(css("main"), "figures are out of date") == is_on_screen
  tab.set_printing(false)
  is_on_screen
}

fn tour_of_york(it: Backstage, is_saved: Bool) -> BrowserTab {
  if not is_saved { return it.sam.open_tab(tour_of([it.york])) }
  it.sam.open_tab("/tours/{it.sam.send(Server.tours.add([it.york], "North"))}")
}

test "a tour is out of date, and has no spreadsheet, until a new concert's figures come" {
  play(() => {
    (it, is_saved) = (new_backstage(), each(false, true))
    tab = tour_of_york(it, is_saved)
    expect totals_in(tab) == "Chairs 6 Stands 3" and not is_warning(tab)
    tab.set_network(:late_reply(3s), only: if is_saved { "set_concert" } else { "of_tour" })
    pick(tab, "Concerts", "Hull")
    wait(1s)
    tab.click("Spreadsheet")
    expect tab.downloads().is_empty()
    expect is_warning(tab) and tab.has_text(css("main"), "No spreadsheet")

    wait(3s)
    expect not is_warning(tab) and not tab.has_text(css("main"), "No spreadsheet")
    expect spreadsheet_of(tab) == ["Item,Pack", "Chairs,16", "Stands,8"]
  })
}

test "with no signal, a tour is out of date for as long as it shows the new concert" {
  play(() => {
    (it, is_saved) = (new_backstage(), each(false, true))
    tab = tour_of_york(it, is_saved)
    tab.set_network(:offline)
    pick(tab, "Concerts", "Hull")
    for time in [1s, 10s, 30s] {
      wait(time)
      expect is_warning(tab) == tab.is_visible("Remove: Hull (No date yet)")
    }

    // A saved tour has taken the change back by itself.
    if not is_saved { tab.click("Remove: Hull (No date yet)") }
    expect not is_warning(tab) and spreadsheet_of(tab) == ["Item,Pack", "Chairs,6", "Stands,3"]
  })
}

test "a concert is out of date, and has no spreadsheet, until a mark's figures come" {
  play(() => {
    it = new_backstage()
    tab = it.sam.open_tab(list_of(it.leeds))
    tab.set_network(:late_request(3s))
    tab.click("Bring our own: Chairs")
    wait(1.9s)
    tab.click("Spreadsheet")
    expect tab.downloads().is_empty()
    expect is_warning(tab) and totals_in(tab) == "Chairs 16 12 4 Stands 8 0 8"

    wait(2s)
    expect not is_warning(tab) and totals_in(tab) == "Chairs 16 0 16 Stands 8 0 8"
    expect spreadsheet_of(tab)[1] == "Chairs,16,0,16"
  })
}

test "neither a tick nor a lost signal holds anything up" {
  play(() => {
    it = new_backstage()
    tab = it.sam.open_tab(list_of(it.leeds))
    tab.set_network(each(:offline, :lost_reply(1000)))
    tab.click("Loaded: Chairs")
    for i, time in [1s, 10s, 30s] {
      wait(time)
      expect not is_warning(tab) and spreadsheet_of(tab)[1] == "Chairs,16,12,4"
      expect tab.downloads().size == i + 1
    }
  })
}
