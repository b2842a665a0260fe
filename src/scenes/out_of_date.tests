// A list that's behind a change which has been made on its own screen.
import test_tabs { BrowserTab, css, wait }
import server/scenarios
import ../halls
import ../main { play }
import ../running_order
import ../testing/orchestras { Backstage, new_backstage }
import ../testing/screens { list_of, pick, spreadsheet_of, totals_in, tour_of }
import ../tours

with scenarios, test_tabs

fn shows_warning(tab: BrowserTab) -> Bool { tab.has_text(css("main"), "figures are out of date") }

// The screen and the printout have to agree.
fn is_warning(tab: BrowserTab) -> Bool {
  is_on_screen = shows_warning(tab)
  tab.set_printing(true)
  expect shows_warning(tab) == is_on_screen
  tab.set_printing(false)
  is_on_screen
}

fn tour_of_york(it: Backstage, is_saved: Bool) -> BrowserTab {
  if not is_saved { return it.sam.open_tab(tour_of([it.york])) }
  it.sam.open_tab("/tours/{it.sam.send(Server.tours.add([it.york], "North"))}")
}

test "a tour is out of date, and has no spreadsheet, until a new concert's figures come" {
  set_time_limit(2m)
  play(() => {
    (it, is_saved) = (new_backstage(), each(false, true))
    tab = tour_of_york(it, is_saved)
    expect totals_in(tab) == "Chairs 6 Stands 3" and not is_warning(tab)
    tab.set_network(:late_reply(3s), only: if is_saved { "set_concert" } else { "of_tour" })
    pick(tab, "Concerts", "Hull")
    wait(1s)
    tab.click("Spreadsheet")
    expect tab.downloads().is_empty()
    expect is_warning(tab) and tab.has_text(css("body"), "No spreadsheet")

    wait(3s)
    expect not is_warning(tab) and tab.downloads().is_empty()
    expect spreadsheet_of(tab) == ["Item,Pack", "Chairs,16", "Stands,8"]
    expect not tab.has_text(css("body"), "No spreadsheet")
  })
}

test "with no signal, a tour is out of date for as long as it shows the new concert" {
  set_time_limit(2m)
  play(() => {
    (it, is_saved) = (new_backstage(), each(false, true))
    tab = tour_of_york(it, is_saved)
    tab.set_network(:offline)
    pick(tab, "Concerts", "Hull")
    for time in [1s, 10s, 30s] {
      wait(time)
      expect is_warning(tab) == tab.is_visible("Remove: Hull (No date yet)")
    }

    // A saved tour has taken the change back by itself.
    if not is_saved { tab.click("Remove: Hull (No date yet)") }
    expect not is_warning(tab) and spreadsheet_of(tab) == ["Item,Pack", "Chairs,6", "Stands,3"]
  })
}

test "a concert is out of date, and has no spreadsheet, until a mark's figures come" {
  play(() => {
    it = new_backstage()
    tab = it.sam.open_tab(list_of(it.leeds))
    tab.set_network(:late_request(3s))
    tab.click("Bring our own: Chairs")
    wait(1.9s)
    tab.click("Spreadsheet")
    expect tab.downloads().is_empty()
    expect is_warning(tab) and totals_in(tab) == "Chairs 16 12 4 Stands 8 0 8"

    wait(2s)
    expect not is_warning(tab) and totals_in(tab) == "Chairs 16 0 16 Stands 8 0 8"
    expect spreadsheet_of(tab)[1] == "Chairs,16,0,16"
  })
}

test "a mark that may have been saved leaves its list out of date until the server has said" {
  set_time_limit(2m)
  play(() => {
    it = new_backstage()
    tab = it.sam.open_tab(list_of(it.leeds))
    tab.set_network(:lost_reply(1000), only: it.leeds)
    tab.click("Bring our own: Chairs")

    // A hidden tab doesn't follow changes, which would bring the figures another way.
    tab.hide()
    wait(1m)
    expect tab.has_text(css("body"), "may or may not have been saved")
    expect shows_warning(tab) and totals_in(tab).starts_with("Chairs 16 12 4")

    tab.set_network(:ok)
    tab.show()
    wait(5s)
    expect not shows_warning(tab) and totals_in(tab).starts_with("Chairs 16 0 16")
  })
}

test "neither a tick nor a lost signal holds anything up" {
  set_time_limit(2m)
  play(() => {
    it = new_backstage()
    tab = it.sam.open_tab(list_of(it.leeds))
    tab.set_network(each(:offline, :lost_reply(1000)))
    tab.click("Loaded: Chairs")
    for i, time in [1s, 10s, 30s] {
      wait(time)
      expect not is_warning(tab) and spreadsheet_of(tab)[1] == "Chairs,16,12,4"
      expect tab.downloads().size == i + 1
    }
  })
}

// ## Every change that a screen with a list can make

type Screen = tour | saved_tour | packing | changeovers

table Change     | screen: Screen {
  add_to_link    | :tour
  take_off_link  | :tour
  add_to_saved   | :saved_tour
  take_off_saved | :saved_tour
  mark           | :packing
  unmark         | :packing
  leave_hall     | :packing
  add_piece      | :changeovers
  take_out_piece | :changeovers
  move_piece     | :changeovers
  intermission   | :changeovers
}

// Leeds now plays Symphony and then Overture, and brings its own stands.
fn screen_for(it: Backstage, screen: Screen) -> BrowserTab {
  it.sam.send(Server.running_order.add_piece(it.leeds, it.overture))
  it.sam.send(Server.halls.set_marked(it.leeds, :stand, true))
  it.sam.open_tab(match screen {
    :tour => tour_of([it.york, it.leeds])
    :saved_tour => "/tours/{it.sam.send(Server.tours.add([it.york, it.leeds], "North"))}"
    :packing => list_of(it.leeds)
    :changeovers => "/programs/{it.leeds}"
  })
}

fn make(tab: BrowserTab, change: Change) {
  match change {
    :add_to_link | :add_to_saved => pick(tab, "Concerts", "Hull")
    :take_off_link | :take_off_saved => tab.click("Remove: York (No date yet)")
    :mark => tab.click("Bring our own: Chairs")
    :unmark => tab.click("Bring our own: Stands")
    :leave_hall => {
      tab.click("Edit this program")
      tab.type("Hall", "No hall")
      tab.click("Save")
    }
    :add_piece => pick(tab, "Add a piece", "March")
    :take_out_piece => tab.click("Take out Symphony")
    :move_piece => {
      tab.focus(css(".running-order li:last-child button:first-of-type"))
      for key in ["enter", "arrowup", "enter"] { tab.press(key) }
    }
    :intermission => tab.click("Add an intermission")
  }
}

fn figures_in(tab: BrowserTab) -> List<Text> { tab.texts(css(".stats, .cues, tr")) }

// The figures that are right are those of a reload, once everything has got through.
test "whatever the change and the signal, figures with no warning are the ones that it leads to" {
  set_time_limit(5m)
  play(() => {
    (it, change) = (new_backstage(), Change.all[each(0..Change.all.size)])
    tab = screen_for(it, change.screen)
    if each(false, true) {
      tab.set_network(:offline)
    } else {
      tab.set_network(:lost_reply(1000), only: "/_calls/")
    }

    make(tab, change)
    var given_as_final = List<List<Text>>()
    for step in 0..3 {
      if step == 2 { tab.set_network(:ok) }
      wait(if step == 2 { 8s } else { 1s })
      if not shows_warning(tab) { given_as_final.push(figures_in(tab)) }
      if change.screen is not :changeovers and not tab.is_visible("Cancel") {
        tab.click("Spreadsheet")
      }
    }

    expect not shows_warning(tab)
    tab.reload()
    expect given_as_final.all(figures => figures == figures_in(tab))
    if change.screen is not :changeovers {
      _ = spreadsheet_of(tab)
      expect tab.downloads().size >= 2
      expect tab.downloads().all(file => file == tab.downloads().last())
    }
  })
}
