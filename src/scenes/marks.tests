// Marking an item "Bring our own".
import test_tabs { css }
import server/scenarios
import ../halls
import ../instruments
import ../main { play }
import ../testing/orchestras { new_circuit }
import ../testing/requests { clear_entry, remove_instrument, set_hall }
import ../testing/screens { list_of, totals_in, tour_of }

with scenarios, test_tabs

test "a marked item isn't borrowed, wherever the concert moves, until the mark is taken off" {
  play(() => {
    it = new_circuit()
    tab = it.sam.open_tab(list_of(it.leeds))
    tab.click("Bring our own: Piano")
    expect totals_in(tab) == "Chairs 18 18 0 Benches 1 0 1 Stands 12 5 7 Piano 1 0 1"
    tab.click("Loaded: Piano")
    tab.visit(tour_of([it.leeds, it.york]))
    expect totals_in(tab).ends_with("Piano 1 1")

    set_hall(it.sam, it.leeds, each(some(it.abbey), none))
    set_hall(it.sam, it.leeds, it.town_hall)
    tab.visit(list_of(it.leeds))
    expect totals_in(tab).ends_with("Piano 1 0 1") and tab.is_checked("Bring our own: Piano")

    tab.click("Bring our own: Piano")
    expect totals_in(tab).ends_with("Piano 1 1 0")
      and tab.texts(css(".loaded .badge")) == ["1 loaded"]
  })
}

test "a copied running order has neither the hall nor the marks" {
  play(() => {
    it = new_circuit()
    it.sam.send(Server.halls.set_marked(it.leeds, :instrument(it.piano), true))
    tab = it.sam.open_tab("/")
    tab.click("New program")
    tab.type("Title", "Hull")
    tab.type("Copy the running order from", "Leeds (No date yet · Town Hall)")
    tab.click("Save")
    tab.click("Packing list")
    expect totals_in(tab) == "Chairs 18 Benches 1 Stands 12 Piano 1"
      and tab.count(css(".mark")) == 0

    tab.click("Edit this program")
    tab.type("Hall", "Town Hall")
    tab.click("Save")
    expect totals_in(tab).ends_with("Piano 1 1 0")
  })
}

test "a leader reads a mark and can't change it, and it's final on an unfinished list" {
  play(() => {
    it = new_circuit()
    it.sam.send(Server.halls.set_marked(it.leeds, :seat(:chair), true))
    clear_entry(it.bo, it.concerto, it.horns)
    expect it.bo.send(Server.halls.set_marked(it.leeds, :seat(:chair), false)) fails e
      and e.kind is :forbidden
    tab = it.bo.open_tab(list_of(it.leeds))
    expect totals_in(tab).starts_with("Chairs 14+ 0 14+")
    expect tab.texts(css(".item, .mark"))
      == ["Chairs", "Bring our own", "Benches", "Stands", "Piano"]
    expect tab.count(css(".mark input")) == 0 and tab.is_disabled("Loaded: Chairs")
  })
}

test "a mark adds no line, and goes with its instrument while the others stay" {
  play(() => {
    it = new_circuit()
    harp = it.sam.send(Server.instruments.add("Harp"))
    it.sam.send(Server.halls.set_marked(it.york, :stand, true))
    for id in [it.leeds, it.york] {
      it.sam.send(Server.halls.set_marked(id, :instrument(harp), true))
    }

    tab = it.sam.open_tab(list_of(it.york))
    expect totals_in(tab) == "Chairs 12 4 8 Stands 7 0 7"

    remove_instrument(it.sam, harp)
    tab.reload()
    expect totals_in(tab) == "Chairs 12 4 8 Stands 7 0 7"
    expect it.sam.send(Server.halls.set_marked(it.york, :instrument(harp), true)) fails e
      and e.message == "That instrument has been removed."
  })
}

test "nothing is marked at a concert with no hall" {
  play(() => {
    it = new_circuit()
    set_hall(it.sam, it.york, none)
    expect it.sam.send(Server.halls.set_marked(it.york, :stand, true)) fails e
      and e.message == "That concert has no hall, so it already brings everything."
  })
}
