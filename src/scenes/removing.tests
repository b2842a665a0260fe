// What each Remove asks, and what holds it up.
import test_tabs { BrowserTab, css, wait }
import server/scenarios
import ../../share/needs { Needs }
import ../halls { HallDetails }
import ../instruments
import ../main { play }
import ../packing
import ../pieces
import ../programs
import ../sections
import ../testing/orchestras { Backstage, new_backstage }
import ../testing/requests {
  change_hall, fill_in, hall_with_id, instrument_called, lending, playing, remove_instrument,
  saved_needs,
}
import ../testing/screens { pick }
import ../tours

with scenarios, test_tabs

table Removal | button: Str              | question: Str             | detail: Str {
  section     | "Remove Violins"         | "Remove Violins?"         | "Its 3 entries will go too."
  piece       | "Remove this piece"      | "Remove March?"           | "Its 1 entry will go too."
  program     | "Remove this program"    | "Remove York?"            | "Its pieces and their entries stay in the repertoire."
  tour        | "Remove this tour"       | "Remove North?"           | "Its ticks will go too. Its concerts stay."
  instrument  | "Remove Harp"            | "Remove Harp?"            | ""
  hall        | "Remove Leeds Town Hall" | "Remove Leeds Town Hall?" | ""
}

// Saves York as a tour, and leaves Sam's question open.
fn ask(it: Backstage, removal: Removal) -> BrowserTab {
  north = it.sam.send(Server.tours.add([it.york], "North"))
  tab = it.sam.open_tab(match removal {
    :section | :instrument => "/orchestra"
    :piece => "/pieces/{it.march}"
    :program => "/programs/{it.york}"
    :tour => "/tours/{north}"
    :hall => "/halls"
  })

  tab.click(removal.button)
  tab
}

// How many there are of each kind of row, in the order of that table.
fn row_counts(it: Backstage) -> List<Int> {
  [
    it.di.send(Server.sections.list()).size,
    it.di.send(Server.pieces.list()).size,
    it.di.send(Server.programs.list()).size,
    it.di.send(Server.tours.list()).size,
    it.di.send(Server.instruments.list()).size,
    it.di.send(Server.halls.list()).size,
  ]
}

test "each Remove asks first, and Cancel removes nothing" {
  set_time_limit(2m)
  play(() => {
    (it, removal) = (new_backstage(), Removal.all[each(0..Removal.all.size)])
    tab = ask(it, removal)
    asked = "{removal.question} {removal.detail}"
    expect tab.texts(css("dialog")) == ["{asked.trim()} Cancel Remove"]
    tab.click("Cancel")
    wait(1s)
    expect row_counts(it) == [2, 3, 3, 1, 17, 1] and tab.count(css("dialog")) == 0
  })
}

test "a correction that's made while the question is open keeps its piece" {
  play(() => {
    it = new_backstage()
    tab = ask(it, :piece)
    fill_in(it.ann, it.march, it.violins, Needs { players: 9 })
    wait(each(0s, 5s))
    tab.click("Remove")
    expect tab.has_text(css("body"), "changed") and tab.address() == "/pieces/{it.march}"
    expect saved_needs(it.ann, it.march, it.violins) == Needs { players: 9 }
  })
}

test "a tick that's made while the question is open doesn't keep its program" {
  play(() => {
    it = new_backstage()
    tab = ask(it, :program)
    it.di.send(Server.packing.set_loaded(it.york, :stand, 3))
    wait(5s)
    tab.click("Remove")
    expect tab.texts(css("h1")) == ["Programs"] and tab.texts(css(".bill h2")) == ["Hull", "Leeds"]
  })
}

test "an instrument is held by an entry, then by a program, by tours and by a hall" {
  play(() => {
    it = new_backstage()
    harp = instrument_called(it.sam, "Harp")
    fill_in(it.ann, it.overture, it.percussion, playing(1, harp, 1))
    tour_ids = ["North", "South"].map(name => it.sam.send(Server.tours.add([it.york], name)))
    it.sam.send(Server.packing.set_loaded(it.york, :instrument(harp), 1))
    for id in tour_ids {
      it.sam.send(Server.packing.set_loaded_on_tour(id, :instrument(harp), 1))
    }

    change_hall(it.sam, it.town_hall, was => HallDetails { ..was, instruments: lending(harp, 1) })

    expect remove_instrument(it.sam, harp) fails e
      and e.message == "Harp can't be removed while Overture (Holst) needs it."
    fill_in(it.ann, it.overture, it.percussion, Needs { players: 1 })
    expect remove_instrument(it.sam, harp) fails e
      and e.message == "Harp is on the truck for “York”. Untick it there first."
    it.sam.send(Server.packing.set_loaded(it.york, :instrument(harp), 0))
    expect remove_instrument(it.sam, harp) fails e
      and e.message == "Harp is on the truck for “North” and “South”. Untick it there first."
    for id in tour_ids {
      it.sam.send(Server.packing.set_loaded_on_tour(id, :instrument(harp), 0))
    }

    expect remove_instrument(it.sam, harp) fails e
      and e.message == "Harp can't be removed while it's lent by Leeds Town Hall."
    change_hall(it.sam, it.town_hall, was => HallDetails { ..was, instruments: [] })
    remove_instrument(it.sam, harp)

    tab = it.sam.open_tab("/programs/{it.york}?show=sections")
    expect tab.texts(css(".correction del, .correction ins"))
      == ["1 player: 1 stand, 1 × A removed instrument", "1 player: 1 stand"]
  })
}

test "an instrument that's removed under a hall's form holds it up, unless it lends none" {
  play(() => {
    (it, count) = (new_backstage(), each(0, 1))
    tab = it.sam.open_tab("/halls")
    tab.click("Edit Leeds Town Hall")
    tab.type("Stands", "5")
    pick(tab, "Large instruments", "Harp")
    tab.type("How many: Harp", "{count}")
    remove_instrument(it.di, instrument_called(it.di, "Harp"))
    wait(each(0s, 5s))
    tab.click("Save")
    lent = hall_with_id(it.di, it.town_hall).loads.map(load => load.text)
    if count == 0 {
      expect lent == ["12 chairs", "5 stands"] and not tab.is_visible("Save")
    } else {
      refusal = "One of those instruments has been taken off the orchestra's list."
      expect lent == ["12 chairs"] and tab.has_text(css("form"), refusal)
    }
  })
}
