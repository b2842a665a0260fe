// The packing lists of concerts that borrow from their halls.
import calls { Edit }
import test_tabs { css, wait }
import server/scenarios { becomes_true }
import ../../share/needs { Needs }
import ../halls { HallDetails }
import ../instruments
import ../main { play }
import ../packing
import ../programs { ProgramDetails }
import ../running_order
import ../testing/accounts { invited }
import ../testing/orchestras { new_circuit }
import ../testing/requests { add_program, change_hall, clear_entry, fill_in }
import ../testing/screens { list_of, spreadsheet_of, totals_in, tour_of }
import ../tours

with scenarios, test_tabs

test "a concert borrows what it can, and brings the rest" {
  play(() => {
    it = new_circuit()
    tab = it.sam.open_tab(list_of(it.leeds))
    expect tab.texts(css("thead th"))
      == ["Item", "Need", "From hall", "Bring", "On the truck", "Overture", "Concerto"]
    expect totals_in(tab) == "Chairs 18 18 0 Benches 1 0 1 Stands 12 5 7 Piano 1 1 0"
    expect tab.texts(css(".needed")).join(" ") == "12 18 – 1 7 12 – 1"
    expect tab.texts(css(".is-most")) == ["18", "1", "12", "1"]
    expect tab.texts(css(".stats .figure")) == ["1", "7", "0", "18 min"]
    expect tab.count(css(".loaded input")) == 2
    expect tab.is_visible("Loaded: Benches") and tab.is_visible("Loaded: Stands")
    expect spreadsheet_of(tab) == [
      "Item,Need,From hall,Bring",
      "Chairs,18,18,0",
      "Benches,1,0,1",
      "Stands,12,5,7",
      "Piano,1,1,0",
    ]

    tab.click("Changeovers")
    expect tab.texts(css(".carry.on li"))
      == ["12 chairs", "7 stands", "6 chairs", "1 bench", "5 stands", "1 × Piano"]

    // Abbey's high stools don't stand in for chairs, and get no line.
    tab.visit(list_of(it.york))
    expect totals_in(tab) == "Chairs 12 4 8 Stands 7 7 0"
  })
}

test "a tour brings the most that any one concert must, and a typed venue lends nothing" {
  play(() => {
    it = new_circuit()
    tab = it.sam.open_tab(tour_of([it.leeds, it.york]))
    expect tab.texts(css("thead th")) == ["Item", "Need", "Bring", "Leeds", "York"]
    expect totals_in(tab) == "Chairs 18 8 Benches 1 1 Stands 12 7 Piano 1 0"
    expect tab.texts(css(".needed")).join(" ") == "– 8 1 – 7 – – –"
    expect tab.texts(css(".is-most")) == ["8", "1", "7"]
    expect tab.texts(css(".stats .figure")) == ["9", "7", "0"]
    expect tab.texts(css(".stats .kinds")) == ["8 chairs, 1 bench"]
    expect spreadsheet_of(tab)
      == ["Item,Need,Bring", "Chairs,18,8", "Benches,1,1", "Stands,12,7", "Piano,1,0"]

    hull =
      it.sam.send(Server.programs.add(ProgramDetails { title: "Hull", venue: "Town Hall" }, none))
    it.sam.send(Server.running_order.add_piece(hull, it.concerto))
    tab.visit(tour_of([it.leeds, it.york, hull]))
    expect totals_in(tab) == "Chairs 18 18 Benches 1 1 Stands 12 12 Piano 1 1"
    for address in [list_of(hull), tour_of([hull])] {
      tab.visit(address)
      expect totals_in(tab) == "Chairs 18 Benches 1 Stands 12 Piano 1"
      expect tab.texts(css("thead th"))[..2] == ["Item", "Pack"]
      expect spreadsheet_of(tab)[..2] == ["Item,Pack", "Chairs,18"]
    }
  })
}

test "a tick stays as it was when the hall lends less, or more" {
  play(() => {
    it = new_circuit()
    tab = it.sam.open_tab(list_of(it.leeds))
    tab.click("Loaded: Stands")
    change_hall(it.sam, it.town_hall, was => HallDetails { ..was, stands: 2 })
    expect becomes_true(5s, () => totals_in(tab).contains("Stands 12 2 10"))
    expect tab.texts(css(".loaded .badge")) == ["3 more to load"]

    change_hall(it.sam, it.town_hall, was => HallDetails { ..was, stands: 12 })
    expect becomes_true(5s, () => totals_in(tab).contains("Stands 12 12 0"))
    expect tab.texts(css(".loaded .badge")) == ["7 loaded"] and tab.is_checked("Loaded: Stands")
    wait(1s)
    tab.click("Loaded: Stands")
    expect not tab.is_visible("Loaded: Stands") and totals_in(tab).contains("Stands 12 12 0")
  })
}

test "on an unfinished list, only what the hall has no more of is final" {
  play(() => {
    it = new_circuit()
    clear_entry(it.bo, it.concerto, it.horns)
    tab = it.sam.open_tab(list_of(it.leeds))
    expect totals_in(tab) == "Chairs 14+ 14+ ? Benches 1+ 0 1+ Stands 8+ 5 3+ Piano 1+ 1 ?"
    expect tab.texts(css(".stats .figure")) == ["1+", "3+", "?", "18 min"]
    expect tab.has_text(css(".alert"), "Still waiting for Horns")
    expect spreadsheet_of(tab) == [
      "Item,Need at least,From hall at least,Bring at least",
      "Chairs,14,14,0",
      "Benches,1,0,1",
      "Stands,8,5,3",
      "Piano,1,1,0",
      "Still waiting for Horns,,,",
    ]

    tab.visit(tour_of([it.leeds, it.york]))
    expect totals_in(tab) == "Chairs 14+ 8+ Benches 1+ 1+ Stands 8+ 3+ Piano 1+ ?"
    expect tab.texts(css(".needed")).join(" ") == "? 8 1+ – 3+ – ? –"
    expect spreadsheet_of(tab)[..2] == ["Item,Need at least,Bring at least", "Chairs,14,8"]
  })
}

test "a hall doesn't finish a concert that has no pieces" {
  play(() => {
    it = new_circuit()
    hull = add_program(it.sam, [], "Hull", hall_id: it.abbey)
    it.sam.send(Server.packing.set_loaded(hull, :stand, 3))
    tab = it.sam.open_tab(list_of(hull))
    expect totals_in(tab) == "Stands ? ? ?"
      and tab.has_text(css(".alert"), "Hull has no pieces yet")
  })
}

test "a hall's form that was left open doesn't put back the chairs" {
  play(() => {
    (it, (di, _)) = (new_circuit(), invited("di", :stage_manager))
    (first, second) = (it.sam.open_tab("/halls"), di.open_tab("/halls"))
    first.click("Edit Town Hall")
    second.click("Edit Town Hall")
    first.type("Chairs", "16")
    second.type("Stands", "6")
    expect second.value("Chairs") == "20"
    first.click("Save")
    second.click("Save")
    expect second.has_text(css("form"), "This changed while you were editing.")
    first.visit(list_of(it.leeds))
    expect totals_in(first) == "Chairs 18 16 2 Benches 1 0 1 Stands 12 5 7 Piano 1 1 0"
  })
}

test "a phone shows each line's totals and its tick without scrolling sideways" {
  play(() => {
    it = new_circuit()
    fill_in(it.bo, it.concerto, it.horns, Needs { players: 110 })
    clear_entry(it.bo, it.overture, it.horns)
    _ = it.sam.send(
      Server.instruments.rename(it.piano, Edit.of("Piano", "Concert grand piano, with its lid off"))
    )
    spring = it.sam.send(Server.tours.add([it.leeds, it.york], "Spring"))
    it.sam.send(Server.packing.set_loaded(it.leeds, :stand, 2))
    it.sam.send(Server.packing.set_loaded_on_tour(spring, :stand, 2))
    tab = it.sam.open_tab(each(list_of(it.leeds), Text("/tours/{spring}")))
    for width in [390, 360, 320] {
      tab.resize(width, 1200)
      boxes = tab.bounding_boxes(css(".item, .mark, .need, .from-hall, .to-pack, .loaded > *"))
      expect boxes.size >= 16 and boxes.all(box => box.x >= 0 and box.x + box.width <= F64(width))
      expect tab.bounding_boxes(css(".loaded")).all(box => box.width >= 44 and box.height >= 44)
    }
  })
}
