import calls { Edit }
import test_tabs { css, role, wait }
import server/scenarios { becomes_true }
import ../share/needs { Needs, Seating }
import ./instruments
import ./main { play }
import ./sections { SectionDetails }
import ./testing/accounts { signed_in }
import ./testing/orchestras { rehearsed_company }
import ./testing/requests {
  add_piece, add_program, add_section, change_section, clear_entry, fill_in, remove_instrument,
}
import ./testing/screens { list_of, tour_of }

with scenarios, test_tabs

test "each item is packed for the piece that needs the most of it" {
  play(() => {
    it = rehearsed_company()
    gala = add_program(it.sam, [it.overture, it.nocturne, "", it.symphony, it.overture])
    tab = it.ann.open_tab("/programs/{gala}")
    expect tab.texts(css(".stats .figure")) == ["15", "11", "5", "82 min"]
    tab.click("Packing list")
    expect tab.texts(css(".item")) == ["Chairs", "Stands", "Celesta", "Timpani"]
    expect tab.texts(css(".to-pack")) == ["15", "11", "1", "4"]
    expect tab.texts(css("thead th"))[3..] == ["Overture", "Nocturne", "Symphony"]
    expect tab.texts(css(".needed")).join(" ") == "13 15 7 10 9 11 – 1 – 2 – 4"
    expect tab.texts(css(".is-most")) == ["15", "11", "1", "4"]
    expect tab.is_disabled("Loaded: Chairs")

    tab.click("Spreadsheet")
    expect tab.downloads()[0].text()
      == "\u{feff}Item,Pack\r\nChairs,15\r\nStands,11\r\nCelesta,1\r\nTimpani,4\r\n"
  })
}

test "a section that's added later reopens a finished list, on screen and in its spreadsheet" {
  play(() => {
    it = rehearsed_company()
    gala = add_program(it.sam, [it.overture, it.nocturne])
    _ = add_section(it.sam, "Harps", :keyboards)
    tab = it.sam.open_tab(list_of(gala))
    expect tab.texts(css(".to-pack")) == ["15+", "10+", "1+", "2+"]
    expect tab.texts(css(".stats .figure")) == ["15+", "10+", "3+", "17 min"]
    expect tab.texts(css(".needed")).join(" ") == "13+ 15+ 10+ 9+ ? 1+ 2+ ?"
    expect tab.has_text(css(".alert"), "Still waiting for Harps")

    tab.click("Spreadsheet")
    sheet = tab.downloads()[0].text()
    expect sheet.contains("Pack at least") and sheet.contains("Still waiting for Harps")
  })
}

test "a correction after loading shows what's still to load" {
  play(() => {
    it = rehearsed_company()
    tab = it.sam.open_tab(list_of(add_program(it.sam, [it.nocturne])))
    tab.click("Loaded: Chairs")
    tab.click("Loaded: Celesta")
    tab.reload()
    expect tab.is_checked("Loaded: Chairs") and not tab.is_checked("Loaded: Stands")

    fill_in(it.cy, it.nocturne, it.percussion, Needs { players: 0 })
    fill_in(it.bo, it.nocturne, it.horns, Needs { players: 6 })
    expect becomes_true(
      5s,
      () => tab.texts(css(".loaded .badge")) == ["3 more to load", "1 loaded"],
    )
    expect tab.texts(css(".to-pack")) == ["18", "12", "0"] and not tab.is_checked("Loaded: Chairs")

    wait(1s)
    tab.click("Loaded: Chairs")
    tab.click("Loaded: Celesta")
    expect tab.count(css(".loaded .badge")) == 0 and tab.texts(css(".item")) == ["Chairs", "Stands"]
  })
}

test "a tour packs for the largest piece in the concerts that are chosen" {
  play(() => {
    it = rehearsed_company()
    clear_entry(it.bo, it.nocturne, it.horns)
    _ = add_program(it.sam, [it.nocturne, it.overture], "York", "2027-01-10")
    _ = add_program(it.sam, [it.overture, it.symphony], "Leeds", "2027-03-12")
    _ = add_program(it.sam, [it.overture], "Hull", "2027-03-10")
    tab = it.sam.open_tab("/")
    tab.click("Pack for a tour")
    expect tab.texts(css("thead th"))[2..] == ["Hull", "Leeds"]
    expect tab.texts(css(".to-pack")) == ["13", "11", "4"]
    expect tab.texts(css(".needed")).join(" ") == "13 13 10 11 2 4"

    tab.type("Concerts", "york")
    tab.click(role(:option, "York (Jan 10, 2027)"))
    expect becomes_true(5s, () => tab.texts(css(".to-pack")) == ["13+", "11+", "1+", "4+"])
  })
}

test "stools are counted apart from chairs, and follow a change to a section's seating" {
  play(() => {
    it = rehearsed_company()
    on_stools = Seating { seat: :stool, stands: :own }
    change_section(it.sam, it.violas, was => SectionDetails { ..was, seating: on_stools })
    tab = it.sam.open_tab("/programs/{add_program(it.sam, [it.overture, it.nocturne])}")
    expect tab.texts(css(".stats .figure")) == ["16", "15", "3", "17 min"]
    expect tab.texts(css(".stats .kinds")) == ["4 chairs, 12 high stools"]
  })
}

test "with no sections nobody has answered, so no screen says that nothing is needed" {
  play(() => {
    admin = signed_in("admin")
    pavane = add_piece(admin, "Pavane", "Ravel")
    gala = add_program(admin, [pavane])
    tab = admin.open_tab("/")
    expect tab.texts(css(".bill .badge")) == ["No sections yet"]

    tab.visit("/pieces/{pavane}")
    expect tab.texts(css(".totals dd")) == ["?"]

    awaited = "the orchestra's sections to be set up"
    tab.visit(tour_of([gala]))
    expect tab.texts(css(".stats .figure")) == ["?", "?", "?"]
    tab.visit("/programs/{gala}")
    expect tab.texts(css(".stats .figure")) == ["?", "?", "?", "? min"]
    expect tab.has_text(css(".alert"), "Still waiting for {awaited}")
    expect tab.texts(css(".provisional"))
      == List.filled(2, "Provisional: still waiting for {awaited}.")

    tab.click("Packing list")
    tab.click("Spreadsheet")
    expect tab.downloads()[0].text()
      == "\u{feff}Item,Pack at least\r\nStill waiting for {awaited},\r\n"
  })
}

test "an instrument stays on the orchestra's list while it's on a truck" {
  play(() => {
    it = rehearsed_company()
    gala = add_program(it.sam, [it.nocturne], "Gala", "2027-03-12")
    it.sam.send(Server.packing.set_loaded(gala, :instrument(it.celesta), 1))
    fill_in(it.cy, it.nocturne, it.percussion, Needs { players: 0 })
    expect remove_instrument(it.sam, it.celesta) fails e
      and e.message == "Celesta is on the truck for “Gala” (2027-03-12). Untick it there first."

    tab = it.sam.open_tab(list_of(gala))
    tab.click("Loaded: Celesta")
    expect becomes_true(5s, () => tab.texts(css(".item")) == ["Chairs", "Stands"])
    remove_instrument(it.sam, it.celesta)
  })
}

test "a phone shows the whole name of each item and section, since two may differ only at the end" {
  play(() => {
    it = rehearsed_company()
    _ = it.sam.send(
      Server.instruments.rename(it.timpani, Edit.of("Timpani", "Pedal timpani, 32 inch"))
    )
    _ = add_section(it.sam, "Offstage trumpets, left", :brass)
    gala = add_program(it.sam, [it.overture, it.nocturne, it.symphony])
    (pane, name) = each(("packing", ".item"), ("sections", ".slot strong"))
    tab = it.sam.open_tab("/programs/{gala}?show={pane}")
    tab.resize(390, 800)
    cells = tab.bounding_boxes(css("tbody td:first-child, tbody th"))
    for i, box in tab.bounding_boxes(css("tbody {name}")) {
      expect box.x + box.width <= cells[i].x + cells[i].width
    }
  })
}
