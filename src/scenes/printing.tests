// What fits on paper, which is always upright A4.
import test_tabs { BrowserTab, css }
import time
import server/scenarios
import ../../share/needs { InstrumentNeed, Needs }
import ../halls
import ../instruments
import ../main { play }
import ../packing
import ../programs { ProgramDetails }
import ../running_order
import ../sections { SectionDetails }
import ../testing/orchestras { new_backstage, new_circuit }
import ../testing/requests { add_piece, add_program, change_section, fill_in }
import ../testing/screens { list_of, totals_in, tour_of }
import ../tours

with scenarios, test_tabs

// In pixels, inside margins of a centimeter.
const paper_width = 718

fn print(tab: BrowserTab) {
  tab.resize(paper_width, 1000)
  tab.set_printing(true)
}

fn check_is_on_paper(tab: BrowserTab) {
  boxes = tab.bounding_boxes(css("th, td, .to-pack, .needed"))
  expect boxes.all(box => box.x >= 0 and box.x + box.width <= F64(paper_width))
  expect not tab.overflows_horizontally(css("html, th, td"))

  // Type of 8 points is nearly 11 pixels, and its line is more than 12.
  expect tab.bounding_boxes(css(".needed, .need, .to-pack, .players")).all(box => box.height > 12)
}

test "a printed tour has every concert, with its date" {
  set_time_limit(2m)
  play(() => {
    (it, count) = (new_backstage(), each(20, 60))
    nights = List.filled_by(count, i => {
      date = time.Date.parse("2027-05-01")?.plus_days(i)
      details = ProgramDetails { title: "Spring tour", date, hall_id: it.town_hall }
      it.sam.send(Server.programs.add(details, it.leeds))
    })

    tab = it.sam.open_tab("/tours/{it.sam.send(Server.tours.add(nights, "Spring tour"))}")
    print(tab)
    check_is_on_paper(tab)
    headings = tab.texts(css("th")).filter(heading => heading.starts_with("Spring tour ("))
    expect headings.size == count and Set.of(headings).size == count
    expect headings[19] == "Spring tour (May 20, 2027 · Leeds Town Hall)"
    expect tab.texts(css(".need, .to-pack")) == ["16", "4", "8", "8"]
    expect tab.texts(css(".needed")).sorted()
      == List.filled(count, Text("4")) + List.filled(count, Text("8"))
  })
}

test "a printed gala has all 14 pieces, on its Sections tab and its packing list" {
  play(() => {
    it = new_backstage()
    titles = List.filled_by(14, i => Text("Slavonic Dance {i + 1}"))
    piece_ids = List.filled_by(14, i => {
      id = add_piece(it.sam, titles[i])
      fill_in(it.ann, id, it.violins, Needs { players: i + 1 })
      id
    })

    pane = each("sections", "packing")
    tab = it.sam.open_tab("/programs/{add_program(it.sam, piece_ids)}?show={pane}")
    print(tab)
    check_is_on_paper(tab)
    expect tab.texts(css("th")).filter(heading => heading.starts_with("Slavonic")) == titles
    expect tab.texts(css(".players, .needed")).size == 2 * 14
  })
}

test "a short list is still printed as one table" {
  play(() => {
    it = new_backstage()
    tab = it.sam.open_tab(list_of(it.leeds))
    print(tab)
    check_is_on_paper(tab)
    expect tab.texts(css("th"))
      == ["Item", "Need", "From hall", "Bring", "On the truck", "Symphony"]
    expect totals_in(tab) == "Chairs 16 12 4 Stands 8 0 8"
  })
}

test "a fifth piece goes in a second table beside a hall's totals, but not on the Sections tab" {
  play(() => {
    it = new_backstage()
    for id in [it.march] + ["Waltz", "Polka", "Galop"].map(title => add_piece(it.sam, title)) {
      it.sam.send(Server.running_order.add_piece(it.leeds, id))
    }

    tab = it.sam.open_tab(list_of(it.leeds))
    expect tab.texts(css("table")).size == 1
    print(tab)
    check_is_on_paper(tab)
    expect tab.texts(css("thead tr"))
      == ["Item Need From hall Bring On the truck Symphony March Waltz Polka", "Item Galop"]
    expect tab.texts(css("tbody tr"))
      == ["Chairs 16+ 12 4+ 16 8+ ? ?", "Stands 8+ 0 8+ 8 4+ ? ?", "Chairs ?", "Stands ?"]

    tab.visit("/programs/{it.leeds}?show=sections")
    print(tab)
    check_is_on_paper(tab)
    expect tab.texts(css("thead tr")) == ["Section Symphony March Waltz Polka Galop"]
  })
}

test "the printed page has the same figures, and just the marks that are on" {
  play(() => {
    it = new_circuit()
    it.sam.send(Server.halls.set_marked(it.leeds, :instrument(it.piano), true))
    tab = it.sam.open_tab(list_of(it.leeds))
    print(tab)
    check_is_on_paper(tab)
    expect totals_in(tab) == "Chairs 18 18 0 Benches 1 0 1 Stands 12 5 7 Piano 1 0 1"
    expect tab.texts(css(".item, .mark"))
      == ["Chairs", "Benches", "Stands", "Piano", "Bring our own"]
  })
}

test "a printed tour has room for a dozen concerts" {
  play(() => {
    it = new_circuit()
    nights = List.filled_by(12, i => {
      it.sam.send(
        Server.programs.add(ProgramDetails { title: "Birmingham {i}", hall_id: it.abbey }, it.york)
      )
    })

    tab = it.sam.open_tab("/tours/{it.sam.send(Server.tours.add(nights, "Spring"))}")
    print(tab)
    check_is_on_paper(tab)
    expect tab.bounding_boxes(css(".needed")).size == 24
  })
}

// ## Any number of columns, and the longest names

// Each cell that shows, with its row's name and its column's heading, whichever table it's in.
fn cells_in(tab: BrowserTab) -> List<(Text, Text, Text)> {
  (headings, texts) = (tab.texts(css("th")), tab.texts(css("th, td")))
  var cells = List<(Text, Text, Text)>(), columns = List<Text>(), row = List<Text>()
  for text in texts {
    if text == headings[0] { columns.clear() }
    if headings.has(text) {
      columns.push(text)
      continue
    }

    row.push(text.replace(" Bring our own", ""))
    if row.size == columns.size {
      for i in 1..row.size { cells.push((row[0], columns[i], row[i])) }
      row.clear()
    }
  }

  cells.sorted()
}

// The widest letter, with nowhere to break a line.
fn longest(size: Int, number: Int) -> Text { "{number}".pad_end(size, fill: 'W') }

test "however many columns and rows a table has, the paper has each of the screen's cells" {
  set_time_limit(5m)
  play(() => {
    (it, count) = (new_backstage(), each(1, 3, 5, 6, 7, 8, 15))
    change_section(it.sam, it.percussion, was => SectionDetails { ..was, name: longest(60, 0) })
    instruments = List.filled_by(if count == 15 { 40 } else { 2 }, i => InstrumentNeed {
      instrument_id: it.sam.send(Server.instruments.add(longest(60, 100 + i))),
      count: 200 - i,
    })

    piece_ids = List.filled_by(count, i => add_piece(it.sam, longest(120, i)))
    for i, id in piece_ids {
      fill_in(it.ann, id, it.percussion, Needs { players: 200 - i, seats: 100 + i, instruments })
    }

    nights = List.filled_by(count, i => add_program(it.sam, [piece_ids[i]], longest(120, i)))
    gala = add_program(it.sam, piece_ids, hall_id: it.town_hall)
    it.sam.send(Server.packing.set_loaded(gala, :stand, 1))
    it.sam.send(Server.halls.set_marked(gala, :stand, true))
    tour = it.sam.send(Server.tours.add(nights + [gala], "Spring"))
    for address in [
      list_of(gala),
      "/programs/{gala}?show=sections",
      "/tours/{tour}",
      tour_of(nights),
    ] {
      tab = it.sam.open_tab(address)
      tab.resize(1280, 6000)
      on_screen = cells_in(tab)
      expect tab.texts(css("table")).size == 1 and on_screen.size >= 2 * count
      print(tab)
      check_is_on_paper(tab)
      expect cells_in(tab) == on_screen
      tab.set_printing(false)
      tab.close()
    }
  })
}
