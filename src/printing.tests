// Wide tables on upright A4.
import test_tabs { BrowserTab, css }
import time
import server/scenarios
import ../share/needs { Needs }
import ./backstage { Backstage, add_piece, new_backstage }
import ./circuit { list_of, totals_in }
import ./company { fill_in }
import ./main { play }
import ./programs { ProgramDetails }
import ./running_order { program_of }
import ./tours

with scenarios, test_tabs

// In pixels, inside margins of a centimeter.
const paper_width = 718

fn print(tab: BrowserTab) {
  tab.resize(paper_width, 1000)
  tab.set_printing(true)
}

fn check_is_on_paper(tab: BrowserTab) {
  expect tab.bounding_boxes(css("th, td"))
    .all(box => { box.x >= 0 and box.x + box.width <= F64(paper_width) })
  expect not tab.overflows_horizontally(css("html, th, td"))

  // Type of 8 points is nearly 11 pixels, and its line is more than 12.
  expect tab.bounding_boxes(css(".needed, .need, .to-pack, .players")).all(box => box.height > 12)
}

test "a printed tour has every concert, with its date" {
  set_time_limit(2m)
  play(() => {
    (it, count) = (new_backstage(), each(20, 60))
    nights = List.filled_by(count, i => {
      date = time.Date.parse("2027-05-01")?.plus_days(i)
      details = ProgramDetails { title: "Spring tour", date, hall_id: it.town_hall }
      it.sam.send(Server.programs.add(details, it.leeds))
    })

    tab = it.sam.open_tab("/tours/{it.sam.send(Server.tours.add(nights, "Spring tour"))}")
    print(tab)
    check_is_on_paper(tab)
    headings = tab.texts(css("th")).filter(heading => heading.starts_with("Spring tour ("))
    expect headings.size == count and Set.of(headings).size == count
    expect headings[19] == "Spring tour (May 20, 2027 · Leeds Town Hall)"
    expect tab.texts(css(".need, .to-pack")) == ["16", "4", "8", "8"]
    expect tab.texts(css(".needed")).sorted()
      == List.filled(count, Text("4")) + List.filled(count, Text("8"))
  })
}

test "a printed gala has all 14 pieces, on its Sections tab and its packing list" {
  play(() => {
    it = new_backstage()
    titles = List.filled_by(14, i => Text("Slavonic Dance {i + 1}"))
    piece_ids = List.filled_by(14, i => {
      id = add_piece(it.sam, titles[i])
      fill_in(it.ann, id, it.violins, Needs { players: i + 1 })
      id
    })

    pane = each("sections", "packing")
    tab = it.sam.open_tab("/programs/{program_of(it.sam, piece_ids)}?show={pane}")
    print(tab)
    check_is_on_paper(tab)
    expect tab.texts(css("th")).filter(heading => heading.starts_with("Slavonic")) == titles
    expect tab.texts(css(".players, .needed")).size == 2 * 14
  })
}

test "a short list is still printed as one table" {
  play(() => {
    it = new_backstage()
    tab = it.sam.open_tab(list_of(it.leeds))
    print(tab)
    check_is_on_paper(tab)
    expect tab.texts(css("th"))
      == ["Item", "Need", "From hall", "Bring", "On the truck", "Symphony"]
    expect totals_in(tab) == "Chairs 16 12 4 Stands 8 0 8"
  })
}
