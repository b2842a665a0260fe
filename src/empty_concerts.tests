// Dates are booked before their programs are chosen, so a concert may have no pieces yet.
import calls
import test_tabs { BrowserTab, css }
import server/scenarios { TestClient, becomes_true }
import ../share/needs { Needs }
import ./entries
import ./main { play }
import ./programs
import ./running_order
import ./sections
import ./testing/accounts { invited }
import ./testing/requests {
  add_piece, add_program, add_section, fill_in, remove_program, remove_section,
}
import ./testing/screens { list_of, spreadsheet_of, tour_of }

with scenarios, test_tabs

// Sam is the stage manager, and leads both sections. The other fields are ids.
data Booking {
  sam: TestClient,
  violins: Text,
  horns: Text,
  overture: Text,
  symphony: Text,
  leeds: Text,
  york: Text,
}

// Overture takes 12 chairs and 7 stands. Symphony takes 14 and 7 so far, since its horns are blank.
// Leeds plays Overture, and York has no pieces.
fn booking() -> Booking {
  (sam, sam_id) = invited("sam", :stage_manager)
  violins = add_section(sam, "Violins", :strings, [sam_id])
  horns = add_section(sam, "Horns", :brass, [sam_id])
  (overture, symphony) = (add_piece(sam, "Overture"), add_piece(sam, "Symphony"))
  fill_in(sam, overture, violins, Needs { players: 10 })
  fill_in(sam, overture, horns, Needs { players: 2 })
  fill_in(sam, symphony, violins, Needs { players: 14 })
  (leeds, york) = (add_program(sam, [overture], "Leeds"), add_program(sam, [], "York"))
  Booking { sam, violins, horns, overture, symphony, leeds, york }
}

// Each line's count to pack, and then its count in each column.
fn table_in(tab: BrowserTab) -> Text { tab.texts(css(".to-pack, .needed")).join(" ") }

fn warnings_in(tab: BrowserTab) -> List<Text> { tab.texts(css(".alert.warning")) }

const york_is_empty = "York has no pieces yet, so these counts may grow."

test "a tour is unfinished while one of its concerts has no pieces" {
  play(() => {
    it = booking()
    tab = it.sam.open_tab(tour_of([it.leeds, it.york]))
    expect tab.texts(css(".stats .figure")) == ["12+", "7+", "?"]
    expect tab.texts(css("thead th"))[2..] == ["Leeds", "York"]
    expect table_in(tab) == "12+ 12 ? 7+ 7 ?"
    expect warnings_in(tab) == [york_is_empty]
    expect spreadsheet_of(tab)
      == ["Item,Pack at least", "Chairs,12", "Stands,7", "York has no pieces yet,"]
  })
}

test "a concert's own figures are unknown until it has a piece, and an intermission isn't one" {
  play(() => {
    it = booking()
    if each(false, true) { it.sam.send(Server.running_order.add_intermission(it.york)) }
    tab = it.sam.open_tab(list_of(it.york))
    expect tab.texts(css(".stats .figure")) == ["?", "?", "?", "0 min"]
    expect warnings_in(tab) == [york_is_empty]
    expect spreadsheet_of(tab) == ["Item,Pack at least", "York has no pieces yet,"]
    tab.visit(tour_of([it.leeds, it.york]))
    expect table_in(tab) == "12+ 12 ? 7+ 7 ?" and warnings_in(tab) == [york_is_empty]

    it.sam.send(Server.running_order.add_piece(it.york, it.overture))
    expect becomes_true(5s, () => table_in(tab) == "12 12 12 7 7 7")
    expect warnings_in(tab).is_empty()
  })
}

test "a tour's warning names both a concert with no pieces and a blank section" {
  play(() => {
    it = booking()
    hull = add_program(it.sam, [it.symphony], "Hull")
    tab = it.sam.open_tab(tour_of([it.leeds, it.york, hull]))
    expect table_in(tab) == "14+ 12 ? 14+ 7+ 7 ? 7+"
    expect warnings_in(tab)
      == ["York has no pieces yet. Still waiting for Horns, so these counts may grow."]
    expect spreadsheet_of(tab)[3..] == ["York has no pieces yet,", "Still waiting for Horns,"]

    tab.visit(tour_of([it.leeds, hull]))
    expect warnings_in(tab) == ["Still waiting for Horns, so these counts may grow."]
  })
}

test "a concert in which every section is tacet is finished" {
  play(() => {
    it = booking()
    silence = add_piece(it.sam, "Silence")
    for section in [it.violins, it.horns] {
      it.sam.send(Server.entries.mark_tacet(silence, section))
    }

    it.sam.send(Server.running_order.add_piece(it.york, silence))
    tab = it.sam.open_tab(tour_of([it.leeds, it.york]))
    expect table_in(tab) == "12 12 – 7 7 –" and warnings_in(tab).is_empty()
  })
}

test "what's on the truck stays listed when a concert's last piece is taken out" {
  play(() => {
    it = booking()
    tab = it.sam.open_tab(list_of(it.leeds))
    tab.click("Loaded: Chairs")
    slot_id = it.sam.send(Server.programs.one(it.leeds)).outline.slot_ids[0]
    it.sam.send(Server.running_order.remove(it.leeds, slot_id))
    expect becomes_true(5s, () => tab.texts(css(".item")) == ["Chairs"])
    expect table_in(tab) == "?" and tab.texts(css(".loaded .badge")) == ["12 loaded"]
    expect warnings_in(tab) == ["Leeds has no pieces yet, so these counts may grow."]
  })
}

test "a tour doesn't wait for a concert that has been removed" {
  play(() => {
    it = booking()
    remove_program(it.sam, it.york)
    tab = it.sam.open_tab(tour_of([it.leeds, it.york]))
    expect table_in(tab) == "12 12 7 7" and warnings_in(tab).is_empty()
  })
}

test "a tour with no concerts has nothing to pack, and no warning" {
  play(() => {
    tab = booking().sam.open_tab("/tour")
    expect tab.texts(css(".stats .figure")) == ["0", "0", "0"] and warnings_in(tab).is_empty()
    expect spreadsheet_of(tab) == ["Item,Pack"]
  })
}

test "a spreadsheet doesn't run a concert's title as a formula" {
  play(() => {
    it = booking()
    tab = it.sam.open_tab(tour_of([it.york, add_program(it.sam, [], "=1+1", "2027-04-01")]))
    expect spreadsheet_of(tab)[1].contains("'=1+1 and York have no pieces yet")
  })
}

// The last concert shares its title with the first, so its heading depends on what else is chosen.
test "whichever concerts are chosen, a tour gives just the reasons that it isn't final" {
  set_time_limit(3m)
  play(() => {
    (it, has_sections) = (booking(), each(true, false))
    hull = add_program(it.sam, ["", it.symphony], "Hull")
    return_visit = add_program(it.sam, ["", ""], "Leeds", "2027-04-01")
    if not has_sections {
      for section in it.sam.send(Server.sections.list()) { remove_section(it.sam, section.id) }
    }

    concerts = [it.leeds, it.york, hull, return_visit]
    tab = it.sam.open_tab("/")
    for choice in 0..16 {
      var chosen = List<Text>()
      for i, id in concerts {
        if (choice >> i) % 2 == 1 { chosen.push(id) }
      }

      tab.visit(tour_of(chosen))
      return_heading = if chosen.has(it.leeds) { "Leeds (Apr 1, 2027)" } else { "Leeds" }
      reasons: [(Text, Bool)] = [
        (return_heading, chosen.has(return_visit)),
        ("York", chosen.has(it.york)),
        ("no pieces yet", chosen.has(return_visit) or chosen.has(it.york)),
        ("Horns", has_sections and chosen.has(hull)),
        ("sections to be set up", not has_sections),
        ("Hull", false),
        ("Violins", false),
      ]

      (warning, sheet) = (warnings_in(tab).join(" "), spreadsheet_of(tab).join(" "))
      for (words, applies) in reasons {
        expect (words, warning.contains(words), sheet.contains(words)) == (words, applies, applies)
      }

      is_final = not reasons.any(reason => reason.1)
      expect warning.is_empty() == is_final and sheet.contains("Pack at least") == not is_final
      expect tab.texts(css(".stats .figure")).all(text => (text.to_int() is not none) == is_final)
      expect tab.texts(css("thead th")).has(return_heading) or not chosen.has(return_visit)
    }
  })
}
