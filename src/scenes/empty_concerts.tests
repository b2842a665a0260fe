// Dates are booked before their programs are chosen, so a concert may have no pieces yet.
import test_tabs { BrowserTab, css }
import server/scenarios { becomes_true }
import ../entries
import ../main { play }
import ../programs
import ../running_order
import ../sections
import ../testing/orchestras { Backstage, new_backstage }
import ../testing/requests { add_piece, add_program, remove_program, remove_section }
import ../testing/screens { list_of, spreadsheet_of, tour_of }

with scenarios, test_tabs

// Also gives the id of Bath, which has no pieces. York's Overture takes 6 chairs and 3 stands.
// March takes 8 and 4 so far, since its percussion is blank.
fn with_empty_concert() -> (Backstage, Text) {
  it = new_backstage()
  bath = add_program(it.sam, [], "Bath")
  (it, bath)
}

// Each line's count to pack, and then its count in each column.
fn table_in(tab: BrowserTab) -> Text { tab.texts(css(".to-pack, .needed")).join(" ") }

fn warnings_in(tab: BrowserTab) -> List<Text> { tab.texts(css(".alert.warning")) }

const bath_is_empty = "Bath has no pieces yet, so these counts may grow."

test "a tour is unfinished while one of its concerts has no pieces" {
  play(() => {
    (it, bath) = with_empty_concert()
    tab = it.sam.open_tab(tour_of([it.york, bath]))
    expect tab.texts(css(".stats .figure")) == ["6+", "3+", "?"]
    expect tab.texts(css("thead th"))[2..] == ["York", "Bath"]
    expect table_in(tab) == "6+ 6 ? 3+ 3 ?"
    expect warnings_in(tab) == [bath_is_empty]
    expect spreadsheet_of(tab)
      == ["Item,Pack at least", "Chairs,6", "Stands,3", "Bath has no pieces yet,"]
  })
}

test "a concert's own figures are unknown until it has a piece, and an intermission isn't one" {
  play(() => {
    (it, bath) = with_empty_concert()
    if each(false, true) { it.sam.send(Server.running_order.add_intermission(bath)) }
    tab = it.sam.open_tab(list_of(bath))
    expect tab.texts(css(".stats .figure")) == ["?", "?", "?", "0 min"]
    expect warnings_in(tab) == [bath_is_empty]
    expect spreadsheet_of(tab) == ["Item,Pack at least", "Bath has no pieces yet,"]
    tab.visit(tour_of([it.york, bath]))
    expect table_in(tab) == "6+ 6 ? 3+ 3 ?" and warnings_in(tab) == [bath_is_empty]

    it.sam.send(Server.running_order.add_piece(bath, it.overture))
    expect becomes_true(5s, () => table_in(tab) == "6 6 6 3 3 3")
    expect warnings_in(tab).is_empty()
  })
}

test "a tour's warning names both a concert with no pieces and a blank section" {
  play(() => {
    (it, bath) = with_empty_concert()
    derby = add_program(it.sam, [it.march], "Derby")
    tab = it.sam.open_tab(tour_of([it.york, bath, derby]))
    expect table_in(tab) == "8+ 6 ? 8+ 4+ 3 ? 4+"
    expect warnings_in(tab)
      == ["Bath has no pieces yet. Still waiting for Percussion, so these counts may grow."]
    expect spreadsheet_of(tab)[3..] == ["Bath has no pieces yet,", "Still waiting for Percussion,"]

    tab.visit(tour_of([it.york, derby]))
    expect warnings_in(tab) == ["Still waiting for Percussion, so these counts may grow."]
  })
}

test "a concert in which every section is tacet is finished" {
  play(() => {
    (it, bath) = with_empty_concert()
    silence = add_piece(it.sam, "Silence")
    for section in [it.violins, it.percussion] {
      it.ann.send(Server.entries.mark_tacet(silence, section))
    }

    it.sam.send(Server.running_order.add_piece(bath, silence))
    tab = it.sam.open_tab(tour_of([it.york, bath]))
    expect table_in(tab) == "6 6 – 3 3 –" and warnings_in(tab).is_empty()
  })
}

test "what's on the truck stays listed when a concert's last piece is taken out" {
  play(() => {
    it = new_backstage()
    tab = it.sam.open_tab(list_of(it.york))
    tab.click("Loaded: Chairs")
    slot_id = it.sam.send(Server.programs.one(it.york)).outline.slot_ids[0]
    it.sam.send(Server.running_order.remove(it.york, slot_id))
    expect becomes_true(5s, () => tab.texts(css(".item")) == ["Chairs"])
    expect table_in(tab) == "?" and tab.texts(css(".loaded .badge")) == ["6 loaded"]
    expect warnings_in(tab) == ["York has no pieces yet, so these counts may grow."]
  })
}

test "a tour doesn't wait for a concert that has been removed" {
  play(() => {
    (it, bath) = with_empty_concert()
    remove_program(it.sam, bath)
    tab = it.sam.open_tab(tour_of([it.york, bath]))
    expect table_in(tab) == "6 6 3 3" and warnings_in(tab).is_empty()
  })
}

test "a tour with no concerts has nothing to pack, and no warning" {
  play(() => {
    tab = with_empty_concert().0.sam.open_tab("/tour")
    expect tab.texts(css(".stats .figure")) == ["0", "0", "0"] and warnings_in(tab).is_empty()
    expect spreadsheet_of(tab) == ["Item,Pack"]
  })
}

test "a spreadsheet doesn't run a concert's title as a formula" {
  play(() => {
    (it, bath) = with_empty_concert()
    tab = it.sam.open_tab(tour_of([bath, add_program(it.sam, [], "=1+1", "2027-04-01")]))
    expect spreadsheet_of(tab)[1].contains("'=1+1 and Bath have no pieces yet")
  })
}

// The last concert shares its title with the first, so its heading depends on what else is chosen.
test "whichever concerts are chosen, a tour gives just the reasons that it isn't final" {
  set_time_limit(3m)
  play(() => {
    ((it, bath), has_sections) = (with_empty_concert(), each(true, false))
    derby = add_program(it.sam, ["", it.march], "Derby")
    return_visit = add_program(it.sam, ["", ""], "York", "2027-04-01")
    if not has_sections {
      for section in it.sam.send(Server.sections.list()) { remove_section(it.sam, section.id) }
    }

    concerts = [it.york, bath, derby, return_visit]
    tab = it.sam.open_tab("/")
    for choice in 0..16 {
      var chosen = List<Text>()
      for i, id in concerts {
        if (choice >> i) % 2 == 1 { chosen.push(id) }
      }

      tab.visit(tour_of(chosen))
      return_heading = if chosen.has(it.york) { "York (Apr 1, 2027)" } else { "York" }
      reasons: [(Text, Bool)] = [
        (return_heading, chosen.has(return_visit)),
        ("Bath", chosen.has(bath)),
        ("no pieces yet", chosen.has(return_visit) or chosen.has(bath)),
        ("Percussion", has_sections and chosen.has(derby)),
        ("sections to be set up", not has_sections),
        ("Derby", false),
        ("Violins", false),
      ]

      (warning, sheet) = (warnings_in(tab).join(" "), spreadsheet_of(tab).join(" "))
      for (words, applies) in reasons {
        expect (words, warning.contains(words), sheet.contains(words)) == (words, applies, applies)
      }

      is_final = not reasons.any(reason => reason.1)
      expect warning.is_empty() == is_final and sheet.contains("Pack at least") == not is_final
      expect tab.texts(css(".stats .figure")).all(text => (text.to_int() is not none) == is_final)
      expect tab.texts(css("thead th")).has(return_heading) or not chosen.has(return_visit)
    }
  })
}
