// What a form shows of someone else's change, before it can save over that or clear it.
import calls { Edit }
import test_tabs { BrowserTab, css, wait }
import server/scenarios { TestClient }
import ../../share/needs { InstrumentNeed, Needs }
import ../halls { HallDetails }
import ../instruments
import ../main { play }
import ../programs { ProgramDetails }
import ../sections { SectionDetails }
import ../testing/accounts { invited }
import ../testing/orchestras { Backstage, new_backstage }
import ../testing/requests {
  add_piece, add_program, change_hall, change_program, change_section, clear_entry, fill_in,
  hall_with_id, instrument_called, lending, playing, saved_needs, section_with_id,
}
import ../testing/screens { pick }
import ../tours

with scenarios, test_tabs

fn on_phone(client: TestClient, address: Str, button: Str) -> BrowserTab {
  tab = client.open_tab(address)
  tab.resize(390, 664)
  tab.click(button)
  tab
}

// Whether the form has those words where they can be read with no scrolling.
fn shows(tab: BrowserTab, words: Str) -> Bool {
  target = css("dialog *", text: words)
  if not tab.is_visible(target) { return false }
  frame = tab.bounding_box(css("dialog"))
  tab.bounding_boxes(target).any(box => {
    box.x >= 0
      and box.x + box.width <= 390
      and box.y >= frame.y
      and box.y + box.height <= min(frame.y + frame.height, 664)
  })
}

fn save_after_a_moment(tab: BrowserTab) {
  wait(1s)
  tab.click("Save")
  wait(1s)
}

test "an entry's form shows the other leader's Timpani before either choice" {
  set_time_limit(2m)
  play(() => {
    (it, is_dropping, choice) =
      (new_backstage(), each(false, true), each("Keep mine", "Use theirs"))
    timpani = instrument_called(it.sam, "Timpani")
    if is_dropping {
      fill_in(it.bo, it.march, it.percussion, playing(1, timpani, 2))
    }

    button = if is_dropping { "Edit Percussion" } else { "Fill in Percussion" }
    tab = on_phone(it.ann, "/pieces/{it.march}", button)
    if is_dropping {
      tab.click("Drop Timpani")
    } else {
      tab.type("Players", "1")
      pick(tab, "Large instruments", "Timpani")
      tab.type("How many: Timpani", "2")
    }

    fill_in(it.bo, it.march, it.percussion, playing(1, timpani, 4))
    save_after_a_moment(tab)
    expect shows(tab, "Timpani: 4")
    expect is_dropping or tab.value("How many: Timpani") == "2"

    tab.click(choice)
    save_after_a_moment(tab)
    mine = if is_dropping { Needs { players: 1 } } else { playing(1, timpani, 2) }
    expect saved_needs(it.bo, it.march, it.percussion)
      == if choice == "Keep mine" { mine } else { playing(1, timpani, 4) }
  })
}

test "a hall's form shows the other stage manager's Timpani" {
  play(() => {
    it = new_backstage()
    timpani = instrument_called(it.sam, "Timpani")
    tab = on_phone(it.sam, "/halls", "Edit Leeds Town Hall")
    pick(tab, "Large instruments", "Timpani")
    tab.type("How many: Timpani", "2")
    change_hall(it.di, it.town_hall, was => HallDetails { ..was, instruments: lending(timpani, 4) })
    save_after_a_moment(tab)
    expect shows(tab, "Timpani: 4")

    tab.click("Keep mine")
    save_after_a_moment(tab)
    expect hall_with_id(it.di, it.town_hall).details.instruments == lending(timpani, 2)
  })
}

test "a section's form names a new leader, with their address, before it takes them off" {
  play(() => {
    it = new_backstage()
    tab = on_phone(it.sam, "/orchestra", "Edit Percussion")
    tab.click("Remove: bo (bo@example.com)")
    (_, cy_id) = invited("cy")
    change_section(it.di, it.percussion, was => SectionDetails {
      ..was,
      leader_ids: was.leader_ids + [cy_id],
    })

    save_after_a_moment(tab)
    expect shows(tab, "Leaders: ann (ann@example.com), bo (bo@example.com), cy (cy@example.com)")

    tab.click("Keep mine")
    save_after_a_moment(tab)
    expect section_with_id(it.sam, it.percussion).leader_names == ["ann"]
  })
}

test "an entry is cleared only by a question that has named its correction" {
  play(() => {
    (it, is_asked_first) = (new_backstage(), each(false, true))
    tab = on_phone(it.ann, "/pieces/{it.march}", "Edit Violins")
    tab.type("Players", "9")
    if is_asked_first { tab.click("Clear entry") }
    fill_in(it.bo, it.march, it.violins, Needs { players: 14 })
    wait(1s)
    if is_asked_first {
      tab.click("Clear")
      expect saved_needs(it.bo, it.march, it.violins) == Needs { players: 14 }
      expect tab.has_text(css("form"), "That wasn't cleared")
    }

    expect shows(tab, "Players: 14") and tab.value("Players") == "9"
    wait(1s)
    tab.click("Clear entry")
    expect tab.has_text(css("dialog", showing: "Clear this entry?"), "14 players")
    tab.click("Clear")
    expect saved_needs(it.bo, it.march, it.violins) is none
  })
}

test "an entry's form says that it has been cleared, before it puts the players back" {
  play(() => {
    it = new_backstage()
    tab = on_phone(it.ann, "/pieces/{it.march}", "Edit Violins")
    tab.type("Note for the crew", "Mutes")
    clear_entry(it.bo, it.march, it.violins)
    save_after_a_moment(tab)
    expect shows(tab, "This entry has been cleared since you opened it.")
    expect saved_needs(it.bo, it.march, it.violins) is none

    tab.click("Keep mine")
    save_after_a_moment(tab)
    expect saved_needs(it.bo, it.march, it.violins) == Needs { players: 8, note: "Mutes" }
  })
}

// ## Every field of every form that edits something

table Form   | button: Str {
  entry      | "Edit Percussion"
  hall       | "Edit Leeds Town Hall"
  section    | "Edit Percussion"
  program    | "Edit this program"
  piece      | "Edit this piece"
  instrument | "Edit Harp"
  tour       | "Edit this tour"
}

// Two people each type in one field. A blank is a change too, and is the easiest one to miss.
table Clash   | form: Form  | field: Str          | mine: Str             | theirs: Str | shown: Str {
  players     | :entry      | "Players"           | "3"                   | "2"         | "Players: 2"
  seats       | :entry      | "Chairs"            | "4"                   | ""          | "Chairs: as usual"
  stands      | :entry      | "Stands"            | "4"                   | "0"         | "Stands: 0"
  count       | :entry      | "How many: Tuba"    | "3"                   | "4"         | "Tuba: 4"
  note        | :entry      | "Note for the crew" | "Mine"                | ""          | "Note: none"
  hall_name   | :hall       | "Name"              | "Mine"                | "Abbey"     | "Name: Abbey"
  chairs      | :hall       | "Chairs"            | "3"                   | "0"         | "Chairs: 0"
  stools      | :hall       | "High stools"       | "3"                   | "4"         | "High stools: 4"
  benches     | :hall       | "Benches"           | "3"                   | "4"         | "Benches: 4"
  hall_stands | :hall       | "Stands"            | "3"                   | "4"         | "Stands: 4"
  loan        | :hall       | "How many: Tuba"    | "3"                   | "0"         | "Tuba: none"
  name        | :section    | "Name"              | "Mine"                | "Drums"     | "Name: Drums"
  family      | :section    | "Family"            | "Brass"               | "Strings"   | "Family: Strings"
  seat        | :section    | "They sit on"       | "benches"             | "chairs"    | "Seating: On chairs, a stand each"
  stand_use   | :section    | "They read from"    | "a stand between two" | "no stands" | "Seating: Standing, no stands"
  title       | :program    | "Title"             | "Mine"                | "Gala"      | "Title: Gala"
  hall        | :program    | "Hall"              | "Abbey Road"          | "No hall"   | "Hall: none"
  date        | :program    | "Date"              | "2027-05-05"          | ""          | "Date: none"
  work        | :piece      | "Title"             | "Mine"                | "Mars"      | "Title: Mars"
  composer    | :piece      | "Composer"          | "Mine"                | "Elgar"     | "Composer: Elgar"
  minutes     | :piece      | "Length in minutes" | "3"                   | ""          | "Minutes: none"
  instrument  | :instrument | "Name"              | "Mine"                | "Lyre"      | ""
  tour        | :tour       | "Name"              | "Mine"                | "South"     | ""
}

// Gives the form a value in every field, and returns its address. An entry or a hall has every
// instrument, so that its form has to scroll.
fn set_up(it: Backstage, form: Form) -> Text {
  ids = it.sam.send(Server.instruments.list()).map(listed => listed.id)
  match form {
    :entry => {
      instruments = ids.map(instrument_id => InstrumentNeed { instrument_id })
      needs = Needs { players: 1, seats: 3, stands: 3, instruments, note: "Mutes" }
      fill_in(it.bo, it.march, it.percussion, needs)
      "/pieces/{it.march}"
    }
    :hall => {
      change_hall(it.di, it.town_hall, was => HallDetails {
        ..was,
        instruments: ids.flat_map(id => lending(id, 1)),
      })

      "/halls"
    }
    :section | :instrument => "/orchestra"
    :program => {
      _ = it.sam.send(Server.halls.add(HallDetails { name: "Abbey Road" }))
      "/programs/{add_program(it.sam, [], "Prom", "2027-04-04", it.town_hall)}"
    }
    :piece => "/pieces/{add_piece(it.sam, "Venus", minutes: 9)}"
    :tour => "/tours/{it.sam.send(Server.tours.add([it.york], "North"))}"
  }
}

test "whatever two people both change, a phone shows the other's value beside Keep mine" {
  set_time_limit(5m)
  play(() => {
    (it, clash) = (new_backstage(), Clash.all[each(0..Clash.all.size)])
    address = set_up(it, clash.form)
    (first, second) = if clash.form is :entry { (it.ann, it.bo) } else { (it.sam, it.di) }
    (tab, other) =
      (on_phone(first, address, clash.form.button), on_phone(second, address, clash.form.button))
    tab.type(clash.field, clash.mine)
    other.type(clash.field, clash.theirs)
    typed = tab.value(clash.field)
    other.click("Save")
    save_after_a_moment(tab)
    expect tab.is_visible("Keep mine") and tab.value(clash.field) == typed

    // Stet's own question is enough for a form whose one field can't be blank.
    if clash.shown.is_empty() {
      expect tab.has_text(css("form"), "This changed to “{clash.theirs}”")
    } else {
      expect shows(tab, clash.shown)
    }
  })
}

test "a program's form shows the other's venue, though a hall has hidden that field" {
  play(() => {
    it = new_backstage()
    tab = on_phone(it.sam, "/programs/{it.york}", "Edit this program")
    tab.type("Venue", "Guildhall")
    tab.type("Hall", "Leeds Town Hall")
    change_program(it.di, it.york, was => ProgramDetails { ..was, venue: "Minster" })
    save_after_a_moment(tab)
    expect tab.is_visible("Keep mine") and shows(tab, "Venue: Minster")
  })
}

test "a tour's or an instrument's new name isn't typed over without a choice" {
  play(() => {
    it = new_backstage()
    north = it.sam.send(Server.tours.add([it.york], "North"))
    is_tour = each(false, true)
    tab = if is_tour {
      on_phone(it.sam, "/tours/{north}", "Edit this tour")
    } else {
      on_phone(it.sam, "/orchestra", "Edit Harp")
    }

    tab.type("Name", "Mine")
    if is_tour {
      _ = it.di.send(Server.tours.rename(north, Edit.of("North", "Hers")))
    } else {
      _ = it.di.send(
        Server.instruments.rename(instrument_called(it.di, "Harp"), Edit.of("Harp", "Hers"))
      )
    }

    save_after_a_moment(tab)
    expect tab.is_visible("Keep mine") and tab.value("Name") == "Mine"

    tab.click("Keep mine")
    save_after_a_moment(tab)
    expect tab.is_visible("Mine") and not tab.is_visible("Hers") and not tab.is_visible("Save")
  })
}

fn with_timpani(it: Backstage, count: Int) -> Needs {
  if count == 0 {
    Needs { players: 1 }
  } else {
    playing(1, instrument_called(it.sam, "Timpani"), count)
  }
}

// The other leader saves twice, and may end where they began.
test "however an instrument comes and goes, an entry's form shows its latest count" {
  set_time_limit(5m)
  play(() => {
    (it, first, second, last) = (new_backstage(), each(0, 1), each(0, 4), each(0, 1, 5))
    fill_in(it.bo, it.march, it.percussion, with_timpani(it, first))
    tab = on_phone(it.ann, "/pieces/{it.march}", "Edit Percussion")
    if first == 0 { pick(tab, "Large instruments", "Timpani") }
    tab.type("How many: Timpani", "2")
    for count in [second, last] {
      fill_in(it.bo, it.march, it.percussion, with_timpani(it, count))
      save_after_a_moment(tab)
      if not tab.is_visible("Save") {
        // It's only saved unasked if the entry is as it was when the form opened.
        expect count == first
        return
      }

      expect shows(tab, if count == 0 { "Timpani: none" } else { "Timpani: {count}" })
    }
  })
}
