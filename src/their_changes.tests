// What a form shows of someone else's change, before it can save over that or clear it.
import calls { Edit, Seen }
import test_tabs { BrowserTab, css, wait }
import server/scenarios { TestClient }
import ../share/needs { Needs }
import ./backstage { Backstage, new_backstage, pick }
import ./circuit { lending }
import ./company { fill_in, playing, saved_needs }
import ./entries
import ./halls { HallDetails }
import ./main { play }
import ./people { invited }
import ./sections { SectionDetails, section_with_id }

with scenarios, test_tabs

fn on_phone(client: TestClient, address: Str, button: Str) -> BrowserTab {
  tab = client.open_tab(address)
  tab.resize(390, 664)
  tab.click(button)
  tab
}

// Whether the form has those words where they can be read with no scrolling.
fn shows(tab: BrowserTab, words: Str) -> Bool {
  target = css("dialog *", text: words)
  if not tab.is_visible(target) { return false }
  frame = tab.bounding_box(css("dialog"))
  tab.bounding_boxes(target).any(box => {
    box.x >= 0
      and box.x + box.width <= 390
      and box.y >= frame.y
      and box.y + box.height <= min(frame.y + frame.height, 664)
  })
}

fn save_after_a_moment(tab: BrowserTab) {
  wait(1s)
  tab.click("Save")
  wait(1s)
}

fn clear_entry(it: Backstage, section_id: Str) {
  seen = Seen.of(saved_needs(it.bo, it.march, section_id))
  it.bo.send(Server.entries.clear(it.march, section_id, seen))
}

fn saved_hall(it: Backstage) -> HallDetails { it.di.send(Server.halls.list())[0].details }

fn change_hall(it: Backstage, changed: fn(HallDetails) -> HallDetails) {
  was = saved_hall(it)
  _ = it.di.send(Server.halls.update(it.town_hall, Edit.of(was, changed(was))))
}

fn change_percussion(it: Backstage, changed: fn(SectionDetails) -> SectionDetails) {
  was = section_with_id(it.di, it.percussion).details
  _ = it.di.send(Server.sections.update(it.percussion, Edit.of(was, changed(was))))
}

test "an entry's form shows the other leader's Timpani before either choice" {
  play(() => {
    (it, is_dropping, choice) =
      (new_backstage(), each(false, true), each("Keep mine", "Use theirs"))
    timpani = it.instrument("Timpani")
    if is_dropping {
      fill_in(it.bo, it.march, it.percussion, playing(1, timpani, 2))
    }

    button = if is_dropping { "Edit Percussion" } else { "Fill in Percussion" }
    tab = on_phone(it.ann, "/pieces/{it.march}", button)
    if is_dropping {
      tab.click("Drop Timpani")
    } else {
      tab.type("Players", "1")
      pick(tab, "Large instruments", "Timpani")
      tab.type("How many: Timpani", "2")
    }

    fill_in(it.bo, it.march, it.percussion, playing(1, timpani, 4))
    save_after_a_moment(tab)
    expect shows(tab, "Timpani: 4")
    expect is_dropping or tab.value("How many: Timpani") == "2"

    tab.click(choice)
    save_after_a_moment(tab)
    mine = if is_dropping { Needs { players: 1 } } else { playing(1, timpani, 2) }
    expect saved_needs(it.bo, it.march, it.percussion)
      == if choice == "Keep mine" { mine } else { playing(1, timpani, 4) }
  })
}

test "a hall's form shows the other stage manager's Timpani" {
  play(() => {
    it = new_backstage()
    timpani = it.instrument("Timpani")
    tab = on_phone(it.sam, "/halls", "Edit Leeds Town Hall")
    pick(tab, "Large instruments", "Timpani")
    tab.type("How many: Timpani", "2")
    change_hall(it, was => HallDetails { ..was, instruments: lending(timpani, 4) })
    save_after_a_moment(tab)
    expect shows(tab, "Timpani: 4")

    tab.click("Keep mine")
    save_after_a_moment(tab)
    expect saved_hall(it).instruments == lending(timpani, 2)
  })
}

test "a section's form names a new leader, with their address, before it takes them off" {
  play(() => {
    it = new_backstage()
    tab = on_phone(it.sam, "/orchestra", "Edit Percussion")
    tab.click("Remove: bo (bo@example.com)")
    (_, cy_id) = invited("cy")
    change_percussion(it, was => SectionDetails { ..was, leader_ids: was.leader_ids + [cy_id] })
    save_after_a_moment(tab)
    expect shows(tab, "Leaders: ann (ann@example.com), bo (bo@example.com), cy (cy@example.com)")

    tab.click("Keep mine")
    save_after_a_moment(tab)
    expect section_with_id(it.sam, it.percussion).leader_names == ["ann"]
  })
}

test "an entry is cleared only by a question that has named its correction" {
  play(() => {
    (it, is_asked_first) = (new_backstage(), each(false, true))
    tab = on_phone(it.ann, "/pieces/{it.march}", "Edit Violins")
    tab.type("Players", "9")
    if is_asked_first { tab.click("Clear entry") }
    fill_in(it.bo, it.march, it.violins, Needs { players: 14 })
    wait(1s)
    if is_asked_first {
      tab.click("Clear")
      expect saved_needs(it.bo, it.march, it.violins) == Needs { players: 14 }
    }

    expect shows(tab, "Players: 14") and tab.value("Players") == "9"
    wait(1s)
    tab.click("Clear entry")
    expect tab.has_text(css("dialog", showing: "Clear this entry?"), "14 players")
    tab.click("Clear")
    expect saved_needs(it.bo, it.march, it.violins) is none
  })
}

test "an entry's form says that it has been cleared, before it puts the players back" {
  play(() => {
    it = new_backstage()
    tab = on_phone(it.ann, "/pieces/{it.march}", "Edit Violins")
    tab.type("Note for the crew", "Mutes")
    clear_entry(it, it.violins)
    save_after_a_moment(tab)
    expect shows(tab, "This entry has been cleared since you opened it.")
    expect saved_needs(it.bo, it.march, it.violins) is none

    tab.click("Keep mine")
    save_after_a_moment(tab)
    expect saved_needs(it.bo, it.march, it.violins) == Needs { players: 8, note: "Mutes" }
  })
}
