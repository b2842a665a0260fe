import test_tabs { BrowserTab, css }
import server/scenarios { becomes_true }
import ../share/needs { Needs }
import ./main { play }
import ./testing/orchestras { new_company, rehearsed_company }
import ./testing/requests { add_program, clear_entry, fill_in }

with scenarios, test_tabs

// One of a change's lists. The change before the concert is number 0.
fn listed(tab: BrowserTab, change: Int, list: Str) -> List<Text> {
  tab.texts(css(".cues > li:nth-child({2 * change + 1}) .{list} li"))
}

test "the crew goes from a bare stage, through each piece's setup, and back" {
  play(() => {
    it = rehearsed_company()
    gala = add_program(it.sam, [it.overture, it.nocturne, "", it.symphony])
    tab = it.bo.open_tab("/programs/{gala}")
    expect tab.texts(css(".change h3"))
      == ["Before the concert", "Changeover", "During the intermission", "After the concert"]
    expect listed(tab, 0, "off").is_empty()
    expect listed(tab, 0, "on") == ["13 chairs", "10 stands", "2 × Timpani"]
    expect listed(tab, 1, "off") == ["1 stand", "2 × Timpani"]
    expect listed(tab, 1, "on") == ["2 chairs", "1 × Celesta"]
    expect listed(tab, 1, "reseating") == ["Horns 4 → 2", "Percussion 1 → 2", "Violas 9 → 12"]
    expect listed(tab, 2, "off") == ["8 chairs", "1 × Celesta"]
    expect listed(tab, 2, "on") == ["2 stands", "4 × Timpani"]
    expect listed(tab, 3, "off") == ["7 chairs", "11 stands", "4 × Timpani"]
    expect listed(tab, 3, "on").is_empty()

    expect tab.texts(css(".on-stage"))[1] == "16 players: 15 chairs, 9 stands, 1 × Celesta"
    expect tab.count(css(".cues > li:nth-child(4) .plot circle")) == 16
    expect tab.texts(css(".crew-note")) == ["Horns: Second horn starts offstage"]
    expect tab.count(css(".provisional")) == 0 and tab.count(css(".running-order button")) == 0
  })
}

test "the changes on both sides of a blank are provisional until it's filled in" {
  play(() => {
    it = rehearsed_company()
    clear_entry(it.bo, it.overture, it.horns)
    gala = add_program(it.sam, [it.nocturne, it.overture, it.symphony])
    tab = it.bo.open_tab("/programs/{gala}")
    expect tab.texts(css(".is-provisional h3")) == ["Changeover", "Changeover"]
    expect tab.texts(css(".provisional"))[0] == "Provisional: still waiting for Horns."
    expect listed(tab, 1, "reseating") == ["Percussion 2 → 1", "Violas 12 → 9"]
    expect tab.texts(css(".on-stage"))[1] == "10 players so far: 9 chairs, 6 stands, 2 × Timpani"

    fill_in(it.bo, it.overture, it.horns, Needs { players: 8 })
    expect becomes_true(5s, () => tab.count(css(".provisional")) == 0)
    expect listed(tab, 1, "on") == ["2 chairs", "5 stands", "2 × Timpani"]
  })
}

test "a repeated piece needs no change" {
  play(() => {
    it = rehearsed_company()
    tab = it.bo.open_tab("/programs/{add_program(it.sam, [it.overture, it.overture])}")
    expect tab.is_visible("Nothing is carried on or off.") and tab.count(css(".cue")) == 2
  })
}

test "two pieces that nobody has filled in aren't said to need no change" {
  play(() => {
    it = new_company()
    tab = it.bo.open_tab("/programs/{add_program(it.sam, [it.overture, it.symphony])}")
    expect not tab.is_visible("Nothing is carried on or off.")
    expect tab.texts(css(".provisional"))[1]
      == "Provisional: still waiting for Horns, Percussion, and Violas."
    expect tab.texts(css(".on-stage"))[0] == "No section has filled this in yet."
  })
}

test "the sections' grid tells blanks from tacets, and lists corrections newest first" {
  play(() => {
    it = rehearsed_company()
    clear_entry(it.ann, it.overture, it.violas)
    fill_in(it.ann, it.symphony, it.violas, Needs { players: 8 })
    fill_in(it.bo, it.overture, it.horns, Needs { players: 5 })
    fill_in(it.bo, it.symphony, it.horns, Needs { players: 0 })  // This changes nothing.
    fill_in(it.bo, it.nocturne, it.horns, Needs { players: 1 })  // This isn't in the program.

    gala = add_program(it.sam, [it.overture, it.symphony, it.overture])
    tab = it.sam.open_tab("/programs/{gala}?show=sections")
    expect tab.texts(css("thead th")) == ["Section", "Overture", "Symphony"]
    expect tab.texts(css("tbody small")) == ["bo", "cy", "ann"]
    expect tab.texts(css("tbody .players")) == ["5", "tacet", "1", "3", "?", "8"]
    expect tab.texts(css(".correction strong")) == ["Horns, Overture", "Violas, Symphony"]
    expect tab.texts(css(".correction del"))[0] == "4 players: 4 chairs, 4 stands"
    expect tab.texts(css(".correction ins"))[0] == "5 players: 5 chairs, 5 stands"
  })
}

test "of nine corrections, the oldest isn't shown" {
  play(() => {
    it = rehearsed_company()
    piece_ids = [it.overture, it.nocturne, it.symphony]
    for piece_id in piece_ids {
      fill_in(it.ann, piece_id, it.violas, Needs { players: 20 })
      fill_in(it.bo, piece_id, it.horns, Needs { players: 20 })
      fill_in(it.cy, piece_id, it.percussion, Needs { players: 20 })
    }

    tab = it.sam.open_tab("/programs/{add_program(it.sam, piece_ids)}?show=sections")
    shown = tab.texts(css(".correction strong"))
    expect shown.size == 8 and shown[0] == "Percussion, Symphony" and shown[7] == "Horns, Overture"
  })
}
