// Orchestra's "Mark the rest tacet", and what it does to the other screens.
import calls { Edit }
import test_tabs { BrowserTab, css, role, wait }
import server/scenarios { TestClient, kill, start }
import ../../share/needs { Needs }
import ../account
import ../duties
import ../main { play }
import ../sections { SectionDetails }
import ../testing/accounts { invited }
import ../testing/orchestras { Visit, new_backstage, new_visit }
import ../testing/requests {
  add_piece, change_section, clear_entry, fill_in, remove_piece, saved_entry, saved_needs,
}
import ../testing/screens { list_of, totals_in }

with scenarios, test_tabs

const cello_button = "Mark the rest tacet: Solo cello"

// Presses a section's button, and leaves its question open.
fn ask(leader: TestClient, section: Str, question: Str) -> BrowserTab {
  tab = leader.open_tab("/orchestra")
  tab.click("Mark the rest tacet: {section}")
  expect tab.is_visible(question)
  tab
}

fn ask_about_cello(leader: TestClient, pieces: Str = "4 pieces") -> BrowserTab {
  ask(leader, "Solo cello", "Mark Solo cello tacet in {pieces}?")
}

// What's carried on between Leeds's pieces, and whether that's provisional.
fn changeover_at_leeds(it: Visit) -> (List<Text>, Bool) {
  tab = it.ann.open_tab("/programs/{it.leeds}")
  change = ".cues > li:nth-child(3)"
  expect tab.count(css("{change} .carry.off")) == 0
  (tab.texts(css("{change} .carry.on li")), tab.count(css("{change} .provisional")) > 0)
}

test "a no changes nothing, and a yes makes the counts final and keeps the ticks" {
  play(() => {
    it = new_visit()
    list = it.sam.open_tab(list_of(it.leeds))
    expect totals_in(list) == "Chairs 15+ 12 3+ Stands 7+ 2 5+"
    list.click("Loaded: Chairs")
    tab = ask_about_cello(it.sam)
    tab.click("Cancel")
    expect it.players_of(it.cello) == "? 1 ? ? ?"
    expect changeover_at_leeds(it) == (["5 chairs", "2 stands"], true)

    expect tab.texts(css(".mark-rest")) == ["Mark the rest tacet"]
    tab.click(cello_button)
    tab.click("Mark tacet")
    expect it.players_of(it.cello) == "0 1 0 0 0" and not tab.is_visible(cello_button)
    list.reload()
    expect totals_in(list) == "Chairs 15 12 3 Stands 7 2 5" and list.count(css(".alert")) == 0
    expect list.is_checked("Loaded: Chairs") and not list.is_checked("Loaded: Stands")
    expect changeover_at_leeds(it) == (["5 chairs", "2 stands"], false)
  })
}

test "leaders who are only players each mark the rest of their own section" {
  play(() => {
    it = new_visit()
    tab = ask_about_cello(it.bo)
    tab.click("Mark tacet")
    expect tab.count(css(".mark-rest")) == 0
    tab.click("My entries")
    expect tab.is_visible("Nobody is waiting for you. Every piece is filled in.")
    expect not tab.is_visible("Still to fill in")
    tab.visit(list_of(it.york))
    expect totals_in(tab) == "Chairs 16+ Stands 8+"
    expect tab.texts(css(".alert")) == ["Still waiting for Violins, so these counts may grow."]

    ask(it.ann, "Violins", "Mark Violins tacet in 1 piece?").click("Mark tacet")
    tab.reload()
    expect totals_in(tab) == "Chairs 16 Stands 8" and tab.count(css(".alert")) == 0
  })
}

test "a correction keeps its name and time, and is the only one that's listed" {
  play(() => {
    it = new_visit()
    fill_in(it.bo, it.concerto, it.cello, Needs { players: 2 })
    corrected = saved_entry(it.ann, it.concerto, it.cello)
    wait(1m)
    tab = ask_about_cello(it.sam)
    tab.click("Mark tacet")
    expect saved_entry(it.ann, it.concerto, it.cello) == corrected and corrected?.author == "bo"
    tab.visit(list_of(it.leeds))
    expect totals_in(tab) == "Chairs 16 12 4 Stands 7 2 5"
    tab.click("Sections")
    expect tab.texts(css(".correction strong")) == ["Solo cello, Concerto"]
  })
}

test "an answer that's given while the question is open stands, and the others are marked" {
  play(() => {
    it = new_visit()
    tab = ask_about_cello(it.sam)
    fill_in(it.bo, it.overture, it.cello, Needs { players: 1 })
    wait(each(0s, 5s))
    tab.click("Mark tacet")
    expect it.players_of(it.cello) == "1 1 0 0 0"
    expect changeover_at_leeds(it) == (["4 chairs", "2 stands"], false)
  })
}

test "each tacet can be cleared or corrected by itself, and a new piece starts blank" {
  play(() => {
    it = new_visit()
    tab = ask_about_cello(it.sam)
    tab.click("Mark tacet")
    expect saved_needs(it.bo, it.overture, it.cello) == Needs { players: 0 }
    clear_entry(it.bo, it.overture, it.cello)
    tab.visit(list_of(it.leeds))
    expect totals_in(tab) == "Chairs 15+ 12 3+ Stands 7+ 2 5+"
    ask_about_cello(it.sam, "1 piece").click("Cancel")

    waltz = add_piece(it.sam, "Waltz")
    expect saved_entry(it.ann, waltz, it.cello) is none
    ask_about_cello(it.sam, "2 pieces").click("Cancel")
    fill_in(it.bo, it.march, it.cello, Needs { players: 1 })
    expect it.players_of(it.cello) == "? 1 0 1 0"
  })
}

test "299 tacets are marked at once, and outlast a restart" {
  set_time_limit(2m)
  play(() => {
    it = new_visit()
    for number in 0..295 { _ = add_piece(it.sam, "Dance {number}") }
    ask_about_cello(it.sam, "299 pieces").click("Mark tacet")
    kill()
    start([])
    mine = it.bo.send(Server.duties.mine())
    expect mine.count(duty => duty.line.entry?.answer.needs == Needs { players: 0 }) == 299
    expect it.players_of(it.cello) == "0 1 0 0 0"
  })
}

test "a yes is only for the blanks that were asked about" {
  play(() => {
    it = new_visit()
    tab = ask_about_cello(it.sam)
    waltz = add_piece(it.sam, "Waltz")
    clear_entry(it.bo, it.concerto, it.cello)
    remove_piece(it.sam, it.march)
    wait(each(0s, 5s))
    tab.click("Mark tacet")
    expect it.cello_blanks() == [it.concerto, waltz]
    tab.click(cello_button)
    expect tab.is_visible("Mark Solo cello tacet in 2 pieces?")
  })
}

test "a blank that's filled in and cleared while the question is open is marked" {
  play(() => {
    it = new_backstage()
    waltz = add_piece(it.sam, "Waltz")
    tab = ask(it.ann, "Percussion", "Mark Percussion tacet in 2 pieces?")
    fill_in(it.bo, it.march, it.percussion, Needs { players: 2 })
    wait(each(0s, 5s))
    clear_entry(it.bo, it.march, it.percussion)
    wait(each(0s, 5s))
    tab.click("Mark tacet")
    for piece_id in [it.march, waltz] {
      expect saved_needs(it.bo, piece_id, it.percussion) == Needs { players: 0 }
    }
  })
}

test "a leader who is replaced while the question is open is told so" {
  play(() => {
    it = new_visit()
    tab = ask_about_cello(it.bo)
    change_section(it.sam, it.cello, was => SectionDetails { ..was, leader_ids: [] })
    tab.click("Mark tacet")
    expect tab.is_visible("Only a leader of Solo cello can change its entries.")
    expect it.players_of(it.cello) == "? 1 ? ? ?"
  })
}

test "if its button goes or moves, the question is withdrawn with a notice" {
  play(() => {
    it = new_visit()
    tab = ask_about_cello(it.bo)
    if each(true, false) {
      change_section(it.sam, it.cello, was => SectionDetails { ..was, leader_ids: [] })
    } else {
      change_section(it.sam, it.cello, was => SectionDetails { ..was, family: :strings })
    }

    wait(5s)
    expect not tab.is_visible("Mark tacet") and it.players_of(it.cello) == "? 1 ? ? ?"
    expect tab.screen().contains("This page changed before you could answer")
  })
}

test "a stage manager is told to lead a section, and can as they add it" {
  play(() => {
    it = new_visit()
    hint = "To mark a section tacet in all the rest, name yourself as one of its leaders."
    player = invited("pat").0.open_tab("/orchestra")
    expect player.count(css("main button")) == 0 and not player.is_visible(hint)

    tab = it.sam.open_tab("/orchestra")
    expect tab.is_visible(hint) and not tab.is_visible("Mark the rest tacet: Violins")
    tab.click("New section")
    tab.type("Name", "Solo oboe")
    tab.type("Leaders", "sam")
    tab.click(role(:option, "sam (sam@example.com)"))
    tab.click("Save")
    tab.click("Mark the rest tacet: Solo oboe")
    expect tab.is_visible("Mark Solo oboe tacet in 5 pieces?")
  })
}

test "on a phone, long names of leaders leave room for the button" {
  play(() => {
    it = new_visit()
    _ = it.sam.send(Server.account.rename(Edit.of("sam", "Samantha Featherstonehaugh")))
    tab = it.sam.open_tab("/orchestra")
    for width in [390, 320] {
      tab.resize(width, 800)
      expect tab.bounding_box(css(".sections li > div", showing: "Solo cello")).width
        >= tab.bounding_box(cello_button).width
      expect not tab.overflows_horizontally(css("main"))
    }
  })
}
