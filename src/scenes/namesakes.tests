// People can share a name, and pieces and concerts can share a title.
import calls { Edit }
import test_tabs { css, role }
import server/scenarios
import ../../share/needs { Needs }
import ../account
import ../instruments
import ../main { play }
import ../pieces { PieceDetails }
import ../sections
import ../testing/accounts { invited, signed_in }
import ../testing/orchestras { new_backstage, new_company, rehearsed_company }
import ../testing/requests { add_piece, add_program, fill_in, section_with_id, usual_section }
import ../testing/screens { list_of, tour_of }
import ../tours

with scenarios, test_tabs

test "a player who takes a leader's name isn't mistaken for her" {
  play(() => {
    (it, (pat, _)) = (new_company(), invited("pat"))
    _ = pat.send(Server.account.rename(Edit.of("pat", "ann")))
    tab = it.sam.open_tab("/orchestra")
    tab.click("Edit Horns")
    tab.type("Leaders", "ann")
    expect tab.texts(css("[role=option]")) == ["ann (ann@example.com)", "ann (pat@example.com)"]
  })
}

// The second begins with a Cyrillic letter, and the last copies how someone else is listed.
const likenesses: List<Text> = ["ann", "\u{430}nn", "ANN ", "ann (ann@example.com)"]

test "whatever people call themselves, picking by an address names its owner as the leader" {
  play(() => {
    (it, (pat, pat_id)) = (new_company(), invited("pat"))
    ann_id = section_with_id(it.sam, it.violas).details.leader_ids[0]
    _ = pat.send(Server.account.rename(Edit.of("pat", likenesses[each(0..likenesses.size)])))
    (address, id) = each(("ann@example.com", ann_id), ("pat@example.com", pat_id))
    tab = it.sam.open_tab("/orchestra")
    tab.click("Edit Horns")
    tab.type("Leaders", "nn")
    offered = tab.texts(css("[role=option]")).filter(text => text.ends_with("({address})"))
    expect offered.size == 1
    tab.click(role(:option, offered[0]))
    tab.click("Save")
    expect section_with_id(it.sam, it.horns).details.leader_ids[1..] == [id]
  })
}

test "two composers' symphonies get a column each, and so do two nights of a gala" {
  play(() => {
    it = rehearsed_company()
    other = add_piece(it.sam, "Symphony", "Beach")
    fill_in(it.ann, it.symphony, it.violas, Needs { players: 8 })
    friday = add_program(it.sam, [it.overture, it.symphony, other], "Gala", "2027-03-12")
    _ = add_program(it.sam, [it.overture], "Gala", "2027-03-13")
    _ = add_program(it.sam, [it.overture], "Prom", "2027-03-14")

    headings: List<Text> = ["Overture", "Symphony (Price)", "Symphony (Beach)"]
    tab = it.sam.open_tab(list_of(friday))
    expect tab.texts(css("thead th"))[3..] == headings
    tab.click("Sections")
    expect tab.texts(css("thead th"))[1..] == headings
    expect tab.texts(css(".correction strong")) == ["Violas, Symphony (Price)"]

    tab.click("Programs")
    tab.click("Pack for a tour")
    expect tab.texts(css("thead th"))[2..] == ["Gala (Mar 12, 2027)", "Gala (Mar 13, 2027)", "Prom"]
  })
}

test "no two columns have the same heading, whichever pieces and concerts share a title" {
  set_time_limit(2m)
  play(() => {
    it = new_company()
    var piece_ids = List<Text>(), program_ids = List<Text>()
    for i, composer in ["Bach", "Grieg", "Holst"] {
      title = each("Suite", "Dances")
      piece_ids.push(add_piece(it.sam, title, composer))
      program_ids.push(add_program(it.sam, piece_ids, title, "2027-04-0{i + 1}"))
    }

    tab = it.sam.open_tab("/")
    for address in [
      list_of(program_ids[2]),
      "/programs/{program_ids[2]}?show=sections",
      tour_of(program_ids),
    ] {
      tab.visit(address)
      headings = tab.texts(css("thead th"))
      expect headings.size > 3 and Set.of(headings).size == headings.size
    }
  })
}

test "a tour or an instrument isn't renamed to another's name, and its dialog stays as typed" {
  play(() => {
    it = new_backstage()
    tour_ids = ["North", "South"].map(name => it.sam.send(Server.tours.add([it.york], name)))
    (address, button, heading, typed, refusal) = each(
      (
        Text("/tours/{tour_ids[0]}"),
        "Edit this tour",
        "Rename tour",
        "south",
        "There's already a tour called South.",
      ),
      (
        Text("/orchestra"),
        "Edit Harp",
        "Rename instrument",
        "tuba",
        "Tuba is already on the list.",
      ),
    )
    tab = it.sam.open_tab(address)
    tab.click(button)
    tab.type("Name", typed)
    tab.click("Save")
    expect tab.texts(css("dialog h2")) == [heading] and tab.has_text(css("dialog"), refusal)
    expect tab.value("Name") == typed
  })
}

test "a tour may be renamed to a longer name than an instrument" {
  play(() => {
    it = new_backstage()
    north = it.sam.send(Server.tours.add([it.york], "North"))
    (address, button, limit) =
      each((Text("/tours/{north}"), "Edit this tour", 120), (Text("/orchestra"), "Edit Harp", 60))
    tab = it.sam.open_tab(address)
    tab.click(button)
    tab.type("Name", "H".repeat(limit + 1))
    tab.click("Save")
    expect tab.is_visible("Enter a name of up to {limit} characters.")
    tab.type("Name", "H".repeat(limit))
    tab.click("Save")
    expect tab.is_visible("H".repeat(limit)) and not tab.is_visible("Save")
  })
}

test "No. 5 and No.5 are two pieces" {
  play(() => {
    admin = signed_in("admin")
    for title in ["No. 5", "No.5"] { _ = add_piece(admin, title) }
    expect admin.send(Server.pieces.list()).size == 2
  })
}

test "a second space doesn't make a second bass drum" {
  play(() => {
    it = new_company()
    _ = it.sam.send(Server.instruments.add("Bass drum"))
    expect it.cy.send(Server.instruments.add("Bass  drum")) fails e
      and e.message == "Bass drum is already on the list."
  })
}

table Gap  | text: Str {
  space    | " "
  no_break | "\u{a0}"
  tab_stop | "\t"
}

type Gaps = List<Gap> where it.size <= 2

// What comes before, between and after two words.
data Spacing { before: Gaps, between: Gap, further: Gaps, after: Gaps, is_shouted: Bool }

fn Spacing.spell(self, first: Str, second: Str) -> Text {
  gaps = [@before, @further, @after].map(run => run.map(gap => gap.text).join(""))
  name = "{gaps[0]}{first}{@between.text}{gaps[1]}{second}{gaps[2]}"
  if @is_shouted { name.upper_ascii() } else { name }
}

test "two names are the same just when their words are, however they're spaced" (
  taken: Spacing,
  typed: Spacing,
  is_same: Bool,
) {
  play(() => {
    admin = signed_in("admin")
    second = if is_same { typed.spell("Bass", "drum") } else { typed.spell("Bassd", "rum") }
    for (name, status) in [
      (taken.spell("Bass", "drum"), 200),
      (second, if is_same { 400 } else { 200 }),
    ] {
      replies = [
        admin.post_call(Server.instruments.add(name)),
        admin.post_call(Server.sections.add(usual_section(name, :brass))),
        admin.post_call(Server.pieces.add(PieceDetails { title: name, composer: "Ives" })),
        admin.post_call(Server.pieces.add(PieceDetails { title: "Suite", composer: name })),
      ]
      expect replies.all(reply => reply.status() == status)
    }
  })
}
