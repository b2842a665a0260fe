// A form or a button that has been on the screen while someone else made a change.
import calls { Edit, Seen }
import test_tabs { css }
import server/scenarios { move_clock }
import ../../share/needs { Needs, Seating }
import ../account
import ../entries
import ../instruments { ListedInstrument }
import ../main { play }
import ../packing
import ../pieces { PieceDetails }
import ../programs { ProgramDetails }
import ../running_order
import ../sections { SectionDetails }
import ../testing/accounts { invited }
import ../testing/orchestras { Company, new_company, rehearsed_company }
import ../testing/requests {
  add_program, change_section, clear_entry, fill_in, section_with_id, titles_in, usual_section,
}

with scenarios

test "a section's form doesn't put back a leader who has been replaced" {
  play(() => {
    (it, (di, di_id)) = (new_company(), invited("di"))
    was = section_with_id(it.sam, it.violas).details
    replaced = SectionDetails { ..was, leader_ids: [di_id] }
    _ = it.sam.send(Server.sections.update(it.violas, Edit.of(was, replaced)))

    on_stools = SectionDetails { ..was, seating: Seating { seat: :stool, stands: :own } }
    expect it.sam.send(Server.sections.update(it.violas, Edit.of(was, on_stools))) fails e
      and e.code == "changed_elsewhere"
    expect section_with_id(it.sam, it.violas).details == replaced
    expect it.ann.send(Server.entries.mark_tacet(it.overture, it.violas)) fails e
      and e.kind is :forbidden
    di.send(Server.entries.mark_tacet(it.overture, it.violas))
  })
}

test "a section's dialog that was left open doesn't put back the leader either" with test_tabs {
  play(() => {
    (it, (_, di_id)) = (new_company(), invited("di"))
    tab = it.sam.open_tab("/orchestra")
    tab.click("Edit Violas")
    tab.type("They sit on", "high stools")
    replaced = usual_section("Violas", :strings, [di_id])
    change_section(it.sam, it.violas, _ => replaced)
    tab.click("Save")
    expect section_with_id(it.sam, it.violas).details == replaced

    // The dialog now has the new leader along with what was typed.
    expect tab.has_text(css("form"), "This changed while you were editing.")
    tab.click("Save")
    expect section_with_id(it.sam, it.violas).details
      == SectionDetails { ..replaced, seating: Seating { seat: :stool, stands: :shared } }
  })
}

test "a piece's form doesn't undo a change that it hasn't shown" {
  play(() => {
    it = new_company()
    was = it.sam.send(Server.pieces.one(it.overture)).details
    (longer, renamed) =
      (PieceDetails { ..was, minutes: 12 }, PieceDetails { ..was, title: "Oberon" })
    _ = it.sam.send(Server.pieces.update(it.overture, Edit.of(was, longer)))
    expect it.sam.send(Server.pieces.update(it.overture, Edit.of(was, renamed))) fails e
      and e.code == "changed_elsewhere"
    expect it.sam.send(Server.pieces.one(it.overture)).details == longer
  })
}

test "a program's form doesn't undo a new heading, a new piece or a tick" {
  play(() => {
    it = new_company()
    gala = add_program(it.sam, [it.overture])
    was = it.sam.send(Server.programs.one(gala)).outline.details
    it.sam.send(Server.running_order.add_piece(gala, it.symphony))
    it.sam.send(Server.packing.set_loaded(gala, :stand, 3))

    (moved, renamed) =
      (ProgramDetails { ..was, venue: "Hull" }, ProgramDetails { ..was, title: "Prom" })
    _ = it.sam.send(Server.programs.update(gala, Edit.of(was, moved)))
    expect it.sam.send(Server.programs.update(gala, Edit.of(was, renamed))) fails e
      and e.code == "changed_elsewhere"
    expect it.sam.send(Server.programs.one(gala)).outline.details == moved
    expect titles_in(it.sam, gala) == ["Overture", "Symphony"]
    expect it.sam.send(Server.packing.of_program(gala)).lines.map(line => line.loaded) == [3]
  })
}

test "an instrument isn't renamed or removed by someone who hasn't seen its new name" {
  play(() => {
    it = new_company()
    _ = it.sam.send(Server.instruments.rename(it.celesta, Edit.of("Celesta", "Piano")))
    expect it.sam.send(Server.instruments.rename(it.celesta, Edit.of("Celesta", "Celeste"))) fails e
      and e.code == "changed_elsewhere"
    seen = Seen.of(ListedInstrument { id: it.celesta, name: "Celesta" })
    expect it.sam.send(Server.instruments.remove(seen)) fails e and e.code == "changed_elsewhere"
    expect it.sam.send(Server.instruments.list()).map(listed => Text(listed.name))
      == ["Piano", "Timpani"]
  })
}

test "someone's second tab doesn't undo their new name" {
  play(() => {
    (ann, _) = invited("ann")
    _ = ann.send(Server.account.rename(Edit.of("ann", "Ann Lee")))
    expect ann.send(Server.account.rename(Edit.of("ann", "Ann"))) fails e
      and e.code == "changed_elsewhere"
    expect ann.send(Server.account.me()).name == "Ann Lee"
  })
}

test "a form doesn't bring back what has been removed" {
  play(() => {
    it = new_company()
    gala = add_program(it.sam, [])
    (section, piece) =
      (section_with_id(it.sam, it.horns), it.sam.send(Server.pieces.one(it.overture)))
    program = it.sam.send(Server.programs.one(gala)).outline
    it.sam.send(Server.pieces.remove(Seen.of(piece)))
    it.sam.send(Server.sections.remove(Seen.of(section)))
    it.sam.send(Server.programs.remove(Seen.of(program)))
    it.sam.send(Server.instruments.remove(Seen.of(ListedInstrument {
      id: it.celesta,
      name: "Celesta",
    })))

    replies = [
      it.sam.post_call(Server.sections.update(it.horns, Edit.of(section.details, section.details))),
      it.sam.post_call(Server.pieces.update(it.overture, Edit.of(piece.details, piece.details))),
      it.sam.post_call(Server.programs.update(gala, Edit.of(program.details, program.details))),
      it.sam.post_call(Server.instruments.rename(it.celesta, Edit.of("Celesta", "Celeste"))),
    ]
    expect replies.map(reply => Int(reply.status())) == [404, 404, 404, 404]
  })
}

// After a short step back the correction keeps the entry's time, and after a long one another entry
// is still the newest.
test "a correction holds up a removal, even if the server's clock has been set back" {
  play(() => {
    it = rehearsed_company()
    move_clock(each(-30s, -1h))
    fill_in(it.ann, it.overture, it.violas, Needs { players: 9, stands: 5 })
    piece = Seen.of(it.sam.send(Server.pieces.one(it.overture)))
    section = Seen.of(section_with_id(it.sam, it.violas))
    fill_in(it.ann, it.overture, it.violas, Needs { players: 9, stands: 6 })

    expect it.sam.send(Server.pieces.remove(piece)) fails e and e.code == "changed_elsewhere"
    expect it.sam.send(Server.sections.remove(section)) fails e and e.code == "changed_elsewhere"
  })
}

test "another section's entry holds up a removal, even if it says the same at the same time" {
  play(() => {
    it = new_company()
    move_clock(-30s)
    it.bo.send(Server.entries.mark_tacet(it.overture, it.horns))
    piece = Seen.of(it.sam.send(Server.pieces.one(it.overture)))
    clear_entry(it.bo, it.overture, it.horns)
    it.ann.send(Server.entries.mark_tacet(it.overture, it.violas))
    expect it.sam.send(Server.pieces.remove(piece)) fails e and e.code == "changed_elsewhere"
  })
}

// What the horns and the violas say about the overture and the nocturne: a blank, 0 or 1 player.
type Players = Int where 0 <= it <= 1
type Answers = [[Players?; 2]; 2]

fn answer_with(it: Company, answers: Answers) {
  for row, piece_id in [it.overture, it.nocturne] {
    for column, (leader, section_id) in [(it.bo, it.horns), (it.ann, it.violas)] {
      if answers[row][column] is some(players) {
        fill_in(leader, piece_id, section_id, Needs { players })
      } else {
        clear_entry(leader, piece_id, section_id)
      }
    }
  }
}

// The clock stands still after a short step back, so the entries' times are no help.
test "a piece or a section is removed just when its entries are as they were shown" (
  shown: Answers,
  later: Answers,
  is_piece: Bool,
) {
  set_time_limit(2m)
  play(() => {
    it = new_company()
    move_clock(-30s)
    answer_with(it, shown)
    piece = Seen.of(it.sam.send(Server.pieces.one(it.overture)))
    section = Seen.of(section_with_id(it.sam, it.horns))
    answer_with(it, later)
    if is_piece {
      is_removed = it.sam.post_call(Server.pieces.remove(piece)).status() == 200
      expect is_removed == (later[0] == shown[0])
    } else {
      is_removed = it.sam.post_call(Server.sections.remove(section)).status() == 200
      expect is_removed == (later.map(row => row[0]) == shown.map(row => row[0]))
    }
  })
}
