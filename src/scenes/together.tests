// What happens between people: edits at the same moment, screens that are behind, lost replies and
// restarts.
import calls { Edit, Seen }
import tasks
import test_tabs { css, role, wait }
import server/scenarios { TestClient, kill, start }
import ../../share/needs { Needs }
import ../cue_sheet
import ../entries
import ../main { play }
import ../packing
import ../pieces
import ../running_order
import ../sections { SectionDetails }
import ../testing/accounts { invited }
import ../testing/orchestras { Company, new_company, rehearsed_company }
import ../testing/requests {
  add_program, change_section, fill_in, saved_needs, section_with_id, titles_in,
}

with scenarios

// Di leads the violas along with Ann.
fn co_leader(it: Company) -> TestClient {
  (di, di_id) = invited("di")
  change_section(it.sam, it.violas, was => SectionDetails {
    ..was,
    leader_ids: was.leader_ids + [di_id],
  })

  di
}

test "three leaders save the same piece at once, and every entry survives" {
  play(() => {
    it = new_company()
    (leaders, section_ids) =
      ([copy it.ann, copy it.bo, copy it.cy], [it.violas, it.horns, it.percussion])
    simulate(only: [], () => {
      replies = tasks.map_index(3, i => {
        change = Edit<Needs?>.of(none, Needs { players: i + 1 })
        leaders[i].post_call(Server.entries.save(it.overture, section_ids[i], change))
      })

      expect replies.all(reply => reply.status() == 200)
    })

    for i, id in section_ids {
      expect saved_needs(it.sam, it.overture, id)?.players == i + 1
    }
  })
}

test "of two leaders who save one section at once, one is saved and the other is told" {
  play(() => {
    it = new_company()
    leaders = [copy it.ann, co_leader(it)]
    simulate(only: [], () => {
      replies = tasks.map_index(2, i => {
        change = Edit<Needs?>.of(none, Needs { players: i + 1 })
        leaders[i].post_call(Server.entries.save(it.overture, it.violas, change))
      })

      winner = replies.find_where(reply => reply.status() == 200) else panic("neither was saved")
      expect replies[1 - winner].contains("changed_elsewhere")
      expect saved_needs(it.sam, it.overture, it.violas)?.players == winner + 1
    })
  })
}

test "a correction that races its piece's removal is either kept or refused, and never lost" {
  play(() => {
    it = rehearsed_company()
    piece = Seen.of(it.sam.send(Server.pieces.one(it.overture)))
    change = Edit<Needs?>.of(Needs { players: 9 }, Needs { players: 9, stands: 9 })
    simulate(only: [], () => {
      replies = tasks.map_index(2, i => if i == 0 {
        it.sam.post_call(Server.pieces.remove(piece))
      } else {
        it.ann.post_call(Server.entries.save(it.overture, it.violas, change))
      })

      if replies[0].status() == 200 {
        expect replies[1].status() == 404
      } else {
        expect replies[0].contains("changed_elsewhere") and replies[1].status() == 200
        expect saved_needs(it.sam, it.overture, it.violas)?.stands == 9
      }
    })
  })
}

test "another section's save doesn't disturb a form that's open" with test_tabs {
  play(() => {
    it = new_company()
    (ann, bo) = (it.ann.open_tab("/pieces/{it.overture}"), it.bo.open_tab("/pieces/{it.overture}"))
    ann.click("Fill in Violas")
    bo.click("Fill in Horns")
    ann.type("Players", "9")
    bo.type("Players", "4")
    bo.click("Save")
    wait(3s)
    ann.click("Save")
    wait(3s)
    for tab in [ann, bo] { expect tab.texts(css(".lines .players")) == ["4", "?", "9"] }
  })
}

test "a leader is asked before their correction replaces a co-leader's" with test_tabs {
  play(() => {
    it = rehearsed_company()
    (di, tab) = (co_leader(it), it.ann.open_tab("/my-entries"))
    tab.click("Edit Violas in Overture")
    tab.type("Players", "10")
    fill_in(di, it.overture, it.violas, Needs { players: 8 })
    tab.click("Save")
    expect saved_needs(di, it.overture, it.violas)?.players == 8
    tab.click("Keep mine")
    tab.click("Save")
    expect saved_needs(di, it.overture, it.violas)?.players == 10
  })
}

test "nothing is marked tacet, cleared or removed from a screen that's behind" {
  play(() => {
    it = rehearsed_company()
    piece = Seen.of(it.sam.send(Server.pieces.one(it.overture)))
    section = Seen.of(section_with_id(it.sam, it.violas))
    entry = Seen.of(saved_needs(it.ann, it.overture, it.violas))
    fill_in(it.ann, it.overture, it.violas, Needs { players: 9, stands: 9 })

    expect it.sam.send(Server.pieces.remove(piece)) fails e and e.code == "changed_elsewhere"
    expect it.sam.send(Server.sections.remove(section)) fails e and e.code == "changed_elsewhere"
    expect it.ann.send(Server.entries.clear(it.overture, it.violas, entry)) fails e
      and e.code == "changed_elsewhere"
    expect it.ann.send(Server.entries.mark_tacet(it.overture, it.violas)) fails e
      and e.message.contains("Someone has just filled that in.")
  })
}

test "a leader who is replaced while their form is open is told so" with test_tabs {
  play(() => {
    it = rehearsed_company()
    tab = it.ann.open_tab("/pieces/{it.overture}")
    tab.click("Edit Violas")
    tab.type("Players", "1")
    change_section(it.sam, it.violas, was => SectionDetails { ..was, leader_ids: [] })
    tab.click("Save")
    expect tab.is_visible("Only a leader of Violas can change its entries.")
    expect saved_needs(it.sam, it.overture, it.violas)?.players == 9
  })
}

test "a piece is added once, whatever the network does" with test_tabs {
  play(() => {
    it = new_company()
    gala = add_program(it.sam, [])
    tab = it.sam.open_tab("/programs/{gala}")
    tab.type("Add a piece", "weber")
    tab.set_network(each(:lost_request(1), :lost_reply(1), :repeat(5s)))
    tab.click(role(:option, "Weber: Overture"))
    wait(45s)
    expect titles_in(it.sam, gala) == ["Overture"]
  })
}

test "a correction is saved once through crashes and disk faults" {
  play(() => {
    it = rehearsed_company()
    same_call = it.ann.with_header("idempotency-key", "correction")
    change = Edit<Needs?>.of(Needs { players: 9 }, Needs { players: 10 })
    _ = simulate(() => same_call.post_call(Server.entries.save(it.overture, it.violas, change)))
    _ = same_call.send(Server.entries.save(it.overture, it.violas, change))
    entry = it.sam.send(Server.entries.sheet(it.overture)).lines[2].entry
    expect entry?.answer.needs.players == 10 and entry?.previous?.needs.players == 9
  })
}

test "a program's changeovers and ticks are the same after a restart" {
  play(() => {
    it = rehearsed_company()
    gala = add_program(it.sam, [it.symphony, "", it.overture])
    it.sam.send(Server.packing.set_loaded(gala, :stand, 11))
    before = it.sam.send(Server.cue_sheet.of_program(gala))
    kill()
    start([])
    expect it.sam.send(Server.cue_sheet.of_program(gala)) == before
    expect it.sam.send(Server.packing.of_program(gala)).lines.map(line => line.loaded) == [0, 11, 0]
  })
}

test "a player who makes a stage manager's call is told why it's refused" {
  play(() => {
    it = new_company()
    gala = add_program(it.sam, [])
    expect invited("pat").0.send(Server.running_order.add_piece(gala, it.overture)) fails e
      and e.message == "You don't have permission to do that."
  })
}

test "a leader's form stays open when their section moves to another family" with test_tabs {
  play(() => {
    it = new_company()
    tab = it.cy.open_tab("/pieces/{it.overture}")
    tab.click("Fill in Percussion")
    tab.type("Players", "5")
    change_section(it.sam, it.percussion, was => SectionDetails { ..was, family: :keyboards })
    wait(5s)
    expect tab.is_visible("Save")
    tab.click("Save")
    expect saved_needs(it.sam, it.overture, it.percussion) == Needs { players: 5 }
  })
}
