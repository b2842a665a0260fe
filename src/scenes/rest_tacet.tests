// Marking all of a section's blanks tacet in one call.
import calls { Edit }
import tasks
import test_tabs { wait }
import server/scenarios { anonymous, kill, start }
import ../../share/needs { Needs }
import ../duties { Blanks }
import ../entries
import ../main { play }
import ../testing/accounts { invited, signed_in }
import ../testing/orchestras { new_visit }
import ../testing/requests { fill_in, remove_section }

with scenarios

test "a leader is given the blanks of their own sections, in a program or not" {
  play(() => {
    it = new_visit()
    piece_ids: List<Text> = [it.overture, it.symphony, it.march, it.encore]
    expect it.sam.send(Server.duties.blanks()) == [Blanks { section_id: it.cello, piece_ids }]
    expect it.ann.send(Server.duties.blanks())
      == [Blanks { section_id: it.violins, piece_ids: [it.encore] }]
    expect signed_in("admin").send(Server.duties.blanks()).is_empty()
  })
}

test "the blanks become signed tacets, and every other entry stays as it was" with test_tabs {
  play(() => {
    it = new_visit()
    fill_in(it.bo, it.concerto, it.cello, Needs { players: 2 })
    fill_in(it.bo, it.march, it.cello, Needs { players: 0, note: "Has left by then" })
    (cello, violins) = (it.entries_of(it.cello), it.entries_of(it.violins))
    wait(1m)

    // A caller may name any piece, and more than once.
    named = it.cello_blanks() + [it.concerto, it.march, it.overture, "gone"]
    it.sam.send(Server.entries.mark_rest_tacet(it.cello, named))
    for i, entry in it.entries_of(it.cello) {
      if cello[i] is none {
        expect entry?.answer.needs == Needs { players: 0 }
        expect entry?.author == "sam" and entry?.previous is none
      } else {
        expect entry == cello[i]
      }
    }

    expect it.entries_of(it.violins) == violins and it.cello_blanks().is_empty()
  })
}

test "nobody marks the rest of a section that they don't lead, not even a stage manager" {
  play(() => {
    it = new_visit()
    marking = Server.entries.mark_rest_tacet(it.violins, [it.encore])
    for other in [copy it.bo, copy it.sam, signed_in("admin"), invited("pat").0] {
      expect other.send(marking) fails e
        and e.message == "Only a leader of Violins can change its entries."
    }

    expect anonymous().send(marking) fails e and e.kind is :signed_out
    expect it.players_of(it.violins) == "10 14 16 8 ?"
    remove_section(it.sam, it.violins)
    expect it.ann.send(marking) fails e and e.message == "That section has been removed."
  })
}

test "an answer that races two markings is either kept or refused, and never overwritten" {
  play(() => {
    it = new_visit()
    marking = Server.entries.mark_rest_tacet(it.cello, it.cello_blanks())
    one = Edit<Needs?>.of(none, Needs { players: 1 })
    simulate(only: [], () => {
      replies = tasks.map_index(4, i => match i {
        0 => it.sam.post_call(marking)
        1 => it.bo.post_call(marking)
        2 => it.ann.post_call(Server.entries.save(it.encore, it.violins, one))
        else => it.bo.post_call(Server.entries.save(it.overture, it.cello, one))
      })

      expect replies[..3].all(reply => reply.status() == 200)
      if replies[3].status() == 200 {
        expect it.players_of(it.cello) == "1 1 0 0 0"
      } else {
        expect replies[3].contains("changed_elsewhere") and it.players_of(it.cello) == "0 1 0 0 0"
      }
    })

    expect it.players_of(it.violins) == "10 14 16 8 1"
    expect it.entries_of(it.cello).all(entry => entry?.previous is none)
  })
}

test "all of the rest are marked or none, through crashes and disk faults" {
  play(() => {
    it = new_visit()
    marking = Server.entries.mark_rest_tacet(it.cello, it.cello_blanks())
    reply = simulate(() => it.sam.post_call(marking))
    kill()
    start([])
    players = it.players_of(it.cello)
    expect players == "0 1 0 0 0" or (players == "? 1 ? ? ?" and reply.end != :status(200))
  })
}
