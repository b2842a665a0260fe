import server/scenarios { anonymous }
import ./main { play }
import ./pieces
import ./testing/accounts { invited, signed_in }
import ./testing/orchestras { new_company, rehearsed_company }
import ./testing/requests {
  fill_in, playing, remove_instrument, remove_piece, remove_section, saved_needs,
}

with scenarios

test "nobody but a section's leader can fill in, correct or clear its entry" {
  play(() => {
    it = new_company()
    nine = some(Needs { players: 9 })
    fill_in(it.ann, it.overture, it.violas, Needs { players: 9 })
    refusal = "Only a leader of Violas can change its entries."
    for other in [copy it.bo, copy it.sam, signed_in("admin"), invited("pat").0] {
      expect fill_in(other, it.overture, it.violas, Needs { players: 1 }) fails e
        and e.message == refusal
      expect other.send(Server.entries.mark_tacet(it.nocturne, it.violas)) fails e
        and e.message == refusal
      expect other.send(Server.entries.clear(it.overture, it.violas, Seen.of(nine))) fails e
        and e.message == refusal
    }

    expect anonymous().send(Server.entries.mark_tacet(it.nocturne, it.violas)) fails e
      and e.kind is :signed_out
    expect saved_needs(it.ann, it.overture, it.violas) == nine
    it.ann.send(Server.entries.clear(it.overture, it.violas, Seen.of(nine)))
    expect saved_needs(it.ann, it.overture, it.violas) is none
  })
}

test "an entry's instruments have to be on the list, and each is given once" {
  play(() => {
    it = new_company()
    expect fill_in(it.cy, it.overture, it.percussion, playing(1, "anvil", 1)) fails e
      and e.message.contains("taken off the orchestra's list")
    var twice = playing(1, it.timpani, 2)
    twice.instruments += playing(1, it.timpani, 3).instruments
    expect fill_in(it.cy, it.overture, it.percussion, twice) fails e
      and e.message == "Timpani is listed twice."
  })
}

test "an instrument stays on the list while an entry asks for it" {
  play(() => {
    it = rehearsed_company()
    expect remove_instrument(it.sam, it.celesta) fails e
      and e.message == "Celesta can't be removed while Nocturne (Boulanger) needs it."
    fill_in(it.cy, it.nocturne, it.percussion, Needs { players: 1 })
    remove_instrument(it.sam, it.celesta)
  })
}

test "removing a piece or a section takes its entries, and no others" {
  play(() => {
    it = rehearsed_company()
    remove_piece(it.sam, it.symphony)
    remove_section(it.sam, it.horns)
    expect it.sam.send(Server.pieces.list()).map(piece => (piece.players, piece.blank_count))
      == [(14, 0), (10, 0)]
    expect it.ann.send(Server.entries.mark_tacet(it.symphony, it.violas)) fails e
      and e.message == "That piece isn't in the repertoire."
    expect it.bo.send(Server.entries.mark_tacet(it.overture, it.horns)) fails e
      and e.message == "That section has been removed."
  })
}
