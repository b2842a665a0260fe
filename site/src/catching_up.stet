// Whether a packing list is behind a change that has been made on its screen.
import notices
import ../../src/halls
import ../../src/packing { PackingList }
import ../../src/programs
import ../../src/running_order
import ../../src/tours
import ./packing_table { Truck }

// A mutation holds up links, so only those on a list's own screen matter. A tick alters no figure.
live is_saving = [
  Server.halls.set_marked.pending.size,
  Server.programs.update.pending.size,
  Server.running_order.add_piece.pending.size,
  Server.running_order.add_intermission.pending.size,
  Server.running_order.move.pending.size,
  Server.running_order.remove.pending.size,
  Server.tours.set_concert.pending.size,
].any(count => count > 0)

// A save's reply brings the new figures with it, unless the page says one of these.
live is_in_doubt = notices.all.any(notice => notice.kind is :uncertain | :saved_but_out_of_date)

pub helper own_changes(truck: Truck, shown: PackingList) {
  var is_unconfirmed = false
  pub live are_on_their_way = @is_saving or @is_unconfirmed

  task watch_saves {
    loop {
      await until @is_saving
      await until not @is_saving

      // A save's notice comes just after the save has ended.
      await sleep(100ms)
      if @is_in_doubt { @is_unconfirmed = true }
    }
  }

  task confirm {
    run while @is_unconfirmed
    restart on shown

    while await saved_list(truck) != shown { await sleep(2s) }
    @is_unconfirmed = false
  }
}

// It's none if the server doesn't give it.
fn saved_list(truck: Truck) -> PackingList? {
  match truck {
    :program(id) => await Server.packing.of_program(id) catch _ { return none }
    :tour(id) => await Server.packing.of_saved_tour(id) catch _ { return none }
  }
}
