// Whether a packing list is behind a change that has been made on its screen. Every screen that has
// a list asks `list_status`, and hands that to the warning and to Spreadsheet.
import notices
import ../../src/halls
import ../../src/packing { PackingList }
import ../../src/programs { ListedProgram }
import ../../src/running_order
import ../../src/tours { ListedTour }

// What a screen says that its list is for. `listed` is every program, of which a tour shows some as
// chosen.
pub type Screen =
  | program(id: Text)
  | saved_tour(tour: ListedTour, listed: List<ListedProgram>)
  | tour_link(program_ids: List<Text>, listed: List<ListedProgram>)

// Every mutation that can alter a figure from a screen with a list, which a tick can't. Stet
// doesn't follow a link to another screen until a mutation has been answered. So one that's pending
// was made on this screen, and there's no need to look at which program or tour it's for.
live is_saving = [
  Server.halls.set_marked.pending.size,
  Server.programs.update.pending.size,
  Server.running_order.add_piece.pending.size,
  Server.running_order.add_intermission.pending.size,
  Server.running_order.move.pending.size,
  Server.running_order.remove.pending.size,
  Server.tours.set_concert.pending.size,
].any(count => count > 0)

// A save's reply brings the new figures with it, unless the page says one of these.
live is_in_doubt = notices.all.any(notice => notice.kind is :uncertain | :saved_but_out_of_date)

pub helper list_status(shown: PackingList, screen: Screen) {
  var is_unconfirmed = false
  live has_other_concerts = not is_for(shown, screen)
  pub live is_behind = @is_saving or @is_unconfirmed or @has_other_concerts

  task watch_saves {
    loop {
      await until @is_saving
      await until not @is_saving

      // A save's notice comes just after the save has ended.
      await sleep(100ms)
      if @is_in_doubt { @is_unconfirmed = true }
    }
  }

  // Waiting for `shown` to change won't do. If the save was lost or altered no figure, the fresh
  // list is the same as the old, and nothing tells the page that it has come. So this asks the
  // server for itself, until it's given the list that's shown.
  task confirm {
    run while @is_unconfirmed
    restart on shown

    while await saved_list(screen) != shown { await sleep(2s) }
    @is_unconfirmed = false
  }
}

// Whether the list is for just the concerts that are shown as chosen.
fn is_for(list: PackingList, screen: Screen) -> Bool {
  match screen {
    :program(_) => true
    :saved_tour(tour, listed) => are_same_concerts(list.program_ids, tour.program_ids, listed)
    :tour_link(program_ids, listed) => are_same_concerts(list.program_ids, program_ids, listed)
  }
}

// A link may name a concert that has been removed, which is neither shown nor packed for.
fn are_same_concerts(packed_ids: [Text], chosen_ids: [Text], listed: [ListedProgram]) -> Bool {
  (packed, chosen) = (Set.of(packed_ids), Set.of(chosen_ids))
  listed.all(program => packed.has(program.outline.id) == chosen.has(program.outline.id))
}

// It's none if the server doesn't give it.
fn saved_list(screen: Screen) -> PackingList? {
  match screen {
    :program(id) => await Server.packing.of_program(id) catch _ { return none }
    :saved_tour(tour, _) => await Server.packing.of_saved_tour(tour.id) catch _ { return none }
    :tour_link(program_ids, _) => await Server.packing.of_tour(program_ids) catch _ { return none }
  }
}
