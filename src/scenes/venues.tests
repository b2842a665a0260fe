// A program's venue is its hall's name, or else what was typed.
import calls { Edit, Seen }
import tasks
import test_tabs { css }
import server/scenarios
import ../halls { HallDetails }
import ../main { play }
import ../programs { ProgramDetails }
import ../testing/accounts { invited }
import ../testing/orchestras { new_circuit }
import ../testing/requests {
  add_program, change_hall, clear_entry, hall_with_id, remove_hall, set_hall,
}
import ../testing/screens { tour_of }

with scenarios

test "a hall takes the place of a typed venue, until it's taken away" with test_tabs {
  play(() => {
    tab = new_circuit().sam.open_tab("/")
    tab.click("New program")
    tab.type("Title", "Hull")
    tab.type("Venue", "The Docks")
    tab.type("Hall", "Abbey")
    expect not tab.is_visible("Venue")
    tab.click("Save")
    expect tab.is_visible("No date yet · Abbey")

    tab.click("Edit this program")
    tab.type("Hall", "No hall")
    tab.click("Save")
    expect tab.is_visible("No date yet · The Docks")
  })
}

test "a hall's new name is its concerts' venue everywhere" with test_tabs {
  play(() => {
    it = new_circuit()
    again = add_program(it.sam, [], "York", hall_id: it.town_hall)
    clear_entry(it.bo, it.overture, it.horns)
    change_hall(it.sam, it.abbey, was => HallDetails { ..was, name: "Minster" })
    (york, other) = ("York (No date yet · Minster)", "York (No date yet · Town Hall)")

    tab = it.sam.open_tab("/programs/{it.york}")
    expect tab.is_visible("No date yet · Minster")
    tab.visit(tour_of([it.york, again]))
    expect tab.has_text(css(".multi-select"), york) and tab.texts(css("thead th")).has(york)
    expect tab.has_text(css(".alert"), "{other} has no pieces yet.")
    tab.visit("/")
    expect tab.texts(css(".bill hgroup p"))[1] == "No date yet · Minster"
    tab.click("New program")
    tab.type("Copy the running order from", york)
    expect it.bo.open_tab("/my-entries").is_visible("Needed for Leeds (No date yet · Town Hall)")
  })
}

test "a hall stays while a program has it" with test_tabs {
  play(() => {
    it = new_circuit()
    tab = it.sam.open_tab("/halls")
    tab.click("Remove Abbey")
    tab.click("Remove")
    expect tab.screen().contains("Abbey can't be removed while it's the hall for “York”.")

    set_hall(it.sam, it.york, it.town_hall)
    expect remove_hall(it.sam, it.town_hall) fails e
      and e.message == "Town Hall can't be removed while it's the hall for “Leeds” and “York”."
    remove_hall(it.sam, it.abbey)
    expect set_hall(it.sam, it.york, it.abbey) fails e
      and e.message == "That hall has been removed."
    expect add_program(it.sam, [], "Hull", hall_id: it.abbey) fails e
      and e.message == "That hall has been removed."
  })
}

test "a hall that's booked and removed at once is either booked or removed" {
  play(() => {
    (it, (di, _)) = (new_circuit(), invited("di", :stage_manager))
    barn = hall_with_id(it.bo, di.send(Server.halls.add(HallDetails { name: "Barn" })))
    was = di.send(Server.programs.one(it.york)).outline.details
    change = Edit.of(was, ProgramDetails { ..was, hall_id: barn.id })
    simulate(only: [], () => {
      replies = tasks.map_index(2, i => if i == 0 {
        it.sam.post_call(Server.halls.remove(Seen.of(barn)))
      } else {
        di.post_call(Server.programs.update(it.york, change))
      })

      venue = di.send(Server.programs.one(it.york)).outline.billing.venue
      if replies[0].status() == 200 {
        expect replies[1].status() == 404 and venue == "Abbey"
      } else {
        expect replies[0].contains("York") and replies[1].status() == 200 and venue == "Barn"
      }
    })
  })
}
