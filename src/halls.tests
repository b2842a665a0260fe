import tasks
import test_tabs { css, role }
import server/scenarios
import ./instruments
import ./main { play }
import ./testing/accounts { invited }
import ./testing/orchestras { new_circuit }
import ./testing/requests { change_hall, hall_with_id, lending, remove_hall, remove_instrument }

with scenarios

test "halls are listed by name with what they lend, and no two share a name" {
  play(() => {
    it = new_circuit()
    expect it.sam.send(Server.halls.add(HallDetails { name: " town  HALL" })) fails e
      and e.message == "There's already a hall called Town Hall."
    expect change_hall(it.sam, it.abbey, was => HallDetails { ..was, name: "TOWN hall " }) fails e
      and e.message == "There's already a hall called Town Hall."
    change_hall(it.sam, it.abbey, was => HallDetails { ..was, name: "abbey", benches: 999 })
    expect it.bo.send(Server.halls.list()).map(hall => {
      Text("{hall.details.name}: {hall.loads.map(load => load.text).join(", ")}")
    })
      == [
        "abbey: 4 chairs, 2 high stools, 999 benches, 10 stands",
        "Town Hall: 20 chairs, 5 stands, 1 × Piano",
      ]
  })
}

test "an instrument stays while a hall lends it" {
  play(() => {
    it = new_circuit()
    harp = it.sam.send(Server.instruments.add("Harp"))
    change_hall(it.sam, it.abbey, was => HallDetails { ..was, instruments: lending(harp, 1) })
    expect remove_instrument(it.sam, harp) fails e
      and e.message == "Harp can't be removed while it's lent by Abbey."
    change_hall(it.sam, it.abbey, was => HallDetails { ..was, instruments: lending(harp, 0) })
    remove_instrument(it.sam, harp)
    expect hall_with_id(it.bo, it.abbey).details.instruments.is_empty()
  })
}

test "a hall can't lend an instrument that's gone, or list one twice" {
  play(() => {
    it = new_circuit()
    (instruments, message) = each(
      (lending("gone", 1), "One of those instruments has been taken off the orchestra's list."),
      (lending(it.piano, 1) + lending(it.piano, 2), "Piano is listed twice."),
    )
    expect it.sam.send(Server.halls.add(HallDetails { name: "Barn", instruments })) fails e
      and e.message == message
  })
}

test "a hall isn't saved or removed from a screen that's behind, and a form doesn't bring one back" {
  play(() => {
    it = new_circuit()
    shown = hall_with_id(it.bo, it.town_hall)
    change_hall(it.sam, it.town_hall, was => HallDetails { ..was, chairs: 16 })
    change = Edit.of(shown.details, HallDetails { ..shown.details, stands: 6 })
    expect it.sam.send(Server.halls.update(it.town_hall, change)) fails e
      and e.code == "changed_elsewhere"
    expect it.sam.send(Server.halls.remove(Seen.of(shown))) fails e
      and e.code == "changed_elsewhere"
    expect hall_with_id(it.bo, it.town_hall).details == HallDetails { ..shown.details, chairs: 16 }

    barn = HallDetails { name: "Barn" }
    id = it.sam.send(Server.halls.add(barn))
    remove_hall(it.sam, id)
    expect it.sam.send(Server.halls.update(id, Edit.of(barn, barn))) fails e
      and e.kind is :not_found
  })
}

test "of two stage managers who save one hall at once, one is saved and the other is told" {
  play(() => {
    it = new_circuit()
    managers = [copy it.sam, invited("di", :stage_manager).0]
    was = hall_with_id(it.bo, it.town_hall).details
    typed = [HallDetails { ..was, chairs: 16 }, HallDetails { ..was, stands: 6 }]
    simulate(only: [], () => {
      replies = tasks.map_index(2, i => {
        managers[i].post_call(Server.halls.update(it.town_hall, Edit.of(was, typed[i])))
      })

      winner = replies.find_where(reply => reply.status() == 200) else panic("neither was saved")
      expect replies[1 - winner].contains("changed_elsewhere")
      expect hall_with_id(it.bo, it.town_hall).details == typed[winner]
    })
  })
}

test "a stage manager adds a hall, corrects it and removes it" with test_tabs {
  play(() => {
    (sam, _) = invited("sam", :stage_manager)
    _ = sam.send(Server.instruments.add("Harp"))
    tab = sam.open_tab("/")
    tab.click("Halls")
    tab.click("New hall")
    tab.type("Name", "é".repeat(121))
    tab.type("Chairs", "1000")
    tab.click("Save")
    expect tab.is_visible("Enter a name of up to 120 characters.")
    expect tab.is_visible("Enter a number from 0 to 999.")

    tab.type("Name", "Barn")
    for i, field in ["Chairs", "High stools", "Benches", "Stands"] { tab.type(field, "{999 - i}") }
    tab.type("Large instruments", "har")
    tab.press_in("Name", "enter")  // The open list covers Save.
    expect tab.is_visible("Pick that instrument from the list, or delete it.")
    tab.type("Large instruments", "harp")
    tab.click(role(:option, "Harp"))
    tab.type("How many: Harp", "999")
    tab.click("Save")
    expect tab.texts(css(".halls .muted"))
      == ["999 chairs, 998 high stools, 997 benches, 996 stands, 999 × Harp"]

    tab.click("Edit Barn")
    for field in ["Chairs", "High stools", "Benches", "Stands", "How many: Harp"] {
      tab.type(field, "0")
    }

    tab.click("Save")
    expect tab.texts(css(".halls .muted")) == ["Lends nothing"]
    tab.click("Remove Barn")
    tab.click("Remove")
    expect tab.is_visible("There are no halls yet.")
  })
}

test "a leader reads the halls, and changes none" with test_tabs {
  play(() => {
    it = new_circuit()
    tab = it.bo.open_tab("/halls")
    expect tab.texts(css(".halls strong")) == ["Abbey", "Town Hall"]
    expect tab.count(css("main button")) == 0

    (abbey, barn) = (hall_with_id(it.bo, it.abbey), HallDetails { name: "Barn" })
    replies = [
      it.bo.post_call(Server.halls.add(barn)),
      it.bo.post_call(Server.halls.update(it.abbey, Edit.of(abbey.details, barn))),
      it.bo.post_call(Server.halls.remove(Seen.of(abbey))),
    ]
    expect replies.all(reply => reply.status() == 403)
  })
}

test "on a phone, each count stays on one line with what it counts" with test_tabs {
  play(() => {
    (sam, _) = invited("sam", :stage_manager)
    instruments =
      ["Grand piano", "Podium"].flat_map(name => lending(sam.send(Server.instruments.add(name)), 1))
    _ = sam.send(Server.halls.add(HallDetails {
      name: "Barn",
      chairs: 100,
      stools: 4,
      stands: 40,
      instruments,
    }))

    tab = sam.open_tab("/halls")
    expect tab.texts(css(".halls .muted"))
      == ["100 chairs, 4 high stools, 40 stands, 1 × Grand piano, 1 × Podium"]
    for width in [430, 390, 360, 320] {
      tab.resize(width, 800)
      boxes = tab.bounding_boxes(css(".loan"))
      expect boxes.size == 5 and boxes[4].y > boxes[0].y
      expect boxes.all(box => box.height == boxes[0].height and box.x + box.width <= F64(width))
    }
  })
}
