import tasks
import test_tabs { css, role, wait }
import server/scenarios { becomes_true, kill, start }
import ./halls { HallDetails }
import ./instruments
import ./main { play }
import ./packing
import ./programs { ProgramDetails }
import ./testing/accounts { invited }
import ./testing/orchestras { Circuit, new_circuit }
import ./testing/requests { change_hall, remove_instrument, remove_program, set_hall }
import ./testing/screens { spreadsheet_of, totals_in, tour_of }

with scenarios

fn save_spring(it: Circuit) -> Text { it.sam.send(Server.tours.add([it.leeds, it.york], "Spring")) }

fn concerts_on(it: Circuit, id: Str) -> List<Text> { it.bo.send(Server.tours.one(id)).program_ids }

test "tours are listed by name, and no two share one" {
  play(() => {
    it = new_circuit()
    (spring, other) = (save_spring(it), it.sam.send(Server.tours.add([], "Late autumn")))
    expect it.sam.send(Server.tours.add([], " late  AUTUMN")) fails e
      and e.message == "There's already a tour called Late autumn."
    expect it.sam.send(Server.tours.rename(other, Edit.of("Late autumn", "spring "))) fails e
      and e.message == "There's already a tour called Spring."
    _ = it.sam.send(Server.tours.rename(spring, Edit.of("Spring", "SPRING")))
    expect it.bo.send(Server.tours.list()).map(tour => Text(tour.name)) == ["Late autumn", "SPRING"]
  })
}

test "a concert is in a tour once, and leaves all of its tours when it's removed" {
  play(() => {
    it = new_circuit()
    spring = save_spring(it)
    autumn = it.sam.send(Server.tours.add([it.york, "gone", it.york], "Autumn"))
    it.sam.send(Server.tours.set_concert(autumn, it.york, true))
    expect concerts_on(it, autumn) == [it.york]

    remove_program(it.sam, it.york)
    expect concerts_on(it, spring) == [it.leeds] and concerts_on(it, autumn).is_empty()
    expect it.sam.send(Server.tours.set_concert(spring, it.york, true)) fails e
      and e.message == "That program has been removed."
  })
}

test "a tour isn't renamed or removed from a screen that's behind" {
  play(() => {
    it = new_circuit()
    spring = save_spring(it)
    seen = Seen.of(it.sam.send(Server.tours.one(spring)))
    renaming = Server.tours.rename(spring, Edit.of("Spring", "Lent"))
    if each(true, false) {
      _ = it.sam.send(Server.tours.rename(spring, Edit.of("Spring", "Easter")))
      expect it.sam.send(renaming) fails e and e.code == "changed_elsewhere"
    } else {
      it.sam.send(Server.tours.set_concert(spring, it.york, false))
    }

    expect it.sam.send(Server.tours.remove(seen)) fails e and e.code == "changed_elsewhere"
    it.sam.send(Server.tours.remove(Seen.of(it.sam.send(Server.tours.one(spring)))))
    expect it.sam.send(renaming) fails e and e.kind is :not_found
    expect it.sam.send(Server.programs.list()).size == 2
  })
}

test "an instrument stays while a tour has it ticked" {
  play(() => {
    it = new_circuit()
    (spring, harp) = (save_spring(it), it.sam.send(Server.instruments.add("Harp")))
    it.sam.send(Server.packing.set_loaded_on_tour(spring, :instrument(harp), 1))
    expect remove_instrument(it.sam, harp) fails e
      and e.message == "Harp is on the truck for “Spring”. Untick it there first."
    it.sam.send(Server.packing.set_loaded_on_tour(spring, :instrument(harp), 0))
    remove_instrument(it.sam, harp)
    expect it.sam.send(Server.packing.set_loaded_on_tour(spring, :instrument(harp), 1)) fails e
      and e.kind is :not_found
  })
}

test "stage managers who add a concert, take one out, tick and mark at once lose nothing" {
  play(() => {
    (it, (di, _)) = (new_circuit(), invited("di", :stage_manager))
    id = di.send(Server.tours.add([it.leeds], "Spring"))
    simulate(only: [], () => {
      replies = tasks.map_index(4, i => match i {
        0 => it.sam.post_call(Server.tours.set_concert(id, it.york, true))
        1 => di.post_call(Server.tours.set_concert(id, it.leeds, false))
        2 => it.sam.post_call(Server.packing.set_loaded_on_tour(id, :stand, 7))
        else => di.post_call(Server.halls.set_marked(it.york, :stand, true))
      })

      expect replies.all(reply => reply.status() == 200)
    })

    expect concerts_on(it, id) == [it.york]
    lines = di.send(Server.packing.of_saved_tour(id)).lines
    expect lines.map(line => (Int(line.bring.count), line.loaded)) == [(8, 0), (7, 7)]
  })
}

test "a saved tour's ticks are its own, and outlast its halls, its concerts and a restart"
    with test_tabs {
  play(() => {
    it = new_circuit()
    tab = it.sam.open_tab(tour_of([it.leeds, it.york]))
    expect tab.count(css(".loaded")) == 0
    tab.click("Save tour")
    tab.type("Name", "Spring")
    tab.click("Save")
    expect totals_in(tab) == "Chairs 18 8 Benches 1 1 Stands 12 7 Piano 1 0"
    expect tab.count(css(".loaded input")) == 3 and tab.count(css(".mark")) == 0
    expect spreadsheet_of(tab)[..2] == ["Item,Need,Bring", "Chairs,18,8"]
    tab.click("Loaded: Chairs")
    for id in [it.leeds, it.york] {
      expect it.sam.send(Server.packing.of_program(id)).lines.all(line => line.loaded == 0)
    }

    set_hall(it.sam, it.york, none)
    expect becomes_true(5s, () => totals_in(tab).starts_with("Chairs 18 12"))
    expect tab.texts(css(".loaded .badge")) == ["4 more to load"]

    remove_program(it.sam, it.york)
    if each(false, true) {
      kill()
      start([])
    }

    tab.visit("/")
    expect tab.texts(css(".tours .muted")) == ["1 concert"]
    tab.click("Spring")
    expect tab.texts(css("thead th")) == ["Item", "Need", "Bring", "On the truck", "Leeds"]
    expect totals_in(tab).starts_with("Chairs 18 0")
      and tab.texts(css(".loaded .badge")) == ["8 loaded"]
  })
}

test "a stage manager changes a tour's concerts, renames it and removes it" with test_tabs {
  play(() => {
    it = new_circuit()
    id = it.sam.send(Server.tours.add([it.leeds], "Spring"))
    tab = it.sam.open_tab("/tours/{id}")
    tab.click("Loaded: Stands")
    tab.type("Concerts", "york")
    tab.click(role(:option, "York (No date yet · Abbey)"))
    expect concerts_on(it, id) == [it.leeds, it.york]
    wait(1s)
    tab.click(css(".chip:first-child .chip-remove"))
    expect concerts_on(it, id) == [it.york] and totals_in(tab) == "Chairs 12 8 Stands 7 0"

    tab.click("Edit this tour")
    tab.type("Name", "Easter")
    tab.click("Save")
    expect tab.texts(css("h1")) == ["Easter"] and tab.texts(css(".loaded .badge")) == ["7 loaded"]
    tab.click("Remove this tour")
    tab.click("Remove")
    expect tab.texts(css("h1")) == ["Programs"] and tab.count(css(".tours")) == 0
  })
}

test "a leader reads a tour, and changes nothing about it" with test_tabs {
  play(() => {
    it = new_circuit()
    spring = save_spring(it)
    it.sam.send(Server.packing.set_loaded_on_tour(spring, :seat(:chair), 8))
    tab = it.bo.open_tab(tour_of([it.leeds]))
    expect not tab.is_visible("Save tour")
    tab.visit("/")
    tab.click("Spring")
    expect tab.texts(css(".tour-concerts li"))
      == ["Leeds (No date yet · Town Hall)", "York (No date yet · Abbey)"]
    expect tab.is_checked("Loaded: Chairs") and tab.is_disabled("Loaded: Chairs")
    expect tab.texts(css("main button")) == ["Print", "Spreadsheet"]

    replies = [
      it.bo.post_call(Server.tours.add([], "Autumn")),
      it.bo.post_call(Server.tours.rename(spring, Edit.of("Spring", "Lent"))),
      it.bo.post_call(Server.tours.set_concert(spring, it.york, false)),
      it.bo.post_call(Server.tours.remove(Seen.of(it.bo.send(Server.tours.one(spring))))),
      it.bo.post_call(Server.packing.set_loaded_on_tour(spring, :stand, 1)),
      it.bo.post_call(Server.packing.set_loaded(it.york, :stand, 1)),
    ]
    expect replies.all(reply => reply.status() == 403)
  })
}

test "on a phone, a concert's heading takes four lines at most, and the totals still fit"
    with test_tabs {
  play(() => {
    it = new_circuit()
    change_hall(it.sam, it.town_hall, was => HallDetails { ..was, name: "Leeds Town Hall" })
    nights = [it.town_hall, it.abbey].map(hall_id => {
      it.sam.send(Server.programs.add(ProgramDetails { title: "Spring tour", hall_id }, it.leeds))
    })

    id = it.sam.send(Server.tours.add(nights, "Spring"))
    tab = it.sam.open_tab(each(Text("/tours/{id}"), tour_of(nights)))
    tab.resize(390, 900)
    one_line = tab.bounding_box(css("thead th > *", text: "Need")).height
    heading = css("thead th > *", text: "Spring tour (No date yet · Leeds Town Hall)")
    expect tab.bounding_box(heading).height <= 4 * one_line
    boxes = tab.bounding_boxes(css(".need, .to-pack, .loaded"))
    expect boxes.size >= 8 and boxes.all(box => box.x >= 0 and box.x + box.width <= 390)
  })
}
