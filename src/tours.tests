import tasks
import server/scenarios
import ./circuit { Circuit, new_circuit }
import ./halls
import ./instruments
import ./main { play }
import ./packing
import ./people { invited }
import ./programs

with scenarios

fn save_spring(it: Circuit) -> Text { it.sam.send(Server.tours.add([it.leeds, it.york], "Spring")) }

fn concerts_on(it: Circuit, id: Str) -> List<Text> { it.bo.send(Server.tours.one(id)).program_ids }

fn remove_program(it: Circuit, id: Str) {
  it.sam.send(Server.programs.remove(Seen.of(it.sam.send(Server.programs.one(id)).outline)))
}

test "tours are listed by name, and no two share one" {
  play(() => {
    it = new_circuit()
    (spring, other) = (save_spring(it), it.sam.send(Server.tours.add([], "Late autumn")))
    expect it.sam.send(Server.tours.add([], " late  AUTUMN")) fails e
      and e.message == "There's already a tour called Late autumn."
    expect it.sam.send(Server.tours.rename(other, Edit.of("Late autumn", "spring "))) fails e
      and e.message == "There's already a tour called Spring."
    _ = it.sam.send(Server.tours.rename(spring, Edit.of("Spring", "SPRING")))
    expect it.bo.send(Server.tours.list()).map(tour => Text(tour.name)) == ["Late autumn", "SPRING"]
  })
}

test "a concert is in a tour once, and leaves all of its tours when it's removed" {
  play(() => {
    it = new_circuit()
    spring = save_spring(it)
    autumn = it.sam.send(Server.tours.add([it.york, "gone", it.york], "Autumn"))
    it.sam.send(Server.tours.set_concert(autumn, it.york, true))
    expect concerts_on(it, autumn) == [it.york]

    remove_program(it, it.york)
    expect concerts_on(it, spring) == [it.leeds] and concerts_on(it, autumn).is_empty()
    expect it.sam.send(Server.tours.set_concert(spring, it.york, true)) fails e
      and e.message == "That program has been removed."
  })
}

test "a tour isn't renamed or removed from a screen that's behind" {
  play(() => {
    it = new_circuit()
    spring = save_spring(it)
    seen = Seen.of(it.sam.send(Server.tours.one(spring)))
    renaming = Server.tours.rename(spring, Edit.of("Spring", "Lent"))
    if each(true, false) {
      _ = it.sam.send(Server.tours.rename(spring, Edit.of("Spring", "Easter")))
      expect it.sam.send(renaming) fails e and e.code == "changed_elsewhere"
    } else {
      it.sam.send(Server.tours.set_concert(spring, it.york, false))
    }

    expect it.sam.send(Server.tours.remove(seen)) fails e and e.code == "changed_elsewhere"
    it.sam.send(Server.tours.remove(Seen.of(it.sam.send(Server.tours.one(spring)))))
    expect it.sam.send(renaming) fails e and e.kind is :not_found
    expect it.sam.send(Server.programs.list()).size == 2
  })
}

test "an instrument stays while a tour has it ticked" {
  play(() => {
    it = new_circuit()
    (spring, harp) = (save_spring(it), it.sam.send(Server.instruments.add("Harp")))
    it.sam.send(Server.packing.set_loaded_on_tour(spring, :instrument(harp), 1))
    expect it.remove_instrument(harp) fails e
      and e.message == "Harp is on the truck for “Spring”. Untick it there first."
    it.sam.send(Server.packing.set_loaded_on_tour(spring, :instrument(harp), 0))
    it.remove_instrument(harp)
    expect it.sam.send(Server.packing.set_loaded_on_tour(spring, :instrument(harp), 1)) fails e
      and e.kind is :not_found
  })
}

test "stage managers who add a concert, take one out, tick and mark at once lose nothing" {
  play(() => {
    (it, (di, _)) = (new_circuit(), invited("di", :stage_manager))
    id = di.send(Server.tours.add([it.leeds], "Spring"))
    simulate(only: [], () => {
      replies = tasks.map_index(4, i => match i {
        0 => it.sam.post_call(Server.tours.set_concert(id, it.york, true))
        1 => di.post_call(Server.tours.set_concert(id, it.leeds, false))
        2 => it.sam.post_call(Server.packing.set_loaded_on_tour(id, :stand, 7))
        else => di.post_call(Server.halls.set_marked(it.york, :stand, true))
      })

      expect replies.all(reply => reply.status() == 200)
    })

    expect concerts_on(it, id) == [it.york]
    lines = di.send(Server.packing.of_saved_tour(id)).lines
    expect lines.map(line => (Int(line.load.count), line.loaded)) == [(8, 0), (7, 7)]
  })
}
