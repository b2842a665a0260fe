// The box on a packing list that says an item is on the truck.
import ../../src/packing { PackingLine }

// Whose ticks a list has.
pub type Truck = program(id: Text) | tour(id: Text)

pub view Tick(truck: Truck, line: PackingLine, may_edit: Bool) {
  live wanted = line.bring.count

  // A tick shows at once, and goes back if it can't be saved.
  live loaded: Int = match truck {
    :program(id) => Server.packing.set_loaded.pending.last_where(
      call => call.args.program_id == id and call.args.item == line.bring.item
    )?.args.count else line.loaded
    :tour(id) => Server.packing.set_loaded_on_tour.pending.last_where(
      call => call.args.tour_id == id and call.args.item == line.bring.item
    )?.args.count else line.loaded
  }

  fn tick(count: Size) {
    match truck {
      :program(id) => Server.packing.set_loaded(id, line.bring.item, count)
      :tour(id) => Server.packing.set_loaded_on_tour(id, line.bring.item, count)
    }
  }

  if @wanted == 0 and line.loaded == 0 { return }

  <label class="loaded">
    <input
      type="checkbox"
      aria-label="Loaded: {line.bring.name}"
      disabled={not may_edit}
      checked={@loaded > 0 and @loaded >= @wanted}
      on.change={tick(if checked { @wanted } else { 0 })}
    />
    if 0 < @loaded < @wanted {
      <span class="badge danger">"{@wanted - @loaded} more to load"</span>
    } else if @loaded > @wanted {
      <span class="badge">"{@loaded} loaded"</span>
    }
  </label>
}
