// The switch on a concert's packing list that says "Bring our own".
import ../../src/halls
import ../../src/lineup { Load }

pub view Mark(program_id: Text, load: Load, is_saved: Bool, may_edit: Bool) {
  live is_marked = Server.halls.set_marked.pending.last_where(
    call => call.args.program_id == program_id and call.args.item == load.item
  )?.args.is_marked else is_saved

  if may_edit {
    <label class="mark">
      <input
        type="checkbox"
        role="switch"
        aria-label="Bring our own: {load.name}"
        checked={@is_marked}
        on.change={Server.halls.set_marked(program_id, load.item, checked)}
      />
      "Bring our own"
    </label>
  } else if @is_marked {
    <span class="mark">"Bring our own"</span>
  }
}
