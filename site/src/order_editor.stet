// A program's pieces, which a stage manager drags into concert order.
import icons { Icon }
import text_search
import extra/sortable { Sortable }
import widgets/combobox { Combobox }
import ../../share/ordering
import ../../src/pieces
import ../../src/programs { ListedSlot }
import ../../src/running_order
import ./parts { PickerFrame }
import ./wording

pub view RunningOrder(program_id: Text, slots: List<ListedSlot>, may_edit: Bool) {
  <aside class="card stack running-order">
    <h2>"Running order"</h2>
    if may_edit {
      if not slots.is_empty() { <OrderEditor program_id={program_id} slots={slots}/> }
      <PiecePicker program_id={program_id}/>
      <button class="ghost" on.click={await Server.running_order.add_intermission(program_id)}>
        <Icon name={icons.coffee}/>
        "Add an intermission"
      </button>
    } else {
      <ul class="list">
        for slot in slots { <li><SlotLabel slot={slot}/></li> }
      </ul>
    }
  </aside>
}

view OrderEditor(program_id: Text, slots: List<ListedSlot>) {
  // A row stays where it was dropped while the move is being saved.
  live order = {
    var shown = copy slots
    for call in Server.running_order.move.pending {
      shown =
        ordering.moved(shown, slot => slot.id, call.args.slot_id, call.args.before_id) else shown
    }

    shown
  }

  <Sortable
    items={@order}
    id={slot => slot.id}
    name={slot => title_of(slot)}
    label="Running order"
    on.move={Server.running_order.move(program_id, value.id, value.before)}
  >
    view row(slot) {
      <SlotLabel slot={slot}/>
      <button
        class="ghost icon"
        aria-label="Take out {title_of(slot)}"
        data-tip="Take out"
        on.click={await Server.running_order.remove(program_id, slot.id)}
      >
        <Icon name={icons.x}/>
      </button>
    }
  </Sortable>
}

fn title_of(slot: ListedSlot) -> Text { slot.piece?.details.title else "Intermission" }

view SlotLabel(slot: ListedSlot) {
  <div class="slot">
    <strong class.intermission={slot.piece is none}>{title_of(slot)}</strong>
    if slot.piece is some(piece) {
      <small class="muted">{wording.byline(piece.details)}</small>
    }
  </div>
}

view PiecePicker(program_id: Text) {
  var typed = ""
  live repertoire = Server.pieces.list()
  live matches = (@repertoire else []).filter(piece => {
    label = "{piece.details.composer} {piece.details.title}"
    @typed.words().all(word => text_search.contains(label, word))
  })

  <PickerFrame is_loading={@repertoire is none} no_matches="Nothing in the repertoire matches.">
    view picker(no_options) {
      <Combobox
        aria-label="Add a piece"
        placeholder="Add a piece…"
        mode={:auto_highlight}
        no_options={no_options}
        text={@typed}
        options={@matches}
        on.input={@typed = value}
        on.pick={
          @typed = ""
          Server.running_order.add_piece(program_id, value.id)
        }
      >
        view row(piece) { "{piece.details.composer}: {piece.details.title}" }
      </Combobox>
    }
  </PickerFrame>
}
