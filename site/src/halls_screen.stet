// The halls, and what each of them lends.
import calls
import icons { Icon }
import ../../src/account
import ../../src/halls { ListedHall }
import ./hall_form { HallDialog, NewHallDialog }
import ./layout { Shell }
import ./parts { EditOrRemove }

view HallsScreen() at "/halls" in Shell {
  live me = await Server.account.me()
  live listed = await Server.halls.list()
  var is_adding = false

  // The dialog isn't in its row, which moves if the hall is renamed.
  var open_id: Text? = none

  <title>"Halls"</title>
  <header>
    <hgroup><h1>"Halls"</h1><p>"What each one lends, so that it needn't travel."</p></hgroup>
    if @me.is_manager {
      <button class="primary" on.click={@is_adding = true}>
        <Icon name={icons.plus}/>"New hall"
      </button>
    }
  </header>
  if @is_adding { <NewHallDialog on.close={@is_adding = false}/> }
  if @listed.first_where(hall => @open_id == hall.id) is some(open) {
    <HallDialog hall={open} on.close={@open_id = none}/>
  }
  if @listed.is_empty() { <p class="empty">"There are no halls yet."</p> }
  <ul class="list halls">
    for hall in @listed {
      <HallRow hall={hall} may_edit={@me.is_manager} on.open={@open_id = hall.id}/>
    }
  </ul>
}

view HallRow(hall: ListedHall, may_edit: Bool, on.open) {
  live name = hall.details.name
  live decision = calls.deciding_on(hall)

  <li>
    <div class="slot">
      <strong>{@name}</strong>
      <span class="muted">
        if hall.loads.is_empty() { "Lends nothing" }
        for i, load in hall.loads {
          if i > 0 { " " }

          // Even a name that's too long for one line begins beside its count.
          <span class="loan">
            {load.text.replace(" × ", "\u{a0}×\u{a0}")}
            if i < hall.loads.size - 1 { "," }
          </span>
        }
      </span>
    </div>
    if may_edit {
      <EditOrRemove
        name={@name}
        on.change={on.open()}
        on.remove={await Server.halls.remove(@decision.seen)}
      />
    }
  </li>
}
