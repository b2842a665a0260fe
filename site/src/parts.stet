// Small views that several screens use.
import browser
import icons { Icon }
import widgets/dialog

// A dialog for a form. A stray click outside it doesn't throw away what has been typed.
pub view FormDialog(title: Str, subtitle: Str = "", on.close, children: view()) {
  <dialog.AlertDialog class="form-dialog" aria-label={title} on.close={on.close()}>
    <hgroup>
      <h2>{title}</h2>
      if not subtitle.is_empty() { <p>{subtitle}</p> }
    </hgroup>
    children()
  </dialog.AlertDialog>
}

// `children` are any other buttons, which go at the far end from Save.
pub view SaveOrCancel(on.cancel, children: view()) {
  <footer class="save-or-cancel">
    children()
    <button type="button" class="end" on.click={on.cancel()}>"Cancel"</button>
    <button class="primary">"Save"</button>
  </footer>
}

// Goes around a picker that fetches its list. `picker` is given its `no_options`, which is empty
// until the list has come, since nobody knows yet whether anything matches.
pub view PickerFrame(is_loading: Bool, no_matches: Str, picker: view(Str)) {
  // With nothing to pick, Enter would close the list and send the form. So it's caught on its way
  // down to the field.
  fn hold_enter(press: KeyboardEvent) {
    if is_loading and press.key == "Enter" and press.target?.as<HTMLInputElement>() is not none {
      press.prevent_default()
      press.stop_propagation()
    }
  }

  <div
    class="picker-frame"
    on.mount={element.on_keydown(press => hold_enter(press), capture: true)}
  >
    picker(if is_loading { "" } else { no_matches })
    <small class="muted" role="status">
      if is_loading { "Loading…" }
    </small>
  </div>
}

// `label` tells these buttons from the screen's others. Remove first asks about `name`, and adds
// `detail`. Read the row's `calls.deciding_on` in `on.remove`, so that a change which comes while
// the question is open is noticed.
pub view EditOrRemove(name: Str, label: Str? = none, detail: Str = "", on.change, on.remove) {
  live called = label else name

  action remove() {
    skip if running

    if await dialog.confirm(
      "Remove {name}?",
      detail: detail,
      accept: "Remove",
      is_destructive: true,
    ) {
      await on.remove()
    }
  }

  <span class="actions">
    <button class="ghost icon" aria-label="Edit {@called}" data-tip="Edit" on.click={on.change()}>
      <Icon name={icons.pencil}/>
    </button>
    <button class="ghost icon" aria-label="Remove {@called}" data-tip="Remove" on.click={remove()}>
      <Icon name={icons.trash_2}/>
    </button>
  </span>
}

pub view Completeness(is_finished: Bool, blank_count: Int) {
  if is_finished {
    <span class="badge success">"Complete"</span>
  } else if blank_count == 0 {
    <span class="badge">"No sections yet"</span>
  } else {
    <span class="badge warning">"{blank_count} to fill in"</span>
  }
}

pub view PrintButton() {
  <button class="ghost wide-only" on.click={Window.print()}>
    <Icon name={icons.printer}/>"Print"
  </button>
}
