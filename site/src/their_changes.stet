// What has been saved under an open form. Stet asks which change to keep, but only quotes the other
// person's if it's the text of a field that's drawn, and so never a list or a blank.
import ../../src/lineup { Load }

// What has been saved in one of a form's fields. `value` is what's compared, so that an id's new
// name isn't a change.
pub data SavedField { key id: Text, label: Text, words: Text, value: Text }

pub fn saved_field(label: Str, words: Str, value: Str? = none) -> SavedField {
  shown = if words.is_blank() { "none" } else { words }
  SavedField { id: label, label, words: shown, value: value else words }
}

pub fn saved_instruments(loads: [Load]) -> List<SavedField> {
  loads.filter_map(load => {
    :instrument(id) = load.item else return none
    SavedField { id, label: load.name, words: "{load.count}", value: "{load.count}" }
  })
}

// `saved` is the value as it is now. If it has no fields at all, it has been cleared.
pub view TheirChanges(saved: List<SavedField>) {
  // A field that's changed back stays listed, since the form may still ask about it.
  var versions: List<List<SavedField>> = [saved]
  live changed = changed_fields(@versions, saved)

  task remember {
    restart on saved

    if not @versions.has(saved) { @versions.push(saved) }
  }

  if @changed.is_empty() { return }

  <div class="alert warning their-changes" role="status">
    if saved.is_empty() {
      <strong>"This entry has been cleared since you opened it."</strong>
    } else {
      <strong>"Saved since you opened this form"</strong>
      <ul>
        for it in @changed { <li>"{it.label}: {it.words}"</li> }
      </ul>
    }
  </div>
}

fn changed_fields(versions: [List<SavedField>], saved: [SavedField]) -> List<SavedField> {
  var fields = Map.of(saved, it => (it.id, it))
  for version in versions {
    for was in version {
      if not fields.has(was.id) {
        fields[was.id] = SavedField { ..was, words: "none", value: "" }
      }
    }
  }

  fields.values().filter(now => {
    versions.any(
      version => (version.first_where(was => was.id == now.id)?.value else "") != now.value
    )
  })
}
