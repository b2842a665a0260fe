// What has been saved under an open form. Stet asks which change to keep, but only quotes the other
// person's if it's the text of a field that's drawn, and so never a list or a blank.
import ../../src/lineup { Load }

// One part of a saved value. `value` is what's compared, so that an id's new name isn't a change.
pub data Part { key id: Text, label: Text, words: Text, value: Text }

pub fn part(label: Str, words: Str, value: Str? = none) -> Part {
  shown = if words.is_blank() { "none" } else { words }
  Part { id: label, label, words: shown, value: value else words }
}

pub fn instrument_parts(loads: [Load]) -> List<Part> {
  loads.filter_map(load => {
    :instrument(id) = load.item else return none
    Part { id, label: load.name, words: "{load.count}", value: "{load.count}" }
  })
}

// `saved` is the value as it is now. If it has no parts at all, it has been cleared.
pub view TheirChanges(saved: List<Part>) {
  // A part that's changed back stays listed, since the form may still ask about it.
  var versions: List<List<Part>> = [saved]
  live changed = changed_parts(@versions, saved)

  task remember {
    restart on saved

    if not @versions.has(saved) { @versions.push(saved) }
  }

  if @changed.is_empty() { return }

  <div class="alert warning their-changes" role="status">
    if saved.is_empty() {
      <strong>"This entry has been cleared since you opened it."</strong>
    } else {
      <strong>"Saved since you opened this form"</strong>
      <ul>
        for it in @changed { <li>"{it.label}: {it.words}"</li> }
      </ul>
    }
  </div>
}

fn changed_parts(versions: [List<Part>], saved: [Part]) -> List<Part> {
  var parts = Map.of(saved, it => (it.id, it))
  for version in versions {
    for was in version {
      if not parts.has(was.id) { parts[was.id] = Part { ..was, words: "none", value: "" } }
    }
  }

  parts.values().filter(now => {
    versions.any(
      version => (version.first_where(was => was.id == now.id)?.value else "") != now.value
    )
  })
}
