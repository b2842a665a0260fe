// The orchestra's sections, and who leads them.
import calls { Edit, Seen }
import server/backend { Staff, Tx, User }
import ./access
import ./account
import ./fingerprint
import ./naming
import ./rows { Section }
import ./state { State }

pub type SectionDetails = rows.SectionDetails

// Removing a section removes its entries, so this has enough about them to notice a new or a
// corrected one.
pub data ListedSection {
  key id: Text,
  details: SectionDetails,
  leader_names: List<Text>,
  entry_count: Int,
  fingerprint: Text,
}

export query list(_user: User, db: State) -> List<ListedSection> {
  in_score_order(db).map(((id, section)) => listed(db, id, section))
}

export mutation add(_: Staff, edit db: State, edit tx: Tx, details: SectionDetails) -> Text {
  id = tx.new_id()
  check_details(db, tx, id, details)
  db.sections.insert(id, Section { details })
  id
}

export mutation update(
  _: Staff,
  edit db: State,
  edit tx: Tx,
  id: Text,
  change: Edit<SectionDetails>,
) -> SectionDetails {
  // The form had shown the section as it was, so it can't put back a leader who has been replaced.
  claim if succeeds {
    (old db).sections.row(id) is some(was) and change.over(was.details) == result
  }

  claim if succeeds { db.sections.row(id)?.details == result }
  claim db.sections.differs_only_at((old db).sections, id)

  details = change.over(access.section(db, id).details)
  check_details(db, tx, id, details)
  db.sections.put(id, Section { details })
  details
}

export mutation remove(_: Staff, edit db: State, seen: Seen<ListedSection>) {
  // The screen had shown just what it would be sent now.
  claim if succeeds {
    (old db).sections.row(seen.value.id) is some(was)
      and listed(old db, seen.value.id, was) == seen.value
  }

  // The section goes, and no other section or its entries go with it.
  claim if succeeds { db.sections.row(seen.value.id) is none }
  claim db.sections.differs_only_at((old db).sections, seen.value.id)
  claim every key: (Text, Text) {
    key.1 == seen.value.id or db.entries.row(key) == (old db).entries.row(key)
  }

  id = seen.value.id
  seen.check_unchanged(listed(db, id, access.section(db, id)))
  db.sections.remove(id)
  for piece_id in db.pieces.all().keys() { db.entries.remove((piece_id, id)) }
}

// By family, and then in the order that they were added.
pub fn in_score_order(db: State) -> List<(Text, Section)> {
  claim is_permutation(result, db.sections.entries())

  db.sections.all().to_list().sorted_by(((_, section)) => Int(section.details.family))
}

// Names each of these sections once, in score order.
pub fn names(db: State, ids: [Text]) -> List<Text> {
  claim every name: Text {
    result.has(name)
      == any (id, section) in db.sections.entries() { section.details.name == name and ids.has(id) }
  }

  in_score_order(db)
    .filter(((id, _)) => ids.has(id))
    .map(((_, section)) => Text(section.details.name))
}

pub fn leader_names(db: State, section: Section) -> List<Text> {
  section.details.leader_ids.map(id => Text(account.name_of(db, id)))
}

// For someone who has left, so that nobody goes on waiting for their entries.
pub fn dismiss_leader(edit db: State, user_id: Str) {
  claim every id: Text { not db.leads(user_id, id) }
  claim every other: Text {
    every id: Text {
      other == user_id or db.leads(other, id) == (old db).leads(other, id)
    }
  }

  for id in db.sections.all().keys() {
    _ = db.sections.update(id, section => {
      section.details.leader_ids.retain(it => it != user_id)
    })
  }
}

fn listed(db: State, id: Str, section: Section) -> ListedSection {
  keys = db.pieces.all().keys().map(piece_id => (piece_id, Text(id)))
  entries = keys.filter_map(key => db.entries.get(key).map(entry => (key, entry)))
  ListedSection {
    id,
    details: section.details,
    leader_names: leader_names(db, section),
    entry_count: entries.size,
    fingerprint: fingerprint.of(entries),
  }
}

fn check_details(db: State, tx: Tx, id: Str, details: SectionDetails) {
  if naming.taken(db.sections, it => it.details.name, details.name, id) is some(other) {
    fail calls.invalid("There's already a section called {other}.", field: "name")
  }

  if Set.of(details.leader_ids).size < details.leader_ids.size {
    fail calls.invalid("Name each leader only once.")
  }

  for leader_id in details.leader_ids {
    if tx.members.get(leader_id)?.disabled != false {
      fail calls.invalid("One of those leaders can no longer sign in. Choose someone else.")
    }
  }
}
