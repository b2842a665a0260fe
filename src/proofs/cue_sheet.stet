// The steps from the arithmetic's claims, which are about setups, to those about saved entries.
part of cue_sheet

spec fn puts_in_words(db: State, change: Changeover, shown: StageChange) -> Bool {
  (every item: Item {
    count_in(shown.carry_off, item) == count_of(change.carry_off, item)
      and count_in(shown.carry_on, item) == count_of(change.carry_on, item)
  })
    and shown.is_finished
      == (db.sections.entries().size > 0 and change.blank_section_ids.is_empty())
    and every name: Text {
      shown.waiting_for.has(name) == any (id, section) in db.sections.entries() {
        section.details.name == name and change.blank_section_ids.has(id)
      }
    }
}

proof fn change_leads_up(
  db: State,
  order: [Text],
  setups: [Setup],
  next: Int,
  change: Changeover,
  shown: StageChange,
) {
  require setups.size == order.size and 0 <= next <= order.size
  require every i, setup in setups { lineup.is_setup_of(db, order[i], setup) }
  require staging.leads_between(change, stage_at(setups, next - 1), stage_at(setups, next))
  require puts_in_words(db, change, shown)
  claim leads_up_to(db, order, next, shown)

  spec neighbors = order[max(next - 1, 0)..min(next + 1, order.size)]
  prove every id: Text {
    change.blank_section_ids.has(id)
      == any piece_id in neighbors { facts.is_blank(db, piece_id, id) }
  }
}
