// What the server saves, and the rules that it follows. Rows are held in memory, and each change is
// synced to a log on disk before the reply is sent.
import server/members
import server/saved_state
import server/store
import ../share/roles { Role }
import ./rows { Entry, Hall, Instrument, Piece, Program, Section, Tour, UserName }
import ./staging { Item }

// Everyone in the orchestra may see all of these rows, so none is private.
pub type State {
  // By user id. Show these to others, and not email addresses.
  pub names: store.Table<Text, UserName> = store.Table(),
  pub sections: store.Table<Text, Section> = store.Table(),
  pub instruments: store.Table<Text, Instrument> = store.Table(),
  pub pieces: store.Table<Text, Piece> = store.Table(),
  pub programs: store.Table<Text, Program> = store.Table(),
  pub halls: store.Table<Text, Hall> = store.Table(),
  pub tours: store.Table<Text, Tour> = store.Table(),

  // By piece and section. Each section has a row of its own, so leaders never write over each
  // other, and a blank is a row that isn't there.
  pub entries: store.Table<(Text, Text), Entry> = store.Table(),
}

pub State is store.Tables

pub fn State.leads(self, user_id: Str, section_id: Str) -> Bool {
  // The rules and the mutations both call this, so only this claim would notice a mistake in it.
  claim result
    == (@sections.row(section_id) is some(saved)
      and any id in saved.details.leader_ids { id == user_id })

  @sections.get(section_id) is some(section) and section.details.leader_ids.has(user_id)
}

pub fn State.leads_a_section(self, user_id: Str) -> Bool {
  claim result == any (section_id, _) in @sections.entries() { @leads(user_id, section_id) }

  @sections.all().values().any(section => section.details.leader_ids.has(user_id))
}

fn State.knows(self, item: Item) -> Bool {
  if item is :instrument(id) { @instruments.has(id) } else { true }
}

// No row names another that's gone, leaving aside a program's ticks, which are in
// `ticks_are_named`. A server needs this in order to start.
pub spec fn State.is_valid(self) -> Bool {
  @entries_are_valid() and @programs_are_valid() and @halls_are_valid() and @tours_are_valid()
}

// An entry's piece, its section and the instruments that it asks for are there.
spec fn State.entries_are_valid(self) -> Bool {
  every piece_id: Text {
    every section_id: Text {
      if @entries.row((piece_id, section_id)) is some(entry) {
        @pieces.row(piece_id) is not none
          and @sections.row(section_id) is not none
          and every need in entry.needs.instruments {
            @instruments.row(need.instrument_id) is not none
          }
      }
    }
  }
}

// So are a program's pieces, its hall and its marked instruments.
spec fn State.programs_are_valid(self) -> Bool {
  every program_id: Text {
    if @programs.row(program_id) is some(program) {
      (every slot in program.slots {
        if slot.feature is :piece(id) { @pieces.row(id) is not none }
      })
        and (if program.details.hall_id is some(id) { @halls.row(id) is not none })
        and every id: Text {
          if program.marked.has(:instrument(id)) { @instruments.row(id) is not none }
        }
    }
  }
}

// So are the instruments that a hall lends.
spec fn State.halls_are_valid(self) -> Bool {
  every hall_id: Text {
    if @halls.row(hall_id) is some(hall) {
      every loan in hall.details.instruments { @instruments.row(loan.instrument_id) is not none }
    }
  }
}

// So are a tour's concerts and its ticked instruments.
spec fn State.tours_are_valid(self) -> Bool {
  every tour_id: Text {
    if @tours.row(tour_id) is some(tour) {
      (every id in tour.program_ids { @programs.row(id) is not none }) and every id: Text {
        if tour.loaded.has(:instrument(id)) { @instruments.row(id) is not none }
      }
    }
  }
}

// Whatever is ticked on a program still has a name. This isn't part of `is_valid`, since earlier
// releases didn't keep it, and their data has to open.
spec fn State.ticks_are_named(self) -> Bool {
  every program_id: Text {
    every id: Text {
      if @programs.row(program_id) is some(program) and program.loaded.has(:instrument(id)) {
        @instruments.row(id) is not none
      }
    }
  }
}

pub proof fn new_state_is_valid() { claim State {}.is_valid() and State {}.ticks_are_named() }

pub const database = saved_state.Database<State>.new()

// Users sign in with an email address that they've shown is theirs. Their session is in a cookie.
pub const store_options: saved_state.Options = saved_state.Options {
  members: members.Options {
    token_transport: :cookie,
    names: :confirmed_emails,
    // So that an admin who leaves can be removed by another. Any admin can then demote or disable
    // the rest, so say that in your README.
    top_role: Role.admin.rank,
  },
}

pub State is saved_state.Stored {
  keeps_members = true
  keeps_jobs = true
  staff_role = Role.stage_manager.rank  // The lowest rank for an export that takes `Staff`.

  // This runs after every change, whichever mutation, job or sign-up made it. If a rule is broken,
  // nothing is saved.
  fn rules(before: State, after: State, edit tx: saved_state.Tx) {
    State { names, sections, instruments, pieces, programs, halls, tours, entries } = after
    is_manager = tx.role >= Role.stage_manager.rank

    only_own_name = names.all_changes(before.names, (member_id, _, _) => member_id == tx.user_id)
    tx.guard_rule("only a stage manager sets someone else's name", only_own_name or is_manager)

    plans_are_untouched = sections.all_changes(before.sections, (_, _, _) => false)
      and pieces.all_changes(before.pieces, (_, _, _) => false)
      and programs.all_changes(before.programs, (_, _, _) => false)
      and halls.all_changes(before.halls, (_, _, _) => false)
      and tours.all_changes(before.tours, (_, _, _) => false)
    kept_plans = tx.keeps_rule(
      "only a stage manager changes sections, pieces, programs, halls and tours",
      is_manager or plans_are_untouched,
    )
    proved require kept_plans

    only_added_by_leader = instruments.all_changes(before.instruments, (_, old_row, _) => {
      old_row is none and before.leads_a_section(tx.user_id)
    })

    kept_instruments = tx.keeps_rule(
      "a leader may add an instrument, and only a stage manager does more",
      is_manager or only_added_by_leader,
    )
    proved require kept_instruments

    // An entry also goes when its piece or its section does.
    only_own_sections = entries.all_changes(before.entries, ((piece_id, section_id), _, entry) => {
      before.leads(tx.user_id, section_id)
        or (entry is none and not (pieces.has(piece_id) and sections.has(section_id)))
    })

    kept_own_sections =
      tx.keeps_rule("only a section's leaders edit its entries", only_own_sections)
    proved require kept_own_sections

    is_signed = entries.all_changes(before.entries, (_, _, entry) => {
      entry is none or entry?.author_id == tx.user_id
    })

    kept_signed = tx.keeps_rule("an entry names whoever saved it", is_signed)
    proved require kept_signed

    // Every mutation keeps the references whole by itself, without being stopped by `invariants`.
    if not tx.skips_proof {
      proved require if before.entries_are_valid() { after.entries_are_valid() }
      proved require if before.programs_are_valid() { after.programs_are_valid() }
      proved require if before.halls_are_valid() { after.halls_are_valid() }
      proved require if before.tours_are_valid() { after.tours_are_valid() }
      proved require if before.ticks_are_named() { after.ticks_are_named() }
    }
  }

  // Each reference takes two rules, since it can be broken from either end.
  fn invariants(before: State, after: State, edit checks: saved_state.Checks) {
    State { sections, instruments, pieces, programs, halls, tours, entries, .. } = after

    entries_are_sound = entries.all_changes(before.entries, ((piece_id, section_id), _, row) => {
      entry = row else return true
      pieces.has(piece_id)
        and sections.has(section_id)
        and entry.needs.instruments.all(need => instruments.has(need.instrument_id))
    })

    checks.guard_rule("an entry's piece, section and instruments exist", entries_are_sound)

    programs_are_sound = programs.all_new_values(
      before.programs,
      program => program.slots,
      slots => {
        slots.all(slot => if slot.feature is :piece(id) { pieces.has(id) } else { true })
      },
    )
    checks.guard_rule("a program's pieces exist", programs_are_sound)

    halls_exist = programs.all_changes(before.programs, (_, _, program) => {
      hall_id = program?.details.hall_id else return true
      halls.has(hall_id)
    })

    checks.guard_rule("a program's hall exists", halls_exist)

    marks_are_sound = programs.all_changes(before.programs, (_, _, row) => {
      program = row else return true
      program.marked.all(item => after.knows(item))
    })

    checks.guard_rule("a program's marked instruments exist", marks_are_sound)

    halls_are_sound = halls.all_changes(before.halls, (_, _, row) => {
      hall = row else return true
      hall.details.instruments.all(loan => instruments.has(loan.instrument_id))
    })

    checks.guard_rule("a hall's instruments exist", halls_are_sound)

    tours_are_sound = tours.all_changes(before.tours, (_, _, row) => {
      tour = row else return true
      tour.program_ids.all(id => programs.has(id))
        and tour.loaded.all((item, _) => after.knows(item))
    })

    checks.guard_rule("a tour's concerts and ticked instruments exist", tours_are_sound)

    programs_stay = programs.all_changes(before.programs, (id, _, program) => {
      program is not none or not tours.all().values().any(tour => tour.program_ids.has(id))
    })

    checks.guard_rule("a program that's removed leaves its tours", programs_stay)

    pieces_stay = pieces.all_changes(before.pieces, (id, _, piece) => {
      piece is not none
        or (entries.count_under(id) == 0 and not programs.all().values().any(it => it.plays(id)))
    })

    checks.guard_rule("a piece that's in use isn't removed", pieces_stay)

    sections_stay = sections.all_changes(before.sections, (id, _, section) => {
      section is not none or not entries.all().keys().any(((_, section_id)) => section_id == id)
    })

    checks.guard_rule("a section's entries go with it", sections_stay)

    halls_stay = halls.all_changes(before.halls, (id, _, hall) => {
      hall is not none or not programs.all().values().any(it => it.details.hall_id == id)
    })

    checks.guard_rule("a hall that's in use isn't removed", halls_stay)

    instruments_stay = instruments.all_changes(before.instruments, (id, _, instrument) => {
      instrument is not none
        or not (entries.all().values().any(entry => entry.asks_for(id))
          or halls.all().values().any(hall => hall.lends(id))
          or programs.all().values().any(program => program.marked.has(:instrument(id)))
          or tours.all().values().any(tour => tour.loaded.has(:instrument(id))))
    })

    checks.guard_rule("an instrument that's in use isn't removed", instruments_stay)

    // Those guards miss nothing, so a server doesn't start on rows that aren't valid.
    proved require if before.is_valid() and checks.have_passed() { after.is_valid() }
  }
}
