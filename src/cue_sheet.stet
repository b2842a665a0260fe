// What the crew does before, between and after a program's pieces.
import server/backend { User }
import ./access
import ./facts
import ./lineup { Line, Load, count_in }
import ./pieces { ListedPiece }
import ./rows { Program }
import ./sections
import ./staging { Changeover, Item, Setup, count_of, stage_at }
import ./state { State }

part proofs/cue_sheet

// `waiting_for` names the sections that are blank in the piece on either side. Until it's
// finished, this may carry off a chair that the next piece turns out to need.
pub data StageChange {
  carry_off: List<Load>,
  carry_on: List<Load>,
  waiting_for: List<Text>,
  is_finished: Bool,
}

// A piece, and the change that leads up to it.
pub data Cue {
  key slot_id: Text,
  follows_intermission: Bool,
  change: StageChange,
  piece: ListedPiece,
  on_stage: List<Load>,
  lines: List<Line>,
}

// `strike` clears the stage after the last piece.
pub data CueSheet { cues: List<Cue>, strike: StageChange }

// The stage is bare before the first piece and after the last.
spec fn on_stage(db: State, order: [Text], position: Int, item: Item) -> Int {
  if 0 <= position < order.size { facts.needed(db, order[position], item) } else { 0 }
}

// The change leaves exactly the setup of the piece at `next`. It doesn't carry off what isn't
// there, or carry anything both ways, and it waits for just the sections that are blank on either
// side.
spec fn leads_up_to(db: State, order: [Text], next: Int, change: StageChange) -> Bool {
  if not (0 <= next <= order.size) { return false }
  neighbors = order[max(next - 1, 0)..min(next + 1, order.size)]
  (every item: Item {
    before = on_stage(db, order, next - 1, item)
    (off, on) = (count_in(change.carry_off, item), count_in(change.carry_on, item))
    before - off + on == on_stage(db, order, next, item)
      and 0 <= off <= before
      and (off == 0 or on == 0)
  })
    and facts.names_the_blanks(db, neighbors, change.waiting_for)
    and change.is_finished == facts.are_filled_in(db, neighbors)
}

spec fn shows_piece(db: State, piece_id: Text, cue: Cue) -> Bool {
  cue.piece.id == piece_id
    and pieces.counts_blanks(db, cue.piece)
    and lineup.shows_entries(db, piece_id, cue.lines)
    and every item: Item {
      count_in(cue.on_stage, item) == facts.needed(db, piece_id, item)
    }
}

export query of_program(_user: User, db: State, program_id: Text) -> CueSheet {
  spec order = facts.played(db, program_id)
  claim if db.is_valid() { succeeds == (db.programs.row(program_id) is not none) }
  claim if succeeds {
    result.cues.size == order.size and every i, cue in result.cues {
      shows_piece(db, order[i], cue) and leads_up_to(db, order, i, cue.change)
    }
  }

  claim if succeeds { leads_up_to(db, order, order.size, result.strike) }

  turns = turns_in(access.program(db, program_id))
  setups = turns.map(turn => lineup.setup_of(db, turn.piece_id))
  changeovers = staging.changeovers_for(setups)
  changes = changeovers.map(change => stage_change(db, change))
  prove every i, setup in setups { lineup.is_setup_of(db, order[i], setup) }
  prove every i, change in changes { leads_up_to(db, order, i, change) } by {
    change_leads_up(db, order, setups, i, changeovers[i], change)
  }

  var cues = List<Cue>()
  for i, turn in turns {
    invariant cues.size == i
    invariant every done, cue in cues {
      shows_piece(db, order[done], cue) and identical(cue.change, changes[done])
    }

    cues.push(Cue {
      slot_id: turn.slot_id,
      follows_intermission: turn.follows_intermission,
      change: changes[i],
      piece: pieces.with_id(db, turn.piece_id),
      on_stage: lineup.loads(db, setups[i].counts),
      lines: lineup.lines_of(db, turn.piece_id),
    })
  }

  CueSheet { cues, strike: changes[turns.size] }
}

// One playing of a piece.
data Turn { slot_id: Text, piece_id: Text, follows_intermission: Bool }

fn turns_in(program: Program) -> List<Turn> {
  claim result.map(turn => turn.piece_id) == facts.pieces_in(program)

  var turns = List<Turn>()
  for i, slot in program.slots {
    :piece(piece_id) = slot.feature else continue
    follows_intermission = i > 0 and program.slots[i - 1].feature is :intermission
    turns.push(Turn { slot_id: slot.id, piece_id, follows_intermission })
  }

  turns
}

fn stage_change(db: State, change: Changeover) -> StageChange {
  claim puts_in_words(db, change, result)

  StageChange {
    carry_off: lineup.loads(db, change.carry_off),
    carry_on: lineup.loads(db, change.carry_on),
    waiting_for: sections.names(db, change.blank_section_ids),
    is_finished: lineup.is_finished(db, change.blank_section_ids.size),
  }
}
