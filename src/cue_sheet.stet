// What the crew does before, between and after a program's pieces.
import server/backend { User }
import ./access
import ./lineup { Line, Load }
import ./pieces { ListedPiece }
import ./rows { Program }
import ./sections
import ./staging { Changeover }
import ./state { State }

// `waiting_for` names the sections that are blank in the piece on either side. Until it's empty,
// this may carry off a chair that the next piece turns out to need.
pub data StageChange { carry_off: List<Load>, carry_on: List<Load>, waiting_for: List<Text> }

// A piece, and the change that leads up to it.
pub data Cue {
  key slot_id: Text,
  follows_intermission: Bool,
  change: StageChange,
  piece: ListedPiece,
  on_stage: List<Load>,
  lines: List<Line>,
}

// `strike` clears the stage after the last piece.
pub data CueSheet { cues: List<Cue>, strike: StageChange }

export query of_program(_user: User, db: State, program_id: Text) -> CueSheet {
  turns = turns_in(access.program(db, program_id))
  setups = turns.map(turn => lineup.setup_of(db, turn.piece_id))
  changes = staging.changeovers_for(setups).map(change => stage_change(db, change))
  var cues = List<Cue>()
  for i, turn in turns {
    cues.push(Cue {
      slot_id: turn.slot_id,
      follows_intermission: turn.follows_intermission,
      change: changes[i],
      piece: pieces.with_id(db, turn.piece_id),
      on_stage: lineup.loads(db, setups[i].counts),
      lines: lineup.lines_of(db, turn.piece_id),
    })
  }

  CueSheet { cues, strike: changes[turns.size] }
}

// One playing of a piece.
data Turn { slot_id: Text, piece_id: Text, follows_intermission: Bool }

fn turns_in(program: Program) -> List<Turn> {
  var turns = List<Turn>()
  for i, slot in program.slots {
    :piece(piece_id) = slot.feature else continue
    follows_intermission = i > 0 and program.slots[i - 1].feature is :intermission
    turns.push(Turn { slot_id: slot.id, piece_id, follows_intermission })
  }

  turns
}

fn stage_change(db: State, change: Changeover) -> StageChange {
  StageChange {
    carry_off: lineup.loads(db, change.carry_off),
    carry_on: lineup.loads(db, change.carry_on),
    waiting_for: sections.names(db, change.blank_section_ids),
  }
}
