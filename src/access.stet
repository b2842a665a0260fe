// Who may do what. Everyone who is signed in has been invited, and may read all of the orchestra's
// data. An export that takes `Staff` is for stage managers and admins, and every other test of who
// the user is goes here.
import calls
import server/backend { Staff, Tx, User }
import ../share/needs { Needs }
import ../share/roles { Role }
import ./rows { Hall, Instrument, Piece, Program, Section, Tour }
import ./state { State }

pub fn is_manager(user: User) -> Bool { user.role >= Role.stage_manager.rank }
pub fn is_admin(user: User) -> Bool { user.role >= Role.admin.rank }

pub fn check_may_give_roles(staff: Staff) {
  if staff.role < Role.admin.rank { fail calls.forbidden("Only an admin can give out roles.") }
}

pub fn may_change_account(staff: Staff, id: Str, rank: Int) -> Bool {
  rank < staff.role or (rank == staff.role and staff.role >= Role.admin.rank and id != staff.id)
}

pub fn led_section_ids(db: State, user: User) -> List<Text> {
  db.sections.all().keys().filter(id => db.leads(user.id, id))
}

// A leader shouldn't have to wait for the stage manager before they can ask for a cimbalom.
pub fn check_may_add_instrument(db: State, tx: Tx) {
  if not (tx.role >= Role.stage_manager.rank or db.leads_a_section(tx.user_id)) {
    fail calls.forbidden("Only a section leader or a stage manager can add an instrument.")
  }
}

pub fn check_leads(db: State, user_id: Str, section_id: Str) {
  name = section(db, section_id).details.name
  if not db.leads(user_id, section_id) {
    fail calls.forbidden("Only a leader of {name} can change its entries.")
  }
}

// Returns what an entry says, or none if it's blank, to someone who may change it.
pub fn own_needs(db: State, user_id: Str, piece_id: Str, section_id: Str) -> Needs? {
  // The store's rules would all hold if every leader were refused, so this says who is let through.
  claim succeeds == (db.leads(user_id, section_id) and db.pieces.row(piece_id) is not none)

  _ = piece(db, piece_id)
  check_leads(db, user_id, section_id)
  db.entries.get((piece_id, section_id))?.needs
}

// ## Rows that anyone in the orchestra may read

pub fn section(db: State, id: Str) -> Section {
  db.sections.get(id) else fail calls.not_found("That section has been removed.")
}

pub fn instrument(db: State, id: Str) -> Instrument {
  db.instruments.get(id) else fail calls.not_found("That instrument has been removed.")
}

pub fn piece(db: State, id: Str) -> Piece {
  db.pieces.get(id) else fail calls.not_found("That piece isn't in the repertoire.")
}

pub fn program(db: State, id: Str) -> Program {
  db.programs.get(id) else fail calls.not_found("That program has been removed.")
}

pub fn hall(db: State, id: Str) -> Hall {
  db.halls.get(id) else fail calls.not_found("That hall has been removed.")
}

pub fn tour(db: State, id: Str) -> Tour {
  db.tours.get(id) else fail calls.not_found("That tour has been removed.")
}
