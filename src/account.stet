// Signing in, and a user's own account.
import calls { Edit }
import server/backend { Password, Session, User }
import ./access
import ./rows
import ./state { database, State }

pub type UserName = rows.UserName

pub fn name_of(db: State, user_id: Str) -> UserName { db.names.get(user_id) else "Someone" }

// Who the user is, and so which buttons the page offers them.
pub data Me { name: UserName, led_section_ids: List<Text>, is_manager: Bool, is_admin: Bool }

export query me(user: User, db: State) -> Me {
  Me {
    name: name_of(db, user.id),
    led_section_ids: access.led_section_ids(db, user),
    is_manager: access.is_manager(user),
    is_admin: access.is_admin(user),
  }
}

export mutation rename(user: User, edit db: State, name: Edit<UserName>) -> UserName {
  // The form had shown the name as it was, and what was typed is saved.
  claim if succeeds {
    name.over(name_of(old db, user.id)) == result and db.names.row(user.id) == result
  }

  new_name = name.over(name_of(db, user.id))
  db.names.put(user.id, new_name)
  new_name
}

// People join by invitation (people.stet), so no page calls this. Whoever does is told why not.
// It keeps its parameters so that such a call isn't refused as malformed instead.
export mutation join(
  edit _session: Session,
  name: UserName,
  email: Text,
  password: Password,
  code: Text?,
) by anyone {
  safe to repeat

  _ = (name, email, password, code)
  fail calls.forbidden("You need an invitation to join.")
}

export mutation sign_in(edit session: Session, email: Text, password: Password) by anyone {
  safe to repeat

  backend.sign_in(edit session, email, password, database)
}

export mutation change_password(
  edit session: Session,
  user: User,
  old_password: Password,
  new_password: Password,
) {
  backend.change_password(edit session, user, old_password, new_password, database, (_, _) => {})
}
