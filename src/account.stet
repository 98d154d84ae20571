// Signing in, and a user's own account.
import calls { Edit }
import server/backend { Password, Session, User }
import ../share/bilingual { Bilingual }
import ./access
import ./state { database, Profile, State }

pub data Me { id: Text, name: Bilingual, is_master: Bool }

pub fn name_of(db: State, user_id: Str) -> Bilingual {
  db.profiles.get(user_id)?.name else Bilingual { english: "Unknown", persian: "ناشناس" }
}

pub fn set_name(edit db: State, user_id: Str, name: Bilingual) {
  claim fails == (old db).is_name_taken(user_id, (old db).profiles.row(user_id)?.name, name)
  claim if succeeds { db.profiles.row(user_id) == Profile { name } }

  if db.is_name_taken(user_id, db.profiles.get(user_id)?.name, name) {
    fail calls.invalid("That name is taken. Please choose another.")
  }

  db.profiles.put(user_id, Profile { name })
}

export query me(user: User, db: State) -> Me {
  Me { id: user.id, name: name_of(db, user.id), is_master: access.is_master(user) }
}

export mutation rename(user: User, edit db: State, change: Edit<Bilingual>) -> Bilingual {
  name = change.over(name_of(db, user.id)).accepted()
  set_name(edit db, user.id, name)
  name
}

export mutation sign_in(edit session: Session, email: Text, password: Password) by anyone {
  safe to repeat

  backend.sign_in(edit session, email, password, database)
}

export mutation change_password(
  edit session: Session,
  user: User,
  old_password: Password,
  new_password: Password,
) {
  backend.change_password(edit session, user, old_password, new_password, database, (_, _) => {})
}
