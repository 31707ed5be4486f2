// Joining, signing in, and a user's own account.
import calls { Edit }
import server/backend { Password, Session, User }
import ./access
import ./account_mail
import ./request { Name }
import ./roles { Role }
import ./state { database, State }

pub data Me { name: Name, role: Role }

pub fn name_of(db: State, user_id: Str) -> Text { db.names.get(user_id) else "" }

fn own_name(db: State, user: User) -> Name {
  db.names.get(user.id) else panic("every account is made with a name")
}

export query me(user: User, db: State) -> Me {
  Me { name: own_name(db, user), role: roles.with_rank(user.role) }
}

// This reads the user's history, so it isn't part of `me`, which every screen asks for.
export query may_rename(user: User, db: State) -> Bool { access.may_rename_self(db, user) }

export mutation rename(user: User, edit db: State, typed: Edit<Name>) -> Name {
  if not access.may_rename_self(db, user) {
    fail calls.forbidden("To change your name, ask the dispatcher.")
  }

  name = typed.over(own_name(db, user))
  db.names.put(user.id, name)
  name
}

// The page calls this twice: the first call mails a code, and the second brings it. Without that, a
// stranger could take someone's address, and be given their records by staff who go by it. The
// name is saved in the transaction that adds the user.
export mutation join(
  edit session: Session,
  name: Name,
  email: Text,
  password: Password,
  code: Text?,
) by anyone {
  safe to repeat

  account_mail.check_can_send()
  backend.sign_up_with_code(edit session, email, password, code, database, (draft, user) => {
    draft.state.names.insert(user.id, name)
  })
}

export mutation sign_in(edit session: Session, email: Text, password: Password) by anyone {
  safe to repeat

  backend.sign_in(edit session, email, password, database)
}

export mutation change_password(
  edit session: Session,
  user: User,
  old_password: Password,
  new_password: Password,
) {
  backend.change_password(edit session, user, old_password, new_password, database, (_, _) => {})
}
