// Joining, signing in, and a user's own account.
import calls { Edit }
import server/backend { Password, Session, User }
import ../share/joining { anyone_may_join }
import ../share/values { Name }
import ./access
import ./account_mail
import ./state { database, State }

pub fn name_of(db: State, user_id: Str) -> Text { db.names.get(user_id) else "" }

fn own_name(db: State, user: User) -> Name {
  db.names.get(user.id) else panic("every account has a name")
}

// `newcomers` is how many people have asked a treasurer to be let in.
pub data Me {
  name: Name,
  building: Text,
  how_to_pay: Text,
  is_treasurer: Bool,
  has_apartment: Bool,
  newcomers: Int,
}

export query me(user: User, db: State) -> Me {
  viewer = access.viewer(db, user)
  Me {
    name: own_name(db, user),
    building: db.building.name,
    how_to_pay: db.building.how_to_pay,
    newcomers: if viewer.is_treasurer { db.requests.size() } else { 0 },
    is_treasurer: viewer.is_treasurer,
    has_apartment: not viewer.apartment_ids.is_empty(),
  }
}

export mutation rename(user: User, edit db: State, name: Edit<Name>) -> Name {
  edited = name.over(own_name(db, user))
  db.names.put(user.id, edited)
  edited
}

// The page calls this twice: the first call mails a code, and the second brings it. Without that, a
// stranger could take someone's address, and be given their records by a treasurer who goes by it.
// The function that's passed last runs in the transaction that adds the user. It can refuse them or
// save rows.
export mutation join(
  edit session: Session,
  name: Name,
  email: Text,
  password: Password,
  code: Text?,
) by anyone {
  safe to repeat

  if not anyone_may_join { fail calls.forbidden("You need an invitation to join.") }
  account_mail.check_can_send()
  backend.sign_up_with_code(edit session, email, password, code, database, (draft, user) => {
    draft.state.names.insert(user.id, name)
  })
}

export mutation sign_in(edit session: Session, email: Text, password: Password) by anyone {
  safe to repeat

  backend.sign_in(edit session, email, password, database)
}

export mutation change_password(
  edit session: Session,
  user: User,
  old_password: Password,
  new_password: Password,
) {
  backend.change_password(edit session, user, old_password, new_password, database, (_, _) => {})
}
