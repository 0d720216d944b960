// Joining, signing in, and a user's own account.
import calls { Edit }
import email { Email }
import server/backend { Password, Session, User }
import ./access
import ./names
import ./outbox
import ./state { database, Person, State }

pub type Name = state.Name

pub data Profile { name: Name, email: Text }

export query profile(user: User, db: State) -> Profile {
  Person { name, email } = access.own_person(db, user)
  Profile { name, email }
}

export mutation rename(user: User, edit db: State, change: Edit<Name>) -> Name {
  person = access.own_person(db, user)
  name = change.over(person.name)
  if name != person.name { names.check(name, field: "name") }
  db.people.put(user.id, Person { ..person, name })
  name
}

// The page calls this twice: the first call mails a code, and the second brings it. Without that, a
// stranger could take someone's address, and with it their invitations. It takes an Email as
// inviting does, so that everyone who has an account can be invited.
export mutation join(
  edit session: Session,
  name: Name,
  email: Email,
  password: Password,
  code: Text?,
) by anyone {
  safe to repeat

  names.check(name, field: "name")
  outbox.check_can_send()
  backend.sign_up_with_code(edit session, "{email}", password, code, database, (draft, user) => {
    account = draft.tx.members.get(user.id) else panic("signing up saves an account")
    if account.unconfirmed { panic("the mailed code confirms the address") }
    draft.state.people.insert(user.id, Person { name, email: account.name.lower_ascii() })
  })
}

export mutation sign_in(edit session: Session, email: Text, password: Password) by anyone {
  safe to repeat

  backend.sign_in(edit session, email, password, database)
}

export mutation change_password(
  edit session: Session,
  user: User,
  old_password: Password,
  new_password: Password,
) {
  backend.change_password(edit session, user, old_password, new_password, database, (_, _) => {})
}
