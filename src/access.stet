// Who may see and do what. Queries and mutations get their rows from these functions, and don't
// test the caller themselves.
import calls
import server/backend { User }
import ./state { Circle, Person, State }

// A caller who is in a circle. Only this module can make one, so nothing can skip the check, or
// ask as someone else.
pub check Player { pub readonly id: Text, pub readonly circle_id: Text }

pub fn find_player(db: State, user: User) -> Player? {
  claim (result is none) == (db.memberships.row(user.id) is none)
  claim if result is some(found) {
    found.id == user.id and db.memberships.row(user.id)?.circle_id == found.circle_id
  }

  membership = try db.memberships.get(user.id)
  Player { id: user.id, circle_id: membership.circle_id }
}

pub fn player(db: State, user: User) -> Player {
  find_player(db, user) else fail calls.forbidden("You aren't in a circle.")
}

// ## People

pub fn own_person(db: State, user: User) -> Person {
  db.people.get(user.id) else panic("joining saves a person")
}

// ## Circles

pub fn circle(db: State, me: Player) -> Circle {
  db.circles.get(me.circle_id) else panic("a circle is never removed")
}

pub fn is_host(db: State, me: Player) -> Bool { circle(db, me).host_id == me.id }

pub fn hosted_circle(db: State, me: Player) -> Circle {
  if not is_host(db, me) { fail calls.forbidden("Only the circle's host can do that.") }
  circle(db, me)
}

pub data Friend { key id: Text, name: Text }

// The others in the player's circle, by name.
pub fn friends(db: State, me: Player) -> List<Friend> {
  ids = db.memberships.all_with_key(it => it.circle, me.circle_id).keys()
  ids
    .filter(id => id != me.id)
    .map(id => friend_with(db, id))
    .sorted_by(it => it.name.lower_ascii())
}

fn friend_with(db: State, id: Str) -> Friend {
  Friend { id, name: db.people.get(id)?.name else panic("joining saves a person") }
}
