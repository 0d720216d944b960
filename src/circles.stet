// Starting a circle, getting into one, and naming it.
import calls { Edit }
import time
import server/backend { Tx, User }
import ./access { Friend, Player }
import ./names
import ./news
import ./state { Circle, Membership, Name, State }

// A circle is never removed, so without this one account could fill the server's memory.
const max_circles_a_day = 5

pub data Details { name: Name, paper: Name }

pub data OwnCircle {
  id: Text,
  details: Details,
  host_id: Text,
  is_host: Bool,
  friends: List<Friend>,
  past_friends: List<Friend>,
}

fn Details.new(circle: Circle) -> Details { Details { name: circle.name, paper: circle.paper } }

// This is none for someone who isn't in a circle.
export query mine(user: User, db: State) -> OwnCircle? {
  me = try access.find_player(db, user)
  circle = access.circle(db, me)
  OwnCircle {
    id: me.circle_id,
    details: Details(circle),
    host_id: circle.host_id,
    is_host: access.is_host(db, me),
    friends: access.friends(db, me),
    past_friends: access.past_friends(db, me),
  }
}

export mutation start(user: User, edit db: State, edit tx: Tx, details: Details) {
  if access.find_player(db, user) is not none {
    fail calls.invalid("You're already in a circle, and can only be in one at a time.")
  }

  if db.departures.count_by(it => it.day, (user.id, time.date(tx.now))) >= max_circles_a_day {
    fail calls.invalid("You've left too many circles today to start another. Try again tomorrow.")
  }

  names.check(details.name, field: "name")
  names.check(details.paper, field: "paper")
  circle_id = tx.new_id()
  db.circles.insert(circle_id, Circle {
    name: details.name,
    paper: details.paper,
    host_id: user.id,
  })

  _ = see_in(edit db, user, circle_id, tx.now)
}

// Puts someone in a circle that they've started or been invited to. Their silence and their news
// both count from now.
pub fn see_in(edit db: State, user: User, circle_id: Str, now: Moment) -> Player {
  db.memberships.insert(user.id, Membership { circle_id })
  db.last_heard.put(user.id, now)
  me = access.player(db, user)
  news.start_afresh(edit db, me, now)
  me
}

export mutation rename(
  user: User,
  edit db: State,
  circle_id: Text,
  change: Edit<Details>,
) -> Details {
  me = access.player_in(db, user, circle_id)
  circle = access.hosted_circle(db, me)
  details = change.over(Details(circle))
  if details.name != circle.name { names.check(details.name, field: "name") }
  if details.paper != circle.paper { names.check(details.paper, field: "paper") }
  db.circles.put(me.circle_id, Circle { ..circle, name: details.name, paper: details.paper })
  details
}
