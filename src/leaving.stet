// Leaving a circle, being removed from one, and handing one over. Results always stay, so nobody
// can get a second try at a puzzle, or undo a set, by leaving.
import calls
import server/backend { Now, User }
import ./access
import ./state { Circle, Departure, State }

// `circle_id` and `is_last` are what the player was asked about, since the call may arrive late,
// and a circle closes for good when its last player goes.
export mutation leave(user: User, edit db: State, now: Now, circle_id: Text, is_last: Bool) {
  // Nobody leaves any circle but the one that they chose to, or closes it without being told.
  claim if succeeds {
    (old db).circle_of(user.id) == circle_id and is_last == ((old db).headcount(circle_id) == 1)
  }

  // They have what they asked for, so `player_in`'s "nothing was saved" would mislead them.
  me = access.player_unless_moved(db, user, circle_id)
    else fail calls.invalid("You've already left that circle.")

  is_alone = db.headcount(me.circle_id) == 1
  if access.is_host(db, me) and not is_alone {
    fail calls.invalid("A circle needs a host, so make one of your friends the host first.")
  }

  if is_alone != is_last {
    fail calls.invalid("Someone has just joined or left, so look again before you go.")
  }

  if access.is_host(db, me) { _ = db.invitations.remove_range(:under(me.circle_id)) }

  see_out(edit db, me.circle_id, me.id, now)
}

export mutation remove(user: User, edit db: State, now: Now, circle_id: Text, friend_id: Text) {
  me = access.player_in(db, user, circle_id)
  _ = access.hosted_circle(db, me)
  access.check_is_present(db, me, friend_id)
  see_out(edit db, me.circle_id, friend_id, now)
}

export mutation hand_over(user: User, edit db: State, circle_id: Text, friend_id: Text) {
  me = access.player_in(db, user, circle_id)
  circle = access.hosted_circle(db, me)
  access.check_is_present(db, me, friend_id)
  db.circles.put(me.circle_id, Circle { ..circle, host_id: friend_id })
}

fn see_out(edit db: State, circle_id: Str, person_id: Str, now: Moment) {
  db.memberships.remove(person_id)
  name = db.people.get(person_id)?.name
  db.departures.put((circle_id, person_id), Departure { left_at: now, name })
}
