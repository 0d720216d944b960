// These friends live alone, so the others are told when one of them stops entering puzzles.
import server/backend { Now, User }
import ./access { Friend, Player }
import ./state { State }

// `since` is when they last entered a puzzle or joined.
pub data Silence { friend: Friend, since: Moment }

pub const quiet_after = 240h

export query friends(user: User, db: State, now: Now) -> List<Silence> {
  me = access.find_player(db, user) else return []
  silences(db, me, now)
}

// Newest first.
pub fn silences(db: State, me: Player, now: Moment) -> List<Silence> {
  // These are the present friends who have been silent for 240 hours, all of them and no others.
  claim every silence in result { silence.is_true_for(db, me, now) }
  claim every id: Text {
    if id != me.id
        and db.circle_of(id) == me.circle_id
        and db.last_heard.row(id) is some(since)
        and since + 240h <= now {
      result.any(it => it.friend.id == id)
    }
  }

  access.friends(db, me)
    .filter_map(friend => {
      since = try db.last_heard.get(friend.id)
      if since + quiet_after <= now { some(Silence { friend, since }) } else { none }
    })
    .sorted_by(it => now - it.since)
}

pub spec fn Silence.is_true_for(self, db: State, me: Player, now: Moment) -> Bool {
  @friend.id != me.id
    and db.circle_of(@friend.id) == me.circle_id
    and db.last_heard.row(@friend.id) == @since
    and @since + 240h <= now
}
