// These friends live alone, so the others are told when one of them stops entering puzzles.
import server/backend { Now, User }
import server/rules
import ./access { Friend, Player }
import ./state { database, State }

// `since` is when they last entered a puzzle or joined.
pub data Silence { friend: Friend, since: Moment }

pub const quiet_after = 240h

export query friends(user: User, db: State, now: Now) -> List<Silence> {
  me = access.find_player(db, user) else return []
  silences(db, me, now)
}

// Newest first.
pub fn silences(db: State, me: Player, now: Moment) -> List<Silence> {
  // These are the present friends who have been silent for 240 hours, all of them and no others.
  claim every silence in result { silence.is_true_for(db, me, now) }
  claim every id: Text {
    if id != me.id
        and db.circle_of(id) == me.circle_id
        and db.last_heard.row(id) is some(since)
        and since + 240h <= now {
      result.any(it => it.friend.id == id)
    }
  }

  access.friends(db, me)
    .filter_map(friend => {
      since = try db.last_heard.get(friend.id)
      if since + quiet_after <= now { some(Silence { friend, since }) } else { none }
    })
    .sorted_by(it => now - it.since)
}

pub spec fn Silence.is_true_for(self, db: State, me: Player, now: Moment) -> Bool {
  @friend.id != me.id
    and db.circle_of(@friend.id) == me.circle_id
    and db.last_heard.row(@friend.id) == @since
    and @since + 240h <= now
}

// An earlier release saved no times for its members, so theirs count from this one's first start.
pub fn start_counting() {
  if uncounted(database.state()).is_empty() { return }
  database.change(rules.no_caller(), (db, tx) => count_from(edit db, tx.now))
}

fn count_from(edit db: State, now: Moment) {
  claim identical(db, State { ..old db, last_heard: db.last_heard })
  claim only_begins_counts(db, old db, now)

  for id in uncounted(db) { db.last_heard.put(id, now) }
}

spec fn only_begins_counts(db: State, earlier: State, now: Moment) -> Bool {
  every id: Text {
    db.last_heard.row(id) == earlier.last_heard.row(id)
      or (earlier.last_heard.row(id) is none
        and earlier.circle_of(id) is not none
        and db.last_heard.row(id) == now)
  }
}

fn uncounted(db: State) -> List<Text> {
  db.memberships.all().keys().filter(id => not db.last_heard.has(id))
}
