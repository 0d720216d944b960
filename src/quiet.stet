// These friends live alone, so the others are told when one of them stops entering puzzles.
import server/backend { Now, User }
import server/rules
import ./access { Friend, Player }
import ./state { database, State }

// `since` is when they last entered a puzzle or joined.
pub data Silence { friend: Friend, since: Moment }

pub const quiet_after = 240h

export query friends(user: User, db: State, now: Now) -> List<Silence> {
  me = access.find_player(db, user) else return []
  silences(db, me, now)
}

// Newest first.
pub fn silences(db: State, me: Player, now: Moment) -> List<Silence> {
  access.friends(db, me)
    .filter_map(friend => {
      since = try db.last_heard.get(friend.id)
      if since + quiet_after <= now { some(Silence { friend, since }) } else { none }
    })
    .sorted_by(it => now - it.since)
}

// An earlier release saved no times for its members, so theirs count from this one's first start.
pub fn start_counting() {
  if uncounted(database.state()).is_empty() { return }
  database.change(rules.no_caller(), (db, tx) => {
    for id in uncounted(db) { db.last_heard.put(id, tx.now) }
  })
}

fn uncounted(db: State) -> List<Text> {
  db.memberships.all().keys().filter(id => not db.last_heard.has(id))
}
