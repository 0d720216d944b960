// The puzzles that only one of two friends has solved so far.
import calls
import time { Date }
import server/backend { Now, User }
import ./access { Friend, Player }
import ./state { State }

// `left_by` has the names of the friends who have solved it.
pub data WaitingPuzzle { key date: Date, left_by: List<Text> }

// The newest of some puzzles, and how many there are in all.
pub data Pile { newest: List<WaitingPuzzle> = [], total: Int = 0 }

// A player sets a puzzle aside when they don't mean to solve it, as when that paper has gone.
pub data Piles { waiting: Pile = Pile {}, set_aside: Pile = Pile {} }

// Each list has the newest first.
pub data Unanswered { for_me: List<Date>, for_them: List<Date> }

export query piles(user: User, db: State, limit: Size) -> Piles {
  me = access.find_player(db, user) else return Piles {}
  piles_of(db, me, limit)
}

pub fn piles_of(db: State, me: Player, limit: Size) -> Piles {
  left_by = who_left_what(db, me)
  pile_up(marked(db, me, left_by.keys().sorted()), left_by, limit)
}

fn who_left_what(db: State, me: Player) -> Map<Date, List<Friend>> {
  var left_by = Map<Date, List<Friend>>()
  for friend in access.rivals(db, me) {
    for date in solved_only_by(db, me, friend.id, not_by: me.id) {
      left_by.get_or_insert(date, []).push(friend)
    }
  }

  left_by
}

data Marked { date: Date, is_set_aside: Bool }

// The proof in privacy.stet can follow these lookups through a `map`, but not through a loop.
fn marked(db: State, me: Player, dates: [Date]) -> List<Marked> {
  dates.map(date => Marked { date, is_set_aside: access.is_set_aside(db, me, date) })
}

fn pile_up(oldest_first: [Marked], left_by: Map<Date, List<Friend>>, limit: Size) -> Piles {
  var found = Piles {}
  for Marked { date, is_set_aside } in reverse oldest_first {
    // A past rival's puzzle waits in their match alone, but one that's set aside has no other
    // place.
    solvers = left_by[date].filter(it => is_set_aside or not it.has_left)
    if solvers.is_empty() { continue }

    edit pile = if is_set_aside { found.set_aside } else { found.waiting }
    pile.total += 1
    if pile.total <= limit {
      pile.newest.push(WaitingPuzzle { date, left_by: solvers.map(it => copy it.name) })
    }
  }

  found
}

// A friend isn't told what's been set aside, so those puzzles are still among `for_them`.
pub fn between(db: State, me: Player, friend: Friend) -> Unanswered {
  claim result.is_true_for(db, me.circle_id, me.id, friend.id)

  for_me = marked(db, me, solved_only_by(db, me, friend.id, not_by: me.id))
  Unanswered {
    for_me: for_me.filter(it => not it.is_set_aside).map(it => it.date).reversed(),
    for_them: solved_only_by(db, me, me.id, not_by: friend.id).reversed(),
  }
}

pub fn is_left_for(db: State, me: Player, date: Date) -> Bool {
  not access.has_solved(db, me, me.id, date)
    and access.friends(db, me).any(friend => access.has_solved(db, me, friend.id, date))
}

fn solved_only_by(db: State, me: Player, solver_id: Str, not_by: Str) -> List<Date> {
  access.solved_dates(db, me, solver_id).filter(date => not access.has_solved(db, me, not_by, date))
}

export mutation set_aside(user: User, edit db: State, now: Now, circle_id: Text, date: Date) {
  me = access.player_in(db, user, circle_id)
  if not is_left_for(db, me, date) { fail calls.invalid("That puzzle isn't waiting for you.") }
  db.set_aside.put((me.circle_id, me.id, date), now)
}

export mutation put_back(user: User, edit db: State, circle_id: Text, date: Date) {
  me = access.player_in(db, user, circle_id)
  db.set_aside.remove((me.circle_id, me.id, date))
}

// The lists have just the puzzles that one has solved and the other hasn't, less any that the
// reader has set aside.
pub spec fn Unanswered.is_true_for(self, db: State, circle_id: Str, me: Str, rival: Str) -> Bool {
  every date: Date {
    is_mine_in = db.solves.row((circle_id, me, date)) is not none
    is_theirs_in = db.solves.row((circle_id, rival, date)) is not none
    is_set_aside = db.set_aside.row((circle_id, me, date)) is not none
    @for_them.has(date) == (is_mine_in and not is_theirs_in)
      and @for_me.has(date) == (is_theirs_in and not is_mine_in and not is_set_aside)
  }
}
