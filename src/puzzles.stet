// Entering one's figures for a puzzle, and seeing how the others did on it.
import calls
import time { Date }
import server/backend { Now, User }
import server/private_rows { Private }
import ../share/figures { Figures }
import ./access { Friend, Player }
import ./state { Solve, State }

// What a player may know of a friend's go at a puzzle.
pub type Attempt = not_yet | sealed | shown(Figures)

pub data FriendsAttempt { friend: Friend, attempt: Attempt }
pub data Puzzle { circle_id: Text, mine: Figures?, friends: List<FriendsAttempt> }

export query on(user: User, db: State, date: Date) -> Puzzle {
  claim succeeds == (db.circle_of(user.id) is not none)
  claim if succeeds and db.circle_of(user.id) is some(circle_id) {
    result.circle_id == circle_id
      and result.mine == db.entered(circle_id, user.id, date)
      and every it in result.friends { is_fair_view(db, circle_id, user.id, date, it) }
  }

  me = access.player(db, user)
  rivals =
    access.rivals(db, me).filter(it => not it.has_left or access.has_solved(db, me, it.id, date))
  Puzzle {
    circle_id: me.circle_id,
    mine: access.figures(db, me, me.id, date),
    friends: rivals.map(friend => FriendsAttempt {
      friend,
      attempt: attempt(db, me, friend, date),
    }),
  }
}

fn attempt(db: State, me: Player, friend: Friend, date: Date) -> Attempt {
  if access.figures(db, me, friend.id, date) is some(figures) { return :shown(figures) }
  if access.has_solved(db, me, friend.id, date) { :sealed } else { :not_yet }
}

export mutation enter(
  user: User,
  edit db: State,
  now: Now,
  circle_id: Text,
  date: Date,
  figures: Figures,
) {
  // A first entry for any puzzle that's been printed is accepted if its player is in the circle
  // that it's for. It's saved just as it was sent, there and nowhere else.
  claim succeeds
    == ((old db).circle_of(user.id) == circle_id
      and (old db).solves.row((circle_id, user.id, date)) is none
      and state.is_printed(date, now))
  claim if succeeds {
    db.entered(circle_id, user.id, date) == figures
      and db.solves.differs_only_at((old db).solves, (circle_id, user.id, date))
  }

  me = access.player_in(db, user, circle_id)
  if date > time.date(now + furthest_ahead_of_utc) {
    fail calls.invalid("That puzzle hasn't been printed yet.", field: "date")
  }

  if date < first_crossword {
    fail calls.invalid("That's before crosswords were invented. Check the year.", field: "date")
  }

  if access.has_solved(db, me, me.id, date) {
    fail calls.invalid("Your figures for that puzzle are already in, and can't be changed.")
  }

  arrival = db.solves.count_under(me.circle_id) + 1
  solve = Solve { arrival, figures: Private(me.circle_id, figures) }
  db.solves.insert((me.circle_id, me.id, date), solve)
  db.last_heard.put(me.id, now)
}

// Friends may live anywhere.
const furthest_ahead_of_utc = 14h
const first_crossword = Date { year: 1913, month: 12, day: 21 }

// A friend's figures are shown just when both have solved the puzzle.
spec fn is_fair_view(
  db: State,
  circle_id: Str,
  me: Str,
  date: Date,
  shown: FriendsAttempt,
) -> Bool {
  is_mine_in = db.solves.row((circle_id, me, date)) is not none
  is_theirs_in = db.solves.row((circle_id, shown.friend.id, date)) is not none
  match shown.attempt {
    :not_yet => not is_theirs_in
    :sealed => is_theirs_in and (not is_mine_in or not db.is_valid())
    :shown(theirs) => is_mine_in and db.entered(circle_id, shown.friend.id, date) == theirs
  }
}
