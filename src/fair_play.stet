// Proofs that compare two of the matches that players are sent. Each takes `State.has_match`, which
// is what the queries in matches.stet claim of their replies. Nothing calls this code.
import time { Date }
import ../share/scoring { counts_before, Game, Match, turned }
import ./matches { Standing }
import ./state { State }

// Two friends are sent the same sets of the same games, each from their own side.
pub proof fn both_see_the_same_sets(
  db: State,
  circle_id: Text,
  ann: Text,
  bo: Text,
  anns: Match,
  bos: Match,
) {
  require db.has_match(circle_id, ann, bo, anns) and db.has_match(circle_id, bo, ann, bos)
  claim bos.finished == anns.finished.map(set => turned(set))
    and bos.current == turned(anns.current)

  prove db.has_history(circle_id, bo, ann, turned(anns.all_games()))

  same_members_sorted(bos.all_games(), turned(anns.all_games()), counts_before)
  scoring.both_sides_have_the_same_sets(anns.all_games())
}

// So what one is told that she has won, the other is told that he has lost.
pub proof fn both_see_the_same_score(db: State, circle_id: Text, anns: Standing, bos: Standing) {
  require anns.is_true_for(db, circle_id, bos.friend.id)
    and bos.is_true_for(db, circle_id, anns.friend.id)
  claim anns.sets_won == bos.sets_lost and anns.wins == bos.losses

  spec (ann, bo) = (bos.friend.id, anns.friend.id)
  prove every hers: Match {
    every his: Match {
      if db.has_match(circle_id, ann, bo, hers)
          and db.has_match(circle_id, bo, ann, his)
          and anns.sums_up(hers)
          and bos.sums_up(his) {
        anns.sets_won == bos.sets_lost and anns.wins == bos.losses
      }
    }
  } by {
    both_see_the_same_sets(db, circle_id, ann, bo, hers, his)
    scoring.wins_turn_to_losses(hers.current)
    prove every set in hers.finished { scoring.lost_in(turned(set)) == scoring.won_in(set) } by {
      scoring.wins_turn_to_losses(set)
    }
  }
}

// A player's match is the same in any two states that differ only in puzzles that she hasn't
// solved. So neither its sets nor its score can hint at figures that are sealed.
pub proof fn sealed_figures_change_no_match(
  one: State,
  other: State,
  circle_id: Text,
  me: Text,
  rival: Text,
  in_one: Match,
  in_other: Match,
) {
  require every date: Date {
    (mine, theirs) = ((circle_id, me, date), (circle_id, rival, date))
    identical(one.solves.row(mine), other.solves.row(mine))
      and (one.solves.row(mine) is none
        or identical(one.solves.row(theirs), other.solves.row(theirs)))
  }

  require one.has_match(circle_id, me, rival, in_one)
    and other.has_match(circle_id, me, rival, in_other)
  claim in_one == in_other

  prove every date: Date {
    one.game_on(circle_id, me, rival, date) == other.game_on(circle_id, me, rival, date)
  }

  same_members_sorted(in_one.all_games(), in_other.all_games(), counts_before)
}

// The sets that a player has once been sent as finished are the first that she's sent ever after.
// rules.stet proves that each change `follows` the state before it.
pub proof fn finished_sets_stay(
  before: State,
  after: State,
  circle_id: Text,
  me: Text,
  rival: Text,
  then: Match,
  now: Match,
) {
  require after.follows(before)
  require before.has_match(circle_id, me, rival, then)
    and after.has_match(circle_id, me, rival, now)
  claim then.finished.size <= now.finished.size
    and now.finished[..then.finished.size] == then.finished

  games_only_add(before, after, circle_id, me, rival, then.all_games(), now.all_games())
  scoring.finished_sets_never_change(now.all_games(), then.all_games().size)
}

proof fn games_only_add(
  before: State,
  after: State,
  circle_id: Text,
  me: Text,
  rival: Text,
  then: [Game],
  now: [Game],
) {
  require after.follows(before)
  require before.has_history(circle_id, me, rival, then)
    and after.has_history(circle_id, me, rival, now)
  claim then.size <= now.size and now[..then.size] == then

  // An old game's two results are fixed, so it's still there.
  prove every game in then { now.has(game) }

  // Any other game has a new result, which puts it after all the old ones.
  prove every game in now {
    then.has(game) or every old_game in then { old_game.arrival < game.arrival }
  }

  starts_with(now, then)
}

proof fn starts_with(now: [Game], then: [Game]) {
  require then.strictly_sorted(counts_before) and now.strictly_sorted(counts_before)
  require every game in then { now.has(game) }
  require every game in now {
    then.has(game) or every old_game in then { old_game.arrival < game.arrival }
  }

  claim then.size <= now.size and now[..then.size] == then

  if then.size > 0 { starts_with(now[1..], then[1..]) }
}
