// Proofs that compare two of the matches that players are sent. Each takes `State.has_match`, which
// is what the queries in matches.stet claim of their replies. Nothing calls this code.
import ../share/scoring { counts_before, Game, Match }
import ./state { State }

// The sets that a player has once been sent as finished are the first that she's sent ever after.
// rules.stet proves that each change `follows` the state before it.
pub proof fn finished_sets_stay(
  before: State,
  after: State,
  circle_id: Text,
  me: Text,
  rival: Text,
  then: Match,
  now: Match,
) {
  require after.follows(before)
  require before.has_match(circle_id, me, rival, then)
    and after.has_match(circle_id, me, rival, now)
  claim then.finished.size <= now.finished.size
    and now.finished[..then.finished.size] == then.finished

  games_only_add(before, after, circle_id, me, rival, then.all_games(), now.all_games())
  scoring.finished_sets_never_change(now.all_games(), then.all_games().size)
}

proof fn games_only_add(
  before: State,
  after: State,
  circle_id: Text,
  me: Text,
  rival: Text,
  then: [Game],
  now: [Game],
) {
  require after.follows(before)
  require before.has_history(circle_id, me, rival, then)
    and after.has_history(circle_id, me, rival, now)
  claim then.size <= now.size and now[..then.size] == then

  prove every game in then { after.game_on(circle_id, me, rival, game.date) == game }
  prove every game in then { now.has(game) }
  prove every game in now {
    then.has(game) or every old_game in then { old_game.arrival < game.arrival }
  }

  starts_with(now, then)
}

proof fn starts_with(now: [Game], then: [Game]) {
  require then.strictly_sorted(counts_before) and now.strictly_sorted(counts_before)
  require every game in then { now.has(game) }
  require every game in now {
    then.has(game) or every old_game in then { old_game.arrival < game.arrival }
  }

  claim then.size <= now.size and now[..then.size] == then

  if then.size > 0 {
    prove now[0] == then[0]
    starts_with(now[1..], then[1..])
  }
}
