// How the puzzles that two friends have both solved add up to sets.
import time
import ./figures { Figures, Outcome }

pub const wins_to_take_set = 5

// A puzzle that both have solved, from one player's side. `arrival` is the place of its second
// result among all of the circle's.
pub data Game { key date: time.Date, arrival: Int, mine: Figures, theirs: Figures }

pub fn Game.outcome(self) -> Outcome {
  claim (result is :won) == beats(@mine, @theirs) and (result is :lost) == beats(@theirs, @mine)

  figures.outcome(@mine, @theirs)
}

pub fn wins(games: [Game]) -> Int {
  claim result == won_in(games)

  games.count(game => game.outcome() is :won)
}

pub fn losses(games: [Game]) -> Int {
  claim result == lost_in(games)

  games.count(game => game.outcome() is :lost)
}

// A set is the list of its games, and so is `current`, the one that's still being played.
pub data Match { finished: List<List<Game>> = [], current: List<Game> = [] }

pub fn Match.sets_won(self) -> Int {
  claim if @has_whole_sets() { result == @finished.count(set => won_in(set) == 5) }

  @finished.count(set => wins(set) > losses(set))
}

pub fn Match.sets_lost(self) -> Int {
  claim if @has_whole_sets() { result == @finished.count(set => lost_in(set) == 5) }

  @finished.count(set => wins(set) < losses(set))
}

// Every game, in the order that they counted.
pub fn Match.games(self) -> List<Game> {
  claim result == @all_games()

  @finished.flat_map(set => set) + @current
}

pub fn in_arrival_order(games: [Game]) -> List<Game> {
  claim is_permutation(result, games)
  claim every i in 1..result.size { result[i - 1].arrival <= result[i].arrival }
  claim if games.all_distinct(game => game.date) { result.strictly_sorted(counts_before) }

  // No two arrive together, but with the date in the key, the proofs needn't know that.
  games.sorted_by(game => (game.arrival, game.date))
}

// Deals the games into sets, in the order that they're given.
pub fn score(games: [Game]) -> Match {
  // No game is lost or counted twice, and no set ends early, runs on or has two winners.
  claim result.is_dealt_from(games)
  claim wins(result.current) < 5 and losses(result.current) < 5

  var finished = List<List<Game>>(), current = List<Game>()
  for played, game in games {
    invariant finished == finished_sets(games[..played]) and current == open_set(games[..played])
    invariant finished.flat_map(set => set) + current == games[..played]
    invariant wins(current) < 5 and losses(current) < 5
    invariant every set in finished { has_one_winner(set) }

    current.push(game)
    if wins(current) == wins_to_take_set or losses(current) == wins_to_take_set {
      finished.push(replace(edit current, []))
    }
  }

  Match { finished, current }
}

// ## What the proofs go by

spec fn beats(one: Figures, other: Figures) -> Bool {
  one.lookups < other.lookups or (one.lookups == other.lookups and one.minutes < other.minutes)
}

pub spec fn won_in(games: [Game]) -> Int { games.count(game => beats(game.mine, game.theirs)) }
pub spec fn lost_in(games: [Game]) -> Int { games.count(game => beats(game.theirs, game.mine)) }

pub spec fn counts_before(one: Game, other: Game) -> Bool {
  (one.arrival, one.date) < (other.arrival, other.date)
}

pub spec fn Match.all_games(self) -> [Game] { @finished.flat_map(set => set) + @current }

pub spec fn Match.is_dealt_from(self, games: [Game]) -> Bool {
  @all_games() == games
    and @finished == finished_sets(games)
    and @current == open_set(games)
    and @has_whole_sets()
}

pub spec fn Match.has_whole_sets(self) -> Bool {
  every set in @finished { has_one_winner(set) }
}

spec fn has_one_winner(set: [Game]) -> Bool {
  set.last() is some(last) and match last.outcome() {
    :won => wins(set) == 5 and losses(set) < 5
    :lost => losses(set) == 5 and wins(set) < 5
    :drawn => false
  }
}

spec fn is_over(set: [Game]) -> Bool { won_in(set) == 5 or lost_in(set) == 5 }

pub spec fn open_set(games: [Game]) -> [Game] {
  last = games.last() else return []
  set = open_set(games[..games.size - 1]) + [last]
  if is_over(set) { [] } else { set }
}

pub spec fn finished_sets(games: [Game]) -> [[Game]] {
  last = games.last() else return []
  earlier = games[..games.size - 1]
  set = open_set(earlier) + [last]
  if is_over(set) { finished_sets(earlier) + [set] } else { finished_sets(earlier) }
}

// The sets that were finished after the first `played` games stay as they were, whatever follows.
pub proof fn finished_sets_never_change(games: [Game], played: Int) {
  require 0 <= played <= games.size

  spec then = finished_sets(games[..played])
  claim then.size <= finished_sets(games).size and finished_sets(games)[..then.size] == then

  if played < games.size { finished_sets_never_change(games[..games.size - 1], played) }
}

// The same games, from the other player's side.
pub spec fn turned(games: [Game]) -> [Game] {
  games.map(game => Game { ..game, mine: game.theirs, theirs: game.mine })
}

pub proof fn wins_turn_to_losses(games: [Game]) {
  claim won_in(turned(games)) == lost_in(games) and lost_in(turned(games)) == won_in(games)
}

// Sets end at the same games from either side.
pub proof fn both_sides_have_the_same_sets(games: [Game]) {
  claim open_set(turned(games)) == turned(open_set(games))
  claim finished_sets(turned(games)) == finished_sets(games).map(set => turned(set))

  if games.last() is some(last) {
    spec earlier = games[..games.size - 1]
    both_sides_have_the_same_sets(earlier)
    prove turned(games)[..games.size - 1] == turned(earlier)
    prove turned(open_set(earlier) + [last]) == turned(open_set(earlier)) + turned([last])
    wins_turn_to_losses(open_set(earlier) + [last])
  }
}
