// The match between a player and each friend. No score is saved. It's worked out from the results
// each time, so the two can't disagree.
import time { Date }
import server/backend { User }
import ../share/scoring { Game, Match }
import ./access { Friend, Player }
import ./record { Totals }
import ./state { State }
import ./waiting { Unanswered }

// `wins` and `losses` are those of the set that's being played.
pub data Standing { friend: Friend, sets_won: Int, sets_lost: Int, wins: Int, losses: Int }

pub data Rivalry {
  standing: Standing,
  played: Match,
  unanswered: Unanswered,
  my_totals: Totals,
  their_totals: Totals,
}

// A game, with the number of the set that it ended, if it did.
pub data Headline { friend: Friend, game: Game, ended_set: Int? }

// `latest` has the games that counted most recently, newest first.
pub data Overview { standings: List<Standing> = [], latest: List<Headline> = [] }

const latest_count = 5

export query overview(user: User, db: State) -> Overview {
  // Every friend in the circle is listed, with the score of that match.
  claim if db.circle_of(user.id) is some(circle_id) {
    succeeds and every id: Text {
      result.standings.any(it => it.friend.id == id)
        == (id != user.id and db.circle_of(id) == circle_id)
    }
  }

  claim succeeds and every standing in result.standings {
    db.circle_of(user.id) is some(circle_id) and standing.is_true_for(db, circle_id, user.id)
  }

  me = access.find_player(db, user) else return Overview {}
  var found = Overview {}
  for friend in access.friends(db, me) {
    played = against(db, me, friend)
    found.standings.push(Standing(friend, played))
    games = played.games()
    for game in games[max(0, games.size - latest_count)..] {
      found.latest.push(Headline(friend, game, played))
    }
  }

  found.latest.sort_by(headline => -headline.game.arrival)
  found.latest.truncate(latest_count)
  found
}

export query sets_ended_by(user: User, db: State, date: Date) -> List<Headline> {
  me = access.player(db, user)
  access.rivals(db, me).filter_map(friend => {
    game = try access.game(db, me, friend.id, date)
    headline = Headline(friend, game, against(db, me, friend))
    if headline.ended_set is none { none } else { some(headline) }
  })
}

export query one(user: User, db: State, friend_id: Text) -> Rivalry {
  // A player gets their match with anyone else who has been in their circle, and no other.
  claim if friend_id != user.id {
    succeeds
      == (db.circle_of(user.id) is some(circle_id) and db.has_played_in(circle_id, friend_id))
  }

  claim if succeeds {
    db.circle_of(user.id) is some(circle_id)
      and db.has_match(circle_id, user.id, friend_id, result.played)
      and result.unanswered.is_true_for(db, circle_id, user.id, friend_id)
  }

  claim if succeeds {
    result.standing.friend.id == friend_id and result.standing.sums_up(result.played)
  }

  // The first column is the Puzzles page's, and the second is this rival's.
  claim if succeeds {
    result.my_totals == record.totals(user, db)
      and result.their_totals == record.totals_of(db, access.player(db, user), friend_id)
  }

  me = access.player(db, user)
  friend = access.rival(db, me, friend_id)
  played = against(db, me, friend)
  Rivalry {
    standing: Standing(friend, played),
    played,
    unanswered: waiting.between(db, me, friend),
    my_totals: record.totals_of(db, me, me.id),
    their_totals: record.totals_of(db, me, friend.id),
  }
}

pub fn against(db: State, me: Player, friend: Friend) -> Match {
  claim db.has_match(me.circle_id, me.id, friend.id, result)

  dates = access.solved_dates(db, me, friend.id)
  games = dates.filter_map(date => access.game(db, me, friend.id, date))
  prove every game in games {
    db.game_on(me.circle_id, me.id, friend.id, game.date) == game
  }

  prove every date: Date {
    if db.game_on(me.circle_id, me.id, friend.id, date) is some(game) { games.has(game) }
  }

  prove games.all_distinct(game => game.date)
  ordered = scoring.in_arrival_order(games)
  prove db.has_history(me.circle_id, me.id, friend.id, ordered)
  scoring.score(ordered)
}

pub fn Standing.new(friend: Friend, played: Match) -> Standing {
  claim result.friend == friend
  claim if played.has_whole_sets() { result.sums_up(played) }

  Standing {
    friend,
    sets_won: played.sets_won(),
    sets_lost: played.sets_lost(),
    wins: scoring.wins(played.current),
    losses: scoring.losses(played.current),
  }
}

pub fn Headline.new(friend: Friend, game: Game, played: Match) -> Headline {
  position = played.finished.find_last_where(set => set.last() == game)
  Headline { friend, game, ended_set: position.map(it => it + 1) }
}

// ## What the proofs go by

pub spec fn Standing.sums_up(self, played: Match) -> Bool {
  @sets_won == played.finished.count(set => scoring.won_in(set) == 5)
    and @sets_lost == played.finished.count(set => scoring.lost_in(set) == 5)
    and @wins == scoring.won_in(played.current)
    and @losses == scoring.lost_in(played.current)
}

pub spec fn Standing.is_true_for(self, db: State, circle_id: Str, me: Str) -> Bool {
  any played: Match {
    db.has_match(circle_id, me, @friend.id, played) and @sums_up(played)
  }
}
