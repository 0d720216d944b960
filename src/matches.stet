// The match between a player and each friend. No score is saved. It's worked out from the results
// each time, so the two can't disagree.
import time { Date }
import server/backend { User }
import ../share/scoring { Game, Match }
import ./access { Friend, Player }
import ./state { State }
import ./waiting { Unanswered }

// `wins` and `losses` are those of the set that's being played.
pub data Standing { friend: Friend, sets_won: Int, sets_lost: Int, wins: Int, losses: Int }

pub data Rivalry { standing: Standing, played: Match, unanswered: Unanswered }

// A game, with the number of the set that it ended, if it did.
pub data Headline { friend: Friend, game: Game, ended_set: Int? }

// `latest` has the games that counted most recently, newest first.
pub data Overview { standings: List<Standing> = [], latest: List<Headline> = [] }

const latest_count = 5

export query overview(user: User, db: State) -> Overview {
  me = access.find_player(db, user) else return Overview {}
  var found = Overview {}
  for friend in access.friends(db, me) {
    played = against(db, me, friend)
    found.standings.push(Standing(friend, played))
    games = played.games()
    for game in games[max(0, games.size - latest_count)..] {
      found.latest.push(Headline(friend, game, played))
    }
  }

  found.latest.sort_by(headline => -headline.game.arrival)
  found.latest.truncate(latest_count)
  found
}

export query sets_ended_by(user: User, db: State, date: Date) -> List<Headline> {
  me = access.player(db, user)
  access.rivals(db, me).filter_map(friend => {
    game = try access.game(db, me, friend.id, date)
    headline = Headline(friend, game, against(db, me, friend))
    if headline.ended_set is none { none } else { some(headline) }
  })
}

export query one(user: User, db: State, friend_id: Text) -> Rivalry {
  me = access.player(db, user)
  friend = access.rival(db, me, friend_id)
  played = against(db, me, friend)
  Rivalry {
    standing: Standing(friend, played),
    played,
    unanswered: waiting.between(db, me, friend),
  }
}

fn against(db: State, me: Player, friend: Friend) -> Match {
  games =
    access.solved_dates(db, me, friend.id).filter_map(date => access.game(db, me, friend.id, date))
  scoring.score(scoring.in_arrival_order(games))
}

fn Standing.new(friend: Friend, played: Match) -> Standing {
  Standing {
    friend,
    sets_won: played.sets_won(),
    sets_lost: played.sets_lost(),
    wins: scoring.wins(played.current),
    losses: scoring.losses(played.current),
  }
}

fn Headline.new(friend: Friend, game: Game, played: Match) -> Headline {
  position = played.finished.find_last_where(set => set.last() == game)
  Headline { friend, game, ended_set: position.map(it => it + 1) }
}
