// The match between a player and each friend. No score is saved. It's worked out from the results
// each time, so the two can't disagree.
import server/backend { User }
import ../share/scoring { Game, Match }
import ./access { Friend, Player }
import ./state { State }
import ./waiting { Unanswered }

// `wins` and `losses` are those of the set that's being played.
pub data Standing { friend: Friend, sets_won: Int, sets_lost: Int, wins: Int, losses: Int }

pub data Rivalry { standing: Standing, played: Match, unanswered: Unanswered }

export query standings(user: User, db: State) -> List<Standing> {
  me = access.find_player(db, user) else return []
  access.friends(db, me).map(friend => Standing(friend, against(db, me, friend)))
}

export query one(user: User, db: State, friend_id: Text) -> Rivalry {
  me = access.player(db, user)
  friend = access.friend(db, me, friend_id)
  played = against(db, me, friend)
  Rivalry {
    standing: Standing(friend, played),
    played,
    unanswered: waiting.between(db, me, friend),
  }
}

pub fn against(db: State, me: Player, friend: Friend) -> Match {
  games =
    access.solved_dates(db, me, friend.id).filter_map(date => access.game(db, me, friend.id, date))
  scoring.score(scoring.in_arrival_order(games))
}

fn Standing.new(friend: Friend, played: Match) -> Standing {
  Standing {
    friend,
    sets_won: played.sets_won(),
    sets_lost: played.sets_lost(),
    wins: scoring.wins(played.current),
    losses: scoring.losses(played.current),
  }
}
