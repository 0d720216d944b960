// Three friends enter puzzles in any order. After each, the server's matches are compared with
// those of a scorekeeper who follows the brief with pencil and paper, and shares no code with it.
import random
import server/scenarios { TestClient }
import ../share/scoring { Game }
import ./circles { hosting }
import ./invitations { brought_in }
import ./main { play }
import ./matches
import ./matches { id_of }
import ./puzzles { february, solve }

data Entry { player: Int, day: Int, minutes: Int, lookups: Int }

// Each set lists its puzzles' days, and who won them, as in "12won".
data Scorecard { finished: List<List<Text>> = [], current: List<Text> = [] }

fn keep_score(entries: [Entry], me: Int, rival: Int) -> Scorecard {
  var card = Scorecard {}, wins = 0, losses = 0
  for i, second in entries {
    if second.player != me and second.player != rival { continue }
    other = me + rival - second.player
    first =
      entries[..i].first_where(it => it.player == other and it.day == second.day) else continue
    (mine, theirs) = if second.player == me { (second, first) } else { (first, second) }
    lead = (theirs.lookups - mine.lookups) * 1_000 + theirs.minutes - mine.minutes
    if lead > 0 { wins += 1 }
    if lead < 0 { losses += 1 }
    card.current.push(
      "{second.day}{if lead > 0 { "won" } else if lead < 0 { "lost" } else { "drawn" }}"
    )
    if wins == 5 or losses == 5 {
      card.finished.push(replace(edit card.current, []))
      (wins, losses) = (0, 0)
    }
  }

  card
}

fn written(games: [Game]) -> List<Text> {
  games.map(game => "{game.date.day}{game.outcome().name}")
}

// Everyone solves most of February, with figures so close that many are level.
fn shuffled_season(seed: u64) -> List<Entry> {
  var rng = random.new(seed), entries = List<Entry>()
  for player in 0..3 {
    for day in 1..=28 {
      if rng.below(8) > 0 {
        entries.push(Entry { player, day, minutes: 20 + rng.below(3), lookups: rng.below(2) })
      }
    }
  }

  rng.shuffle(edit entries)
  entries
}

const names: List<Text> = ["Ann", "Bo", "Cy"]

test "every match agrees with the scorekeeper, and no finished set changes" with scenarios {
  set_time_limit(2m)
  entries = shuffled_season(each(1, 2, 3, 4, 5, 6))
  play(() => {
    ann = hosting("Ann")
    players = [copy ann, brought_in(ann, "Bo"), brought_in(ann, "Cy")]
    var last_seen = Map<(Int, Int), List<List<Game>>>()
    for i, entry in entries {
      solve(players[entry.player], february(entry.day), entry.minutes, lookups: entry.lookups)
      for (me, rival) in [(0, 1), (1, 0), (1, 2), (2, 0)] {
        played =
          players[me].send(Server.matches.one(id_of(names[rival], seen_by: players[me]))).played
        card = Scorecard {
          finished: played.finished.map(set => written(set)),
          current: written(played.current),
        }

        expect card == keep_score(entries[..i + 1], me, rival)

        edit earlier = last_seen.get_or_insert((me, rival), [])
        expect played.finished[..earlier.size] == earlier
        earlier = played.finished
      }
    }

    expect last_seen.all((_, sets) => not sets.is_empty())
  })
}
