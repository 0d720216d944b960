// What has happened in a circle that one of its members hasn't yet been told by letter. It's all
// read through access.stet, as the page's queries are.
import time { Date }
import ../share/scoring { Game, Match }
import ./access { Friend, Player }
import ./matches { Headline, Standing }
import ./state { Bookmark, State }
import ./waiting { WaitingPuzzle }

const max_listed = 20

// The newest of some things, and how many `more` there are.
pub data Newest<T> { listed: List<T> = [], more: Int = 0 }

fn newest<T: Copy>(newest_first: [T]) -> Newest<T> {
  count = min(max_listed, newest_first.size)
  Newest { listed: newest_first[..count], more: newest_first.size - count }
}

// `scores` are those of the matches that have new results, listed or not.
pub data Results { games: Newest<Headline>, scores: Newest<Standing> }

pub data News { waiting: Newest<WaitingPuzzle>, waiting_in_all: Int, results: Results }

pub fn News.is_empty(self) -> Bool {
  @waiting.listed.is_empty() and @results.games.listed.is_empty()
}

pub fn since(db: State, me: Player, told: Bookmark) -> News {
  pile = waiting.piles_of(db, me, limit: Size.largest()).waiting
  News {
    waiting: newest(newly_entered(db, me, told, pile.newest)),
    waiting_in_all: pile.total,
    results: results_of(db, me, completed_by_rivals(db, me, told)),
  }
}

fn newly_entered(
  db: State,
  me: Player,
  told: Bookmark,
  puzzles: [WaitingPuzzle],
) -> List<WaitingPuzzle> {
  friends = access.friends(db, me)
  puzzles.filter(puzzle => friends.any(it => is_new_entry(db, me, told, it.id, puzzle.date)))
}

fn is_new_entry(db: State, me: Player, told: Bookmark, player_id: Str, date: Date) -> Bool {
  access.arrival(db, me, player_id, date) is some(arrival) and arrival > told.arrival
}

data Completed { friend: Friend, game: Game }

// Newest first.
fn completed_by_rivals(db: State, me: Player, told: Bookmark) -> List<Completed> {
  access.rivals(db, me)
    .flat_map(friend => {
      access.solved_dates(db, me, friend.id)
        .filter_map(date => completed(db, me, told, friend, date))
    })
    .sorted_by(it => -it.game.arrival)
}

fn completed(db: State, me: Player, told: Bookmark, friend: Friend, date: Date) -> Completed? {
  if not is_new_entry(db, me, told, friend.id, date) { return none }
  game = try access.game(db, me, friend.id, date)
  if access.arrival(db, me, me.id, date) == game.arrival { return none }
  Completed { friend, game }
}

fn results_of(db: State, me: Player, games: [Completed]) -> Results {
  var played = Map<Friend, Match>()
  for Completed { friend, .. } in games {
    if not played.has(friend) { played[friend] = matches.against(db, me, friend) }
  }

  Newest { listed, more } = newest(games)
  Results {
    games: Newest {
      listed: listed.map(it => Headline(it.friend, it.game, played[it.friend])),
      more,
    },
    scores: newest(played.map((friend, both) => Standing(friend, both))),
  }
}

// ## Bookmarks

// The bookmark that leaves no news.
pub fn up_to_date(db: State, me: Player) -> Bookmark {
  Bookmark { arrival: db.solves.count_under(me.circle_id) }
}

// Call this when someone turns letters on, or gets into a circle.
pub fn start_afresh(edit db: State, me: Player) {
  mark_told(edit db, me.circle_id, me.id, up_to_date(db, me))
}

// A bookmark never goes back, even if it was moved on while a letter was on its way.
pub fn mark_told(edit db: State, circle_id: Str, reader_id: Str, told: Bookmark) {
  earlier = db.bookmarks.get((circle_id, reader_id)) else told
  db.bookmarks.put((circle_id, reader_id), Bookmark { arrival: max(earlier.arrival, told.arrival) })
}
