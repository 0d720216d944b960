// What has happened in a circle that one of its members hasn't yet been told by letter. It's all
// read through access.stet, as the page's queries are.
import time { Date }
import server/private_rows
import ../share/scoring { Game, Match }
import ./access { Friend, Player }
import ./matches { Headline, Standing }
import ./notices { Notice }
import ./quiet { Silence }
import ./remarks { ShownRemark }
import ./state { Bookmark, State }
import ./waiting { WaitingPuzzle }

const max_listed = 20

// The newest of some things, and how many `more` there are.
pub data Newest<T> { listed: List<T> = [], more: Int = 0 }

fn newest<T: Copy + Equal>(newest_first: [T]) -> Newest<T> {
  claim result.listed == newest_first[..min(20, newest_first.size)]
  claim result.listed.size + result.more == newest_first.size

  count = min(max_listed, newest_first.size)
  Newest { listed: newest_first[..count], more: newest_first.size - count }
}

// `scores` are those of the matches that have new results, listed or not.
pub data Results { games: Newest<Headline>, scores: Newest<Standing> }

pub data News {
  joined: Newest<Notice>,
  gone_quiet: Newest<Silence>,
  waiting: Newest<WaitingPuzzle>,
  waiting_in_all: Int,
  results: Results,
  remarks: Newest<ShownRemark>,
}

pub fn since(db: State, me: Player, told: Bookmark, now: Moment) -> News {
  // Whatever is listed is true, is the player's to see, and came after the bookmark.
  claim every it in result.joined.listed { is_new_notice(db, me, told, it) }
  claim every it in result.gone_quiet.listed {
    it.is_true_for(db, me, now) and it.since + 240h > told.at
  }

  claim every it in result.waiting.listed { is_newly_left(db, me, told, it.date) }
  claim every it in result.results.games.listed { is_new_game(db, me, told, it.friend.id, it.game) }
  claim every it in result.remarks.listed { is_new_remark(db, me, told, it) }

  pile = waiting.piles_of(db, me, limit: Size.largest()).waiting
  News {
    joined: newest(new_notices(db, me, told)),
    gone_quiet: newest(new_silences(db, me, told, now)),
    waiting: newest(newly_entered(db, me, told, pile.newest)),
    waiting_in_all: pile.total,
    results: results_of(db, me, completed_by_rivals(db, me, told)),
    remarks: newest(new_remarks(db, me, told)),
  }
}

fn new_notices(db: State, me: Player, told: Bookmark) -> List<Notice> {
  claim every it in result { is_new_notice(db, me, told, it) }

  notices.unread_by(db, me).filter(it => it.number > told.joining)
}

fn new_silences(db: State, me: Player, told: Bookmark, now: Moment) -> List<Silence> {
  quiet.silences(db, me, now).filter(it => it.since + quiet.quiet_after > told.at)
}

fn newly_entered(
  db: State,
  me: Player,
  told: Bookmark,
  puzzles: [WaitingPuzzle],
) -> List<WaitingPuzzle> {
  claim every it in result { is_newly_left(db, me, told, it.date) }

  friends = access.friends(db, me)
  puzzles.filter(puzzle => friends.any(it => is_new_entry(db, me, told, it.id, puzzle.date)))
}

fn is_new_entry(db: State, me: Player, told: Bookmark, player_id: Str, date: Date) -> Bool {
  access.arrival(db, me, player_id, date) is some(arrival) and arrival > told.arrival
}

data Completed { friend: Friend, game: Game }

// Newest first.
fn completed_by_rivals(db: State, me: Player, told: Bookmark) -> List<Completed> {
  claim every it in result { is_new_game(db, me, told, it.friend.id, it.game) }

  access.rivals(db, me)
    .flat_map(friend => {
      access.solved_dates(db, me, friend.id)
        .filter_map(date => completed(db, me, told, friend, date))
    })
    .sorted_by(it => -it.game.arrival)
}

fn completed(db: State, me: Player, told: Bookmark, friend: Friend, date: Date) -> Completed? {
  claim if result is some(it) { is_new_game(db, me, told, it.friend.id, it.game) }

  if not is_new_entry(db, me, told, friend.id, date) { return none }
  game = try access.game(db, me, friend.id, date)
  if access.arrival(db, me, me.id, date) == game.arrival { return none }
  Completed { friend, game }
}

fn results_of(db: State, me: Player, games: [Completed]) -> Results {
  claim every it in result.games.listed {
    games.has(Completed { friend: it.friend, game: it.game })
  }

  var played = Map<Friend, Match>()
  for Completed { friend, .. } in games {
    if not played.has(friend) { played[friend] = matches.against(db, me, friend) }
  }

  Newest { listed, more } = newest(games)
  Results {
    games: Newest {
      listed: listed.map(it => Headline(it.friend, it.game, played[it.friend])),
      more,
    },
    scores: newest(played.map((friend, both) => Standing(friend, both))),
  }
}

// Newest first.
fn new_remarks(db: State, me: Player, told: Bookmark) -> List<ShownRemark> {
  claim every it in result { is_new_remark(db, me, told, it) }

  access.remark_ids(db, me).filter_map(id => new_remark(db, me, told, id)).reversed()
}

// A remark that was there when the reader entered its puzzle was shown to them then.
fn new_remark(db: State, me: Player, told: Bookmark, id: Str) -> ShownRemark? {
  claim if result is some(it) { is_new_remark(db, me, told, it) }

  if id <= told.remark_id { return none }
  (remark, _) = try access.remark(db, me, id)
  my_arrival = try access.arrival(db, me, me.id, remark.date)
  if remark.author_id == me.id or remark.after_arrival < my_arrival { return none }
  remarks.shown(db, me, id)
}

// ## Bookmarks

// The bookmark that leaves no news.
pub fn up_to_date(db: State, me: Player, now: Moment) -> Bookmark {
  claim if db.is_valid() { result.is_past_everything(db, me.circle_id, now) }

  Bookmark {
    arrival: db.solves.count_under(me.circle_id),
    joining: notices.last_number(db, me.circle_id),
    remark_id: access.remark_ids(db, me).max() else "",
    at: now,
  }
}

// Call this when someone turns letters on, or gets into a circle.
pub fn start_afresh(edit db: State, me: Player, now: Moment) {
  mark_told(edit db, me.circle_id, me.id, up_to_date(db, me, now))
}

// A bookmark never goes back, even if it was moved on while a letter was on its way.
pub fn mark_told(edit db: State, circle_id: Str, reader_id: Str, told: Bookmark) {
  earlier = db.bookmarks.get((circle_id, reader_id)) else told
  db.bookmarks.put((circle_id, reader_id), Bookmark {
    arrival: max(earlier.arrival, told.arrival),
    joining: max(earlier.joining, told.joining),
    remark_id: max(earlier.remark_id, told.remark_id),
    at: max(earlier.at, told.at),
  })
}

// ## What the proofs go by

spec fn is_new_notice(db: State, me: Player, told: Bookmark, notice: Notice) -> Bool {
  notice.is_true_for(db, me.circle_id)
    and notice.number > told.joining
    and if db.circle_of(me.id) == me.circle_id {
      db.has_notice(me.circle_id, me.id, notice.newcomer_id)
    }
}

spec fn is_newly_left(db: State, me: Player, told: Bookmark, date: Date) -> Bool {
  any id: Text {
    id != me.id
      and db.circle_of(id) == me.circle_id
      and db.solves.row((me.circle_id, id, date)) is some(solve)
      and solve.arrival > told.arrival
  }
}

spec fn is_new_game(db: State, me: Player, told: Bookmark, rival_id: Str, game: Game) -> Bool {
  db.game_on(me.circle_id, me.id, rival_id, game.date) == game
    and db.solves.row((me.circle_id, me.id, game.date)) is some(mine)
    and db.solves.row((me.circle_id, rival_id, game.date)) is some(theirs)
    and theirs.arrival > max(mine.arrival, told.arrival)
}

spec fn is_new_remark(db: State, me: Player, told: Bookmark, shown: ShownRemark) -> Bool {
  db.remarks.row((me.circle_id, shown.id)) is some(remark)
    and db.solves.row((me.circle_id, me.id, remark.date)) is some(mine)
    and mine.arrival <= remark.after_arrival
    and remark.author_id != me.id
    and shown.id > told.remark_id
    and shown.date == remark.date
    and remark.text.read(private_rows.read_as(me.circle_id)) == shown.text
}
