// What has happened in a circle that one of its members hasn't yet been told by letter. It's all
// read through access.stet, as the page's queries are.
import time { Date }
import ./access { Player }
import ./state { Bookmark, State }
import ./waiting { WaitingPuzzle }

const max_listed = 20

// The newest of some things, and how many `more` there are.
pub data Newest<T> { listed: List<T> = [], more: Int = 0 }

fn newest<T: Copy>(newest_first: [T]) -> Newest<T> {
  count = min(max_listed, newest_first.size)
  Newest { listed: newest_first[..count], more: newest_first.size - count }
}

pub data News { waiting: Newest<WaitingPuzzle>, waiting_in_all: Int }

pub fn News.is_empty(self) -> Bool { @waiting.listed.is_empty() }

pub fn since(db: State, me: Player, told: Bookmark) -> News {
  pile = waiting.piles_of(db, me, limit: Size.largest()).waiting
  News { waiting: newest(newly_entered(db, me, told, pile.newest)), waiting_in_all: pile.total }
}

fn newly_entered(
  db: State,
  me: Player,
  told: Bookmark,
  puzzles: [WaitingPuzzle],
) -> List<WaitingPuzzle> {
  friends = access.friends(db, me)
  puzzles.filter(puzzle => friends.any(it => is_new_entry(db, me, told, it.id, puzzle.date)))
}

fn is_new_entry(db: State, me: Player, told: Bookmark, player_id: Str, date: Date) -> Bool {
  access.arrival(db, me, player_id, date) is some(arrival) and arrival > told.arrival
}

// ## Bookmarks

// The bookmark that leaves no news.
pub fn up_to_date(db: State, me: Player) -> Bookmark {
  Bookmark { arrival: db.solves.count_under(me.circle_id) }
}

// Call this when someone turns letters on, or gets into a circle.
pub fn start_afresh(edit db: State, me: Player) {
  mark_told(edit db, me.circle_id, me.id, up_to_date(db, me))
}

// A bookmark never goes back, even if it was moved on while a letter was on its way.
pub fn mark_told(edit db: State, circle_id: Str, reader_id: Str, told: Bookmark) {
  earlier = db.bookmarks.get((circle_id, reader_id)) else told
  db.bookmarks.put((circle_id, reader_id), Bookmark { arrival: max(earlier.arrival, told.arrival) })
}
