// Three friends enter puzzles in any order, while they also leave, come back and set puzzles aside,
// and the server is killed. After each event, what each is sent is compared with what's written by
// a scorekeeper who follows SPEC.md with pencil and paper, and shares no code with the server.
import calls
import random
import server/scenarios { TestClient }
import ../share/figures { Figures }
import ../share/scoring { Game }
import ./helpers {
  address_of, brought_in, february, hosting, id_of, inviting_circle, own_circle, restart,
}
import ./invitations
import ./leaving
import ./main { play }
import ./matches { Standing }
import ./puzzles
import ./record { Totals }
import ./waiting { Pile }

// ## The scorekeeper

const names: List<Text> = ["Ann", "Bo", "Cy"]

data Entry { player: Int, day: Int, minutes: Int, lookups: Int }

// Players are known by their places in `names`, and puzzles by their days in February.
data Notebook {
  entries: List<Entry> = [],
  host: Int = 0,
  is_in: List<Bool> = [true, true, true],
  set_aside: Set<(Int, Int)> = Set(),
}

// Each set lists its puzzles' days, and who won them, as in "12won".
data Scorecard { finished: List<List<Text>> = [], current: List<Text> = [] }
data Score { sets_won: Int = 0, sets_lost: Int = 0, wins: Int = 0, losses: Int = 0 }

// `place` is that of the game's second entry in the notebook.
data CountedGame { place: Int, rival: Text, day: Int, ended_set: Int? }
data Tally { card: Scorecard = Scorecard {}, score: Score = Score {}, news: List<CountedGame> = [] }

fn keep_score(entries: [Entry], me: Int, rival: Int) -> Tally {
  var card = Scorecard {}, score = Score {}, news = List<CountedGame>()
  for i, second in entries {
    if second.player != me and second.player != rival { continue }
    other = me + rival - second.player
    first =
      entries[..i].first_where(it => it.player == other and it.day == second.day) else continue
    (mine, theirs) = if second.player == me { (second, first) } else { (first, second) }
    lead = (theirs.lookups - mine.lookups) * 1_000 + theirs.minutes - mine.minutes
    if lead > 0 { score.wins += 1 }
    if lead < 0 { score.losses += 1 }
    card.current.push(
      "{second.day}{if lead > 0 { "won" } else if lead < 0 { "lost" } else { "drawn" }}"
    )

    var ended_set: Int? = none
    if score.wins == 5 or score.losses == 5 {
      if score.wins == 5 { score.sets_won += 1 } else { score.sets_lost += 1 }
      score = Score { ..score, wins: 0, losses: 0 }
      card.finished.push(replace(edit card.current, []))
      ended_set = card.finished.size
    }

    news.push(CountedGame { place: i, rival: names[rival], day: second.day, ended_set })
  }

  Tally { card, score, news }
}

fn rivals_of(me: Int) -> List<Int> { [0, 1, 2].filter(player => player != me) }

fn Notebook.friends_of(self, me: Int) -> List<Int> { rivals_of(me).filter(it => @is_in[it]) }

fn Notebook.has_solved(self, player: Int, day: Int) -> Bool {
  @entries.any(it => it.player == player and it.day == day)
}

// Newest first.
fn Notebook.days_left(self, by: [Int], for_player: Int) -> List<Int> {
  List
    .filled_by(28, i => 28 - i)
    .filter(day => not @has_solved(for_player, day) and by.any(it => @has_solved(it, day)))
}

fn Notebook.pile(self, me: Int, is_set_aside: Bool) -> List<(Int, List<Text>)> {
  gone = rivals_of(me).filter(it => not @is_in[it])
  solvers = if is_set_aside { @friends_of(me) + gone } else { @friends_of(me) }
  @days_left(by: solvers, for_player: me)
    .filter(day => @set_aside.has((me, day)) == is_set_aside)
    .map(day => (day, solvers.filter(it => @has_solved(it, day)).map(it => copy names[it])))
}

// One player's column in a reader's table. February 1 is a Monday.
fn Notebook.column(self, player: Int, reader: Int) -> Totals {
  solved = @entries.filter(it => it.player == player)
  readable = solved.filter(it => @has_solved(reader, it.day))
  unaided = readable.filter(it => it.lookups == 0)
  Totals {
    solved: solved.size,
    sealed: @days_left(by: [player], for_player: reader).size,
    unaided: unaided.size,
    best_unaided: unaided.min_by(it => it.minutes)?.minutes,
    usual_minutes: List.filled_by(7, weekday => {
      middle_of(readable.filter(it => (it.day - 1) % 7 == weekday).map(it => it.minutes))
    }),
  }
}

// Crosses out the least and the most until just one or two are left.
fn middle_of(minutes: [Int]) -> Int? {
  var left = minutes.sorted()
  while left.size > 2 { left = left[1..left.size - 1] }
  (try left.first() + try left.last() + 1) / 2
}

// ## A season

type Event =
  | enter(Entry)
  | set_aside(player: Int, day: Int)
  | put_back(player: Int, day: Int)
  | leave(player: Int)
  | remove(player: Int)
  | come_back(player: Int)
  | hand_over(player: Int)
  | restart

// Everyone tries most of February, some days twice, with figures so close that many are level.
// Other events come in between, whether or not they're allowed just then.
fn shuffled_season(seed: u64) -> List<Event> {
  var rng = random.new(seed), events: List<Event> = [:restart, :restart]
  for player in 0..3 {
    for day in 1..=28 {
      for _ in 0..[0, 1, 1, 1, 1, 1, 1, 2][rng.below(8)] {
        events.push(:enter(Entry {
          player,
          day,
          minutes: 20 + rng.below(3),
          lookups: rng.below(2),
        }))
      }

      if rng.below(2) == 0 { events.push(:set_aside(player, day)) }
      if rng.below(6) == 0 { events.push(:put_back(player, day)) }
    }

    events.extend([:leave(player), :remove(player), :hand_over(player)])
    events.extend(List.filled(8, Event.come_back(player)))
  }

  rng.shuffle(edit events)
  events
}

data Club { circle_id: Text, players: List<TestClient>, ids: List<Text> }

// Has the server and the scorekeeper each take an event, and expects them to agree on whether it's
// allowed.
fn Club.take_part(self, edit book: Notebook, event: Event) {
  host = @players[book.host]
  match event {
    :enter(entry) => {
      Entry { player, day, minutes, lookups } = entry
      is_allowed = book.is_in[player] and not book.has_solved(player, day)
      entering = Server.puzzles.enter(@circle_id, february(day), Figures { minutes, lookups })
      expect is_accepted(() => @players[player].send(entering)) == is_allowed
      if is_allowed { book.entries.push(entry) }
    }
    :set_aside(player, day) => {
      is_allowed = book.is_in[player]
        and book.days_left(by: book.friends_of(player), for_player: player).has(day)
      expect is_accepted(
        () => @players[player].send(Server.waiting.set_aside(@circle_id, february(day)))
      ) == is_allowed
      if is_allowed { book.set_aside.add((player, day)) }
    }
    :put_back(player, day) => {
      expect is_accepted(
        () => @players[player].send(Server.waiting.put_back(@circle_id, february(day)))
      ) == book.is_in[player]
      if book.is_in[player] { book.set_aside.swap_remove((player, day)) }
    }
    :leave(player) => {
      expect is_accepted(() => @players[player].send(Server.leaving.leave(@circle_id, false)))
        == book.is_guest(player)
      if book.is_guest(player) { book.is_in[player] = false }
    }
    :remove(player) => {
      expect is_accepted(() => host.send(Server.leaving.remove(@circle_id, @ids[player])))
        == book.is_guest(player)
      if book.is_guest(player) { book.is_in[player] = false }
    }
    :hand_over(player) => {
      expect is_accepted(() => host.send(Server.leaving.hand_over(@circle_id, @ids[player])))
        == book.is_guest(player)
      if book.is_guest(player) { book.host = player }
    }
    :come_back(player) => {
      inviting = Server.invitations.invite(@circle_id, names[player], address_of(names[player]))
      expect is_accepted(() => host.send(inviting)) == not book.is_in[player]
      if not book.is_in[player] {
        @players[player].send(Server.invitations.accept(inviting_circle(@players[player])))
        book.is_in[player] = true
      }
    }
    :restart => restart()
  }
}

fn Notebook.is_guest(self, player: Int) -> Bool { @is_in[player] and player != @host }

// A refusal has to be one that the server meant, and not a broken rule or a panic.
fn is_accepted(request: fn() fails calls.CallError) -> Bool {
  request() catch refusal {
    expect refusal.kind is :invalid | :forbidden | :not_found
    return false
  }

  true
}

// ## Comparing

fn written(games: [Game]) -> List<Text> {
  games.map(game => "{game.date.day}{game.outcome().name}")
}

fn score_in(standing: Standing) -> Score {
  Standing { sets_won, sets_lost, wins, losses, .. } = standing
  Score { sets_won, sets_lost, wins, losses }
}

// Returns the finished sets.
fn Club.check_match(self, book: Notebook, me: Int, rival: Int) -> List<List<Game>> {
  rivalry = @players[me].send(Server.matches.one(@ids[rival]))
  tally = keep_score(book.entries, me, rival)
  expect tally.card == Scorecard {
    finished: rivalry.played.finished.map(set => written(set)),
    current: written(rivalry.played.current),
  }

  expect score_in(rivalry.standing) == tally.score
  expect rivalry.standing.friend.has_left == not book.is_in[rival]
  expect rivalry.unanswered.for_them.map(date => Int(date.day))
    == book.days_left(by: [me], for_player: rival)
  expect rivalry.unanswered.for_me.map(date => Int(date.day))
    == book.days_left(by: [rival], for_player: me).filter(day => not book.set_aside.has((me, day)))

  expect rivalry.my_totals == book.column(me, reader: me)
  expect rivalry.my_totals == @players[me].send(Server.record.totals())
  expect rivalry.their_totals == book.column(rival, reader: me)
  rivalry.played.finished
}

fn Club.check_front_page(self, book: Notebook, me: Int) {
  overview = @players[me].send(Server.matches.overview())
  friends = book.friends_of(me)
  expect overview.standings.map(it => (copy it.friend.name, score_in(it)))
    == friends.map(it => (copy names[it], keep_score(book.entries, me, it).score))

  news = friends.flat_map(it => keep_score(book.entries, me, it).news).sorted_by(it => -it.place)
  expect overview.latest.map(it => (copy it.friend.name, Int(it.game.date.day), it.ended_set))
    == news[..min(5, news.size)].map(it => (copy it.rival, it.day, it.ended_set))

  piles = @players[me].send(Server.waiting.piles(pile_limit))
  check_pile(piles.waiting, book.pile(me, is_set_aside: false))
  check_pile(piles.set_aside, book.pile(me, is_set_aside: true))
}

const pile_limit = 8

fn check_pile(pile: Pile, expected: [(Int, List<Text>)]) {
  expect pile.total == expected.size
  expect pile.newest.map(it => (Int(it.date.day), copy it.left_by))
    == expected[..min(pile_limit, expected.size)]
}

// Any puzzle that could still count is either waiting in its match, or where it can be put back.
fn Club.check_nothing_is_lost(self, book: Notebook, me: Int, rival: Int) {
  listed = @players[me].send(Server.matches.one(@ids[rival])).unanswered.for_me
    + @players[me].send(Server.waiting.piles(28)).set_aside.newest.map(it => it.date)
  for day in book.days_left(by: [rival], for_player: me) { expect listed.has(february(day)) }
}

fn Club.check_banners(self, book: Notebook, me: Int, day: Int) {
  banners = @players[me].send(Server.matches.sets_ended_by(february(day)))
  news = rivals_of(me).flat_map(it => keep_score(book.entries, me, it).news)
  expect banners.map(it => (copy it.friend.name, it.ended_set)).sorted_by(it => it.0[..])
    == news
      .filter(it => it.day == day and it.ended_set is not none)
      .map(it => (copy it.rival, it.ended_set))
}

fn Club.check_shut_out(self, me: Int) {
  player = @players[me]
  expect player.send(Server.matches.one(@ids[rivals_of(me)[0]])) fails e and e.kind is :forbidden
  expect player.send(Server.matches.overview()) == matches.Overview {}
  expect player.send(Server.waiting.piles(pile_limit)) == waiting.Piles {}
}

test "every match and list agrees with the scorekeeper, and no finished set changes"
    with scenarios {
  set_time_limit(3m)
  events = shuffled_season(each(1, 2, 3, 4, 5, 6))
  play(() => {
    ann = hosting("Ann")
    players = [copy ann, brought_in(ann, "Bo"), brought_in(ann, "Cy")]
    ids = [id_of("Ann", seen_by: players[1]), id_of("Bo", seen_by: ann), id_of("Cy", seen_by: ann)]
    club = Club { circle_id: own_circle(ann).id, players, ids }
    var book = Notebook {}, last_seen = Map<(Int, Int), List<List<Game>>>(), absences = 0
    for event in events {
      club.take_part(edit book, event)
      for me in 0..3 {
        if not book.is_in[me] {
          club.check_shut_out(me)
          absences += 1
          continue
        }

        club.check_front_page(book, me)
        if event is :enter(entry) { club.check_banners(book, me, entry.day) }
        for rival in rivals_of(me) {
          club.check_nothing_is_lost(book, me, rival)
          finished = club.check_match(book, me, rival)
          edit earlier = last_seen.get_or_insert((me, rival), [])
          expect finished[..earlier.size] == earlier
          earlier = finished
        }
      }
    }

    // The season got far enough to mean something.
    expect last_seen.all((_, sets) => not sets.is_empty())
    expect absences > 0 and book.set_aside.size > 0
  })
}
