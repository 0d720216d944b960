// What the saved rows mean, in the terms that claims use. None of this is built into the server.
part of state

import ../share/scoring { Game, Match }

// ## Circles

pub spec fn State.circle_of(self, id: Str) -> Text? { @memberships.row(id)?.circle_id }

// Whether someone is in a circle, or has been.
pub spec fn State.has_played_in(self, circle_id: Str, id: Str) -> Bool {
  @circle_of(id) == circle_id or @departures.row((circle_id, id)) is not none
}

// A circle knows those who are in it by their present names, and those who have gone by the ones
// that they went with.
pub spec fn State.known_as(self, circle_id: Str, id: Str) -> Name? {
  if @circle_of(id) == circle_id {
    @people.row(id)?.name
  } else {
    @departures.row((circle_id, id))?.name
  }
}

// ## Notices

// Whether someone who is or has been in a circle has a notice about a newcomer to it.
pub spec fn State.has_notice(self, circle_id: Str, reader: Str, newcomer: Str) -> Bool {
  @has_played_in(circle_id, reader)
    and reader != newcomer
    and @joinings.row((circle_id, newcomer)) is some(joining)
    and joining.number > (@joinings.row((circle_id, reader))?.first_number else 0)
    and not joining.cleared_by.has(reader)
}

// Everyone else who is or has been in a circle has a notice about whoever has just got into it.
pub spec fn State.announces_newcomers(self, earlier: State) -> Bool {
  every circle_id: Text, reader: Text, newcomer: Text {
    if earlier.circles.row(circle_id) is not none
        and earlier.circle_of(newcomer) != circle_id
        and @circle_of(newcomer) == circle_id
        and earlier.has_played_in(circle_id, reader)
        and reader != newcomer {
      @has_notice(circle_id, reader, newcomer)
    }
  }
}

// A notice can only have gone if it was the caller's own.
pub spec fn State.keeps_notices(self, earlier: State, caller: Str) -> Bool {
  every circle_id: Text, reader: Text, newcomer: Text {
    if earlier.has_notice(circle_id, reader, newcomer) and reader != caller {
      @has_notice(circle_id, reader, newcomer)
    }
  }
}

// ## Remarks

// Whether a remark is one of their circle's, about a puzzle that they've entered.
pub spec fn State.may_read_remark(self, player_id: Str, id: Str) -> Bool {
  @circle_of(player_id) is some(circle_id)
    and @remarks.row((circle_id, id)) is some(remark)
    and remark.text.owner == circle_id
    and @solves.row((circle_id, player_id, remark.date)) is not none
}

pub spec fn State.may_erase_remark(self, player_id: Str, id: Str) -> Bool {
  @may_read_remark(player_id, id)
    and @circle_of(player_id) is some(circle_id)
    and (@remarks.row((circle_id, id))?.author_id == player_id
      or @circles.row(circle_id)?.host_id == player_id)
}

// ## Results and matches

// What someone entered for a puzzle.
pub spec fn State.entered(self, circle_id: Str, player_id: Str, date: Date) -> Figures? {
  solve = try @solves.row((circle_id, player_id, date))
  solve.figures.read(private_rows.read_as(circle_id))
}

// The game that a puzzle makes between two players, from the side of the first.
pub spec fn State.game_on(self, circle_id: Str, me: Str, rival: Str, date: Date) -> Game? {
  my_solve = try @solves.row((circle_id, me, date))
  their_solve = try @solves.row((circle_id, rival, date))
  Game {
    date,
    arrival: max(my_solve.arrival, their_solve.arrival),
    mine: try @entered(circle_id, me, date),
    theirs: try @entered(circle_id, rival, date),
  }
}

// The games are those of every puzzle that both have solved, once each, in the order that they
// count.
pub spec fn State.has_history(self, circle_id: Str, me: Str, rival: Str, games: [Game]) -> Bool {
  games.strictly_sorted(scoring.counts_before)
    and every game in games { @game_on(circle_id, me, rival, game.date) == game }
    and every date: Date {
      if @game_on(circle_id, me, rival, date) is some(game) { games.has(game) }
    }
}

pub spec fn State.has_match(self, circle_id: Str, me: Str, rival: Str, played: Match) -> Bool {
  @has_history(circle_id, me, rival, played.all_games())
    and played.is_dealt_from(played.all_games())
}

// Each result can be opened by its own circle, and is numbered no higher than the circle's count.
pub spec fn State.is_valid(self) -> Bool {
  every key: (Text, Text, Date) {
    if @solves.row(key) is some(solve) {
      solve.figures.owner == key.0 and solve.arrival <= @solves.count_in(:under(key.0))
    }
  }
}

pub proof fn new_state_is_valid() { claim State {}.is_valid() }

// Every earlier result is as it was, and each new one is numbered after all of those in its circle.
pub spec fn State.follows(self, earlier: State) -> Bool {
  every key: (Text, Text, Date) {
    if earlier.solves.row(key) is some(solve) {
      identical(@solves.row(key), some(solve)) and every new_key: (Text, Text, Date) {
        if new_key.0 == key.0
            and earlier.solves.row(new_key) is none
            and @solves.row(new_key) is some(added) {
          solve.arrival < added.arrival
        }
      }
    }
  }
}

// What's true of each change is then true of any number of them.
pub proof fn following_adds_up(first: State, second: State, third: State) {
  require second.follows(first) and third.follows(second)
  claim third.follows(first)
}

// ## Bookmarks

// Nothing that a circle has so far comes after this bookmark.
pub spec fn Bookmark.is_past_everything(self, db: State, circle_id: Str, now: Moment) -> Bool {
  @at >= now
    and every id: Text, date: Date {
      if db.solves.row((circle_id, id, date)) is some(solve) { solve.arrival <= @arrival }
    }
    and every id: Text {
      if db.joinings.row((circle_id, id)) is some(joining) { joining.number <= @joining }
    }
    and every id: Text {
      if db.remarks.row((circle_id, id)) is not none { id <= @remark_id }
    }
}

pub spec fn Bookmark.has_reached(self, other: Bookmark) -> Bool {
  @arrival >= other.arrival
    and @joining >= other.joining
    and @remark_id >= other.remark_id
    and @at >= other.at
}
