// A player's own puzzles, a month of them at a time, and how they or a rival have done overall.
import time { Date }
import server/backend { User }
import ../share/figures { Figures }
import ./access { Player }
import ./state { State }
import ./waiting

pub type Square = blank | waiting | solved(Figures)
pub data Day { key date: Date, square: Square }

// `usual_minutes` has the median for each day of the week, from Monday, if they've solved any.
// `sealed` counts those of `solved` that the reader hasn't entered, which the rest leave out.
pub data Totals {
  solved: Int,
  sealed: Int,
  unaided: Int,
  best_unaided: Int?,
  usual_minutes: List<Int?>,
}

// Returns every day of the month that `date` is in.
export query month(user: User, db: State, date: Date) -> List<Day> {
  me = access.player(db, user)
  days = date.with_day(1).through(date.with_day(31))
  days.map(day => Day { date: day, square: square(db, me, day) })
}

fn square(db: State, me: Player, date: Date) -> Square {
  if access.figures(db, me, me.id, date) is some(mine) { return :solved(mine) }
  if waiting.is_left_for(db, me, date) and not access.is_set_aside(db, me, date) {
    :waiting
  } else {
    :blank
  }
}

export query totals(user: User, db: State) -> Totals {
  me = access.player(db, user)
  totals_of(db, me, me.id)
}

// Who has solved what is no secret, but a total that took in sealed figures would give them away.
pub fn totals_of(db: State, me: Player, player_id: Str) -> Totals {
  spec solved = access.solved_dates(db, me, player_id)
  spec readable = solved.filter(date => db.solves.row((me.circle_id, me.id, date)) is not none)
  claim result.solved == solved.size and result.sealed == solved.size - readable.size

  // The rest are worked out from the puzzles that the reader has entered, and from no others.
  spec with_no_lookups = unaided_minutes(db, me.circle_id, player_id, readable)
  claim result.unaided == with_no_lookups.size and result.best_unaided == with_no_lookups.min()
  claim result.usual_minutes.size == 7 and every i in 0..7 {
    result.usual_minutes[i] == median(minutes_on(db, me.circle_id, player_id, readable, i + 1))
  }

  var by_weekday = List.filled(7, List<Int>()), unaided = List<Int>()
  dates = access.solved_dates(db, me, player_id)
  unsealed = dates.filter(date => player_id == me.id or access.has_solved(db, me, me.id, date))
  prove unsealed == readable
  for done, date in unsealed {
    invariant unaided == unaided_minutes(db, me.circle_id, player_id, unsealed[..done])
    invariant by_weekday.size == 7 and every i in 0..7 {
      by_weekday[i] == minutes_on(db, me.circle_id, player_id, unsealed[..done], i + 1)
    }

    entered = access.figures(db, me, player_id, date) else panic("both have solved this puzzle")
    by_weekday[date.weekday() - 1].push(entered.minutes)
    if entered.lookups == 0 { unaided.push(entered.minutes) }
  }

  Totals {
    solved: dates.size,
    sealed: dates.size - unsealed.size,
    unaided: unaided.size,
    best_unaided: unaided.min(),
    usual_minutes: by_weekday.map(median),
  }
}

// Between two middle numbers, a half is rounded up.
fn median(numbers: [Int]) -> Int? {
  if numbers.is_empty() { return none }
  sorted = numbers.sorted()
  (sorted[(sorted.size - 1) / 2] + sorted[sorted.size / 2]).ceil_div(2)
}

expect median([]) is none
expect median([90, 10, 20]) == 20
expect median([90, 10, 20, 25]) == 23

// ## What the proofs go by

spec fn unaided_minutes(db: State, circle_id: Str, player_id: Str, dates: [Date]) -> [Int] {
  dates.filter_map(date => {
    entered = try db.entered(circle_id, player_id, date)
    if entered.lookups == 0 { some(Int(entered.minutes)) } else { none }
  })
}

spec fn minutes_on(
  db: State,
  circle_id: Str,
  player_id: Str,
  dates: [Date],
  weekday: Int,
) -> [Int] {
  dates.filter_map(date => {
    entered = try db.entered(circle_id, player_id, date)
    if date.weekday() == weekday { some(Int(entered.minutes)) } else { none }
  })
}
