// The player's own puzzles, on a calendar that's drawn as a crossword.
import icons { Icon }
import locale
import time { Date }
import ../../share/wording
import ../../src/record { Day, Totals }
import ./dates
import ./layout { Shell }

view RecordScreen(month: Date) at "/calendar/{month}" in Shell {
  live days = await Server.record.month(month)
  live totals = await Server.record.totals()

  <title>"Your puzzles"</title>
  <h1>"Your puzzles"</h1>
  <div class="spread main-first">
    <div class="stack"><Calendar first={month.with_day(1)} days={@days}/></div>
    <div class="stack">
      <AllTime totals={@totals}/>
      if @totals.solved > 0 { <UsualTimes minutes={@totals.usual_minutes}/> }
    </div>
  </div>
}

view Calendar(first: Date, days: [Day]) {
  live week_start = locale.first_weekday()
  live leading = (first.weekday() - @week_start).floor_mod(7)
  live trailing = (-@leading - days.size).floor_mod(7)

  <section>
    <header class="row">
      <h2>{locale.date(first, :month_and_year)}</h2>
      <nav class="row end" aria-label="Other months">
        if first.plus_months(-1) is some(earlier) {
          <a class="button" href="/calendar/{earlier}">
            <Icon name={icons.chevron_left}/> "Earlier"
          </a>
        }
        if first.plus_months(1) is some(later) and later <= dates.today {
          <a class="button" href="/calendar/{later}">"Later" <Icon name={icons.chevron_right}/></a>
        }
      </nav>
    </header>
    <div>
      <div class="weekdays" aria-hidden="true">
        for i in 0..7 {
          <span>{locale.weekday_name((@week_start - 1 + i) % 7 + 1, short: true)}</span>
        }
      </div>
      <div class="calendar">
        for i in 0..@leading { <span class="black"></span> }
        for day in days { <DaySquare day={day}/> }
        for i in 0..@trailing { <span class="black"></span> }
      </div>
    </div>
    <p class="muted">
      "Each square has your minutes. A lock marks a puzzle that a friend has left for you."
    </p>
  </section>
}

view DaySquare(day: Day) {
  live status = match day.square {
    :solved(mine) => wording.summary(mine)
    :waiting => "waiting for you"
    :blank => "not solved"
  }

  if day.square is :blank and day.date > dates.today {
    <span class="future"><span class="day">{day.date.day}</span></span>
  } else {
    <a
      href="/puzzles/{day.date}"
      class.left={day.square is :waiting}
      aria-current={if day.date == dates.today { "date" }}
      aria-label="{dates.short(day.date)}: {@status}"
    >
      <span class="day">{day.date.day}</span>
      match day.square {
        :solved(mine) => {
          <strong>{mine.minutes}</strong>
          <span class="lookups wide-only">{wording.lookups(mine.lookups)}</span>
        }
        :waiting => <Icon name={icons.lock}/>
        :blank => {}
      }
    </a>
  }
}

view AllTime(totals: Totals) {
  <section>
    <h2>"All told"</h2>
    <dl class="totals">
      <div><dt>"Puzzles solved"</dt> <dd>{totals.solved.with_commas()}</dd></div>
      <div><dt>"With no lookups"</dt> <dd>{totals.unaided.with_commas()}</dd></div>
      if totals.best_unaided is some(best) {
        <div><dt>"The fastest of those"</dt> <dd>"{best} min"</dd></div>
      }
    </dl>
  </section>
}

view UsualTimes(minutes: [Int?]) {
  live longest = minutes.filter_map(it => it).max() else 1

  <section>
    <h2>"Your usual time"</h2>
    <dl class="usual">
      for i, found in minutes key i {
        usual = found else continue
        <dt>{locale.weekday_name(i + 1)}</dt>
        <dd><span class="bar" style.width="{usual * 60 / @longest}%"></span> "{usual} min"</dd>
      }
    </dl>
  </section>
}
