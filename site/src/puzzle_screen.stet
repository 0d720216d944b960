// One day's puzzle. The friends' figures stay sealed until the player's own are in.
import avatar { Avatar }
import icons { Icon }
import time { Date }
import ../../share/figures { Figures, outcome }
import ../../share/wording
import ../../src/matches
import ../../src/puzzles { FriendsAttempt, Puzzle }
import ../../src/remarks
import ./dates
import ./entry_form { EntryForm }
import ./headline_views { SetBanners }
import ./layout { Shell }
import ./remark_views { Margin }

view PuzzleScreen(date: Date) at "/puzzles/{date}" in Shell {
  live puzzle = await Server.puzzles.on(date)
  live notes = await Server.remarks.on(date)
  live ended_sets = await Server.matches.sets_ended_by(date)

  // A friend who lives further east may already have had tomorrow's.
  live is_printed = date <= dates.today or @puzzle.friends.any(it => it.attempt is not :not_yet)

  <title>"The puzzle of {dates.short(date)}"</title>
  <header>
    <hgroup><p>"The puzzle of"</p> <h1>{dates.full(date)}</h1></hgroup>
    <NeighboringDays date={date}/>
  </header>
  <SetBanners headlines={@ended_sets}/>
  <div class="spread">
    <div class="stack">
      if @puzzle.mine is some(mine) {
        <OwnFigures mine={mine}/>
      } else if not @is_printed {
        <p class="empty">"This puzzle hasn't been printed yet."</p>
      } else {
        <EntryForm circle_id={@puzzle.circle_id}>
          <h2>"How did you do?"</h2>
          <input type="hidden" name="date" value={date}/>
        </EntryForm>
      }
    </div>
    <div class="stack">
      <Rivals puzzle={@puzzle}/>
      if @puzzle.mine is not none {
        <Margin circle_id={@puzzle.circle_id} date={date} notes={@notes}/>
      }
    </div>
  </div>
}

view Rivals(puzzle: Puzzle) {
  <section>
    <h2>"Your rivals"</h2>
    if puzzle.friends.is_empty() {
      <p class="empty">"When friends join, they'll find your puzzles waiting for them."</p>
    }
    <ul class="list attempts">
      for row in puzzle.friends key row.friend.id { <AttemptRow row={row} mine={puzzle.mine}/> }
    </ul>
  </section>
}

view NeighboringDays(date: Date) {
  <nav class="row" aria-label="Other days">
    if date.plus_days(-1) is some(earlier) {
      <a class="button" href="/puzzles/{earlier}"><Icon name={icons.chevron_left}/> "Day before"</a>
    }
    if date < dates.today and date.plus_days(1) is some(later) {
      <a class="button" href="/puzzles/{later}">"Day after" <Icon name={icons.chevron_right}/></a>
    }
  </nav>
}

view OwnFigures(mine: Figures) {
  <article class="card stack own-figures">
    <h2>"Your figures"</h2>
    <dl>
      <div><dt>"Minutes"</dt> <dd>{mine.minutes}</dd></div>
      <div><dt>"Lookups"</dt> <dd>{mine.lookups}</dd></div>
    </dl>
    <p class="muted">"These are in ink now."</p>
  </article>
}

view AttemptRow(row: FriendsAttempt, mine: Figures?) {
  <li>
    <Avatar name={row.friend.name}/>
    <div>
      <strong>{row.friend.name}</strong>
      <small>
        match row.attempt {
          :not_yet => "Hasn't solved it yet"
          :sealed => "Has solved it. Enter yours to see how."
          :shown(theirs) => "{wording.summary(theirs)}"
        }
      </small>
    </div>
    if row.attempt is :sealed {
      <span class="sealed"><Icon name={icons.lock}/> "Sealed"</span>
    }
    if row.attempt is :shown(theirs) and mine is some(own) {
      result = outcome(own, theirs)
      <span class="verdict {result.name}">
        "{wording.verdict(result)} {wording.margin(own, theirs)}"
      </span>
    }
  </li>
}
