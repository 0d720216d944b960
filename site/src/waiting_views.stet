// The puzzles that friends have left waiting.
import locale
import time { Date }
import widgets/toasts
import ../../src/circles
import ../../src/waiting { Pile, Piles, Unanswered, WaitingPuzzle }
import ./dates
import ./layout { Shell }

const page_size = 30

view WaitingScreen(edit limit: Size = page_size) at "/waiting" in Shell {
  live piles = await Server.waiting.piles(@limit)
  live circle = await Server.circles.mine()
  live circle_id = @circle?.id else ""  // Someone who's in none has no puzzles to press on.

  <title>"Waiting for you"</title>
  <header>
    <hgroup>
      <h1>"Waiting for you"</h1>
      <p>"There's no hurry. Each of these will count whenever you get around to it."</p>
    </hgroup>
  </header>
  <div class="columns">
    <section>
      <h2>"To solve ({@piles.waiting.total})"</h2>
      <PileList pile={@piles.waiting} empty="You're all caught up." class="waiting">
        view button(date) {
          <button aria-label="Set aside {dates.short(date)}" on.click={set_aside(@circle_id, date)}>
            "Set aside"
          </button>
        }
      </PileList>
    </section>
    <section>
      <h2>"Set aside ({@piles.set_aside.total})"</h2>
      <PileList
        pile={@piles.set_aside}
        empty="If a paper has gone out with the recycling, set its puzzle aside. Nobody is told."
        class="set-aside"
      >
        view button(date) {
          <button
            aria-label="Put back {dates.short(date)}"
            on.click={await Server.waiting.put_back(@circle_id, date)}
          >
            "Put back"
          </button>
        }
      </PileList>
    </section>
  </div>
  if max(@piles.waiting.total, @piles.set_aside.total) > @limit {
    <p><button on.click={@limit += page_size}>"Show older puzzles"</button></p>
  }
}

action set_aside(circle_id: Text, date: Date) {
  overlap if running

  await Server.waiting.set_aside(circle_id, date)
  if await toasts.show_with_button("{dates.short(date)} is set aside.", "Undo") {
    await Server.waiting.put_back(circle_id, date)
  }
}

// The front page's few.
pub view WaitingPreview(piles: Piles) {
  live pile = piles.waiting

  <section>
    <h2>"Waiting for you"</h2>
    <PileList pile={@pile} empty="You're all caught up." class="waiting"/>
    if @pile.total > @pile.newest.size {
      <p><a href="/waiting">"See all {@pile.total}"</a></p>
    } else if @pile.total + piles.set_aside.total > 0 {
      <p><a href="/waiting">"Set aside or put back"</a></p>
    }
  </section>
}

view PileList(pile: Pile, empty: Str, button: view(Date), ...ul) {
  if pile.total == 0 { <p class="empty">{empty}</p> }
  <ul class="list" ...>
    for puzzle in pile.newest {
      <WaitingRow puzzle={puzzle}>button(puzzle.date)</WaitingRow>
    }
  </ul>
}

view WaitingRow(puzzle: WaitingPuzzle, children: view()) {
  <li tabindex="-1">
    <span class="square" aria-hidden="true">{puzzle.date.day}</span>
    <div>
      <a href="/puzzles/{puzzle.date}">{dates.short(puzzle.date)}</a>
      <small>"Left by {locale.list(puzzle.left_by)}"</small>
    </div>
    children()
  </li>
}

// What each side of one match has left for the other.
pub view UnansweredPuzzles(unanswered: Unanswered, name: Str) {
  <section class="for-me">
    <h2>"Waiting for you"</h2>
    <DateChips days={unanswered.for_me} empty="Nothing. You're all caught up."/>
  </section>
  <section class="for-them">
    <h2>"Waiting for {name}"</h2>
    <DateChips days={unanswered.for_them} empty="Nothing. Time for a fresh puzzle."/>
  </section>
}

view DateChips(days: [Date], empty: Str) {
  var limit = 9

  if days.is_empty() { <p class="muted">{empty}</p> }
  <div class="chips">
    for date in days[..min(@limit, days.size)] key date {
      <a href="/puzzles/{date}">{dates.short(date)}</a>
    }
    if days.size > @limit {
      <button class="link" on.click={@limit += page_size}>"and {days.size - @limit} more"</button>
    }
  </div>
}
