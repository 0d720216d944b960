// Lists of the puzzles that friends have left waiting, which three screens draw.
import locale
import time { Date }
import ../../src/waiting { Pile, Piles, Unanswered, WaitingPuzzle }
import ./dates

pub const page_size = 30

// The front page's few.
pub view WaitingPreview(piles: Piles) {
  live pile = piles.waiting

  <section>
    <h2>"Waiting for you"</h2>
    <PileList pile={@pile} empty="You're all caught up." class="waiting"/>
    if @pile.total > @pile.newest.size {
      <p><a href="/waiting">"See all {@pile.total}"</a></p>
    } else if @pile.total + piles.set_aside.total > 0 {
      <p><a href="/waiting">"Set aside or put back"</a></p>
    }
  </section>
}

pub view PileList(pile: Pile, empty: Str, button: view(Date), ...ul) {
  if pile.total == 0 { <p class="empty">{empty}</p> }
  <ul class="list" ...>
    for puzzle in pile.newest {
      <WaitingRow puzzle={puzzle}>button(puzzle.date)</WaitingRow>
    }
  </ul>
}

view WaitingRow(puzzle: WaitingPuzzle, children: view()) {
  <li tabindex="-1">
    <span class="square" aria-hidden="true">{puzzle.date.day}</span>
    <div>
      <a href="/puzzles/{puzzle.date}">{dates.short(puzzle.date)}</a>
      <small>"Left by {locale.list(puzzle.left_by)}"</small>
    </div>
    children()
  </li>
}

// What each side of one match has left for the other.
pub view UnansweredPuzzles(unanswered: Unanswered, name: Str) {
  <section class="for-me">
    <h2>"Waiting for you"</h2>
    <DateChips days={unanswered.for_me} empty="Nothing. You're all caught up."/>
  </section>
  <section class="for-them">
    <h2>"Waiting for {name}"</h2>
    <DateChips days={unanswered.for_them} empty="Nothing. Time for a fresh puzzle."/>
  </section>
}

view DateChips(days: [Date], empty: Str) {
  var limit = 9

  if days.is_empty() { <p class="muted">{empty}</p> }
  <div class="chips">
    for date in days[..min(@limit, days.size)] key date {
      <a href="/puzzles/{date}">{dates.short(date)}</a>
    }
    if days.size > @limit {
      <button class="link" on.click={@limit += page_size}>"and {days.size - @limit} more"</button>
    }
  </div>
}
