// All that's waiting for the player, and what they've set aside.
import time { Date }
import widgets/toasts
import ../../src/circles
import ../../src/waiting
import ./dates
import ./layout { Shell }
import ./waiting_views { page_size, PileList }

view WaitingScreen(edit limit: Size = page_size) at "/waiting" in Shell {
  live piles = await Server.waiting.piles(@limit)
  live circle = await Server.circles.mine()
  live circle_id = @circle?.id else ""  // Someone who's in none has no puzzles to press on.

  <title>"Waiting for you"</title>
  <header>
    <hgroup>
      <h1>"Waiting for you"</h1>
      <p>"There's no hurry. Each of these will count whenever you get around to it."</p>
    </hgroup>
  </header>
  <div class="columns">
    <section>
      <h2>"To solve ({@piles.waiting.total})"</h2>
      <PileList pile={@piles.waiting} empty="You're all caught up." class="waiting">
        view button(date) {
          <button aria-label="Set aside {dates.short(date)}" on.click={set_aside(@circle_id, date)}>
            "Set aside"
          </button>
        }
      </PileList>
    </section>
    <section>
      <h2>"Set aside ({@piles.set_aside.total})"</h2>
      <PileList
        pile={@piles.set_aside}
        empty="If a paper has gone out with the recycling, set its puzzle aside. Nobody is told."
        class="set-aside"
      >
        view button(date) {
          <button
            aria-label="Put back {dates.short(date)}"
            on.click={await Server.waiting.put_back(@circle_id, date)}
          >
            "Put back"
          </button>
        }
      </PileList>
    </section>
  </div>
  if max(@piles.waiting.total, @piles.set_aside.total) > @limit {
    <p><button on.click={@limit += page_size}>"Show older puzzles"</button></p>
  }
}

action set_aside(circle_id: Text, date: Date) {
  overlap if running

  await Server.waiting.set_aside(circle_id, date)
  if await toasts.show_with_button("{dates.short(date)} is set aside.", "Undo") {
    await Server.waiting.put_back(circle_id, date)
  }
}
