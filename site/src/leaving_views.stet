// The buttons that change who is in a circle, and who hosts it. Each asks first.
import router
import widgets/dialog
import ../../src/access { Friend }
import ../../src/circles { OwnCircle }
import ../../src/leaving

pub view HostButtons(circle_id: Str, friend: Friend) {
  fn hand_over() {
    detail = "They'll invite and remove people in your place, and only they can hand it back."
    if await dialog.confirm("Make {friend.name} the host?", detail, accept: "Hand it over") {
      await Server.leaving.hand_over(circle_id, friend.id)
    }
  }

  fn remove() {
    detail = "They'll no longer see the circle. Your match is kept, and you can invite them back."
    if await dialog.confirm(
      "Remove {friend.name}?",
      detail,
      accept: "Remove them",
      is_destructive: true,
    ) {
      await Server.leaving.remove(circle_id, friend.id)
    }
  }

  <span class="row">
    <button aria-label="Make {friend.name} the host" on.click={await hand_over()}>
      "Make host"
    </button>
    <button aria-label="Remove {friend.name}" on.click={await remove()}>"Remove"</button>
  </span>
}

pub view Leaving(circle: OwnCircle) {
  fn leave() {
    is_last = circle.friends.is_empty()
    detail = if is_last {
      "You're the last one in it, so it will close for good, and you'll lose its puzzles and matches."
    } else {
      "You'll no longer see your puzzles or matches. They'll be as you left them if you're invited back."
    }

    if await dialog.confirm(
      "Leave {circle.details.name}?",
      detail,
      accept: "Leave",
      is_destructive: true,
    ) {
      await Server.leaving.leave(circle.id, is_last)
      router.push("/")
    }
  }

  if circle.is_host and not circle.friends.is_empty() {
    <p class="muted">"To leave the circle, first make a friend its host."</p>
  } else {
    <p><button on.click={await leave()}>"Leave this circle"</button></p>
  }
}
