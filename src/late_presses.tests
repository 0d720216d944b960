// What becomes of a press that arrives after its player has changed circles.
import test_tabs { BrowserTab, css }
import server/scenarios { StoredRow, TestClient, stored_rows, wait }
import ./circles
import ./helpers {
  admit, brought_in, clearing, february, fill_in, hosting, inkblots, joined, march, on_screen,
  send_invitation, solve, walk_out, write_note,
}
import ./leaving
import ./main { play }
import ./notices
import ./puzzles
import ./remarks
import ./waiting

const too_late = "You're no longer in the circle that this was for, so nothing was saved."

// Bo is in Ann's circle. Cy hosts another, where he has entered March 1.
fn two_circles() -> (TestClient, TestClient, TestClient) {
  (ann, cy) = (hosting("Ann"), hosting("Cy"))
  solve(cy, march(1), 30)
  (ann, brought_in(ann, "Bo"), cy)
}

fn move_bo(bo: TestClient, to: TestClient) {
  walk_out(bo)
  admit(to, "Bo", bo)
}

type Delay = offline | question_left_open

// Bo enters 55 minutes and 4 lookups for March 1, and something else happens before they arrive.
fn enter_late(tab: BrowserTab, delay: Delay, meanwhile: fn()) {
  fill_in(tab, "55", "4")
  if delay is :offline {
    tab.set_network(:offline)
    tab.click("Yes, put them in")
    wait(15s)
    meanwhile()
    tab.set_network(:ok)
  } else {
    meanwhile()
    wait(10m)
    tab.click("Yes, put them in")
  }

  wait(45s)
}

test "figures for one circle aren't fixed in their player's next" with scenarios, test_tabs {
  (delay, screen) = (each(Delay.all), each("/", "/puzzles/2027-03-01"))
  play(() => {
    (ann, bo, cy) = two_circles()
    tab = bo.open_tab(screen)
    enter_late(tab, delay, () => move_bo(bo, to: cy))
    for host in [ann, cy] {
      expect host.send(Server.puzzles.on(march(1))).friends.all(it => it.attempt is :not_yet)
    }

    expect tab.screen().contains(too_late)
    tab.visit("/puzzles/2027-03-01")
    expect tab.count(css(".sealed")) == 1
    fill_in(tab, "25", "0")
    tab.click("Yes, put them in")
    expect tab.texts(css(".verdict")) == ["You won by 5 minutes"]
  })
}

test "figures are saved if their player has only left and come back" with scenarios, test_tabs {
  (delay, screen) = (each(Delay.all), each("/", "/puzzles/2027-03-01"))
  play(() => {
    (ann, bo, _) = two_circles()
    tab = bo.open_tab(screen)
    enter_late(tab, delay, () => move_bo(bo, to: ann))
    expect tab.texts(css(".own-figures dd")) == ["55", "4"]
  })
}

test "someone who has only left is told that his figures weren't saved" with scenarios, test_tabs {
  screen = each("/", "/puzzles/2027-03-01")
  play(() => {
    (ann, bo, _) = two_circles()
    tab = bo.open_tab(screen)
    enter_late(tab, :offline, () => walk_out(bo))
    expect ann.send(Server.puzzles.on(march(1))).friends.is_empty()
    expect tab.screen().contains(too_late)
  })
}

test "a page that sees its player leave takes its question back" with scenarios, test_tabs {
  screen = each("/", "/puzzles/2027-03-01")
  play(() => {
    (_, bo, _) = two_circles()
    tab = bo.open_tab(screen)
    fill_in(tab, "55", "4")
    walk_out(bo)
    wait(5s)
    expect not tab.is_visible("Yes, put them in")
    expect tab.screen().contains("This page changed before you could answer")
  })
}

// Unless he enters the puzzle there too, the form has gone by the time that the note is refused.
test "a note for one circle isn't saved in its author's next" with scenarios, test_tabs {
  enters_it_there = each(true, false)
  play(() => {
    (_, bo, cy) = two_circles()
    solve(bo, march(1), 20)
    tab = bo.open_tab("/puzzles/2027-03-01")
    tab.type("Leave a note", "Just between us")
    tab.set_network(:offline)
    tab.click("Add my note")
    move_bo(bo, to: cy)
    if enters_it_there { solve(bo, march(1), 25) }
    tab.set_network(:ok)
    wait(45s)
    expect cy.send(Server.remarks.on(march(1))).is_empty() and stored_rows("remarks").is_empty()
    expect tab.screen().contains(too_late)
  })
}

// ## The other presses that change a circle

table Press | screen: Str | buttons: [Str] {
  set_aside | "/waiting"  | ["Set aside Mon, Feb 1"]
  put_back  | "/waiting"  | ["Put back Tue, Feb 2"]
  invite    | "/circle"   | ["Invite"]
  withdraw  | "/circle"   | ["Withdraw the invitation to Di"]
  rename    | "/circle"   | ["Save"]
  remove    | "/circle"   | ["Remove Cy", "Remove them"]
  hand_over | "/circle"   | ["Make Cy the host", "Hand it over"]
}

// Bo starts a circle in which each of those would work.
fn furnish_circle(bo: TestClient, cy: TestClient) {
  bo.send(Server.circles.start(inkblots))
  admit(bo, "Cy", cy)
  send_invitation(bo, "Di")
  for day in [1, 2] { solve(cy, february(day), 20) }
  bo.send(Server.waiting.set_aside(on_screen(bo), february(2)))
}

fn circles_rows() -> List<StoredRow> {
  ["circles", "memberships", "invitations", "set_aside"].flat_map(name => stored_rows(name))
}

test "no press that's held up changes its player's next circle, however alike the two are"
    with scenarios, test_tabs {
  (press, has_moved) = (each(Press.all), each(false, true))
  play(() => {
    (bo, cy) = (joined("Bo"), joined("Cy"))
    furnish_circle(bo, cy)
    tab = bo.open_tab(press.screen)
    if press is :rename { tab.type("Your newspaper", "The Gazette") }
    if press is :invite {
      tab.type("Their name", "Zed")
      tab.type("Their email", "zed@example.com")
    }

    tab.set_network(:offline)
    for button in press.buttons { tab.click(button) }
    if has_moved {
      walk_out(cy)
      walk_out(bo, is_last: true)
      furnish_circle(bo, cy)
    }

    before = circles_rows()
    tab.set_network(:ok)
    wait(20s)
    expect (circles_rows() == before) == has_moved
    expect tab.screen().contains(too_late) == has_moved
  })
}

// ## The presses that have answers of their own

test "a late Leave or Got it finds its player in no circle, or leaves him in his next"
    with scenarios {
  play(() => {
    (ann, bo, cy) = two_circles()
    _ = brought_in(ann, "Di")
    going = Server.leaving.leave(on_screen(bo), false)
    got_it = clearing(bo.send(Server.notices.unread())[0])
    walk_out(bo)
    for call in [going, got_it] {
      expect bo.send(call) fails e
        and (e.kind, e.message) == (:forbidden, "You aren't in a circle.")
    }

    admit(cy, "Bo", bo)
    before = stored_rows("joinings")
    expect bo.send(going) fails e
      and (e.kind, e.message) == (:invalid, "You've already left that circle.")
    bo.send(got_it)
    expect stored_rows("joinings") == before and on_screen(bo) == on_screen(cy)
  })
}

test "a late Erase doesn't find its note from its author's next circle" with scenarios {
  play(() => {
    (_, bo, cy) = two_circles()
    solve(bo, march(1), 20)
    write_note(bo, march(1), "For Ann")
    erasing = Server.remarks.erase(bo.send(Server.remarks.on(march(1)))[0].id)
    walk_out(bo)
    expect bo.send(erasing) fails e and e.message == "You aren't in a circle."

    admit(cy, "Bo", bo)
    solve(bo, march(1), 20)
    write_note(bo, march(1), "For Cy")
    expect bo.send(erasing) fails e and e.message == "That note has already been erased."
    expect stored_rows("remarks").size == 2
  })
}
