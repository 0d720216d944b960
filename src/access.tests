import calls { Edit }
import server/access_test { Customer }
import server/scenarios { Reply, TestClient, becomes_true, move_clock }
import server/two_worlds
import ../share/figures { Figures, Minutes }
import ./account
import ./circles { Details }
import ./helpers {
  admit, ask_for, brought_in, clearing, february, hosting, id_of, inkblots, joined, letters_to,
  on_screen, play_out, send_invitation, solve, stop_code_in, three_friends, walk_out, write_note,
}
import ./invitations
import ./leaving
import ./main { play }
import ./matches
import ./morning_letter
import ./notices
import ./puzzles
import ./record
import ./remarks
import ./subscriptions
import ./waiting

// This fails if someone in one circle can see or change anything in another. It finds each export
// by itself.
test "each route keeps circles apart" with scenarios {
  set_time_limit(5m)
  access_test.run(play, set_up_circle, [
    :shared("/_calls/account/join"),
    :shared("/_calls/reset/*"),
    :shared_input("POST /_calls/subscriptions/stop", "code"),
  ])
}

// Entering her own figures is how Ann is meant to find out.
const entering = "POST /_calls/puzzles/enter"

// This plays a scene twice, changing only Bo's figures, and fails if any reply to Ann differs. She
// is the host, and has solved other puzzles. Cy has solved this one, so it counts between those
// two.
test "nothing that Ann is sent depends on figures for a puzzle that she hasn't solved"
    with scenarios {
  set_time_limit(5m)
  two_worlds.run(play, except: [entering], worlds => {
    ann = hosting("Ann")
    (bo, cy) = (brought_in(ann, "Bo"), brought_in(ann, "Cy"))
    ask_for(ann, :daily)
    for player in [copy ann, copy bo, copy cy] { solve(player, february(1), 20) }
    solve(cy, february(2), 20, lookups: 1)
    _ = worlds.secretly_either(
      owner: bo,
      outsiders: [ann],
      () => bo.post_call(Server.puzzles.enter(on_screen(bo), february(2), Figures {
        minutes: 9,
        lookups: 0,
      })),
      () => bo.post_call(Server.puzzles.enter(on_screen(bo), february(2), Figures {
        minutes: 70,
        lookups: 4,
      })),
    )
    _ = ann.send(Server.puzzles.on(february(2)))
    _ = ann.send(Server.matches.one(id_of("Bo", seen_by: ann)))
  })
}

test "nothing that Ann is sent depends on a remark about a puzzle that she hasn't solved"
    with scenarios {
  set_time_limit(5m)
  two_worlds.run(play, except: [entering], worlds => {
    ann = hosting("Ann")
    bo = brought_in(ann, "Bo")
    ask_for(ann, :daily)
    solve(ann, february(1), 20)
    solve(bo, february(2), 20)
    _ = worlds.secretly_either(
      owner: bo,
      outsiders: [ann],
      () => bo.post_call(Server.remarks.add(on_screen(bo), february(2), "It's OCELOT")),
      () => bo.post_call(Server.remarks.add(on_screen(bo), february(2), "It's a pun")),
    )
    _ = ann.send(Server.remarks.on(february(2)))
  })
}

type AfterTheSecret = ann_sets_it_aside | bo_leaves | bo_is_removed_and_comes_back

// The secret is Bo's figures for February 2, or his remark on it. Cy has solved that puzzle and can
// see it. Ann hasn't, and is at set point against Bo.
test "a puzzle stays sealed when it's set aside, and when its solver goes" with scenarios {
  set_time_limit(5m)
  (turn, is_remark) = (each(AfterTheSecret.all), each(false, true))
  two_worlds.run(play, except: [entering], worlds => {
    cy = hosting("Cy")
    (ann, bo) = (brought_in(cy, "Ann"), brought_in(cy, "Bo"))
    bo_id = id_of("Bo", seen_by: ann)
    ask_for(ann, :daily)
    play_out(ann, bo, february(3), "WWWW")
    solve(cy, february(2), 20, lookups: 1)
    if is_remark { solve(bo, february(2), 20) }
    _ = worlds.secretly_either(
      owner: cy,
      outsiders: [ann],
      () => keep_secret(bo, is_remark, 9),
      () => keep_secret(bo, is_remark, 70),
    )

    match turn {
      :ann_sets_it_aside => ann.send(Server.waiting.set_aside(on_screen(ann), february(2)))
      :bo_leaves => walk_out(bo)
      :bo_is_removed_and_comes_back => {
        cy.send(Server.leaving.remove(on_screen(cy), bo_id))
        admit(cy, "Bo", bo)
      }
    }

    _ = ann.send(Server.matches.one(bo_id))
    _ = ann.send(Server.puzzles.on(february(2)))
    _ = ann.send(Server.remarks.on(february(2)))
  })
}

fn keep_secret(solver: TestClient, is_remark: Bool, minutes: Minutes) -> Reply {
  if is_remark {
    return solver.post_call(Server.remarks.add(on_screen(solver), february(2), "It took {minutes}"))
  }

  solver.post_call(Server.puzzles.enter(on_screen(solver), february(2), Figures {
    minutes,
    lookups: 1,
  }))
}

// privacy.stet proves this of the queries, and this also tries the mutations.
test "nothing that a friend is sent depends on what Ann has set aside" with scenarios {
  set_time_limit(5m)
  do_friends_leave = each(false, true)
  two_worlds.run(play, worlds => {
    bo = hosting("Bo")
    (ann, cy) = (brought_in(bo, "Ann"), brought_in(bo, "Cy"))
    for friend in [copy bo, copy cy] { ask_for(friend, :daily) }
    play_out(ann, bo, february(1), "W")
    for day in [2, 3] { solve(bo, february(day), 20) }
    _ = worlds.secretly(
      owner: ann,
      outsiders: [copy bo, copy cy],
      () => ann.post_call(Server.waiting.set_aside(on_screen(ann), february(2))),
    )

    for friend in [copy bo, copy cy] {
      _ = friend.send(Server.matches.one(id_of("Ann", seen_by: friend)))
    }

    // The test can't make up these calls for itself.
    if do_friends_leave {
      walk_out(cy)
      bo.send(Server.leaving.hand_over(on_screen(bo), id_of("Ann", seen_by: bo)))
      walk_out(bo)
    }
  })
}

// Cy has a game and a note in Ann's circle, and has left her a puzzle, before he goes.
test "nothing that a circle is sent depends on what someone does after he has gone" with scenarios {
  set_time_limit(5m)
  is_removed = each(false, true)
  two_worlds.run(play, worlds => {
    (ann, bo, cy) = three_friends()
    cy_id = id_of("Cy", seen_by: ann)
    ask_for(ann, :daily)
    play_out(ann, cy, february(1), "LLLLL")
    write_note(cy, february(5), "Slowcoach")
    solve(cy, february(6), 20)
    ann.send(Server.waiting.set_aside(on_screen(ann), february(6)))
    if is_removed { ann.send(Server.leaving.remove(on_screen(ann), cy_id)) } else { walk_out(cy) }
    cy.send(Server.circles.start(inkblots))
    _ = worlds.secretly(owner: cy, outsiders: [ann, bo], () => {
      solve(cy, february(5), 9)
      write_note(cy, february(5), "It's OCELOT")
      ask_for(cy, :daily)
      cy.post_call(Server.account.rename(Edit.of("Cy", "Bo")))
    })

    _ = ann.send(Server.matches.one(cy_id))
    _ = ann.send(Server.matches.sets_ended_by(february(5)))
    _ = ann.send(Server.remarks.on(february(5)))
  })
}

// This is called for each of two circles, on one server. Every text has `name` in it, which is how
// a leak is recognized. It sends the requests that the test can't make up for itself. After any
// change here, see that the report has no "not tested" line for this test.
fn set_up_circle(name: Str) -> Customer {
  host = joined(name)
  host.send(Server.circles.start(Details { name: "{name} circle", paper: "{name} paper" }))
  friend = brought_in(host, "pal-{name}")
  host.send(clearing(host.send(Server.notices.unread())[0]))

  // A leaver only tries entering a puzzle if he's here before the first is entered.
  leaver = brought_in(host, "left-{name}")
  _ = leaver.send(Server.matches.one(id_of(name, seen_by: leaver)))
  removing =
    host.new_call(Server.leaving.remove(on_screen(host), id_of("left-{name}", seen_by: host)))
  (newcomer, goer) = (invitee(name, host), brought_in(host, "gone-{name}"))
  refused: List<(TestClient, Text)> = [(signed_out(name), "/_calls/account/profile")]

  stop_a_letter(name, host, friend)
  ask_for(host, :daily)
  play_a_set(name, host, friend)
  read_what_only_she_has(host)

  // This only works once, so it comes last, and the others try it first.
  walk_out(goer)

  // The test needs a spare invitation to find a way of accepting one.
  send_invitation(host, "gone-{name}")

  // The test finds its way of leaving as whoever is first. A host has to hand over before she
  // leaves, and could then no longer remove the leaver, who would never get to try it.
  Customer { people: [friend, host, newcomer, goer], refused, leavers: [(leaver, removing)] }
}

// These would show the friend nothing that could leak.
fn read_what_only_she_has(host: TestClient) {
  _ = host.send(Server.invitations.sent())
  _ = host.send(Server.morning_letter.preview())
  _ = host.send(Server.record.month(february(1)))
  _ = host.send(Server.record.totals())
}

// This takes long enough for everyone to go quiet.
fn stop_a_letter(name: Str, host: TestClient, friend: TestClient) {
  _ = brought_in(host, "quiet-{name}")
  ask_for(host, :daily)
  solve(friend, february(20), 30)
  move_clock(240h)
  expect becomes_true(20s, () => not letters_to(name).is_empty())
  host.send(Server.subscriptions.stop(stop_code_in(letters_to(name)[0])))
}

fn play_a_set(name: Str, host: TestClient, friend: TestClient) {
  play_out(host, friend, february(1), "WWWWW")
  _ = host.send(Server.matches.sets_ended_by(february(5)))
  for day in [6, 7] { solve(friend, february(day), 30) }
  host.send(Server.waiting.set_aside(on_screen(host), february(6)))
  write_note(host, february(1), "{name} remark")
  write_note(friend, february(1), "{name} reply")
  _ = host.send(Server.remarks.on(february(1)))

  // Totals have no text, so a time that differs between the circles tells theirs apart.
  solve(host, february(13), 1_000 + name.size)
}

// Returns someone whom the host has invited. The host gets an invitation of her own, too.
fn invitee(name: Str, host: TestClient) -> TestClient {
  neighbor = joined("next-{name}")
  neighbor.send(Server.circles.start(Details { name: "{name} annex", paper: "{name} paper" }))
  send_invitation(neighbor, name)
  _ = host.send(Server.invitations.received())

  newcomer = joined("new-{name}")
  send_invitation(host, "new-{name}")
  newcomer
}

fn signed_out(name: Str) -> TestClient {
  joined("spare-{name}").send(Server.account.change_password("a-password", "another-password"))
  client = joined("old-{name}")
  expect client.post("/_calls/sign_out", "").status() == 204
  client
}
