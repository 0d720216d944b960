import tasks
import test_tabs { css }
import server/scenarios { TestClient, becomes_true, wait }
import ./circles { Details }
import ./helpers {
  address_of, admit, brought_in, february, hosting, id_of, inkblots, inviting_circle, joined,
  letter_at, monday_afternoon, on_screen, own_circle, play_out, previewed, rename_to, restart,
  send_invitation, solve, three_friends, walk_out, write_note,
}
import ./invitations
import ./main { play }
import ./matches
import ./puzzles
import ./waiting

test "a friend who goes sees nothing more, and those who stay keep their match"
    with scenarios, test_tabs {
  play(() => {
    ann = hosting("Ann")
    bo = brought_in(ann, "Bo")
    play_out(ann, bo, february(1), "LLLLL")
    solve(bo, february(9), 20)
    his_match = Server.matches.one(id_of("Ann", seen_by: bo))
    (anns, bos) = (ann.open_tab("/circle"), bo.open_tab("/circle"))
    if each(true, false) {
      bos.click("Leave this circle")
      bos.click("Leave")
    } else {
      anns.click("Remove Bo")
      anns.click("Remove them")
    }

    expect becomes_true(5s, () => bos.is_visible("Welcome, Bo") and anns.is_visible("Past rivals"))
    expect bo.send(his_match) fails e and e.kind is :forbidden
    expect bo.send(Server.puzzles.on(february(1))) fails e and e.kind is :forbidden
    expect ann.send(Server.waiting.piles(5)).waiting.total == 0

    anns.visit("/matches/{own_circle(ann).past_friends[0].id}")
    expect anns.texts(css(".sets")) == ["0", "1"]
      and anns.is_visible("Bo is no longer in the circle.")
    anns.click("Fri, Feb 5: You lost")
    expect anns.texts(css(".verdict")) == ["You lost by 10 minutes"]
    anns.click("Day after")
    expect anns.count(css(".attempts li")) == 0
  })
}

test "leaving and coming back gives no second try, and undoes no set" with scenarios {
  play(() => {
    ann = hosting("Ann")
    bo = brought_in(ann, "Bo")
    play_out(ann, bo, february(1), "WWWWWL")
    ann_id = id_of("Ann", seen_by: bo)
    before = bo.send(Server.matches.one(ann_id))
    walk_out(bo)
    admit(ann, "Bo", bo)

    expect solve(bo, february(1), 1) fails e and e.message.contains("already in")
    expect bo.send(Server.matches.one(ann_id)) == before and own_circle(ann).past_friends.is_empty()
  })
}

test "a host hands the circle over before she can leave" with scenarios, test_tabs {
  play(() => {
    ann = hosting("Ann")
    bo = brought_in(ann, "Bo")
    tab = ann.open_tab("/circle")
    expect not tab.is_visible("Leave this circle")
    expect walk_out(ann, is_last: each(true, false)) fails e and e.message.contains("needs a host")
    tab.click("Make Bo the host")
    tab.click("Hand it over")
    expect tab.is_visible("Leave this circle") and not tab.is_visible("Invite")
    expect own_circle(bo).is_host
  })
}

test "only the host removes a friend or hands over, and only to someone who's there"
    with scenarios {
  play(() => {
    ann = hosting("Ann")
    (bo, cy) = (brought_in(ann, "Bo"), brought_in(ann, "Cy"))
    (ann_id, cy_id) = (id_of("Ann", seen_by: bo), id_of("Cy", seen_by: bo))
    circle_id = on_screen(bo)
    for call in [
      Server.leaving.remove(circle_id, cy_id),
      Server.leaving.hand_over(circle_id, cy_id),
    ] {
      expect bo.send(call) fails e and e.kind is :forbidden
    }

    walk_out(cy)
    for id in [ann_id, cy_id] {
      expect ann.send(Server.leaving.remove(on_screen(ann), id)) fails e and e.kind is :not_found
      expect ann.send(Server.leaving.hand_over(on_screen(ann), id)) fails e and e.kind is :not_found
    }
  })
}

test "nobody closes a circle on a screen that still showed a friend in it" with scenarios {
  play(() => {
    ann = hosting("Ann")
    walk_out(brought_in(ann, "Bo"))
    expect walk_out(ann) fails e and e.message.contains("look again")
  })
}

test "if a host closes her circle as a friend accepts, just one of them succeeds" with scenarios {
  play(() => {
    (ann, bo) = (hosting("Ann"), joined("Bo"))
    send_invitation(ann, "Bo")
    accepting = Server.invitations.accept(inviting_circle(bo))
    closing = Server.leaving.leave(own_circle(ann).id, true)
    closer = each(0, 1)
    replies = tasks.map_index(2, i => {
      if i == closer { ann.post_call(closing) } else { bo.post_call(accepting) }
    })

    expect replies.count(reply => reply.status() < 300) == 1
    expect (ann.send(Server.circles.mine()) is none) == (bo.send(Server.circles.mine()) is none)
  })
}

test "closing a circle withdraws its invitations, and no other circle's" with scenarios {
  play(() => {
    (ann, bo, cy) = (hosting("Ann"), hosting("Bo"), joined("Cy"))
    send_invitation(ann, "Cy")
    closed_id = inviting_circle(cy)
    send_invitation(bo, "Cy")
    walk_out(ann, is_last: true)

    expect cy.send(Server.invitations.received()).map(it => it.host_name) == ["Bo"]
    expect cy.send(Server.invitations.accept(closed_id)) fails e and e.kind is :not_found
    expect ann.send(Server.invitations.invite(closed_id, "Ann", address_of("Ann"))) fails e
      and e.kind is :forbidden
  })
}

test "a Leave that's held up doesn't take someone out of their next circle"
    with scenarios, test_tabs {
  play(() => {
    (ann, cy, is_last) = (hosting("Ann"), hosting("Cy"), each(true, false))
    bo = if is_last { hosting("Bo") } else { brought_in(ann, "Bo") }
    tab = bo.open_tab("/circle")
    tab.click("Leave this circle")
    tab.set_network(:offline)
    tab.click("Leave")

    // He gives up on that device, and does it on another.
    laptop = bo.open_tab("/circle", browser: "laptop")
    laptop.click("Leave this circle")
    laptop.click("Leave")
    if is_last { bo.send(Server.circles.start(inkblots)) } else { admit(cy, "Bo", bo) }

    solve(bo, february(1), 20)
    tab.set_network(:ok)
    wait(45s)
    expect bo.send(Server.circles.mine()) is not none
    expect bo.send(Server.puzzles.on(february(1))).mine?.minutes == 20
  })
}

// ## The names of those who have gone

// Cy beats Ann on February 5, is rude about it, and enters the 6th. She removes him, and he then
// calls himself Bo. Returns her and him.
fn after_removing_cy() -> (TestClient, TestClient) {
  (ann, _, cy) = monday_afternoon()
  solve(ann, february(5), 30)
  solve(cy, february(5), 20)
  write_note(cy, february(5), "Ann, you cheat")
  solve(cy, february(6), 20)
  ann.send(Server.leaving.remove(on_screen(ann), id_of("Cy", seen_by: ann)))
  rename_to(cy, "Bo")
  (ann, cy)
}

fn expect_anns_pages_to_say(ann: TestClient, name: Str) {
  tab = ann.open_tab("/")
  expect tab.texts(css(".notes small")) == ["{name}, about the puzzle of Fri, Feb 5"]
  tab.visit("/puzzles/2027-02-05")
  expect tab.texts(css(".notes span")) == ["{name}, now"]
  for day in [5, 6] {
    tab.visit("/puzzles/2027-02-0{day}")
    expect tab.texts(css(".attempts strong")) == ["Bo", name]
  }

  tab.visit("/circle")
  tab.click(css("main a", showing: name))
  expect tab.texts(css("h1")) == ["You and {name}"]
  tab.close()
}

test "someone who has been removed can't pass as a friend by changing his name"
    with scenarios, test_tabs {
  is_restarted = each(false, true)
  play(() => {
    (ann, cy) = after_removing_cy()
    if is_restarted { restart() }

    his_account = cy.open_tab("/account")
    expect his_account.value("Your name") == "Bo"
    his_account.close()
    expect_anns_pages_to_say(ann, "Cy")
    preview = previewed(ann)
    expect preview.filter(line => line.contains("Cy")) == [
      "- Friday 5 February 2027: Cy beat you.",
      "  Yours: no lookups, 30 minutes. Cy's: no lookups, 20 minutes.",
      "Your match with Cy: it's 0–0 in sets, and Cy leads 1–0 in this set.",
      "- Cy, on the puzzle of Friday 5 February 2027:",
    ]

    expect letter_at("Ann", 2, 12) == preview
  })
}

fn past_names(player: TestClient) -> List<Text> {
  own_circle(player).past_friends.map(it => copy it.name)
}

test "each circle knows someone by the name that he had when he went, until he's back"
    with scenarios, test_tabs {
  play(() => {
    (ann, cy) = after_removing_cy()
    di = hosting("Di")
    admit(di, "Cy", cy)
    rename_to(cy, "Cyril")
    expect own_circle(di).friends.map(it => copy it.name) == ["Cyril"] and past_names(ann) == ["Cy"]

    walk_out(cy)
    admit(ann, "Cy", cy)
    rename_to(cy, "C. Jones")
    expect_anns_pages_to_say(ann, "C. Jones")
    expect past_names(di) == ["Cyril"]

    walk_out(cy)
    rename_to(cy, "Zed")
    expect past_names(ann) == ["C. Jones"] and past_names(di) == ["Cyril"]
  })
}

test "someone who has gone may invite those he left, under his present name"
    with scenarios, test_tabs {
  play(() => {
    (ann, _, cy) = three_friends()
    ann.send(Server.leaving.remove(on_screen(ann), id_of("Cy", seen_by: ann)))
    rename_to(cy, "Cyril")
    cy.send(Server.circles.start(Details { ..inkblots, name: "The Rebels" }))
    send_invitation(cy, "Ann")

    (tab, before) = (ann.open_tab("/circle"), own_circle(ann))
    expect tab.is_visible("Cyril has invited you") and tab.is_visible("Your match with Cy")
    tab.click("No thank you, Cyril")
    expect not tab.screen().contains("Cyril") and not tab.screen().contains("The Rebels")
    expect tab.is_visible("Your match with Cy") and own_circle(ann) == before
  })
}
