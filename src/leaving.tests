import tasks
import test_tabs { css }
import server/scenarios { TestClient, becomes_true, wait }
import ./account { joined }
import ./circles { circle_of, hosting, inkblots }
import ./invitations { address_of, brought_in, inviting_circle }
import ./main { play }
import ./matches { id_of, play_out }
import ./puzzles { february, solve }
import ./waiting

// The player leaves the circle that they're in now.
pub fn walk_out(player: TestClient, is_last: Bool = false) {
  player.send(Server.leaving.leave(circle_of(player).id, is_last))
}

test "a friend who goes sees nothing more, and those who stay keep their match"
    with scenarios, test_tabs {
  play(() => {
    ann = hosting("Ann")
    bo = brought_in(ann, "Bo")
    play_out(ann, bo, february(1), "LLLLL")
    solve(bo, february(9), 20)
    his_match = Server.matches.one(id_of("Ann", seen_by: bo))
    (anns, bos) = (ann.open_tab("/circle"), bo.open_tab("/circle"))
    if each(true, false) {
      bos.click("Leave this circle")
      bos.click("Leave")
    } else {
      anns.click("Remove Bo")
      anns.click("Remove them")
    }

    expect becomes_true(5s, () => bos.is_visible("Welcome, Bo") and anns.is_visible("Past rivals"))
    expect bo.send(his_match) fails e and e.kind is :forbidden
    expect bo.send(Server.puzzles.on(february(1))) fails e and e.kind is :forbidden
    expect ann.send(Server.waiting.piles(5)).waiting.total == 0

    anns.visit("/matches/{circle_of(ann).past_friends[0].id}")
    expect anns.texts(css(".sets")) == ["0", "1"]
      and anns.is_visible("Bo is no longer in the circle.")
    anns.click("Fri, Feb 5: You lost")
    expect anns.texts(css(".verdict")) == ["You lost by 10 minutes"]
    anns.click("Day after")
    expect anns.count(css(".attempts li")) == 0
  })
}

test "leaving and coming back gives no second try, and undoes no set" with scenarios {
  play(() => {
    ann = hosting("Ann")
    bo = brought_in(ann, "Bo")
    play_out(ann, bo, february(1), "WWWWWL")
    ann_id = id_of("Ann", seen_by: bo)
    before = bo.send(Server.matches.one(ann_id))
    walk_out(bo)
    ann.send(Server.invitations.invite("Bo", address_of("Bo")))
    bo.send(Server.invitations.accept(inviting_circle(bo)))

    expect solve(bo, february(1), 1) fails e and e.message.contains("already in")
    expect bo.send(Server.matches.one(ann_id)) == before and circle_of(ann).past_friends.is_empty()
  })
}

test "a host hands the circle over before she can leave" with scenarios, test_tabs {
  play(() => {
    ann = hosting("Ann")
    bo = brought_in(ann, "Bo")
    tab = ann.open_tab("/circle")
    expect not tab.is_visible("Leave this circle")
    expect walk_out(ann, is_last: each(true, false)) fails e and e.message.contains("needs a host")
    tab.click("Make Bo the host")
    tab.click("Hand it over")
    expect tab.is_visible("Leave this circle") and not tab.is_visible("Invite")
    expect circle_of(bo).is_host
  })
}

test "only the host removes a friend or hands over, and only to someone who's there"
    with scenarios {
  play(() => {
    ann = hosting("Ann")
    (bo, cy) = (brought_in(ann, "Bo"), brought_in(ann, "Cy"))
    (ann_id, cy_id) = (id_of("Ann", seen_by: bo), id_of("Cy", seen_by: bo))
    for call in [Server.leaving.remove(cy_id), Server.leaving.hand_over(cy_id)] {
      expect bo.send(call) fails e and e.kind is :forbidden
    }

    walk_out(cy)
    for id in [ann_id, cy_id] {
      expect ann.send(Server.leaving.remove(id)) fails e and e.kind is :not_found
      expect ann.send(Server.leaving.hand_over(id)) fails e and e.kind is :not_found
    }
  })
}

test "nobody closes a circle on a screen that still showed a friend in it" with scenarios {
  play(() => {
    ann = hosting("Ann")
    walk_out(brought_in(ann, "Bo"))
    expect walk_out(ann) fails e and e.message.contains("look again")
  })
}

test "if a host closes her circle as a friend accepts, just one of them succeeds" with scenarios {
  play(() => {
    (ann, bo) = (hosting("Ann"), joined("Bo"))
    ann.send(Server.invitations.invite("Bo", address_of("Bo")))
    accepting = Server.invitations.accept(inviting_circle(bo))
    closing = Server.leaving.leave(circle_of(ann).id, true)
    closer = each(0, 1)
    replies = tasks.map_index(2, i => {
      if i == closer { ann.post_call(closing) } else { bo.post_call(accepting) }
    })

    expect replies.count(reply => reply.status() < 300) == 1
    expect (ann.send(Server.circles.mine()) is none) == (bo.send(Server.circles.mine()) is none)
  })
}

test "closing a circle withdraws its invitations, and no other circle's" with scenarios {
  play(() => {
    (ann, bo, cy) = (hosting("Ann"), hosting("Bo"), joined("Cy"))
    ann.send(Server.invitations.invite("Cy", address_of("Cy")))
    closed_id = inviting_circle(cy)
    bo.send(Server.invitations.invite("Cy", address_of("Cy")))
    walk_out(ann, is_last: true)

    expect cy.send(Server.invitations.received()).map(it => it.host_name) == ["Bo"]
    expect cy.send(Server.invitations.accept(closed_id)) fails e and e.kind is :not_found
    expect ann.send(Server.invitations.invite("Ann", address_of("Ann"))) fails e
      and e.kind is :forbidden
  })
}

test "a Leave that's held up doesn't take someone out of their next circle"
    with scenarios, test_tabs {
  play(() => {
    (ann, cy, is_last) = (hosting("Ann"), hosting("Cy"), each(true, false))
    bo = if is_last { hosting("Bo") } else { brought_in(ann, "Bo") }
    tab = bo.open_tab("/circle")
    tab.click("Leave this circle")
    tab.set_network(:offline)
    tab.click("Leave")

    // He gives up on that device, and does it on another.
    laptop = bo.open_tab("/circle", browser: "laptop")
    laptop.click("Leave this circle")
    laptop.click("Leave")
    if is_last {
      bo.send(Server.circles.start(inkblots))
    } else {
      cy.send(Server.invitations.invite("Bo", address_of("Bo")))
      bo.send(Server.invitations.accept(inviting_circle(bo)))
    }

    solve(bo, february(1), 20)
    tab.set_network(:ok)
    wait(45s)
    expect bo.send(Server.circles.mine()) is not none
    expect bo.send(Server.puzzles.on(february(1))).mine?.minutes == 20
  })
}
