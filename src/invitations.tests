import calls { Edit }
import tasks
import test_tabs { css, open_tab }
import server/scenarios { anonymous, becomes_true }
import ./circles { Details }
import ./helpers {
  address_of, brought_in, hosting, inkblots, inviting_circle, join_by_form, joined, on_screen,
  own_circle, send_invitation,
}
import ./main { play }

test "a host invites a friend, who creates an account and joins" with scenarios, test_tabs {
  play(() => {
    ann = hosting("Ann").open_tab("/circle")
    ann.type("Their name", "Bo")
    ann.type("Their email", "BO@Example.com")
    ann.click("Invite")
    expect ann.texts(css(".invited small")) == ["bo@example.com"]

    bo = open_tab("/", browser: "Bo's")
    join_by_form(bo, "Bo")
    expect bo.is_visible("Ann has invited you")
    expect bo.is_visible("If you join, the circle will be told your name and email address.")
    bo.click("Join The Inkblots")
    bo.click("Circle")
    expect bo.texts(css(".members strong")) == ["Bo (you)", "Ann"]
    expect not bo.is_visible("Invite")
    expect becomes_true(5s, () => ann.texts(css(".members strong")) == ["Ann (you)", "Bo"])
    expect ann.count(css(".invited")) == 0
  })
}

test "an invitation that's declined or withdrawn lets nobody in" with scenarios, test_tabs {
  play(() => {
    (ann, bo) = (hosting("Ann"), joined("Bo"))
    send_invitation(ann, "Bo")
    circle_id = inviting_circle(bo)
    if each(true, false) {
      bo.open_tab("/").click("No thank you, Ann")
    } else {
      ann.open_tab("/circle").click("Withdraw the invitation to Bo")
    }

    expect bo.send(Server.invitations.accept(circle_id)) fails e
      and e.message == "That invitation is no longer open."
    expect ann.send(Server.invitations.sent()).is_empty() and own_circle(ann).friends.is_empty()
  })
}

test "an invitation is only for its address, and for someone with no circle" with scenarios {
  play(() => {
    (ann, bo, stranger) = (hosting("Ann"), hosting("Bo"), joined("Mal"))
    send_invitation(ann, "Bo")
    accepting = Server.invitations.accept(inviting_circle(bo))
    expect stranger.send(Server.invitations.received()).is_empty()
    expect stranger.send(accepting) fails e and e.kind is :not_found
    expect bo.send(accepting) fails e and e.message.contains("leave yours first")
  })
}

test "someone who started a circle by mistake is shown the way to their friend's"
    with scenarios, test_tabs {
  play(() => {
    (ann, bo) = (hosting("Ann"), hosting("Bo"))
    send_invitation(ann, "Bo")
    tab = bo.open_tab("/")
    expect tab.is_visible("Ann has invited you") and tab.count(css("article .primary")) == 0
    tab.click("yours")
    tab.click("Leave this circle")
    expect tab.has_text(css("dialog"), "it will close for good")
    tab.click("Leave")
    tab.click("Join The Inkblots")
    expect tab.is_visible("Your match with Ann")
  })
}

test "only the host invites, sees invitations, withdraws them or renames the circle"
    with scenarios {
  play(() => {
    ann = hosting("Ann")
    bo = brought_in(ann, "Bo")
    send_invitation(ann, "Cy")
    expect bo.send(Server.invitations.sent()).is_empty()
    expect send_invitation(bo, "Di") fails e and e.kind is :forbidden
    expect bo.send(Server.invitations.withdraw(on_screen(bo), "cy@example.com")) fails e
      and e.kind is :forbidden
    renaming =
      Server.circles.rename(on_screen(bo), Edit.of(inkblots, Details { ..inkblots, name: "Bo's" }))
    expect bo.send(renaming) fails e and e.kind is :forbidden
  })
}

test "nobody is invited twice, or once they're in" with scenarios {
  play(() => {
    ann = hosting("Ann")
    _ = brought_in(ann, "Bo")
    send_invitation(ann, "Cy")
    for name in ["Ann", "bo", "CY"] {
      expect send_invitation(ann, name) fails e and e.message.contains("already")
    }
  })
}

test "of 12 invitations that a circle of two sends at once, 10 fit" with scenarios {
  play(() => {
    ann = hosting("Ann")
    _ = brought_in(ann, "Bo")
    replies = tasks.map_index(
      12,
      i => ann.post_call(Server.invitations.invite(on_screen(ann), "Pal", address_of("pal{i}"))),
    )
    expect replies.count(reply => reply.status() < 300) == 10
    expect replies.count(reply => reply.contains("A circle holds 12 people")) == 2
  })
}

test "an invitation that's declined frees its place in a full circle" with scenarios {
  play(() => {
    (ann, bo) = (hosting("Ann"), joined("Bo"))
    send_invitation(ann, "Bo")
    for i in 0..10 { send_invitation(ann, "pal{i}") }
    expect send_invitation(ann, "Di") fails e
      and e.message == "A circle holds 12 people, counting open invitations."

    bo.send(Server.invitations.decline(inviting_circle(bo)))
    send_invitation(ann, "Di")
    expect ann.send(Server.invitations.sent()).any(it => it.name == "Di")
  })
}

test "an address can be used to join just when a host can invite it" with scenarios {
  address = each(
    "Bo@Example.COM",
    "o'hara+puzzles@mail.example.com",
    "bo@xn--bcher-kva.example",
    "bo@bücher.example",
    "élise@example.com",
    "ｂo@example.com",
    "bo@example",
    "bo@example.com.",
  )

  play(() => {
    named = "\"name\": \"Bo\", \"email\": \"{address}\""
    ann = hosting("Ann")
    inviting =
      ann.post("/_calls/invitations/invite", "\{{named}, \"circle_id\": \"{on_screen(ann)}\"}")
    joining = anonymous().post("/_calls/account/join", "\{{named}, \"password\": \"a-password\"}")
    expect inviting.status() is 200 | 400 and joining.status() == inviting.status()
  })
}

test "what's typed beside a list of invitations comes back, though the list has changed"
    with scenarios, test_tabs {
  play(() => {
    (ann, bo) = (hosting("Ann"), joined("Bo"))
    (player, field) = if each(true, false) {
      (copy ann, "Their name")
    } else {
      (bo, "Your newspaper")
    }

    tab = player.open_tab("/circle")
    tab.type(field, "Dispatch")
    tab.click("Your account")
    send_invitation(ann, "Bo")
    tab.back()
    expect becomes_true(5s, () => tab.value(field) == "Dispatch")
  })
}
