import calls { Edit }
import server/scenarios {
  Checkpoint, TestClient, becomes_true, checkpoint, last_as_reply, set_peer, start, wait,
}
import ./circles { Details, OwnCircle }
import ./helpers {
  address_of, begin_taking_mail, hosting, id_of, inkblots, inviting_circle, joined, on_screen,
  own_circle, restart, send_invitation, take_text, walk_out,
}
import ./invitations
import ./leaving
import ./main { play }
import ./state { Invitation }

test "an invitation is mailed, and says who it's from and where to go" with scenarios {
  play(() => {
    (ann, since) = (hosting("Ann"), checkpoint())
    send_invitation(ann, "Bo")
    expect becomes_true(20s, () => not since.outgoing_calls("MAIL bo@example.com").is_empty())
    letter = last_as_reply(since.outgoing_calls("MAIL bo@example.com")).body
    expect letter.contains("Ann has invited you to join The Inkblots")
    expect letter.contains("https://app.example")
    expect letter.contains("the circle will be told your name and email address")
  })
}

test "a name with line breaks is refused, and makes no invitation or letter" with scenarios {
  play(() => {
    (ann, since) = (hosting("Ann"), checkpoint())
    forged = "customer,\n\nYour parcel is held. Pay at evil.example"
    reply = ann.post_call(Server.invitations.invite(on_screen(ann), forged, address_of("stranger")))
    wait(1m)
    expect since.outgoing_calls("MAIL stranger@example.com").map(it => copy it.body) == []
    expect reply.status() == 400 and ann.send(Server.invitations.sent()).is_empty()
    for _ in 0..24 {
      send_invitation(ann, "Bo")
      ann.send(Server.invitations.withdraw(on_screen(ann), "bo@example.com"))
    }
  })
}

test "a letter has a space for each control character in a name from older data" {
  saved = InvitationLetter {
    to: "di@example.com",
    name: "Di\r\nDale",
    host_name: "Zoë\tO'Brien",
    circle_name: "Ink\u{2028}blots",
    paper: "人民\u{85}日报\u{2029}",
  }

  letter = wording(saved, "https://app.example")
  expect letter.lines()[..4] == [
    "Dear Di  Dale,",
    "",
    "Zoë O'Brien has invited you to join Ink blots, who compare notes on the",
    "crossword in 人民 日报 , whenever each of them gets around to it.",
  ]
}

test "inviting and withdrawing can't send more than 24 mails a day" with scenarios {
  play(() => {
    ann = hosting("Ann")
    inviting = Server.invitations.invite(on_screen(ann), "Bo", address_of("Bo"))
    for _ in 0..24 {
      ann.send(inviting)
      ann.send(Server.invitations.withdraw(on_screen(ann), "bo@example.com"))
    }

    expect ann.send(inviting) fails e and e.message.contains("Try again tomorrow")
    wait(24h)
    ann.send(inviting)
  })
}

test "an invitation that's withdrawn while the relay is down isn't mailed" with scenarios {
  play(() => {
    (ann, since) = (hosting("Ann"), checkpoint())
    set_peer("smtp", :down)
    ann.send(Server.invitations.invite(on_screen(ann), "Bo", address_of("Bob")))
    wait(1m)
    ann.send(Server.invitations.withdraw(on_screen(ann), "bob@example.com"))
    set_peer("smtp", :ok)
    wait(1h)
    expect since.outgoing_calls("MAIL bob@example.com").is_empty()
  })
}

type WhileHeldUp = nothing | withdrawn | declined | accepted | circle_closed | name_mended

// Cy's invitation to the same person stays open throughout.
test "the letters that go out late are those whose invitations are still open" with scenarios {
  (meanwhile, is_restarted) = (each(WhileHeldUp.all), each(false, true))
  play(() => {
    (ann, bo, cy) = (hosting("Ann"), joined("Bo"), hosting("Cy"))
    since = checkpoint()
    set_peer("smtp", :down)
    send_invitation(ann, "Bo")
    circle_id = inviting_circle(bo)
    send_invitation(cy, "Bo")
    wait(1m)
    match meanwhile {
      :nothing => {}
      :withdrawn => ann.send(Server.invitations.withdraw(on_screen(ann), "bo@example.com"))
      :declined => bo.send(Server.invitations.decline(circle_id))
      :accepted => bo.send(Server.invitations.accept(circle_id))
      :circle_closed => walk_out(ann, is_last: true)
      :name_mended => {
        ann.send(Server.invitations.withdraw(on_screen(ann), "bo@example.com"))
        ann.send(Server.invitations.invite(on_screen(ann), "Beau", address_of("Bo")))
      }
    }

    if is_restarted { restart() }

    set_peer("smtp", :ok)
    wait(1h)
    letters = since.outgoing_calls("MAIL bo@example.com")
    open = ann.send(Server.invitations.sent())
    expect letters.count(it => it.contains("Cy has invited you")) == 1
    expect letters.size == open.size + 1
    for invitation in open {
      expect letters.any(it => it.contains("Dear {invitation.name},") and it.contains("Ann has"))
    }
  })
}

fn change_paper(host: TestClient, paper: Str) {
  OwnCircle { id, details, .. } = own_circle(host)
  _ = host.send(Server.circles.rename(id, Edit.of(details, Details { ..details, paper })))
}

// The newspaper in each invitation that Zed has been mailed.
fn papers_mailed() -> List<Text> {
  Checkpoint {}.outgoing_calls("MAIL zed@example.com").filter_map(letter => {
    Text((try letter.body.cut_text("crossword in ").1).cut(',').0)
  })
}

test "inviting someone again doesn't revive a letter that was held up" with scenarios {
  (is_declined, is_restarted) = (each(false, true), each(false, true))
  paper = each("The Gazette", "The Courier")
  play(() => {
    (ann, zed) = (hosting("Ann"), joined("Zed"))
    set_peer("smtp", :down)
    send_invitation(ann, "Zed")
    wait(1m)
    if is_declined {
      zed.send(Server.invitations.decline(inviting_circle(zed)))
    } else {
      ann.send(Server.invitations.withdraw(on_screen(ann), "zed@example.com"))
    }

    change_paper(ann, paper)
    send_invitation(ann, "Zed")
    if is_restarted { restart() }

    set_peer("smtp", :ok)
    wait(1h)
    expect papers_mailed() == [paper]
  })
}

test "a second invitation is mailed, even if the first was" with scenarios {
  play(() => {
    ann = hosting("Ann")
    send_invitation(ann, "Zed")
    wait(1m)
    ann.send(Server.invitations.withdraw(on_screen(ann), "zed@example.com"))
    send_invitation(ann, "Zed")
    wait(1m)
    expect papers_mailed() == ["The Courier", "The Courier"]
  })
}

type Fate = stays_open | withdrawn | declined | joins_and_leaves | joins_and_is_removed | closed

// Afterward Ann hosts a circle that Zed isn't in.
fn meet_fate(fate: Fate, ann: TestClient, zed: TestClient) {
  if fate is :joins_and_leaves | :joins_and_is_removed {
    zed.send(Server.invitations.accept(inviting_circle(zed)))
  }

  match fate {
    :stays_open => {}
    :withdrawn => ann.send(Server.invitations.withdraw(on_screen(ann), "zed@example.com"))
    :declined => zed.send(Server.invitations.decline(inviting_circle(zed)))
    :joins_and_leaves => walk_out(zed)
    :joins_and_is_removed => {
      ann.send(Server.leaving.remove(on_screen(ann), id_of("Zed", seen_by: ann)))
    }
    :closed => {
      walk_out(ann, is_last: true)
      ann.send(Server.circles.start(inkblots))
    }
  }
}

// The paper's name tells the letters apart.
test "of a run of invitations to one person, only one that's still open is mailed" with scenarios {
  fates = [each(Fate.all), each(Fate.all)]
  play(() => {
    (ann, zed) = (hosting("Ann"), joined("Zed"))
    set_peer("smtp", :down)
    var open = List<Text>()
    for i, fate in fates {
      if open.is_empty() {
        change_paper(ann, "Paper {i}")
        send_invitation(ann, "Zed")
        open.push("Paper {i}")
      }

      wait(1m)
      meet_fate(fate, ann, zed)
      if fate is not :stays_open { open.clear() }
    }

    change_paper(ann, "The Gazette")
    set_peer("smtp", :ok)
    wait(1h)
    expect papers_mailed() == open
  })
}

test "a letter that a slow relay has begun to take only arrives if its invitation is still open"
    with scenarios {
  fate = each(Fate.all)
  play(() => {
    (ann, zed) = (hosting("Ann"), joined("Zed"))
    start(["SMTP=127.0.0.1:2525"])
    send_invitation(ann, "Zed")
    begin_taking_mail()
    meet_fate(fate, ann, zed)
    expect (take_text() is not none) == (fate is :stays_open)
  })
}

test "a letter from before invitations had ids only goes for an invitation that has none" {
  queued = InvitationLetter {
    to: "zed@example.com",
    name: "Zed",
    host_name: "Ann",
    circle_name: "The Inkblots",
    paper: "The Courier",
    circle_id: each(some("ink"), none),
  }

  var db = State {}
  expect not is_wanted(db, queued)
  db.invitations.put(("ink", queued.to), Invitation { name: "Zed", id: "new" })
  db.invitations.put(("other", queued.to), Invitation { name: "Zedekiah" })
  expect not is_wanted(db, queued)
  db.invitations.put(("ink", queued.to), Invitation { name: "Zed" })
  expect is_wanted(db, queued)
    and not is_wanted(db, InvitationLetter { ..queued, circle_id: "closed" })
}
