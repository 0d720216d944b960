import server/scenarios { becomes_true, checkpoint, last_as_reply, set_peer, wait }
import ./circles { hosting }
import ./invitations { address_of }
import ./main { play }

test "an invitation is mailed, and says who it's from and where to go" with scenarios {
  play(() => {
    (ann, since) = (hosting("Ann"), checkpoint())
    ann.send(Server.invitations.invite("Bo", address_of("Bo")))
    expect becomes_true(20s, () => not since.outgoing_calls("MAIL bo@example.com").is_empty())
    letter = last_as_reply(since.outgoing_calls("MAIL bo@example.com")).body
    expect letter.contains("Ann has invited you to join The Inkblots")
    expect letter.contains("https://app.example")
  })
}

test "inviting and withdrawing can't send more than 24 mails a day" with scenarios {
  play(() => {
    ann = hosting("Ann")
    inviting = Server.invitations.invite("Bo", address_of("Bo"))
    for _ in 0..24 {
      ann.send(inviting)
      ann.send(Server.invitations.withdraw("bo@example.com"))
    }

    expect ann.send(inviting) fails e and e.message.contains("Try again tomorrow")
    wait(24h)
    ann.send(inviting)
  })
}

test "an invitation that's withdrawn while the relay is down isn't mailed" with scenarios {
  play(() => {
    (ann, since) = (hosting("Ann"), checkpoint())
    set_peer("smtp", :down)
    ann.send(Server.invitations.invite("Bo", address_of("Bob")))
    wait(1m)
    ann.send(Server.invitations.withdraw("bob@example.com"))
    set_peer("smtp", :ok)
    wait(1h)
    expect since.outgoing_calls("MAIL bob@example.com").is_empty()
  })
}
