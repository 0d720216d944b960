// What the four kinds of mail have in common.
import server/scenarios { Checkpoint, anonymous, becomes_true, checkpoint, start, wait }
import ./helpers {
  ask_for, february, hosting, inviting_circle, joined, letter_at, post_join, send_invitation, solve,
}
import ./invitations
import ./main { play }
import ./reset

test "each kind of mail has its own sender and subject" with scenarios {
  play(() => {
    (ann, bo) = (joined("Ann"), hosting("Bo"))
    anonymous().send(Server.reset.send_link("ann@example.com"))
    wait(1m)
    send_invitation(bo, "Ann")
    wait(1m)
    ann.send(Server.invitations.accept(inviting_circle(ann)))
    ask_for(ann, :daily)
    solve(bo, february(1), 20)
    _ = letter_at("Ann", 1, 12)

    mailed = Checkpoint {}.outgoing_calls("MAIL ann@example.com")
    expect mailed.map(it => (it.header("from"), it.header("subject"))) == [
      ("app@example.com", "Your code to join Crossword Rivals"),
      ("app@example.com", "Reset your Crossword Rivals password"),
      ("Crossword Rivals <app@example.com>", "You're invited to a crossword rivalry"),
      ("Crossword Rivals <app@example.com>", "Your crossword news"),
    ]
  })
}

test "with a bad setting, the log says so once, and nobody waits for a mail" with scenarios {
  setting = each("MAIL_FROM=nobody", "SITE_URL=")
  play(() => {
    ann = hosting("Ann")
    since = checkpoint()
    start([setting])
    expect post_join("Bo", none).contains("This site can't send email yet.")
    expect anonymous().send(Server.reset.send_link("ann@example.com")) fails e
      and e.message == "This site can't send email yet."
    send_invitation(ann, "Cy")
    wait(1h)
    expect since.log_lines().count(line => line.contains("mail can't be sent")) == 1
    expect since.outgoing_calls("MAIL cy@example.com").is_empty()

    start(["MAIL_FROM=app@example.com", "SITE_URL=https://app.example"])
    expect becomes_true(1m, () => since.outgoing_calls("MAIL cy@example.com").size == 1)
  })
}
