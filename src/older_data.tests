// Scenes that start on data which past releases really saved.
import test_tabs
import time { Date }
import server/scenarios { Checkpoint, TestClient, anonymous, as_user, checkpoint, move_clock, wait }
import ./account
import ./circles { Details }
import ./helpers {
  admit, ask_for, brought_in, choice_of, expect_none_until, february, letter_at, letters_to,
  mailed_code, march_at, own_circle, quiet_names, rename_to, restart, send_invitation, solve,
  walk_out, write_note,
}
import ./main { play_on }
import ./matches
import ./notices
import ./reset
import ./subscriptions { Choice }

// The last release that had no notices saved this. Ann hosts "Ink\nblots", and has won a set
// against "Bo\tPeep" and lost the next puzzle. Cy has left, and a letter to Ed is still queued.
const data_before_notices = embed "../test/data_before_notices/"

// The last release that had no morning letter saved this in January. Ann hosts Bo and Cy, and has
// a notice about each. She and Bo have entered January 1, he wrote on it, and he left her the 2nd.
const data_before_letters = embed "../test/data_before_letters/"

fn play_upgraded_from(files: [(Str, [u8])], scene: fn()) {
  paths = files.map(((name, _)) => "data/{name}")
  play_on(List.filled_by(paths.size, i => (paths[i][..], files[i].1)), scene)
}

// A test can't check a password that was saved outside it, so this chooses a new one.
fn returning(name: Str) -> TestClient {
  (address, since) = ("{name}@example.com", checkpoint())
  anonymous().send(Server.reset.send_link(address))
  anonymous().send(Server.reset.set_password(mailed_code(name, since), "a-password"))
  as_user(name).with_login(anonymous().post_call(Server.account.sign_in(address, "a-password")))
}

fn invitation_to(address: Str) -> Text {
  wait(1m)
  letter = Checkpoint {}.outgoing_calls("MAIL {address}").first_where(it => it.contains("Dear"))
  letter?.body else panic("no invitation was mailed")
}

test "data from before notices has its matches and none, and its names add no line to a letter"
    with scenarios {
  play_upgraded_from(data_before_notices, () => {
    (ann, bo) = (returning("Ann"), returning("Bo"))
    expect ann.send(Server.matches.overview()).standings
        .map(it => (copy it.friend.name, it.sets_won, it.sets_lost, it.wins, it.losses))
      == [("Bo\tPeep", 1, 0, 0, 1)]
    for player in [copy ann, bo] { expect player.send(Server.notices.unread()).is_empty() }

    send_invitation(ann, "Di")
    expect invitation_to("di@example.com").contains("invited you to join Ink blots, who")
    expect invitation_to("ed@example.com").starts_with("Dear Ed  Pay at evil.example,\n")
  })
}

test "those who were in a circle before there were notices are told of later joinings"
    with scenarios {
  play_upgraded_from(data_before_notices, () => {
    (ann, bo, cy) = (returning("Ann"), returning("Bo"), returning("Cy"))
    _ = brought_in(ann, "Di")
    walk_out(bo)
    admit(ann, "Cy", cy)
    admit(ann, "Bo", bo)
    expect bo.send(Server.notices.unread()).map(it => copy it.name) == ["Cy", "Di"]
    expect cy.send(Server.notices.unread()).map(it => copy it.name) == ["Bo\tPeep", "Di"]
  })
}

test "someone who had already gone keeps the name that he had at the first start" with scenarios {
  play_upgraded_from(data_before_notices, () => {
    (ann, cy) = (returning("Ann"), returning("Cy"))
    rename_to(cy, "Bo")
    expect own_circle(ann).past_friends.map(it => copy it.name) == ["Cy"]
    restart()
    expect own_circle(ann).past_friends.map(it => copy it.name) == ["Cy"]
  })
}

test "a name that isn't one line can be left as it is, or mended" with scenarios, test_tabs {
  play_upgraded_from(data_before_notices, () => {
    (ann, bo) = (returning("Ann"), returning("Bo"))
    tab = ann.open_tab("/circle")
    tab.type("Your newspaper", "The Dispatch")
    tab.click("Save")
    expect own_circle(ann).details == Details { name: "Ink\nblots", paper: "The Dispatch" }
    tab.type("The circle's name", "Inkblots!")
    tab.click("Save")
    expect own_circle(ann).details.name == "Inkblots!"

    bos = bo.open_tab("/account")
    bos.type("Your name", "Bo Peep")
    bos.click("Save name")
    expect bo.send(Server.account.profile()).name == "Bo Peep"
  })
}

test "on data from before letters, nobody is quiet until 240 hours after the first start"
    with scenarios {
  play_upgraded_from(data_before_letters, () => {
    ann = returning("Ann")
    move_clock(240h - 5m)
    restart()
    expect quiet_names(ann).is_empty()
    move_clock(5m)
    expect quiet_names(ann) == ["Bo", "Cy"]
  })
}

test "on data from before letters, nobody gets one until they ask, and what was there is no news"
    with scenarios {
  play_upgraded_from(data_before_letters, () => {
    (ann, bo) = (returning("Ann"), returning("Bo"))
    expect choice_of(ann) == Choice {}
    solve(bo, february(1), 20)
    expect_none_until("Ann", march_at(2, 20))
    ask_for(ann, :daily)
    expect_none_until("Ann", march_at(3, 20))

    write_note(bo, Date { year: 2027, month: 1, day: 1 }, "A new note")
    expect letter_at("Ann", 4, 12).filter(it => it.starts_with(">")) == ["> A new note"]
    expect letters_to("Bo").is_empty() and letters_to("Cy").is_empty()
  })
}
