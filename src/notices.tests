import random
import tasks
import test_tabs { css, open_blank_tab }
import server/scenarios { TestClient, becomes_true, wait }
import ./helpers {
  admit, brought_in, clearing, february, hosting, id_of, joined, on_screen, own_circle, rename_to,
  restart, send_invitation, sign_in_by_form, solve, three_friends, walk_out,
}
import ./invitations
import ./leaving
import ./main { play }
import ./puzzles

// As in "Di under Ann, gone".
fn told(reader: TestClient) -> List<Text> {
  reader.send(Server.notices.unread())
    .map(it => "{it.name} under {it.host_name}{if it.has_left { ", gone" } else { "" }}")
}

test "a guest who comes, peeks and goes is named on a friend's front page"
    with scenarios, test_tabs {
  play(() => {
    ann = hosting("Ann")
    bo = brought_in(ann, "Bo")
    solve(bo, february(5), 20)
    guest = brought_in(ann, "Ann2")
    solve(guest, february(5), 1)
    expect guest.send(Server.puzzles.on(february(5))).friends.any(it => it.attempt is :shown(_))
    walk_out(guest)
    expect bo.open_tab("/").screen().contains("ann2@example.com")
  })
}

test "a notice has the date of the joining where its reader lives" with scenarios, test_tabs {
  play(() => {
    ann = hosting("Ann")
    _ = brought_in(ann, "Bo")
    wait(48h)
    tab = open_blank_tab()
    (zone, day) =
      each(("Europe/London", "Monday, March 1"), ("Pacific/Honolulu", "Sunday, February 28"))
    tab.set_time_zone(zone)
    tab.visit("/")
    sign_in_by_form(tab, "Ann", "a-password")
    expect tab.has_text(css(".notice"), "They joined on {day}, 2027, when Ann was the host.")
  })
}

test "a notice stays as it was written until its own reader clears it" with scenarios, test_tabs {
  play(() => {
    (ann, bo, cy) = three_friends()
    guest = joined("ann2")
    rename_to(guest, "Cy")
    admit(ann, "ann2", guest)
    solve(guest, february(5), 1)
    rename_to(guest, "Zed")
    walk_out(guest)
    (laptop, phone) = (bo.open_tab("/", browser: "laptop"), bo.open_tab("/", browser: "phone"))
    for tab in [ann.open_tab("/"), laptop, phone, cy.open_tab("/")] {
      expect tab.texts(css(".notice h2")) == ["Cy joined your circle"]
      expect tab.texts(css(".notice p")) == [
        "Their address is ann2@example.com.",
        "They joined on Monday, March 1, 2027, when Ann was the host.",
        "They have since gone.",
      ]
    }

    laptop.click("Got it, about ann2@example.com")
    expect becomes_true(5s, () => phone.count(css(".notice")) == 0)
    restart()
    for tab in [laptop, phone] {
      tab.reload()
      expect tab.is_visible("Your matches") and tab.count(css(".notice")) == 0
    }

    for reader in [ann, cy] { expect told(reader) == ["Cy under Ann, gone"] }
  })
}

test "a past rival finds out who joined while he was away, if he comes back"
    with scenarios, test_tabs {
  play(() => {
    (ann, bo, cy) = three_friends()
    ann.send(Server.leaving.remove(on_screen(ann), id_of("Bo", seen_by: ann)))
    di = brought_in(ann, "Di")
    ann.send(Server.leaving.hand_over(on_screen(ann), id_of("Cy", seen_by: ann)))
    expect told(bo).is_empty() and not bo.open_tab("/").received_text().contains("di@example.com")

    admit(cy, "Bo", bo)
    expect told(bo) == ["Di under Ann"] and told(di) == ["Bo under Cy"]
    for reader in [copy ann, cy] { expect told(reader) == ["Bo under Cy", "Di under Ann"] }
    tab = ann.open_tab("/")
    expect tab.texts(css(".notice h2")) == ["Bo joined your circle", "Di joined your circle"]
    expect not tab.is_visible("They have since gone.")
    tab.double_click("Got it, about bo@example.com")
    expect told(ann) == ["Di under Ann"]
  })
}

test "a Got it that's held up doesn't clear a later joining" with scenarios, test_tabs {
  play(() => {
    (ann, bo, cy) = three_friends()
    di = brought_in(ann, "Di")
    ann.open_tab("/").click("Got it, about di@example.com")
    tab = bo.open_tab("/")
    tab.set_network(:offline)
    tab.click("Got it, about di@example.com")
    walk_out(di)
    admit(ann, "Di", di)

    since = scenarios.checkpoint()
    tab.set_network(:ok)
    wait(45s)
    expect since.was_logged("/_calls/notices/clear")
    for reader in [ann, bo, cy] { expect told(reader) == ["Di under Ann"] }
    expect told(di).is_empty()
    expect tab.count(css(".notice")) == 1 and not tab.is_visible("They have since gone.")
  })
}

test "a Got it that's held up doesn't clear a notice in the reader's next circle" with scenarios {
  play(() => {
    (ann, cy) = (hosting("Ann"), hosting("Cy"))
    (bo, di) = (brought_in(ann, "Bo"), brought_in(ann, "Di"))
    late = clearing(bo.send(Server.notices.unread())[0])
    for (name, friend) in [("Bo", copy bo), ("Di", di)] {
      walk_out(friend)
      admit(cy, name, friend)
    }

    bo.send(late)
    expect told(bo) == ["Di under Cy"]
  })
}

test "friends who clear a notice at once, as someone else joins, each clear only their own"
    with scenarios {
  play(() => {
    (ann, bo, cy) = three_friends()
    (_, ed) = (brought_in(ann, "Di"), joined("Ed"))
    send_invitation(ann, "Ed")
    got_it = clearing(ann.send(Server.notices.unread())[0])
    calls_made = [
      ann.new_call(got_it),
      bo.new_call(got_it),
      bo.new_call(got_it),
      ed.new_call(Server.invitations.accept(own_circle(ann).id)),
    ]

    expect tasks.map(calls_made, call => call.send()).all(reply => reply.status() == 200)
    expect told(ann) == ["Ed under Ann"] and told(bo) == ["Ed under Ann"]
    expect told(cy) == ["Ed under Ann", "Di under Ann"] and told(ed).is_empty()
  })
}

test "half-typed figures stay when a notice comes above them" with scenarios, test_tabs {
  play(() => {
    ann = hosting("Ann")
    _ = brought_in(ann, "Bo")
    tab = ann.open_tab("/")
    tab.type("Minutes it took", "25")
    _ = brought_in(ann, "Cy")
    expect becomes_true(5s, () => tab.count(css(".notice")) == 2)
    expect tab.value("Minutes it took") == "25"
  })
}

// ## A postman
// He follows NOTES.md with a slip of paper for each reader, and shares no code with the server.
// People and circles are known by their places in lists.

const addressees: List<Text> = ["Ann", "Bo", "Cy", "Di", "Ed", "Flo"]

// `serial` is the number of the turn in which they joined.
data Slip { circle: Int, reader: Int, newcomer: Int, serial: Int, words: Text }

// `slips` are newest first.
data Postman {
  names: List<Text> = addressees,
  hosts: List<Int> = [0, 1],
  circle_of: List<Int?> = [0, 1, none, none, none, none],
  ever_in: Set<(Int, Int)> = Set.of([(0, 0), (1, 1)]),
  slips: List<Slip> = [],
}

fn Postman.let_in(edit self, newcomer: Int, circle: Int, serial: Int) {
  address = "{addressees[newcomer].lower_ascii()}@example.com"
  words = "{@names[newcomer]} {address} {@names[@hosts[circle]]}"
  @slips.retain(it => (it.circle, it.newcomer) != (circle, newcomer))
  for reader in 0..addressees.size {
    if reader != newcomer and @ever_in.has((circle, reader)) {
      @slips.insert(0, Slip { circle, reader, newcomer, serial, words })
    }
  }

  @ever_in.add((circle, newcomer))
  @circle_of[newcomer] = circle
}

fn Postman.shown_to(self, reader: Int) -> List<Slip> {
  @slips.filter(it => it.reader == reader and it.circle == @circle_of[reader])
}

// Each Got it is for a notice that its reader was shown in some earlier turn, so many are stale.
test "everyone's notices agree with the postman's, as friends come and go between two circles"
    with scenarios {
  set_time_limit(3m)
  seed = each(1, 2, 3, 4)
  play(() => {
    people = [hosting("Ann"), hosting("Bo")] + addressees[2..].map(name => joined(name))
    var rng = random.new(seed), postman = Postman {}, seen = List<(Slip, Notice)>(), cleared = 0
    for turn in 0..120 {
      (who, act) = (rng.below(addressees.size), rng.below(6))
      if postman.circle_of[who] is none {
        circle = rng.below(2)
        admit(people[postman.hosts[circle]], addressees[who], people[who])
        postman.let_in(who, circle, turn)
      } else if act < 2 and not postman.hosts.has(who) {
        walk_out(people[who])
        postman.circle_of[who] = none
      } else if act == 2 and not postman.hosts.has(who) and postman.circle_of[who] is some(circle) {
        host = people[postman.hosts[circle]]
        host.send(
          Server.leaving.hand_over(on_screen(host), id_of(postman.names[who], seen_by: host))
        )
        postman.hosts[circle] = who
      } else if act == 3 {
        postman.names[who] = "{addressees[who]}{turn}"
        rename_to(people[who], postman.names[who])
      } else if not seen.is_empty() {
        (slip, notice) = seen[rng.below(seen.size)]
        _ = people[slip.reader].post_call(clearing(notice))
        if postman.shown_to(slip.reader).has(slip) {
          postman.slips.retain(it => it != slip)
          cleared += 1
        }
      }

      for reader, person in people {
        (slips, sent) = (postman.shown_to(reader), person.send(Server.notices.unread()))
        expect sent.map(it => ("{it.name} {it.email} {it.host_name}", it.has_left))
          == slips.map(it => (copy it.words, postman.circle_of[it.newcomer] != it.circle))
        for i, slip in slips { seen.push((slip, sent[i])) }
      }
    }

    expect cleared > 0
  })
}
