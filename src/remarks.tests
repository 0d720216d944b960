import tasks
import test_tabs { css }
import server/scenarios { TestClient, becomes_true, wait }
import ./circles
import ./helpers {
  admit, brought_in, erase_last_note, february, hosting, id_of, inkblots, on_screen, solve,
  three_friends, walk_out, write_note,
}
import ./leaving
import ./main { play }
import ./matches
import ./puzzles

test "a note can be read by those who have solved its puzzle, and nobody else"
    with scenarios, test_tabs {
  play(() => {
    ann = hosting("Ann")
    bo = brought_in(ann, "Bo")
    solve(ann, february(1), 20)
    anns = ann.open_tab("/puzzles/2027-02-01")
    anns.type("Leave a note", "It's OCELOT")
    anns.click("Add my note")
    expect anns.texts(css("blockquote")) == ["It's OCELOT"] and anns.value("Leave a note") == ""

    wait(5m)
    bos = bo.open_tab("/puzzles/2027-02-01")
    expect not bos.is_visible("Add my note") and bo.send(Server.remarks.on(february(1))).is_empty()
    expect write_note(bo, february(1), "Hm") fails e and e.kind is :forbidden

    solve(bo, february(1), 30)
    write_note(bo, february(1), "Of course!")
    expect becomes_true(5s, () => bos.texts(css("blockquote")) == ["It's OCELOT", "Of course!"])
    expect bos.texts(css(".notes span")) == ["Ann, 5 minutes ago", "Bo, now"]
  })
}

test "the front page has friends' three newest notes that you may read" with scenarios, test_tabs {
  play(() => {
    ann = hosting("Ann")
    bo = brought_in(ann, "Bo")
    for day in [4, 3, 2, 1, 5] {
      solve(bo, february(day), 20)
      write_note(bo, february(day), "Note {day}")
    }

    for day in 1..=4 { solve(ann, february(day), 20) }
    write_note(ann, february(1), "My own")
    tab = ann.open_tab("/")
    expect tab.texts(css("blockquote")) == ["Note 1", "Note 2", "Note 3"]
    expect tab.texts(css(".notes small"))[0] == "Bo, about the puzzle of Mon, Feb 1"
  })
}

test "a friend who isn't the host can only erase their own note" with scenarios, test_tabs {
  play(() => {
    cy = hosting("Cy")
    (ann, bo) = (brought_in(cy, "Ann"), brought_in(cy, "Bo"))
    for player in [copy ann, copy bo] { solve(player, february(1), 20) }
    write_note(bo, february(1), "Oops")
    erasing = Server.remarks.erase(ann.send(Server.remarks.on(february(1)))[0].id)
    expect not ann.open_tab("/puzzles/2027-02-01").is_visible("Erase “Oops”")
    expect ann.send(erasing) fails e and e.kind is :forbidden

    tab = bo.open_tab("/puzzles/2027-02-01")
    tab.click("Erase “Oops”")
    expect tab.has_text(css("dialog"), "Erase this note?")
    tab.click("Erase it")
    expect ann.send(Server.remarks.on(february(1))).is_empty()
    expect bo.send(erasing) fails e and e.message == "That note has already been erased."
  })
}

test "the host erases the note of a friend whom she has removed" with scenarios, test_tabs {
  play(() => {
    (ann, bo, cy) = three_friends()
    for i, player in [copy ann, copy bo, copy cy] { solve(player, february(6), 20 + i) }
    write_note(cy, february(6), "Slowcoach")
    erasing = Server.remarks.erase(bo.send(Server.remarks.on(february(6)))[0].id)
    (bos, bos_front) = (bo.open_tab("/puzzles/2027-02-06"), bo.open_tab("/"))
    expect bos.is_visible("Slowcoach") and bos.count(css(".notes button")) == 0
    expect bo.send(erasing) fails e and e.kind is :forbidden

    scores = [ann, bo, cy].map(it => scores_of(it))
    ann.send(Server.leaving.remove(on_screen(ann), id_of("Cy", seen_by: ann)))
    expect bos_front.is_visible("Slowcoach")
    anns = ann.open_tab("/puzzles/2027-02-06")
    anns.click("Erase “Slowcoach”")
    expect anns.has_text(css("dialog"), "Erase this note by Cy?")
    anns.click("Erase it")
    expect becomes_true(5s, () => [anns, bos, bos_front].all(it => not it.is_visible("Slowcoach")))

    admit(ann, "Cy", cy)
    for player in [copy ann, copy bo, copy cy] {
      expect player.send(Server.remarks.on(february(6))).is_empty()
      expect player.send(Server.remarks.latest()).is_empty()
    }

    expect [ann, bo, cy].map(it => scores_of(it)) == scores
  })
}

fn scores_of(player: TestClient) -> (matches.Overview, puzzles.Puzzle) {
  (player.send(Server.matches.overview()), player.send(Server.puzzles.on(february(6))))
}

test "a host can't erase a note that's sealed from her, or any once she has handed over"
    with scenarios {
  play(() => {
    (ann, bo, cy) = three_friends()
    for player in [copy bo, copy cy] { solve(player, february(5), 20) }
    write_note(bo, february(5), "It's OCELOT")
    erasing = Server.remarks.erase(bo.send(Server.remarks.on(february(5)))[0].id)
    (real, made_up) = (ann.post_call(erasing), ann.post_call(Server.remarks.erase("made-up")))
    expect real.status() == 404 and made_up.status() == 404 and real.body == made_up.body
    expect bo.send(Server.remarks.on(february(5))).size == 1

    solve(ann, february(5), 20)
    ann.send(Server.leaving.hand_over(on_screen(ann), id_of("Cy", seen_by: ann)))
    expect not ann.send(Server.remarks.on(february(5)))[0].may_erase
    expect ann.send(erasing) fails e and e.kind is :forbidden
    cy.send(erasing)
    expect bo.send(Server.remarks.on(february(5))).is_empty()
  })
}

test "if its author and the host erase a note at once, just one of them succeeds" with scenarios {
  play(() => {
    (ann, bo, _) = three_friends()
    for player in [copy ann, copy bo] { solve(player, february(5), 20) }
    write_note(bo, february(5), "Oops")
    erasing = Server.remarks.erase(bo.send(Server.remarks.on(february(5)))[0].id)
    expect tasks.map([ann, bo], player => player.post_call(erasing).status()).sorted() == [200, 404]
  })
}

test "a note is added once, even if its reply is lost" with scenarios, test_tabs {
  play(() => {
    ann = hosting("Ann")
    solve(ann, february(1), 20)
    tab = ann.open_tab("/puzzles/2027-02-01")
    tab.type("Leave a note", "Phew")
    tab.set_network(:lost_reply(1))
    tab.click("Add my note")
    wait(45s)
    expect tab.texts(css("blockquote")) == ["Phew"]
  })
}

test "a note has up to 1,000 characters, and isn't blank" with scenarios, test_tabs {
  play(() => {
    ann = hosting("Ann")
    solve(ann, february(1), 20)
    tab = ann.open_tab("/puzzles/2027-02-01")
    for refused in ["   ", "a".repeat(1_001)] {
      tab.type("Leave a note", refused)
      tab.click("Add my note")
      expect tab.texts(css(".field-error")) == ["Write a note of up to 1,000 characters."]
    }

    tab.type("Leave a note", "a".repeat(1_000))
    tab.click("Add my note")
    expect ann.send(Server.remarks.on(february(1))).map(it => copy it.text) == ["a".repeat(1_000)]
  })
}

test "erasing one of the day's 100 notes makes room for just one more" with scenarios {
  no_more = "That's all the notes that you can leave today. Try again tomorrow."
  play(() => {
    ann = hosting("Ann")
    solve(ann, february(1), 20)
    for _ in 0..100 { write_note(ann, february(1), "Phew") }
    expect write_note(ann, february(1), "Phew") fails e and e.message == no_more

    erase_last_note(ann, february(1))
    write_note(ann, february(1), "Phew")
    expect write_note(ann, february(1), "Phew") fails e and e.message == no_more
  })
}

test "one account leaves 100 notes a day at most, on whatever puzzles and in whatever circles"
    with scenarios {
  play(() => {
    ann = hosting("Ann")
    bo = brought_in(ann, "Bo")
    for day in 1..=25 {
      solve(bo, february(day), 20)
      for _ in 0..4 { write_note(bo, february(day), "Phew") }
    }

    expect write_note(bo, february(1), "Phew") fails e and e.message.contains("Try again tomorrow")
    solve(ann, february(1), 20)
    write_note(ann, february(1), "Phew")

    walk_out(bo)
    bo.send(Server.circles.start(inkblots))
    solve(bo, february(1), 20)
    expect write_note(bo, february(1), "Phew") fails e and e.message.contains("Try again tomorrow")
    wait(24h)
    write_note(bo, february(1), "Phew")
  })
}

test "a half-written note comes back to its own puzzle, whatever friends have done meanwhile"
    with scenarios, test_tabs {
  play(() => {
    ann = hosting("Ann")
    bo = brought_in(ann, "Bo")
    for day in [1, 2] { solve(ann, february(day), 20) }
    tab = ann.open_tab("/puzzles/2027-02-02")
    tab.type("Leave a note", "It's OCELOT")
    solve(bo, february(2), 30)
    write_note(bo, february(2), "Phew")
    expect becomes_true(5s, () => tab.is_visible("Phew"))
    if each(true, false) {
      tab.reload()
    } else {
      tab.click("Day before")
      expect tab.value("Leave a note") == ""
      tab.back()
    }

    expect tab.value("Leave a note") == "It's OCELOT"
  })
}
