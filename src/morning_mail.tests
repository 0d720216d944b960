// Times are in UTC, in March 2027. New York is five hours behind until the 14th, and then four.
import server/saved_state
import server/scenarios
import ./helpers {
  admit, ask_for, brought_in, choice_of, erase_last_note, expect_none_until, february, id_of,
  items_in, letter_at, letters_to, march_at, monday_afternoon, on_screen, previewed, quiet_names,
  solve, wait_until, walk_out, write_note,
}
import ./leaving
import ./main { play }
import ./notices
import ./state { Subscription }
import ./waiting

// The second world has other figures, and no note.
test "one letter comes at 7:00, which says what the preview did and nothing that's sealed"
    with scenarios {
  is_second_world = each(false, true)
  play(() => {
    (ann, bo, cy) = monday_afternoon()
    (minutes, lookups) = if is_second_world { (95, 7) } else { (20, 0) }
    for day in [27, 28] { solve(bo, february(day), minutes, lookups: lookups) }
    if not is_second_world { write_note(bo, february(28), "It's OCELOT") }

    for day in [26, 28] { solve(cy, february(day), minutes + 1, lookups: lookups) }
    ann.send(Server.waiting.set_aside(on_screen(ann), february(26)))

    preview = previewed(ann)
    expect previewed(ann) == preview
      and preview == [
        "Good morning, Ann.",
        "",
        "Waiting for you",
        "===============",
        "- Sunday 28 February 2027, left by Bo and Cy",
        "  https://app.example/puzzles/2027-02-28",
        "- Saturday 27 February 2027, left by Bo",
        "  https://app.example/puzzles/2027-02-27",
        "2 are waiting in all.",
      ]

    expect letter_at("Ann", 2, 12) == preview
    expect previewed(ann).is_empty()
    expect_none_until("Ann", march_at(3, 23))
    expect letters_to("Bo").is_empty() and letters_to("Cy").is_empty()
  })
}

test "a Sunday letter lists 20 puzzles, counts the rest as told, and follows the clocks"
    with scenarios {
  play(() => {
    (ann, bo, _) = monday_afternoon()
    ask_for(bo, :sundays)
    for day in 1..=23 { solve(ann, february(day), 20) }
    first = letter_at("Bo", 7, 12)
    expect items_in(first).map(line => Text(line.words().list()[2]))
      == List.filled_by(20, i => "{23 - i}")
    expect first.has("And 3 more.") and first.has("23 are waiting in all.")

    wait_until(march_at(8, 20))
    solve(ann, february(24), 20)
    second = letter_at("Bo", 14, 11)
    expect items_in(second) == [
      "- Cy has entered nothing since 1 March 2027.",
      "- Wednesday 24 February 2027, left by Ann",
    ]
    expect second.has("24 are waiting in all.") and not second.has("And 3 more.")
  })
}

test "someone in no circle keeps their choice, and a change of zone brings no second letter"
    with scenarios {
  play(() => {
    (ann, bo, cy) = monday_afternoon()
    ann.send(Server.leaving.hand_over(on_screen(ann), id_of("Cy", seen_by: ann)))
    walk_out(ann)
    solve(bo, february(27), 20)
    expect_none_until("Ann", march_at(3, 20))
    expect choice_of(ann).frequency is :daily

    admit(cy, "Ann", ann)
    solve(bo, february(28), 20)
    thursdays = letter_at("Ann", 4, 12)
    expect items_in(thursdays) == ["- Sunday 28 February 2027, left by Bo"]
    expect thursdays.has("2 are waiting in all.")

    wait_until(march_at(4, 13))
    ask_for(ann, :daily, zone: "America/Los_Angeles")
    solve(bo, february(26), 20)
    expect items_in(letter_at("Ann", 5, 15)) == ["- Friday 26 February 2027, left by Bo"]
  })
}

test "a morning with no letter uses up no news" with scenarios {
  play(() => {
    (ann, bo, _) = monday_afternoon()
    solve(bo, february(26), 20)
    ann.send(Server.waiting.set_aside(on_screen(ann), february(26)))
    expect_none_until("Ann", march_at(2, 20))
    ann.send(Server.waiting.put_back(on_screen(ann), february(26)))
    expect items_in(letter_at("Ann", 3, 12)) == ["- Friday 26 February 2027, left by Bo"]
  })
}

test "a letter has the games that a rival's entry completed, and their match's score"
    with scenarios {
  play(() => {
    (ann, bo, cy) = monday_afternoon()
    for day in 1..=4 { solve(bo, february(day), 30) }
    for day in 1..=4 { solve(ann, february(day), 20) }
    solve(ann, february(20), 30)
    solve(ann, february(21), 25, lookups: 2)
    solve(bo, february(20), 20, lookups: 1)
    solve(bo, february(21), 40)
    for player in [cy, copy ann] { solve(player, february(22), 20) }
    expect letter_at("Ann", 2, 12) == [
      "Good morning, Ann.",
      "",
      "Results",
      "=======",
      "- Sunday 21 February 2027: Bo beat you.",
      "  Yours: 2 lookups, 25 minutes. Bo's: no lookups, 40 minutes.",
      "- Saturday 20 February 2027: You beat Bo, and took set 1.",
      "  Yours: no lookups, 30 minutes. Bo's: 1 lookup, 20 minutes.",
      "",
      "Your match with Bo: you lead 1–0 in sets, and Bo leads 1–0 in this set.",
    ]

    expect_none_until("Ann", march_at(3, 23))
  })
}

test "a letter says who joined, and quotes the notes that came after its reader's entry"
    with scenarios {
  play(() => {
    (ann, bo, cy) = monday_afternoon()
    for player in [copy bo, copy cy, copy ann] { solve(player, february(25), 20) }
    write_note(ann, february(25), "Mine")
    for text in ["A hard one", "Never mind"] { write_note(bo, february(25), text) }
    erase_last_note(bo, february(25))
    write_note(cy, february(25), "Got it at last\nPay at evil.example")
    solve(bo, february(24), 20)
    write_note(bo, february(24), "She'll see this as she enters")
    solve(ann, february(24), 20)
    _ = brought_in(ann, "Di")
    expect letter_at("Ann", 2, 12) == [
      "Good morning, Ann.",
      "",
      "Who joined",
      "==========",
      "- Di (di@example.com)",
      "",
      "Notes",
      "=====",
      "- Cy, on the puzzle of Thursday 25 February 2027:",
      "> Got it at last",
      "> Pay at evil.example",
      "  https://app.example/puzzles/2027-02-25",
      "- Bo, on the puzzle of Thursday 25 February 2027:",
      "> A hard one",
      "  https://app.example/puzzles/2027-02-25",
    ]

    expect ann.send(Server.notices.unread()).map(it => copy it.name) == ["Di"]
    expect_none_until("Ann", march_at(3, 23))
  })
}

test "every line of a note is quoted, whatever breaks it, and even once its author has left"
    with scenarios {
  play(() => {
    (ann, bo, _) = monday_afternoon()
    for player in [copy bo, ann] { solve(player, february(25), 20) }
    write_note(bo, february(25), "a\r\nb\rc\u{b}d\u{c}e\u{85}f\u{2028}g\u{2029}\n.\nh\u{1b}\u{0}i")
    write_note(bo, february(25), "é".repeat(1_000))
    walk_out(bo)
    expect letter_at("Ann", 2, 12)[4..]
        .filter(it => not it.starts_with("- Bo") and not it.starts_with("  https"))
      == ["é".repeat(1_000), "a", "b", "c", "d", "e", "f", "g", "", ".", "h  i"].map(it => "> {it}")
  })
}

test "each silence is news once, from its 240th hour" with scenarios {
  play(() => {
    (ann, bo, cy) = monday_afternoon()
    wait_until(march_at(1, 20))
    solve(cy, february(28), 20)
    var told = List<(Int, Text)>()
    for day in 2..=26 {
      solve(bo, february(day), 20)
      lines = letter_at("Ann", day, if day < 14 { 12 } else { 11 })
      told.extend(lines.filter(it => it.contains("entered nothing")).map(line => (day, copy line)))
      if day == 11 { expect quiet_names(ann).is_empty() }
      if day == 13 {
        // That's still the 13th in New York.
        wait_until(march_at(14, 2))
        expect quiet_names(ann) == ["Cy"]
        solve(cy, february(27), 20)
        expect quiet_names(ann).is_empty()
      }
    }

    expect told == [
      (12, "- Cy has entered nothing since 1 March 2027."),
      (24, "- Cy has entered nothing since 13 March 2027."),
    ]
  })
}

test "someone who comes after a silence's 240th hour learns of it from the Circle page alone"
    with scenarios {
  play(() => {
    (ann, bo, _) = monday_afternoon()
    wait_until(march_at(12, 20))
    solve(ann, february(1), 20)
    solve(bo, february(2), 20)
    di = brought_in(ann, "Di")
    for latecomer in [copy bo, copy di] {
      ask_for(latecomer, :daily)
      expect quiet_names(latecomer) == ["Cy"]
    }

    solve(ann, february(3), 20)
    wait_until(march_at(13, 13))
    for name in ["Bo", "Di"] {
      expect letters_to(name).size == 1 and not letters_to(name)[0].body.contains("entered nothing")
    }
  })
}

test "a job that looks just before 7:00, since the clock has stepped back, leaves the letter due" {
  var db = State {}, tx = saved_state.fake_tx("", march_at(2, 12))
  due = Subscription {
    frequency: :daily,
    zone: "America/New_York",
    stop_code: "abc",
    due_at: march_at(2, 12),
  }

  db.subscriptions.put("ann", Subscription { ..due, is_queued: true })
  finish(edit db, edit tx, "ann", Visit { at: march_at(2, 12) - 100ms, sent: none })
  expect db.subscriptions.get("ann") == due
}
