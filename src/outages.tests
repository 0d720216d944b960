// What becomes of the morning letters when the relay or the server fails.
import tasks
import server/scenarios {
  Behavior, PeerResponse, TestClient, becomes_true, close, listen_at, move_clock, send_sigterm,
  set_peer, set_peer_behavior, start, wait, write,
}
import ./helpers {
  ask_for, begin_taking_mail, brought_in, erase_last_note, expect_none_until, february, id_of,
  items_in, letter_at, letters_to, lines_of, march_at, monday_afternoon, on_screen, previewed,
  restart, solve, take_text, time_now, wait_until, walk_out, write_note,
}
import ./leaving
import ./main { play }

type Wednesday = carries_on | moves | stops | leaves

test "after days with no relay, one letter goes, as things then stand" with scenarios {
  wednesday = each(Wednesday.all)
  play(() => {
    (ann, bo, cy) = monday_afternoon()
    for day in [27, 28] { solve(bo, february(day), 20) }
    set_peer("smtp", :down)
    wait_until(march_at(3, 15))
    restart()
    solve(ann, february(27), 20)
    solve(cy, february(26), 20)
    match wednesday {
      :carries_on => {}
      :moves => ask_for(ann, :daily, zone: "America/Chicago")
      :stops => ask_for(ann, :off)
      :leaves => {
        ann.send(Server.leaving.hand_over(on_screen(ann), id_of("Cy", seen_by: ann)))
        walk_out(ann)
      }
    }

    expect_none_until("Ann", march_at(4, 17))
    set_peer("smtp", :ok, optional: true)
    wait(15m)
    expect letters_to("Ann").size == if wednesday is :stops | :leaves { 0 } else { 1 }
    for letter in letters_to("Ann") {
      expect items_in(lines_of(letter))
        == ["- Sunday 28 February 2027, left by Bo", "- Friday 26 February 2027, left by Cy"]
    }

    expect_none_until("Ann", march_at(5, 23))
  })
}

test "a letter that goes late, but before 7:00, is that day's" with scenarios {
  is_the_server_down = each(false, true)
  play(() => {
    (ann, bo, _) = monday_afternoon()
    for player in [ann, copy bo] { solve(player, february(1), 20) }
    write_note(bo, february(1), "Soon erased")
    if not is_the_server_down {
      set_peer("smtp", :down)
      wait_until(march_at(2, 15))
    }

    erase_last_note(bo, february(1))
    if is_the_server_down { send_sigterm() }
    expect_none_until("Ann", march_at(9, 8))
    if is_the_server_down { start([]) } else { set_peer("smtp", :ok) }
    wait(15m)
    expect letters_to("Ann").size == 1
    expect items_in(lines_of(letters_to("Ann")[0]))
      == ["- Monday 1 February 2027: You and Bo drew."]

    solve(bo, february(2), 20)
    expect items_in(letter_at("Ann", 10, 12)) == ["- Tuesday 2 February 2027, left by Bo"]
  })
}

test "letters that are stopped and asked for again during an outage wait for the next morning"
    with scenarios {
  play(() => {
    (ann, bo, _) = monday_afternoon()
    solve(bo, february(1), 20)
    set_peer("smtp", :down)
    wait_until(march_at(2, 15))
    ask_for(ann, :off)
    ask_for(ann, :daily)
    solve(bo, february(2), 20)
    set_peer("smtp", :ok)
    expect items_in(letter_at("Ann", 3, 12)) == ["- Tuesday 2 February 2027, left by Bo"]
  })
}

test "a change to Sundays during an outage holds the letter until Sunday, with its news"
    with scenarios {
  play(() => {
    (ann, bo, _) = monday_afternoon()
    solve(bo, february(1), 20)
    set_peer("smtp", :down)
    wait_until(march_at(2, 15))
    ask_for(ann, :sundays)
    set_peer("smtp", :ok)
    expect items_in(letter_at("Ann", 7, 12)) == ["- Monday 1 February 2027, left by Bo"]
    expect letters_to("Ann").size == 1
  })
}

test "a bad address holds up nobody else's letter, and loses no news" with scenarios {
  response: PeerResponse = each(:status(550), :status(450), :status(421))
  play(() => {
    (ann, bo, cy) = monday_afternoon()
    di = brought_in(ann, "Di")
    set_peer_behavior("smtp", Behavior { response, path: "di@example.com" })

    // Her letter is due an hour before the others.
    ask_for(di, :daily, zone: "America/Halifax")
    ask_for(cy, :daily)
    solve(bo, february(1), 20)
    dis = previewed(di)
    wait_until(march_at(2, 11))
    wait(59m)
    _ = letter_at("Ann", 2, 12)
    expect letters_to("Cy").size == 1 and previewed(di) == dis

    set_peer_behavior("smtp", Behavior { path: "di@example.com" })
    wait_until(march_at(3, 13))
    expect previewed(di).is_empty()
    expect letters_to("Di").last() is some(letter) and lines_of(letter) == dis
  })
}

test "a letter that the relay refuses waits for its reader's next morning" with scenarios {
  play(() => {
    (ann, bo, _) = monday_afternoon()
    set_peer_behavior("smtp", Behavior { response: :status(550), path: "ann@example.com" })
    solve(bo, february(1), 20)
    news = previewed(ann)
    wait_until(march_at(2, 12))
    wait(1m)

    set_peer_behavior("smtp", Behavior { path: "ann@example.com" })
    expect_none_until("Ann", march_at(3, 11))
    expect previewed(ann) == news
    expect letter_at("Ann", 3, 12) == news
  })
}

// ## A slow relay

fn confirm_mail() {
  _ = write("relay", "250 taken\r\n", 1s)
  close("relay")
  wait(1s)
}

// Bo has written two notes that Ann's letter will have.
fn just_before_seven() -> (TestClient, TestClient, TestClient) {
  (ann, bo, cy) = monday_afternoon()
  for player in [copy bo, copy ann] { solve(player, february(1), 20) }
  for text in ["Kept", "Regretted"] { write_note(bo, february(1), text) }
  wait_until(march_at(2, 12) - 10s)
  start(["SMTP=127.0.0.1:2525"])
  (ann, bo, cy)
}

type Overtaking = note_erased | letters_stopped | reader_removed

test "a letter that's overtaken while the relay dawdles isn't delivered" with scenarios {
  meanwhile = each(Overtaking.all)
  play(() => {
    (ann, bo, _) = just_before_seven()
    ann.send(Server.leaving.hand_over(on_screen(ann), id_of("Bo", seen_by: ann)))
    begin_taking_mail()
    match meanwhile {
      :note_erased => erase_last_note(bo, february(1))
      :letters_stopped => ask_for(ann, :off)
      :reader_removed => bo.send(Server.leaving.remove(on_screen(bo), id_of("Ann", seen_by: bo)))
    }

    expect take_text() is none
    begin_taking_mail()
    again = take_text()
    expect (again is not none) == (meanwhile is :note_erased)
    if again is some(text) {
      expect text.contains("> Kept") and not text.contains("Regretted")
    }
  })
}

test "what happens before the relay confirms a letter is neither lost nor told twice"
    with scenarios {
  does_ann_start_afresh = each(false, true)
  play(() => {
    (ann, bo, _) = just_before_seven()
    begin_taking_mail()
    expect take_text() is some(text) and text.contains("> Regretted")
    solve(bo, february(2), 20)
    if does_ann_start_afresh {
      ask_for(ann, :off)
      ask_for(ann, :daily, zone: "America/Los_Angeles")
    }

    confirm_mail()
    solve(bo, february(3), 20)
    start(["SMTP={scenarios.mail_relay_address("smtp")}"])
    days = items_in(letter_at("Ann", 3, if does_ann_start_afresh { 15 } else { 12 }))
      .map(line => Text(line.words().list()[2]))
    expect days == if does_ann_start_afresh { ["3"] } else { ["3", "2"] }
  })
}

test "a letter that the relay hangs on holds up no other" with scenarios {
  play(() => {
    (ann, bo, _) = just_before_seven()
    ask_for(bo, :daily)
    solve(ann, february(2), 20)
    listen_at("hung", 2525)
    _ = write("hung", "220 slow\r\n", 15m)
    begin_taking_mail()
    expect take_text() is not none and time_now() < march_at(2, 12) + 30s
  })
}

test "a letter that the relay never confirms is repeated" with scenarios {
  play(() => {
    (ann, _, _) = just_before_seven()
    begin_taking_mail()
    expect take_text() is not none
    begin_taking_mail()
    expect take_text() is some(text) and text.contains("> Regretted")
    confirm_mail()
    expect previewed(ann).is_empty()
  })
}

// ## Faults and races

test "whatever fails at 7:00, the letter comes, and any repeat is the same" with scenarios {
  set_time_limit(5m)
  play(() => {
    (ann, bo, _) = monday_afternoon()
    solve(bo, february(1), 20)
    preview = previewed(ann)
    move_clock(march_at(2, 12) - time_now() - 3s)
    simulate(() => wait(5s))

    // If the fault set the clock back, 7:00 is still to come.
    if time_now() < march_at(2, 12) { wait_until(march_at(2, 12)) }
    expect becomes_true(30m, () => previewed(ann).is_empty())
    expect not letters_to("Ann").is_empty()
    for letter in letters_to("Ann") { expect lines_of(letter) == preview }
    expect_none_until("Ann", march_at(3, 13))
  })
}

test "friends who enter puzzles as their letters go are each told of each one once" with scenarios {
  set_time_limit(5m)
  play(() => {
    (ann, bo, cy) = monday_afternoon()
    for reader in [copy bo, copy cy] { ask_for(reader, :daily) }
    players = [ann, bo, cy]
    for i, player in players { solve(player, february(1 + i), 20) }
    move_clock(march_at(2, 12) - time_now() - 3s)
    wait(march_at(2, 12) - time_now())
    simulate(only: [], () => {
      _ = tasks.map_index(3, i => {
        for round in 1..=2 { solve(players[i], february(1 + i + 3 * round), 20) }
      })
    })

    wait_until(march_at(3, 13))
    for name in ["Ann", "Bo", "Cy"] {
      items = letters_to(name).flat_map(letter => items_in(lines_of(letter)))
      expect items.size == 6 and Set.of(items).size == 6 and letters_to(name).size <= 2
    }
  })
}
