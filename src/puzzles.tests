import tasks
import test_tabs { BrowserTab, css, open_blank_tab }
import server/scenarios { TestClient, anonymous, becomes_true, move_clock, wait }
import ./helpers {
  brought_in, february, fill_in, hosting, joined, march, on_screen, restart, sign_in_by_form, solve,
  walk_out,
}
import ./main { play }
import ./waiting

fn my_figures(player: TestClient, date: Date) -> Figures? {
  player.send(Server.puzzles.on(date)).mine
}

test "friends' figures are sealed until yours are in" with scenarios, test_tabs {
  play(() => {
    ann = hosting("Ann")
    solve(brought_in(ann, "Bo"), february(9), 17, lookups: 3)
    solve(brought_in(ann, "Cy"), february(9), 38, lookups: 1)
    solve(brought_in(ann, "Di"), february(9), 41, lookups: 1)
    ed = brought_in(ann, "Ed")

    tab = ann.open_tab("/puzzles/2027-02-09")
    expect tab.count(css(".sealed")) == 3 and not tab.screen().contains("38")
    fill_in(tab, "41", "1")
    expect tab.has_text(css("dialog"), "Tuesday, February 9, 2027: 1 lookup, 41 minutes.")
    tab.click("Yes, put them in")
    expect tab.texts(css(".own-figures dd")) == ["41", "1"]
      and not tab.is_visible("Enter my figures")
    expect tab.texts(css(".attempts small")) == [
      "3 lookups, 17 minutes",
      "1 lookup, 38 minutes",
      "1 lookup, 41 minutes",
      "Hasn't solved it yet",
    ]
    expect tab.texts(css(".verdict"))
      == ["You won by 2 lookups", "You lost by 3 minutes", "A draw to the minute"]

    expect not tab.screen().contains("may not have been saved")
    solve(ed, february(9), 90)
    expect becomes_true(5s, () => tab.is_visible("You lost by 1 lookup"))
  })
}

test "a slip can be mended until it's confirmed" with scenarios, test_tabs {
  play(() => {
    ann = hosting("Ann")
    tab = ann.open_tab("/")
    fill_in(tab, "0", "0")
    expect tab.is_visible("Enter your time in whole minutes, from 1 to 9,999.")
    fill_in(tab, "255", "0")
    tab.click("Go back")
    expect tab.value("Minutes it took") == "255" and my_figures(ann, march(1)) is none

    fill_in(tab, "25", "0")
    tab.click("Yes, put them in")
    expect tab.address() == "/puzzles/2027-03-01"
    expect my_figures(ann, march(1)) == Figures { minutes: 25, lookups: 0 }

    tab.click("Today")
    expect tab.is_visible("Today's is in: no lookups, 25 minutes.")
    expect tab.value("The puzzle's date") == "" and tab.value("Minutes it took") == ""
  })
}

test "figures that are out of range are refused at their field, and the largest are saved"
    with scenarios, test_tabs {
  play(() => {
    ann = hosting("Ann")
    tab = ann.open_tab("/")
    for (minutes, lookups, message) in [
      ("10000", "0", "Enter your time in whole minutes, from 1 to 9,999."),
      ("25.5", "0", "Enter a whole number."),
      ("25", "1000", "Enter how many words you looked up, or 0 for none."),
      ("25", "-1", "Enter how many words you looked up, or 0 for none."),
    ] {
      fill_in(tab, minutes, lookups)
      expect tab.texts(css(".field-error")) == [message] and not tab.is_visible("Yes, put them in")
    }

    fill_in(tab, "9999", "999")
    expect tab.has_text(css("dialog"), "999 lookups, 9,999 minutes")
    tab.click("Yes, put them in")
    expect my_figures(ann, march(1)) == Figures { minutes: 9_999, lookups: 999 }
  })
}

test "a screen that's out of date can't replace figures" with scenarios, test_tabs {
  play(() => {
    ann = hosting("Ann")
    tab = ann.open_tab("/")
    tab.type("The puzzle's date", "2027-02-09")
    fill_in(tab, "5", "0")
    solve(ann, february(9), 50)
    tab.click("Yes, put them in")
    expect tab.is_visible("Your figures for that puzzle are already in, and can't be changed.")
    expect my_figures(ann, february(9))?.minutes == 50
  })
}

test "of two sets of figures that are sent at once, one is kept" with scenarios {
  play(() => {
    ann = hosting("Ann")
    simulate(only: [], () => {
      replies = tasks.map_index(2, i => {
        ann.post_call(Server.puzzles.enter(on_screen(ann), march(1), Figures {
          minutes: 10 + i,
          lookups: 0,
        }))
      })

      expect replies.count(reply => reply.status() < 300) == 1
      expect my_figures(ann, march(1))?.minutes == if replies[0].status() < 300 { 10 } else { 11 }
    })
  })
}

test "figures go in with no complaint, whatever the network does" with scenarios, test_tabs {
  play(() => {
    tab = hosting("Ann").open_tab("/")
    fill_in(tab, "25", "2")
    tab.set_network(each(:lost_request(1), :lost_reply(1), :repeat(5s)))
    tab.click("Yes, put them in")
    wait(45s)
    expect tab.texts(css(".own-figures dd")) == ["25", "2"] and not tab.screen().contains("already")
  })
}

test "figures are still fixed after the server is killed" with scenarios {
  play(() => {
    ann = hosting("Ann")
    solve(ann, march(1), 25)
    restart()
    expect solve(ann, march(1), 5) fails e and e.message.contains("already in")
    expect my_figures(ann, march(1))?.minutes == 25
  })
}

test "figures are saved once, even if the server crashes or its disk fails" with scenarios {
  play(() => {
    ann = hosting("Ann")
    figures = Figures { minutes: 25, lookups: 1 }
    entering = Server.puzzles.enter(on_screen(ann), march(1), figures)
    same_call = ann.with_header("idempotency-key", "mondays-puzzle")
    _ = simulate(() => same_call.post_call(entering))
    same_call.send(entering)
    expect my_figures(ann, march(1)) == Figures { minutes: 25, lookups: 1 }
  })
}

test "a puzzle can be entered once its date has begun somewhere" with scenarios {
  play(() => {
    ann = hosting("Ann")
    expect solve(ann, march(2), 25) fails e and e.message == "That puzzle hasn't been printed yet."
    expect solve(ann, Date { year: 27, month: 3, day: 1 }, 25) fails e
      and e.message.contains("Check the year")
    wait(1h)  // It's now just after midnight in Kiritimati.
    solve(ann, march(2), 25)
  })
}

test "the first crossword can be entered, and nothing before it" with scenarios, test_tabs {
  first = Date { year: 1913, month: 12, day: 21 }
  play(() => {
    ann = hosting("Ann")
    tab = ann.open_tab("/")
    tab.type("The puzzle's date", "1913-12-20")
    fill_in(tab, "25", "0")
    tab.click("Yes, put them in")
    expect tab.texts(css(".field-error"))
      == ["That's before crosswords were invented. Check the year."]
    expect tab.attribute("The puzzle's date", "aria-invalid") == "true"
    expect my_figures(ann, first.with_day(20)) is none

    tab.type("The puzzle's date", "1913-12-21")
    fill_in(tab, "25", "0")
    tab.click("Yes, put them in")
    expect tab.texts(css("h1")) == ["Sunday, December 21, 1913"]
    expect my_figures(ann, first) == Figures { minutes: 25, lookups: 0 }
  })
}

test "a page that's left open overnight offers the new day's puzzle" with scenarios, test_tabs {
  play(() => {
    tab = hosting("Ann").open_tab("/")
    expect tab.value("The puzzle's date") == "2027-03-01"
    tab.hide()
    wait(16h)
    tab.show()
    expect tab.value("The puzzle's date") == "2027-03-02"
  })
}

test "figures that were typed before midnight don't move to the next day's puzzle"
    with scenarios, test_tabs {
  (field, chosen_date) = (each("Minutes it took", "Words looked up"), each("", "2027-02-09"))
  play(() => {
    ann = hosting("Ann")
    tab = ann.open_tab("/")
    if chosen_date != "" { tab.type("The puzzle's date", chosen_date) }
    tab.type(field, "2")
    tab.hide()
    wait(16h)
    tab.show()
    expect tab.value("The puzzle's date") == chosen_date and tab.value(field) == "2"

    tab.type("The puzzle's date", "2027-03-01")
    fill_in(tab, "25", "2")
    tab.click("Yes, put them in")
    expect my_figures(ann, march(1))?.minutes == 25
    tab.click("Today")
    expect tab.value("The puzzle's date") == "2027-03-02"
  })
}

test "today is the reader's own, wherever they live" with scenarios, test_tabs {
  play(() => {
    (_, tab) = (hosting("Ann"), open_blank_tab())
    tab.set_time_zone("Pacific/Honolulu")
    tab.visit("/")
    sign_in_by_form(tab, "Ann", "a-password")
    expect tab.value("The puzzle's date") == "2027-02-28"
      and tab.is_visible("Sunday, February 28, 2027")
    tab.visit("/puzzles/2027-03-01")
    expect tab.is_visible("This puzzle hasn't been printed yet.")
  })
}

// Ann has a tab in New York, where it's 20:00 on March 1. In London it's the 2nd.
fn anns_evening() -> BrowserTab {
  move_clock(16h)
  tab = open_blank_tab()
  tab.set_time_zone("America/New_York")
  tab.visit("/")
  sign_in_by_form(tab, "Ann", "a-password")
  tab
}

const not_printed = "This puzzle hasn't been printed yet."

test "a puzzle that a friend further east has left can be entered" with scenarios, test_tabs {
  play(() => {
    bo = brought_in(hosting("Ann"), "Bo")
    tab = anns_evening()
    tab.visit("/puzzles/2027-03-02")
    expect tab.is_visible(not_printed)

    solve(bo, march(2), 20)
    tab.visit("/")
    tab.click("Tue, Mar 2")
    expect not tab.is_visible(not_printed)
    fill_in(tab, "25", "0")
    tab.click("Yes, put them in")
    expect tab.texts(css(".verdict")) == ["You lost by 5 minutes"]

    tab.click("Today")
    expect tab.value("The puzzle's date") == "2027-03-01"
      and tab.attribute("The puzzle's date", "max") == "2027-03-01"
    tab.visit("/puzzles/2027-03-03")
    expect tab.is_visible(not_printed) and not tab.is_visible("Enter my figures")
  })
}

type Solver = nobody | stranger | friend | friend_set_aside | past_friend

test "a puzzle's page has the form just when its date has come, or one of the circle has entered it"
    with scenarios, test_tabs {
  (solver, date) = (each(Solver.all), each(february(28), march(1), march(2)))
  play(() => {
    ann = hosting("Ann")
    (bo, _) = (brought_in(ann, "Bo"), brought_in(ann, "Cy"))
    tab = anns_evening()
    is_in_circle = solver is not (:nobody | :stranger)
    if is_in_circle { solve(bo, date, 20) }
    if solver is :stranger { solve(hosting("Max"), date, 20) }
    if solver is :friend_set_aside { ann.send(Server.waiting.set_aside(on_screen(ann), date)) }
    if solver is :past_friend { walk_out(bo) }

    tab.visit("/puzzles/{date}")
    is_open = is_in_circle or date <= march(1)
    expect tab.is_visible("Enter my figures") == is_open and tab.is_visible(not_printed) != is_open
    if is_open {
      fill_in(tab, "25", "0")
      tab.click("Yes, put them in")
      expect my_figures(ann, date)?.minutes == 25
    }
  })
}

test "nobody outside a circle can enter or see a puzzle" with scenarios {
  play(() => {
    solve(hosting("Ann"), march(1), 25)
    (stranger, other_host) = (joined("Mal"), hosting("Max"))
    expect my_figures(anonymous(), march(1)) fails e and e.kind is :signed_out
    expect my_figures(stranger, march(1)) fails e and e.kind is :forbidden
    expect solve(stranger, march(1), 5) fails e and e.kind is :forbidden
    solve(other_host, march(1), 5)
    expect other_host.send(Server.puzzles.on(march(1))).friends.is_empty()
  })
}
