import calls { Edit }
import test_tabs { css, open_blank_tab, open_tab }
import server/scenarios { anonymous, checkpoint }
import ./helpers {
  ask_for, choice_of, expect_none_until, february, joined, letter_at, letters_to, march_at,
  monday_afternoon, new_york, restart, sign_in_by_form, solve, stop_code_in, wait_until,
}
import ./main { play }

test "the account page starts at never in the device's zone, and then keeps what's chosen"
    with scenarios, test_tabs {
  play(() => {
    (ann, tab) = (joined("Ann"), open_blank_tab())
    tab.set_time_zone("Asia/Tokyo")
    tab.visit("/account")
    sign_in_by_form(tab, "Ann", "a-password")
    expect tab.is_checked("Never") and tab.value("Your time zone") == "Asia/Tokyo"
    tab.click("Every day")
    tab.click("Save choice")
    expect choice_of(ann) == Choice { frequency: :daily, zone: "Asia/Tokyo" }

    tab.click("Sundays")
    tab.type("Your time zone", "new york")
    tab.click(css("[role=option]", text: new_york))
    tab.click("Save choice")
    restart()
    tab.reload()
    expect tab.is_checked("Sundays") and tab.value("Your time zone") == new_york
  })
}

test "an unknown zone is refused" with scenarios, test_tabs {
  play(() => {
    ann = joined("Ann")
    for zone in ["Mars/Olympus_Mons", "", "america/new_york", "../etc/localtime", "EST5"] {
      expect ask_for(ann, :daily, zone: zone) fails e and e.kind is :invalid
    }

    tab = ann.open_tab("/account")
    tab.click("Every day")
    tab.type("Your time zone", "Atlantis")
    tab.click("Save choice")
    expect tab.is_visible("We don't know that time zone. Choose one from the list.")
    expect choice_of(ann) == Choice {}
  })
}

test "a letter's link stops letters when its button is pressed, and does nothing else"
    with scenarios, test_tabs {
  play(() => {
    (ann, bo, _) = monday_afternoon()
    solve(bo, february(27), 20)
    _ = letter_at("Ann", 2, 12)
    link: Text = "/stop-letters#{stop_code_in(letters_to("Ann")[0])}"
    open_tab(link).close()
    solve(bo, february(28), 20)
    _ = letter_at("Ann", 3, 12)

    ask_for(bo, :sundays)
    forger = open_tab("/stop-letters#0123456789abcdef0123456789abcdef", browser: "forger's")
    forger.click("Stop my letters")
    expect forger.is_visible("That link isn't from one of our letters. Check that it's all there.")
    forger.close()
    expect anonymous().send(Server.subscriptions.stop("")) fails e and e.kind is :not_found
    expect choice_of(ann).frequency is :daily

    tab = open_tab(link)
    tab.click("Stop my letters")
    expect tab.screen().contains("Your letters have been stopped.")
    expect not tab.received_text().contains("Ann") and not tab.received_text().contains("ann@")
    tab.visit("/account")
    expect tab.is_visible("Sign in")
    tab.close()
    expect choice_of(ann) == Choice { frequency: :off, zone: new_york }
    expect choice_of(bo).frequency is :sundays

    wait_until(march_at(3, 20))
    solve(bo, february(26), 20)
    expect_none_until("Ann", march_at(5, 1))
    ask_for(ann, :daily)
    expect_none_until("Ann", march_at(5, 23))
  })
}

test "an old link stops its own reader's letters, whoever is signed in" with scenarios {
  play(() => {
    (ann, bo, cy) = monday_afternoon()
    ask_for(bo, :daily)
    solve(cy, february(27), 20)
    _ = letter_at("Ann", 2, 12)
    code = stop_code_in(letters_to("Ann")[0])
    expect code.size == 32 and code != stop_code_in(letters_to("Bo")[0])

    ask_for(ann, :off)
    ask_for(ann, :sundays, zone: "Europe/London")
    since = checkpoint()
    bo.send(Server.subscriptions.stop(code))
    expect choice_of(ann).frequency is :off and choice_of(bo).frequency is :daily
    expect since.places_reached(code).is_empty()

    // A page that was opened before then doesn't turn them on again by changing the zone.
    stale = Edit.of(
      Choice { frequency: :sundays, zone: "Europe/London" },
      Choice { frequency: :sundays, zone: new_york },
    )

    _ = ann.post_call(Server.subscriptions.choose(stale))
    expect choice_of(ann).frequency is :off
  })
}
