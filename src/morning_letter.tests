import test_tabs { css }
import server/scenarios
import ./circles
import ./helpers {
  admit, ask_for, brought_in, february, inkblots, items_in, on_screen, previewed, solve,
  three_friends, walk_out,
}
import ./main { play }
import ./waiting

test "the account page previews the puzzles that friends have newly left"
    with scenarios, test_tabs {
  play(() => {
    (ann, bo, cy) = three_friends()
    solve(bo, february(25), 20)
    tab = ann.open_tab("/account")
    expect tab.is_visible("You get no letters, so there's none to show.")
    tab.click("Every day")
    tab.click("Save choice")
    expect tab.is_visible("There's no news so far, so no letter would go.")

    for day in [27, 28] { solve(bo, february(day), 20) }
    for day in [26, 28] { solve(cy, february(day), 20) }
    ann.send(Server.waiting.set_aside(on_screen(ann), february(26)))
    tab.reload()
    expect tab.texts(css(".letter p")).filter(line => not line.is_blank()) == [
      "Good morning, Ann.",
      "Waiting for you",
      "===============",
      "- Sunday 28 February 2027, left by Bo and Cy",
      "Open this puzzle",
      "- Saturday 27 February 2027, left by Bo",
      "Open this puzzle",
      "3 are waiting in all.",
    ]

    tab.click(css(".letter a[href$='-27']"))
    expect tab.address() == "/puzzles/2027-02-27"
  })
}

test "a puzzle is only news for an entry by a friend who is still there" with scenarios {
  play(() => {
    (ann, bo, cy) = three_friends()
    solve(bo, february(1), 20)
    ask_for(ann, :daily)
    for day in [1, 2] { solve(cy, february(day), 20) }
    expect items_in(previewed(ann)).size == 2
    walk_out(cy)
    expect previewed(ann).is_empty()
  })
}

test "news starts afresh on turning letters on or joining, but not on changing them"
    with scenarios {
  play(() => {
    (ann, bo, _) = three_friends()
    ask_for(bo, :daily)
    solve(ann, february(1), 20)
    ask_for(bo, :sundays, zone: "Europe/London")
    expect previewed(bo).last() == "1 is waiting in all."

    ask_for(bo, :off)
    expect previewed(bo).is_empty()
    ask_for(bo, :daily)
    expect previewed(bo).is_empty()

    solve(ann, february(2), 20)
    walk_out(bo)
    expect previewed(bo).is_empty()
    admit(ann, "Bo", bo)
    solve(ann, february(3), 20)
    expect items_in(previewed(bo)) == ["- Wednesday 3 February 2027, left by Ann"]

    walk_out(bo)
    bo.send(Server.circles.start(inkblots))
    solve(brought_in(bo, "Di"), february(4), 20)
    expect items_in(previewed(bo)).last() == "- Thursday 4 February 2027, left by Di"
  })
}

test "results are news after their rival has left, and one that isn't listed still has its score"
    with scenarios {
  play(() => {
    (ann, bo, cy) = three_friends()
    ask_for(ann, :daily)
    for day in 1..=20 { solve(ann, february(day), 20) }
    solve(cy, february(20), 20)
    expect items_in(previewed(ann)) == ["- Saturday 20 February 2027: You and Cy drew."]

    for day in 1..=20 { solve(bo, february(day), 10) }
    walk_out(bo)
    lines = previewed(ann)
    expect items_in(lines).size == 20
    expect items_in(lines)[0] == "- Saturday 20 February 2027: Bo beat you, and took set 4."
    expect lines[lines.size - 4..] == [
      "And 1 more.",
      "",
      "Your match with Bo: Bo leads 4–0 in sets, and it's 0–0 in this set.",
      "Your match with Cy: it's 0–0 in sets, and it's 0–0 in this set.",
    ]
  })
}
