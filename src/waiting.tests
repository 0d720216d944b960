import test_tabs { css }
import server/scenarios { TestClient, becomes_true }
import ./helpers { brought_in, february, fill_in, hosting, id_of, on_screen, solve, walk_out }
import ./main { play }
import ./matches
import ./puzzles

// Of February's puzzles, Ann has solved the 2nd and 5th, Bo the 1st to 3rd, and Cy the 3rd and 4th.
fn puzzles_left_waiting() -> (TestClient, TestClient) {
  ann = hosting("Ann")
  (bo, cy) = (brought_in(ann, "Bo"), brought_in(ann, "Cy"))
  for day in [3, 1, 2] { solve(bo, february(day), 20) }
  for day in [4, 3] { solve(cy, february(day), 20) }
  for day in [2, 5] { solve(ann, february(day), 20) }
  (ann, bo)
}

test "a puzzle waits, with who left it, until it's entered" with scenarios, test_tabs {
  play(() => {
    tab = puzzles_left_waiting().0.open_tab("/")
    expect tab.texts(css(".waiting a")) == ["Thu, Feb 4", "Wed, Feb 3", "Mon, Feb 1"]
    expect tab.texts(css(".square")) == ["4", "3", "1"]
    expect tab.texts(css(".waiting small")) == ["Left by Cy", "Left by Bo and Cy", "Left by Bo"]

    tab.click(css(".waiting a", text: "Wed, Feb 3"))
    fill_in(tab, "15", "0")
    tab.click("Yes, put them in")
    tab.click("Today")
    expect tab.texts(css(".waiting a")) == ["Thu, Feb 4", "Mon, Feb 1"]
  })
}

test "a match lists what each has left the other" with scenarios, test_tabs {
  play(() => {
    (ann, _) = puzzles_left_waiting()
    tab = ann.open_tab("/matches/{id_of("Bo", seen_by: ann)}")
    expect tab.texts(css(".for-me a")) == ["Wed, Feb 3", "Mon, Feb 1"]
    expect tab.texts(css(".for-them a")) == ["Fri, Feb 5"]
  })
}

test "a puzzle that's set aside stays sealed, and its friend isn't told" with scenarios, test_tabs {
  play(() => {
    (ann, bo) = puzzles_left_waiting()
    tab = ann.open_tab("/waiting")
    tab.click("Set aside Mon, Feb 1")
    expect tab.texts(css("h2")) == ["To solve (2)", "Set aside (1)"]
    expect tab.texts(css(".set-aside a")) == ["Mon, Feb 1"]
    expect ann.send(Server.puzzles.on(february(1))).friends[0].attempt is :sealed
    expect ann.send(Server.matches.one(id_of("Bo", seen_by: ann))).unanswered.for_me
      == [february(3)]
    expect bo.send(Server.matches.one(id_of("Ann", seen_by: bo))).unanswered.for_them
      == [february(3), february(1)]

    tab.click(each("Undo", "Put back Mon, Feb 1"))
    expect becomes_true(2s, () => tab.texts(css("h2")) == ["To solve (3)", "Set aside (0)"])
  })
}

test "only a puzzle that's waiting can be set aside" with scenarios {
  play(() => {
    (ann, _) = puzzles_left_waiting()
    for day in [2, 9] {
      expect ann.send(Server.waiting.set_aside(on_screen(ann), february(day))) fails e
        and e.message == "That puzzle isn't waiting for you."
    }
  })
}

test "someone who joins late can page through all that's waiting" with scenarios, test_tabs {
  play(() => {
    ann = hosting("Ann")
    for back in 0..33 {
      solve(ann, february(28).plus_days(-back) else panic("that's no date"), 20)
    }

    tab = brought_in(ann, "Bo").open_tab("/")
    expect tab.count(css(".waiting li")) == 5
    tab.click("See all 33")
    expect tab.count(css(".waiting li")) == 30
    tab.click("Show older puzzles")
    expect tab.texts(css(".waiting a")).last() == "Wed, Jan 27"
      and not tab.is_visible("Show older puzzles")

    tab.click("Today")
    tab.click("Your match with Ann")
    expect tab.count(css(".for-me a")) == 9
    tab.click("and 24 more")
    expect tab.count(css(".for-me a")) == 33
  })
}

test "a puzzle that's set aside can be put back after its solver has gone"
    with scenarios, test_tabs {
  play(() => {
    (ann, bo) = puzzles_left_waiting()
    his_match = Server.matches.one(id_of("Bo", seen_by: ann))
    ann.send(Server.waiting.set_aside(on_screen(ann), february(1)))
    walk_out(bo)

    tab = ann.open_tab("/")
    tab.click("Set aside or put back")
    expect tab.texts(css(".set-aside a")) == ["Mon, Feb 1"]
    expect tab.texts(css(".set-aside small")) == ["Left by Bo"]
    tab.click("Put back Mon, Feb 1")
    expect ann.send(his_match).unanswered.for_me == [february(3), february(1)]
  })
}

test "what's set aside is still in reach when your last friend has gone" with scenarios, test_tabs {
  play(() => {
    ann = hosting("Ann")
    bo = brought_in(ann, "Bo")
    solve(bo, february(1), 20)
    ann.send(Server.waiting.set_aside(on_screen(ann), february(1)))
    walk_out(bo)

    tab = ann.open_tab("/")
    tab.click("Set aside or put back")
    expect tab.texts(css(".set-aside a")) == ["Mon, Feb 1"]
  })
}
