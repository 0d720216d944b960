import tasks
import test_tabs { BrowserTab, css }
import time { Date }
import server/scenarios { TestClient, becomes_true }
import ./helpers { brought_in, february, hosting, id_of, play_out, restart, solve }
import ./main { play }

fn match_with(player: TestClient, name: Str) -> Match {
  player.send(Server.matches.one(id_of(name, seen_by: player))).played
}

// The sets and the filled squares of each side of the only scoreboard on the screen.
fn scoreboard(tab: BrowserTab) -> (List<Text>, Int, Int) {
  (
    tab.texts(css(".sets")),
    tab.count(css(".mine .filled")),
    tab.count(css(".player:not(.mine) .filled")),
  )
}

test "both friends see the same match, each from their own side" with scenarios, test_tabs {
  play(() => {
    ann = hosting("Ann")
    bo = brought_in(ann, "Bo")
    play_out(ann, bo, february(1), "WWLWDWW" + "LDWLL")
    solve(ann, february(20), 1)
    solve(bo, february(21), 1)

    (anns, bos) = (ann.open_tab("/"), bo.open_tab("/"))
    expect scoreboard(anns) == (["1", "0"], 1, 3) and scoreboard(bos) == (["0", "1"], 3, 1)
    expect anns.is_visible("Bo leads this set 3–1.") and bos.is_visible("You lead this set 3–1.")

    anns.click("Your match with Bo")
    bos.click("Your match with Ann")
    expect scoreboard(anns) == (["1", "0"], 1, 3)
    expect anns.texts(css(".set-list small")) == ["In play", "You took it 5–1"]
    expect bos.texts(css(".set-list small")) == ["In play", "Ann took it 5–1"]
    expect anns.texts(css(".word a")).join("") == "LDWLL" + "WWLWDWW"
    expect bos.texts(css(".word a")).join("") == "WDLWW" + "LLWLDLL"
    expect anns.count(css(".games tbody tr")) == 12
    expect anns.texts(css(".games tbody tr:first-child td"))
      == ["Fri, Feb 12", "no lookups, 30 minutes", "no lookups, 20 minutes", "You lost", "2", "12"]
  })
}

test "a score follows a friend's figures, up to set point" with scenarios, test_tabs {
  play(() => {
    ann = hosting("Ann")
    bo = brought_in(ann, "Bo")
    tab = ann.open_tab("/")
    expect tab.is_visible("Set 1 is anyone's.")
    for (day, letters, words) in [
      (1, "WL", "This set is level at 1–1."),
      (3, "LLL", "Set point to Bo, at 4–1."),
      (6, "WWW", "Four all. The next win takes the set."),
      (9, "L", "Set 2 is anyone's."),
      (10, "WWWW", "Set point to you, at 4–0."),
    ] {
      play_out(ann, bo, february(day), letters)
      expect becomes_true(5s, () => tab.is_visible(words))
    }
  })
}

test "the front page has the five latest results, and says which ended a set"
    with scenarios, test_tabs {
  play(() => {
    ann = hosting("Ann")
    (bo, cy) = (brought_in(ann, "Bo"), brought_in(ann, "Cy"))
    play_out(ann, bo, february(1), "WWWWW" + "LLLLDL")
    solve(cy, february(5), 10, lookups: 2)

    tab = ann.open_tab("/")
    expect tab.texts(css(".results a"))
      == ["Fri, Feb 5", "Thu, Feb 11", "Wed, Feb 10", "Tue, Feb 9", "Mon, Feb 8"]
    expect tab.texts(css(".results div > span"))[..3]
      == ["You beat Cy by 2 lookups", "Bo beat you by 10 minutes", "You and Bo drew to the minute"]
    expect tab.texts(css(".results .verdict")) == ["Set 2"]

    tab.visit("/puzzles/2027-02-05")
    expect tab.texts(css(".banner")) == ["This puzzle won you set 1 against Bo!"]
    tab.visit("/puzzles/2027-02-11")
    expect tab.texts(css(".banner")) == ["Bo took set 2 with this puzzle."]
    tab.click("Day before")
    expect tab.count(css(".banner")) == 0
  })
}

test "a long match shows its latest sets first, and the rest on request" with scenarios, test_tabs {
  play(() => {
    ann = hosting("Ann")
    play_out(ann, brought_in(ann, "Bo"), Date { year: 2026, month: 1, day: 1 }, "L".repeat(35))
    tab = ann.open_tab("/matches/{id_of("Bo", seen_by: ann)}")
    expect tab.texts(css(".set-list strong"))
      == ["Set 8", "Set 7", "Set 6", "Set 5", "Set 4", "Set 3"]
    expect tab.is_visible("Wed, Feb 4, 2026")
    tab.click("Show 2 earlier sets")
    expect tab.count(css(".set-list li")) == 8
  })
}

test "an old puzzle that's answered late counts in the open set, even after a restart"
    with scenarios {
  play(() => {
    ann = hosting("Ann")
    bo = brought_in(ann, "Bo")
    solve(bo, february(1), 5)
    play_out(ann, bo, february(2), "LLLLWWWWW")
    first_set = match_with(ann, "Bo").finished
    restart()

    // By date, or by its first result, this would have given Bo the set.
    solve(ann, february(1), 50)
    played = match_with(ann, "Bo")
    expect played.finished == first_set and played.sets_won() == 1
    expect played.current.map(game => game.date) == [february(1)]
  })
}

test "friends who enter puzzles at the same moment agree on their order" with scenarios {
  play(() => {
    ann = hosting("Ann")
    players = [brought_in(ann, "Bo"), ann]
    simulate(only: [], () => {
      _ = tasks.map_index(8, i => solve(players[i % 2], february(1 + i / 2), 10 + i))
      (bos, anns) = (match_with(players[0], "Ann").current, match_with(players[1], "Bo").current)
      expect bos.map(game => game.date) == anns.map(game => game.date)
      expect scoring.wins(bos) == 4 and scoring.losses(anns) == 4
    })
  })
}

test "there's no match with yourself, or with someone in another circle" with scenarios {
  play(() => {
    ann = hosting("Ann")
    ann_id = id_of("Ann", seen_by: brought_in(ann, "Bo"))
    for asker in [hosting("Mal"), ann] {
      expect asker.send(Server.matches.one(ann_id)) fails e and e.kind is :not_found
    }
  })
}
