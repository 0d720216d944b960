// "How you compare", on a match's page. February 1 is a Monday.
import calls { Edit }
import test_tabs { BrowserTab, css }
import server/scenarios { TestClient, becomes_true }
import ./account
import ./circles { Details }
import ./helpers { brought_in, february, hosting, id_of, on_screen, restart, solve, walk_out }
import ./main { play }
import ./waiting

// Ann hosts Bo and Cy. She and Bo have solved the same two Mondays and one Saturday.
fn three_games_in() -> (TestClient, TestClient, TestClient) {
  ann = hosting("Ann")
  (bo, cy) = (brought_in(ann, "Bo"), brought_in(ann, "Cy"))
  solve(ann, february(1), 20)
  solve(ann, february(8), 25, lookups: 1)
  solve(ann, february(6), 50)
  solve(bo, february(1), 18)
  solve(bo, february(8), 12, lookups: 2)
  solve(bo, february(6), 70, lookups: 3)
  (ann, bo, cy)
}

const anns_three = "3, 2, 20 min, 23 min, –, –, –, –, 50 min, –"
const anns_four = "4, 3, 10 min, 20 min, –, –, –, –, 50 min, –"
const bos_three = "3, 1, 18 min, 15 min, –, –, –, –, 70 min, –"
const bos_four = "4, 2, 18 min, 18 min, –, –, –, –, 70 min, –"
const nothing_yet = "0, 0, –, –, –, –, –, –, –, –"

fn open_match(player: TestClient, rival: Str) -> BrowserTab {
  player.open_tab("/matches/{id_of(rival, seen_by: player)}")
}

// The reader's column and the rival's, each from top to bottom.
fn columns(tab: BrowserTab) -> (Text, Text) {
  (
    tab.texts(css(".comparison tbody tr > :nth-child(2)")).join(", "),
    tab.texts(css(".comparison tbody tr > :nth-child(3)")).join(", "),
  )
}

fn headings(tab: BrowserTab) -> List<Text> { tab.texts(css(".comparison thead th")) }

fn footnotes(tab: BrowserTab) -> List<Text> { tab.texts(css(".comparison > p")) }

test "both friends see the same two columns, each with their own first" with scenarios, test_tabs {
  play(() => {
    (ann, bo, _) = three_games_in()
    (anns, bos) = (open_match(ann, "Bo"), open_match(bo, "Ann"))
    expect anns.texts(css(".comparison h2")) == ["How you compare"]
    expect anns.texts(css(".comparison tbody tr > :first-child")) == [
      "Puzzles solved", "With no lookups", "The fastest of those", "Usual Monday", "Usual Tuesday",
      "Usual Wednesday", "Usual Thursday", "Usual Friday", "Usual Saturday", "Usual Sunday",
    ]

    expect headings(anns) == ["", "You", "Bo"] and columns(anns) == (anns_three, bos_three)
    expect headings(bos) == ["", "You", "Ann"] and columns(bos) == (bos_three, anns_three)
    expect footnotes(anns).is_empty()
  })
}

test "your column has a puzzle that your rival hasn't solved, as your Puzzles page does"
    with scenarios, test_tabs {
  play(() => {
    (ann, _, _) = three_games_in()
    solve(ann, february(15), 10)
    tab = open_match(ann, "Bo")
    expect columns(tab) == (anns_four, bos_three) and footnotes(tab).is_empty()

    tab.click("Puzzles")
    expect tab.texts(css(".totals dd")) == ["4", "3", "10 min"]
    expect tab.texts(css(".usual > *")) == ["Monday", "20 min", "Saturday", "50 min"]
  })
}

test "a rival's column changes when the score does" with scenarios, test_tabs {
  play(() => {
    (ann, bo, _) = three_games_in()
    solve(ann, february(15), 10)
    tab = open_match(ann, "Bo")
    expect tab.is_visible("You lead this set 2–1.")
    solve(bo, february(15), 40)
    expect becomes_true(5s, () => tab.is_visible("You lead this set 3–1."))
    expect columns(tab) == (anns_four, bos_four)
  })
}

test "the table is there before the first game" with scenarios, test_tabs {
  play(() => {
    (ann, _, cy) = three_games_in()
    tab = open_match(ann, "Cy")
    expect columns(tab) == (anns_three, nothing_yet)
    expect columns(open_match(brought_in(ann, "Di"), "Cy")) == (nothing_yet, nothing_yet)

    solve(cy, february(6), 45, lookups: 1)
    expect becomes_true(5s, () => columns(tab).1 == "1, 0, –, –, –, –, –, –, 45 min, –")
  })
}

test "a past rival's column has only what they entered in this circle" with scenarios, test_tabs {
  play(() => {
    (ann, bo, _) = three_games_in()
    solve(ann, february(15), 10)
    solve(bo, february(15), 40)
    tab = open_match(ann, "Bo")
    walk_out(bo)
    bo.send(Server.circles.start(Details { name: "Bo's own", paper: "The Courier" }))
    solve(bo, february(1), 5)
    tab.reload()
    expect tab.is_visible("Bo is no longer in the circle.")
    expect columns(tab) == (anns_four, bos_four)

    restart()
    tab.reload()
    expect columns(tab) == (anns_four, bos_four)
  })
}

type WhileSealed = nothing | ann_sets_one_aside | bo_leaves

test "a rival's puzzle counts only as solved, until your own figures are in"
    with scenarios, test_tabs {
  turn = each(WhileSealed.all)
  play(() => {
    (ann, bo, _) = three_games_in()
    tab = open_match(ann, "Bo")
    solve(bo, february(15), 7)
    solve(bo, february(7), 91, lookups: 1)
    match turn {
      :nothing => {}
      :ann_sets_one_aside => ann.send(Server.waiting.set_aside(on_screen(ann), february(15)))
      :bo_leaves => walk_out(bo)
    }

    tab.reload()
    expect columns(tab) == (anns_three, "5, 1, 18 min, 15 min, –, –, –, –, 70 min, –")
    expect footnotes(tab) == [
      "Bo has solved 2 puzzles that you haven't. "
        + "Until your figures are in, a puzzle is sealed, and counts only in “Puzzles solved”.",
    ]

    solve(ann, february(15), 10)
    expect becomes_true(5s, () => columns(tab).0 == anns_four)
    expect columns(tab).1 == "5, 2, 7 min, 12 min, –, –, –, –, 70 min, –"
    expect footnotes(tab)[0].starts_with("Bo has solved 1 puzzle that you haven't.")

    solve(ann, february(7), 60)
    expect becomes_true(5s, () => footnotes(tab).is_empty())
    expect columns(tab).1 == "5, 2, 7 min, 12 min, –, –, –, –, 70 min, 91 min"
  })
}

// 900 pixels is about the least at which the table is beside the score.
test "every row and both columns fit a phone, with the longest name" with scenarios, test_tabs {
  set_time_limit(2m)
  (name, width) = ("W".repeat(60), each(320, 390, 900))
  play(() => {
    (ann, bo, _) = three_games_in()
    _ = bo.send(Server.account.rename(Edit.of("Bo", name)))
    tab = open_match(ann, name)
    tab.resize(width, 800)
    expect headings(tab) == ["", "You", name] and columns(tab) == (anns_three, bos_three)
    expect_nothing_cut_off(tab, width)

    // These bring the widest times, and the line about what's sealed.
    for player in [copy ann, copy bo] { solve(player, february(3), 9_999) }
    solve(bo, february(4), 20)
    expect becomes_true(5s, () => footnotes(tab).size == 1)
    expect_nothing_cut_off(tab, width)
  })
}

fn expect_nothing_cut_off(tab: BrowserTab, width: Int) {
  expect not tab.overflows_horizontally(css("html"))
  expect not tab.overflows_horizontally(css(".comparison *"))
  cells = tab.bounding_boxes(css(".comparison tbody tr > *"))
  expect cells.size == 30 and cells.all(it => it.x >= 0.0 and it.x + it.width <= F64(width))
}
