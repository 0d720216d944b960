import test_tabs { css }
import server/scenarios { move_clock, wait }
import ./helpers {
  admit, brought_in, february, hosting, joined, quiet_names, restart, solve, three_friends,
  walk_out,
}
import ./main { play }

test "the Circle page says who is quiet, from the 240th hour until they enter a puzzle"
    with scenarios, test_tabs {
  play(() => {
    (ann, bo, cy) = three_friends()
    move_clock(11h)
    solve(cy, february(1), 20)
    move_clock(240h - 30s)
    solve(bo, february(1), 20)
    tab = ann.open_tab("/circle")
    expect tab.count(css(".quiet")) == 0

    wait(1m)
    expect tab.texts(css(".quiet")) == ["Has entered no puzzle since Monday, March 1, 2027"]
    expect tab.texts(css(".members li:has(.quiet) strong")) == ["Cy"]
    solve(cy, february(2), 20)
    wait(5s)
    expect tab.count(css(".quiet")) == 0
  })
}

test "a silence counts from joining, outlasts a restart, and is only told to present friends"
    with scenarios {
  play(() => {
    (ann, stranger) = (hosting("Ann"), hosting("Di"))
    move_clock(24h)
    bo = brought_in(ann, "Bo")
    move_clock(24h)
    cy = brought_in(ann, "Cy")
    move_clock(8 * 24h)
    restart()
    expect quiet_names(cy) == ["Ann"] and quiet_names(ann).is_empty()

    move_clock(24h)
    expect quiet_names(cy) == ["Bo", "Ann"]
    expect quiet_names(stranger).is_empty() and quiet_names(joined("Ed")).is_empty()

    walk_out(bo)
    expect quiet_names(cy) == ["Ann"] and quiet_names(bo).is_empty()
    admit(ann, "Bo", bo)
    expect quiet_names(cy) == ["Ann"]
  })
}
