import test_tabs { css }
import server/scenarios
import ./helpers { brought_in, february, hosting, march, on_screen, solve }
import ./main { play }
import ./waiting

test "the calendar has your minutes, and marks what's waiting" with scenarios, test_tabs {
  play(() => {
    ann = hosting("Ann")
    bo = brought_in(ann, "Bo")
    for day in [2, 3, 28] { solve(bo, february(day), 77) }
    solve(ann, february(2), 31, lookups: 2)
    ann.send(Server.waiting.set_aside(on_screen(ann), february(3)))

    tab = ann.open_tab("/")
    tab.click("Puzzles")
    expect tab.is_visible("March 2027") and tab.count(css(".calendar a")) == 1
    expect not tab.is_visible("Later")
    tab.click("Earlier")
    expect tab.texts(css(".calendar strong")) == ["31"] and tab.texts(css(".left .day")) == ["28"]
    expect tab.is_visible("Tue, Feb 2: 2 lookups, 31 minutes")

    // February 1 is a Monday, so a week that starts on Sunday has one black square before it.
    expect tab.texts(css(".weekdays span"))[..2] == ["Sun", "Mon"]
    expect tab.texts(css(".calendar > :nth-child(2)")) == ["1"] and tab.count(css(".black")) == 7
    tab.click("Sun, Feb 28: waiting for you")
    expect tab.address() == "/puzzles/2027-02-28"
  })
}

test "the totals count only your own puzzles" with scenarios, test_tabs {
  play(() => {
    ann = hosting("Ann")
    solve(brought_in(ann, "Bo"), february(1), 3)
    tab = ann.open_tab("/calendar/2027-03-01")
    expect tab.texts(css(".totals dd")) == ["0", "0"] and not tab.is_visible("Your usual time")

    solve(ann, february(1), 9, lookups: 1)
    solve(ann, february(8), 20)
    solve(ann, march(1), 70)
    solve(ann, february(6), 40)
    tab.reload()
    expect tab.texts(css(".totals dd")) == ["4", "3", "20 min"]
    expect tab.texts(css(".usual > *")) == ["Monday", "20 min", "Saturday", "40 min"]
    expect tab.attribute(css(".usual dd:first-of-type .bar"), "style")?.contains("30%") == true
  })
}

test "a calendar shows nothing of another circle's puzzles" with scenarios {
  play(() => {
    solve(hosting("Ann"), february(2), 31)
    days = hosting("Mal").send(Server.record.month(february(2)))
    expect days.size == 28 and days.all(day => day.square is :blank)
  })
}
