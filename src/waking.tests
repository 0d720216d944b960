// Which date the front page's form has after a computer has slept.
import test_tabs { BrowserTab, css }
import server/scenarios { move_clock, wait }
import ./circles { hosting }
import ./main { play }
import ./puzzles { fill_in }

const date_field = "The puzzle's date"

// The clock moves on, while the page's timers stand still.
fn sleep_overnight() { move_clock(22h) }

fn read_back(tab: BrowserTab) -> List<Text> { tab.texts(css("dialog p")) }

fn is_asked_for_date(tab: BrowserTab) -> Bool {
  read_back(tab).is_empty() and tab.value(date_field) == "" and tab.count(css(".field-error")) == 1
}

test "figures that are typed as soon as a computer wakes are for the new day"
    with scenarios, test_tabs {
  play(() => {
    tab = hosting("Bo").open_tab("/")
    sleep_overnight()
    fill_in(tab, "25", "0")
    expect tab.has_text(css("dialog"), "Tuesday, March 2, 2027: no lookups, 25 minutes.")
  })
}

test "someone who had begun before their computer slept is asked for the date"
    with scenarios, test_tabs {
  had_finished = each(false, true)
  play(() => {
    tab = hosting("Bo").open_tab("/")
    tab.type("Minutes it took", "25")
    if had_finished { tab.type("Words looked up", "0") }
    sleep_overnight()
    if not had_finished { tab.type("Words looked up", "0") }
    tab.click("Enter my figures")
    expect is_asked_for_date(tab)
  })
}

test "a date that was typed before a computer slept stays" with scenarios, test_tabs {
  play(() => {
    tab = hosting("Bo").open_tab("/")
    tab.type(date_field, "2027-02-09")
    sleep_overnight()
    fill_in(tab, "25", "0")
    expect tab.has_text(css("dialog"), "Tuesday, February 9, 2027: no lookups, 25 minutes.")
  })
}

test "the next screen after waking knows the new date" with scenarios, test_tabs {
  play(() => {
    tab = hosting("Bo").open_tab("/")
    sleep_overnight()
    tab.click("Circle")
    tab.click("Today")
    expect tab.value(date_field) == "2027-03-02" and tab.is_visible("Tuesday, March 2, 2027")
  })
}
