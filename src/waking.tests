// Which date the front page's form has after a computer has slept.
import test_tabs { BrowserTab, css }
import time
import server/scenarios { move_clock, wait }
import ./helpers { fill_in, hosting, time_now }
import ./main { play }

const date_field = "The puzzle's date"

// The clock moves on, while the page's timers stand still.
fn sleep_overnight() { move_clock(22h) }

fn read_back(tab: BrowserTab) -> List<Text> { tab.texts(css("dialog p")) }

fn is_asked_for_date(tab: BrowserTab) -> Bool {
  read_back(tab).is_empty() and tab.value(date_field) == "" and tab.count(css(".field-error")) == 1
}

test "figures that are typed as soon as a computer wakes are for the new day"
    with scenarios, test_tabs {
  play(() => {
    tab = hosting("Bo").open_tab("/")
    sleep_overnight()
    fill_in(tab, "25", "0")
    expect tab.has_text(css("dialog"), "Tuesday, March 2, 2027: no lookups, 25 minutes.")
  })
}

test "someone who had begun before their computer slept is asked for the date"
    with scenarios, test_tabs {
  had_finished = each(false, true)
  play(() => {
    tab = hosting("Bo").open_tab("/")
    tab.type("Minutes it took", "25")
    if had_finished { tab.type("Words looked up", "0") }
    sleep_overnight()
    if not had_finished { tab.type("Words looked up", "0") }
    tab.click("Enter my figures")
    expect is_asked_for_date(tab)
    if had_finished {
      expect tab.texts(css(".field-error")) == ["It's a new day, so enter the puzzle's date."]
    }

    tab.type(date_field, "2027-03-01")
    tab.click("Enter my figures")
    expect tab.has_text(css("dialog"), "Monday, March 1, 2027: no lookups, 25 minutes.")
  })
}

test "a date that was typed before a computer slept stays" with scenarios, test_tabs {
  play(() => {
    tab = hosting("Bo").open_tab("/")
    tab.type(date_field, "2027-02-09")
    sleep_overnight()
    fill_in(tab, "25", "0")
    expect tab.has_text(css("dialog"), "Tuesday, February 9, 2027: no lookups, 25 minutes.")
  })
}

test "after waking, the page has the new date at the next link or within a second"
    with scenarios, test_tabs {
  follows_links = each(true, false)
  play(() => {
    tab = hosting("Bo").open_tab("/")
    sleep_overnight()
    if follows_links {
      tab.click("Circle")
      tab.click("Today")
    } else {
      wait(1s)
    }

    expect tab.value(date_field) == "2027-03-02" and tab.is_visible("Tuesday, March 2, 2027")
  })
}

type Step =
  | nothing
  | sleeps
  | idles
  | types_figures
  | types_date
  | tabs_to_date
  | follows_links
  | goes_back

// The browser is in UTC.
test "figures are read back with a typed date, or else today's if they were begun today"
    with scenarios, test_tabs {
  steps = [each(Step.all), :sleeps, each(Step.all)]
  presses_enter = each(false, true)
  play(() => {
    tab = hosting("Bo").open_tab("/")
    var begun_on: time.Date? = none, has_typed_date = false
    for step in steps {
      match step {
        :nothing => {}
        :sleeps => move_clock(24h)
        :idles => wait(2m)
        :types_figures => {
          type_figures(tab)
          begun_on = begun_on else time.date(time_now())
        }
        :types_date => {
          tab.type(date_field, "2027-02-09")
          has_typed_date = true
        }
        :tabs_to_date => tab.focus(date_field)
        :follows_links | :goes_back => {
          tab.click("Circle")
          if step is :goes_back { tab.back() } else { tab.click("Today") }
          expect tab.value("Minutes it took") == ""
          (begun_on, has_typed_date) = (none, false)
        }
      }
    }

    if begun_on is none { type_figures(tab) }
    if presses_enter { tab.press_in(date_field, "enter") } else { tab.click("Enter my figures") }
    today = time.date(time_now())
    if has_typed_date {
      expect tab.has_text(css("dialog"), "February 9, 2027:")
    } else if (begun_on else today) == today {
      expect tab.has_text(css("dialog"), "March {today.day}, 2027:")
    } else {
      expect is_asked_for_date(tab)
    }
  })
}

fn type_figures(tab: BrowserTab) {
  tab.type("Minutes it took", "25")
  tab.type("Words looked up", "0")
}
