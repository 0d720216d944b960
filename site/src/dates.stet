// The reader's own date, and how the page writes a puzzle's.
import locale
import router
import tab
import time { Date }

pub var today = local(Clock.now())

// People leave the page open overnight.
task follow_the_date {
  run while tab.visible
  restart on router.url

  loop {
    catch_up()
    await sleep(1s)
  }
}

// Timers stand still while a computer sleeps, so call this before acting on `today`.
pub fn catch_up() { @today = local(Clock.now()) }

pub fn local(moment: Moment) -> Date { locale.local_date(moment) else time.date(moment) }

// As in "Mon, Mar 1". It has the year too if that isn't this one.
pub fn short(date: Date) -> Text {
  style = if date.year == @today.year {
    locale.date(date, :month_and_day)
  } else {
    locale.date(date)
  }

  "{locale.date(date, :short_weekday)}, {style}"
}

// As in "Monday, March 1, 2027".
pub fn full(date: Date) -> Text { locale.date(date, :full) }
