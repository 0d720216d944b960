// The reader's own date, and how the page writes a puzzle's.
import locale
import time { Date }

pub var today = local(Clock.now())

// People leave the page open overnight.
task follow_the_date {
  loop {
    await sleep(1m)
    @today = local(Clock.now())
  }
}

pub fn local(moment: Moment) -> Date { locale.local_date(moment) else time.date(moment) }

// As in "Mon, Mar 1". It has the year too if that isn't this one.
pub fn short(date: Date) -> Text {
  style = if date.year == @today.year {
    locale.date(date, :month_and_day)
  } else {
    locale.date(date)
  }

  "{locale.date(date, :short_weekday)}, {style}"
}

// As in "Monday, March 1, 2027".
pub fn full(date: Date) -> Text { locale.date(date, :full) }
