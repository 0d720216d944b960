// When a reader's letters are due, by the clocks where they live.
import time { Date, TimeOfDay }
import tzdata
import zone { LocalTime, Zone }
import ./state { Subscription }

const seven = TimeOfDay { hour: 7, minute: 0, second: 0, ms: 0 }
const sunday = 7

fn clocks(reader: Subscription) -> Zone {
  tzdata.load(reader.zone) else panic("only a known zone is saved")
}

pub fn date_for(reader: Subscription, at: Moment) -> Date { clocks(reader).to_local(at).date }

// The reader may have moved since their last letter, so its date is taken in both zones.
pub fn is_new_day(reader: Subscription, at: Moment) -> Bool {
  last = reader.last_letter else return true
  max(last.date, date_for(reader, last.at)) < date_for(reader, at)
}

// The first 7:00 after `now` that's on one of the reader's days, and on which they've had no
// letter.
pub fn next(reader: Subscription, now: Moment) -> Moment {
  var date = date_for(reader, now)
  loop {
    morning = match clocks(reader).to_moment(LocalTime { date, time: seven }) {
      :unique(at) | :ambiguous(at, _) | :skipped(_, at) => at
    }

    is_their_day = reader.frequency is not :sundays or date.weekday() == sunday
    if is_their_day and morning > now and is_new_day(reader, morning) { return morning }
    date = date.plus_days(1) else panic("the calendar has run out")
  }
}
