import ./state { Frequency, Mailing }

fn utc(text: Str) -> Moment { time.parse("{text}:00Z") else panic("that's no time") }

fn reader_in(zone_name: Str, frequency: Frequency = :daily) -> Subscription {
  Subscription { frequency, zone: zone_name, stop_code: "", due_at: Moment.epoch() }
}

test "a letter is due at the next 7:00 by the reader's clocks, on their Sunday if they chose that" {
  new_york = reader_in("America/New_York")
  expect next(new_york, utc("2027-03-02T11:59")) == utc("2027-03-02T12:00")
  expect next(new_york, utc("2027-03-02T12:00")) == utc("2027-03-03T12:00")
  expect next(new_york, utc("2027-03-13T12:00")) == utc("2027-03-14T11:00")
  expect next(new_york, utc("2027-11-06T11:00")) == utc("2027-11-07T12:00")
  expect next(reader_in("Asia/Kathmandu"), utc("2027-03-01T09:00")) == utc("2027-03-02T01:15")

  // That's still Saturday in UTC.
  expect next(reader_in("Pacific/Auckland", :sundays), utc("2027-03-01T09:00"))
    == utc("2027-03-06T18:00")
}

test "after a move, the next letter's date there is later than the last one's in either zone" {
  thursday = Date { year: 2027, month: 3, day: 4 }
  (in_tokyo, in_la) = (utc("2027-03-03T22:00"), utc("2027-03-04T15:00"))

  // Tokyo's Thursday letter came on Wednesday in Los Angeles.
  var westward = reader_in("America/Los_Angeles")
  westward.last_letter = Mailing { at: in_tokyo, date: thursday }
  expect next(westward, in_tokyo + 1h) == in_la + 24h

  // And Los Angeles's came on Friday in Tokyo.
  var eastward = reader_in("Asia/Tokyo")
  eastward.last_letter = Mailing { at: in_la, date: thursday }
  expect next(eastward, in_la + 1h) == in_tokyo + 48h

  // New York's came on Thursday in Tokyo too, so Friday's goes, while it's Thursday in New York.
  in_new_york = utc("2027-03-04T12:00")
  eastward.last_letter = Mailing { at: in_new_york, date: thursday }
  expect next(eastward, in_new_york + 1h) == in_new_york + 10h
}

test "in every zone, letters are due at 7:00 all through a year" {
  set_time_limit(2m)
  for name in tzdata.names() {
    reader = reader_in(name)
    var due = next(reader, utc("2027-01-01T00:00"))
    for _ in 0..53 {
      later = next(reader, due + 6 * 24h + 12h)
      expect clocks(reader).to_local(later).time == seven
      expect time.days_between(date_for(reader, due), date_for(reader, later)) == 7
      due = later
    }
  }
}
