// Mails the morning letters. A job holds only its reader's id, and each try writes the letter
// afresh, so one that's held up says how things stand when it goes.
import logging
import smtp
import time { Date }
import server/backend { Tx }
import server/jobs
import server/mail
import ./access
import ./morning_letter
import ./mornings
import ./news
import ./outbox { Outbox }
import ./state { Bookmark, database, Mailing, State }

data Readers {}

Readers is jobs.Queue { name = "morning letters" }

pub fn queue_letters() {
  jobs.when_due(database, db => db.subscriptions.times(it => it.due), queue)
}

// A reader has one job at most, however many mornings it waits for the relay.
fn queue(edit db: State, edit tx: Tx, reader_id: Str) {
  _ = db.subscriptions.update(reader_id, it => { it.is_queued = true })
  Readers {}.add(edit tx, reader_id, reader_id)
}

// Sends the letters until the server stops.
pub fn send_letters() {
  outbox = Outbox.open() else return
  options = jobs.Options { give_up: :not_ever }
  Readers {}.run(database, :one_peer, job => {
    at = Clock.now()
    Visit { at, sent: send(outbox, job.value, at) }
  }, finish, options)
}

// When a job looked for a letter to send, and the one that the relay took, if any.
data Visit { at: Moment, sent: MorningLetter? }

// A letter tells the news up to `told`, on its reader's `date`.
data MorningLetter { to: Text, text: Text, circle_id: Text, told: Bookmark, date: Date }

// This is none unless a letter should go to them now.
fn letter_for(db: State, reader_id: Str, site_url: Href, now: Moment) -> MorningLetter? {
  // It's to their own address. They've asked for letters, and their last was on an earlier date.
  claim if result is some(letter) {
    db.people.row(reader_id)?.email == letter.to
      and db.circle_of(reader_id) == letter.circle_id
      and db.subscriptions.row(reader_id) is some(asked)
      and asked.frequency is not :off
      and asked.due_at <= now
      and if asked.last_letter is some(last) { last.date < letter.date }
  }

  // Once it's recorded, nothing that had happened by now is still news.
  claim if db.is_valid() and result is some(letter) {
    letter.told.is_past_everything(db, letter.circle_id, now)
  }

  subscription = try db.subscriptions.get(reader_id)
  if subscription.due_at > now or not mornings.is_new_day(subscription, now) { return none }

  me = try access.letter_reader(db, reader_id)
  lines = morning_letter.lines_for(db, me, now)
  if lines.is_empty() { return none }
  MorningLetter {
    to: access.own_email(db, me),
    text: morning_letter.as_text(lines, site_url, subscription.stop_code),
    circle_id: me.circle_id,
    told: news.up_to_date(db, me, now),
    date: mornings.date_for(subscription, now),
  }
}

// If this fails, it's called again later.
fn send(outbox: Outbox, reader_id: Str, now: Moment) -> MorningLetter? {
  // The only mail is the letter that was written for this reader.
  claim before mail.try_send_smtp_if(m: handed) {
    any letter_for(reader_id: id) returned some(written) {
      id == reader_id and handed.text == written.text
    }
  }

  letter = try letter_for(database.state(), reader_id, outbox.site_url, now)
  address = smtp.Address.parse_international(letter.to) else {
    logging.warn("a morning letter's address can't be mailed")
    return none
  }

  message = outbox.message(address, "Your crossword news", letter.text)

  // A relay can be slow, so the letter is written again just before its last line goes. If it
  // would now be different, the relay drops it.
  verdict = mail.try_send_smtp_if(outbox.mailer.relay, "", message, () => {
    letter_for(database.state(), reader_id, outbox.site_url, Clock.now())?.text == letter.text
  })

  // An address that's refused keeps its news for its next morning, and isn't tried all day.
  if verdict is :give_up(reason, _) {
    logging.warn("the relay refused a morning letter: {reason}")
    return none
  }

  jobs.require_sent(verdict)
  letter
}

fn finish(edit db: State, edit tx: Tx, reader_id: Text, visit: Visit) {
  // A letter that the relay took is recorded, and no news is used up without one.
  claim if visit.sent is some(letter) {
    db.bookmarks.row((letter.circle_id, reader_id)) is some(bookmark)
      and bookmark.has_reached(letter.told)
      and db.subscriptions.row(reader_id)?.last_letter is some(last)
      and last.date >= letter.date
  } else {
    identical(db.bookmarks, (old db).bookmarks)
  }

  var subscription = db.subscriptions.get(reader_id) else panic("a subscription is never removed")
  if visit.sent is some(letter) {
    news.mark_told(edit db, letter.circle_id, reader_id, letter.told)

    // It may have arrived after midnight.
    date = max(letter.date, mornings.date_for(subscription, tx.now))
    latest = max(date, subscription.last_letter?.date else date)
    subscription.last_letter = Mailing { at: tx.now, date: latest }
  }

  // A morning that hadn't come when the job looked is still due, as when the clock has stepped
  // back.
  if visit.sent is not none or subscription.due_at <= visit.at {
    subscription.due_at = mornings.next(subscription, tx.now)
  }

  subscription.is_queued = false
  db.subscriptions.put(reader_id, subscription)
}
