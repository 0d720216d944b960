// Tells someone by email that they've been invited.
import calls
import error
import json { Json }
import smtp
import time
import server/backend { Tx }
import server/jobs
import server/mail
import ./names
import ./older_data
import ./outbox { Outbox }
import ./state { database, MailCount, State }

// Anyone can start a circle, so without this they could send mail to strangers all day.
const max_mails_a_day = 24

// The ids are only none in older data (older_data.stet).
pub data InvitationLetter {
  to: Text,
  name: Text,
  host_name: Text,
  circle_name: Text,
  paper: Text,
  circle_id: Text? = none,
  invitation_id: Text? = none,
}

pub InvitationLetter is Json { is_saved = true }

data InvitationLetters {}

InvitationLetters is jobs.Queue {
  name = "invitations"
  Value = InvitationLetter
}

// The letter is saved in the same change as its invitation, and sent soon after.
pub fn post(edit db: State, edit tx: Tx, letter: InvitationLetter) {
  today = time.date(tx.now)
  sent = if db.mail_counts.get(tx.user_id) is some(it) and it.day == today { it.count } else { 0 }
  if sent >= max_mails_a_day {
    fail calls.invalid("That's all the invitations that you can send today. Try again tomorrow.")
  }

  db.mail_counts.put(tx.user_id, MailCount { day: today, count: sent + 1 })
  InvitationLetters {}.add(edit tx, tx.user_id, letter)
}

// Sends the letters until the server stops.
pub fn send_letters() {
  outbox = Outbox.open() else return
  InvitationLetters {}.run_calls(database, :one_peer, job => {
    if is_wanted(database.state(), job.value) { send(outbox, job) }
  })
}

// A letter can wait for days if the relay is down, and its invitation may have gone by then.
fn is_wanted(db: State, letter: InvitationLetter) -> Bool {
  // Another invitation to the same person doesn't count.
  claim if result {
    any circle_id: Text {
      db.invitations.row((circle_id, letter.to)) is some(open) and open.id == letter.invitation_id
    }
  }

  db.invitations.all_with_key(it => it.email, letter.to).to_list().any((((circle_id, _), open)) => {
    id = letter.invitation_id else return older_data.may_be_for(letter, circle_id, open)
    open.id == id
  })
}

fn send(outbox: Outbox, job: jobs.Job<InvitationLetter>) {
  address = smtp.Address.parse_international(job.value.to)
    else fail jobs.give_up(error.other("the invitation's address can't be mailed"))

  text = wording(job.value, outbox.site_url)
  message = outbox.message(address, "You're invited to a crossword rivalry", text)

  // A relay can be slow, so this looks again just before the letter's last line goes.
  jobs.require_sent(mail.try_send_smtp_if(outbox.mailer.relay, job.idempotency_key, message, () => {
    is_wanted(database.state(), job.value)
  }))
}

fn wording(letter: InvitationLetter, site_url: Href) -> Text {
  // Whatever the names are, it has just the lines that are written here.
  claim names.control_count(result) == 13

  names.as_lines([
    "Dear {letter.name},",
    "",
    "{letter.host_name} has invited you to join {letter.circle_name}, who compare notes on the",
    "crossword in {letter.paper}, whenever each of them gets around to it.",
    "",
    "Create an account with this address ({letter.to}), or sign in if you have one,",
    "and you'll find the invitation waiting:",
    "",
    "{site_url}",
    "",
    "If you join, the circle will be told your name and email address.",
    "",
    "If you didn't expect this email, ignore it.",
  ])
}
