// What every kind of mail shares: the settings that it's sent by, and how a message is addressed.
import calls
import logging
import smtp
import ./mail_settings { Mailer }

pub type Outbox { pub readonly mailer: Mailer, pub readonly site_url: Href }

fn from_settings() -> Outbox {
  Outbox { mailer: mail_settings.mailer(), site_url: mail_settings.site_url() }
}

// This is none if a setting is missing or wrong. The server still runs, and mail that's queued
// waits for a start that can send it.
pub fn Outbox.open() -> Outbox? {
  from_settings() catch _ { return none }
}

// Logs why the outbox won't open, if it won't. routes.stet runs this once, for all of the senders.
pub fn warn_if_shut() {
  _ = from_settings() catch e {
    logging.warn("nobody can join, be invited or reset a password, since mail can't be sent: {e}")
    return
  }
}

// Keeps someone from waiting for a mail that can't come.
pub fn check_can_send() {
  if Outbox.open() is none { fail calls.forbidden("This site can't send email yet.") }
}

pub fn Outbox.message(
  self,
  to: smtp.Address,
  subject: Str,
  text: Str,
  sender_name: Str = "Crossword Rivals",
) -> smtp.Mail {
  smtp.Mail {
    sender: smtp.Mailbox { name: sender_name, address: @mailer.sender },
    to: [smtp.Mailbox { name: "", address: to }],
    subject,
    text,
  }
}
