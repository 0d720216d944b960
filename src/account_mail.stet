// The mail that shows that an address is someone's: a code to join, and a link to choose a
// password. Both come from the sender's address alone, with no name.
import smtp
import server/email_codes
import server/jobs
import server/mail
import server/members
import server/password_reset
import ./outbox { Outbox }

// Sends the codes to join until the server stops.
pub fn send_codes<D: email_codes.Database>(database: D) {
  outbox = Outbox.open() else return
  email_codes.send_codes(database, (address, code) => send_code(outbox, address, code))
}

// If this fails, it's called again later.
fn send_code(outbox: Outbox, address: smtp.Address, code: Str) {
  text = "{code}\n\nEnter that code within an hour. {closing}"
  message = outbox.message(address, "Your code to join Crossword Rivals", text, sender_name: "")
  with mail.Transport = outbox.mailer.relay { jobs.require_sent(mail.try_send("", message)) }
}

// Sends the links to choose a password until the server stops.
pub fn send_links<D: members.Database>(database: D) {
  outbox = Outbox.open() else return
  with mail.Transport = outbox.mailer.relay {
    password_reset.mail_codes(
      outbox.mailer.sender.as_str(),
      database,
      code => link_text(outbox.site_url, code),
      subject: "Reset your Crossword Rivals password",
    )
  }
}

// A browser doesn't send what follows the # to any server, so the code stays out of access logs.
fn link_text(site_url: Href, code: Str) -> Text {
  link: Href = "{site_url}/reset#{code}"
  "{link}\n\nTo choose a password, open that link within an hour. {closing}"
}

const closing = "If you didn't expect this email, ignore it.\n"
