// Every helper that more than one test file uses. A helper that only one uses stays in that file.
// `play`, which starts the server for a scene, is in main.tests, since only that can see `main`.
//
// `Server.FILE.NAME(…)` makes the call that the page would. A client's `send` sends it and returns
// the result, or fails as it would on the page. `post_call` returns the whole reply.
import calls { Edit }
import email { Email }
import test_tabs { BrowserTab }
import time { Date }
import zone
import server/scenarios {
  Checkpoint, OutgoingCall, Reply, TestClient, anonymous, as_user, becomes_true, checkpoint, kill,
  last_as_reply, listen_at, move_clock, start, wait, write,
}
import ../share/figures { Figures }
import ./account
import ./circles { Details, OwnCircle }
import ./invitations
import ./leaving
import ./morning_letter
import ./notices { Notice }
import ./puzzles
import ./quiet
import ./remarks
import ./subscriptions { Choice, Frequency }

// ## The server

// Kills the server with no warning, and starts it again on what it had saved.
pub fn restart() {
  kill()
  start([])
}

// ## Dates and times

// A scene starts on Monday, March 1, 2027, so these are all in its past.
pub fn february(day: Int) -> Date { Date.of(2027, 2, day) else panic("there's no such day") }

pub fn march(day: Int) -> Date { Date.of(2027, 3, day) else panic("there's no such day") }

// The hour is in UTC.
pub fn march_at(day: Int, hour: Int) -> Moment { march(day).start_of_day() + 1h * hour }

pub fn time_now() -> Moment {
  Moment.checked_from_ms(checkpoint().at) else panic("that's no time")
}

pub fn wait_until(then: Moment) {
  left = then - time_now()
  wait(left, jumps: 1 + left.ms() / 6h.ms())
}

// ## Accounts

pub fn address_of(name: Str) -> Email {
  Email.read("{name}@example.com") else panic("that isn't an address")
}

// Someone creates an account, and is signed in. They're in no circle.
pub fn joined(name: Str) -> TestClient {
  since = checkpoint()
  _ = post_join(name, none)
  as_user(name).with_login(post_join(name, mailed_code(name, since)))
}

pub fn post_join(name: Str, code: Text?) -> Reply {
  anonymous().post_call(Server.account.join(name, address_of(name), "a-password", code))
}

// Returns the code in the newest mail to them, which starts with that or with a link that ends in
// it.
pub fn mailed_code(name: Str, since: Checkpoint) -> Text {
  to_them: Text = "MAIL {name.lower_ascii()}@example.com"
  expect becomes_true(20s, () => not since.outgoing_calls(to_them).is_empty())
  line = copy last_as_reply(since.outgoing_calls(to_them)).body.lines()[0]
  Text(line.cut('#').1 else line)
}

pub fn rename_to(player: TestClient, name: Str) {
  _ = player.send(Server.account.rename(Edit.of(player.send(Server.account.profile()).name, name)))
}

pub fn join_by_form(tab: BrowserTab, name: Str) {
  tab.click("Create an account")
  tab.type("Email", "{name}@example.com")
  tab.type("Your name", name)
  tab.type("Password", "a-password")
  since = checkpoint()
  tab.click("Join")
  tab.type("Code", mailed_code(name, since))
  tab.click("Join")
}

pub fn sign_in_by_form(tab: BrowserTab, name: Str, password: Str) {
  tab.type("Email", "{name}@example.com")
  tab.type("Password", password)
  tab.click("Sign in")
}

// ## Circles

pub const inkblots = Details { name: "The Inkblots", paper: "The Courier" }

// Someone creates an account, and starts a circle.
pub fn hosting(name: Str) -> TestClient {
  host = joined(name)
  host.send(Server.circles.start(inkblots))
  host
}

pub fn own_circle(player: TestClient) -> OwnCircle {
  player.send(Server.circles.mine()) else panic("they aren't in a circle")
}

// What the player's page would send as the circle's id. It's blank if they're in none.
pub fn on_screen(player: TestClient) -> Text { player.send(Server.circles.mine())?.id else "" }

pub fn id_of(name: Str, seen_by: TestClient) -> Text {
  friend = own_circle(seen_by).friends.first_where(it => it.name == name)
  friend?.id else panic("they aren't in the circle")
}

pub fn send_invitation(host: TestClient, name: Str) {
  host.send(Server.invitations.invite(on_screen(host), name, address_of(name)))
}

pub fn inviting_circle(invitee: TestClient) -> Text {
  invitee.send(Server.invitations.received())[0].circle_id
}

// The host invites someone who has an account, whether new to the circle or back, and they accept.
pub fn admit(host: TestClient, name: Str, friend: TestClient) {
  send_invitation(host, name)
  friend.send(Server.invitations.accept(inviting_circle(friend)))
}

// Someone creates an account, and the host admits them.
pub fn brought_in(host: TestClient, name: Str) -> TestClient {
  friend = joined(name)
  admit(host, name, friend)
  friend
}

// The player leaves the circle that they're in now.
pub fn walk_out(player: TestClient, is_last: Bool = false) {
  player.send(Server.leaving.leave(own_circle(player).id, is_last))
}

pub fn clearing(notice: Notice) -> calls.ExportCall<()> {
  Server.notices.clear(notice.circle_id, notice.newcomer_id, notice.number)
}

pub fn quiet_names(reader: TestClient) -> List<Text> {
  reader.send(Server.quiet.friends()).map(it => copy it.friend.name)
}

// Ann hosts Bo and Cy, and nobody has a notice.
pub fn three_friends() -> (TestClient, TestClient, TestClient) {
  ann = hosting("Ann")
  (bo, cy) = (brought_in(ann, "Bo"), brought_in(ann, "Cy"))
  for reader in [copy ann, copy bo] {
    for notice in reader.send(Server.notices.unread()) { reader.send(clearing(notice)) }
  }

  (ann, bo, cy)
}

// ## Puzzles and notes

pub fn solve(player: TestClient, date: Date, minutes: Int, lookups: Int = 0) {
  player.send(Server.puzzles.enter(on_screen(player), date, Figures { minutes, lookups }))
}

// Both solve a puzzle for each letter, from `first` on. W is a win for `player`, L is a loss and D
// is a draw.
pub fn play_out(player: TestClient, rival: TestClient, first: Date, letters: Str) {
  for i in 0..letters.size {
    date = first.plus_days(i) else panic("that's no date")
    solve(player, date, match letters[i] {
      'W' => 10
      'L' => 30
      else => 20
    })

    solve(rival, date, 20)
  }
}

pub fn fill_in(tab: BrowserTab, minutes: Str, lookups: Str) {
  tab.type("Minutes it took", minutes)
  tab.type("Words looked up", lookups)
  tab.click("Enter my figures")
}

pub fn write_note(author: TestClient, date: Date, text: Str) {
  note = remarks.RemarkText.of(text) else panic("that's no note")
  author.send(Server.remarks.add(on_screen(author), date, note))
}

pub fn erase_last_note(author: TestClient, date: Date) {
  last = author.send(Server.remarks.on(date)).last() else panic("there's no note")
  author.send(Server.remarks.erase(last.id))
}

// ## Morning letters

pub const new_york = "America/New_York"

pub fn choice_of(reader: TestClient) -> Choice { reader.send(Server.subscriptions.mine()) }

pub fn ask_for(reader: TestClient, frequency: Frequency, zone: Str = new_york) {
  change = Edit.of(choice_of(reader), Choice { frequency, zone })
  _ = reader.send(Server.subscriptions.choose(change))
}

// On Monday afternoon in New York, Ann hosts Bo and Cy, and has chosen a letter every day.
pub fn monday_afternoon() -> (TestClient, TestClient, TestClient) {
  move_clock(10h)
  (ann, bo, cy) = three_friends()
  ask_for(ann, :daily)
  (ann, bo, cy)
}

pub fn previewed(reader: TestClient) -> List<Text> {
  reader.send(Server.morning_letter.preview()).map(line => match line {
    :words(text) => copy text
    :link(date) => "  https://app.example/puzzles/{date}"
  })
}

// The lines that list something.
pub fn items_in(lines: [Text]) -> List<Text> { lines.filter(line => line.starts_with("- ")) }

pub fn letters_to(name: Str) -> List<OutgoingCall> {
  Checkpoint {}.outgoing_calls("MAIL {name.lower_ascii()}@example.com")
    .filter(it => it.header("subject") == "Your crossword news")
}

// This leaves out the ending, which every letter has to have.
pub fn lines_of(letter: OutgoingCall) -> List<Text> {
  lines = letter.body.lines().map(line => Text(line))
  end = lines.size - 3
  expect lines[end..] == [
    "",
    "To stop these letters, open this link:",
    "https://app.example/stop-letters#{stop_code_in(letter)}",
  ]

  lines[..end]
}

pub fn stop_code_in(letter: OutgoingCall) -> Text {
  letter.body.trim().cut_last('#').1 else panic("the letter has no link that stops them")
}

// Expects no letter until `march_at` that day and hour, and then just one.
pub fn letter_at(name: Str, day: Int, hour: Int) -> List<Text> {
  earlier = letters_to(name).size
  expect_none_until(name, march_at(day, hour) - 5s)
  wait(1m)
  letters = letters_to(name)
  expect letters.size == earlier + 1 and dated(letters[earlier]) >= march_at(day, hour)
  lines_of(letters[earlier])
}

fn dated(letter: OutgoingCall) -> Moment {
  zone.parse_email_date(letter.header("date"))?.moment() else panic("the letter has no date")
}

pub fn expect_none_until(name: Str, then: Moment) {
  earlier = letters_to(name).size
  wait_until(then)
  expect letters_to(name).size == earlier
}

// ## A slow relay
// A scene plays this one itself, after `start(["SMTP=127.0.0.1:2525"])`, so that things can happen
// while a letter is on its way.

// Takes the server's next mail as far as the relay's go-ahead for its text.
pub fn begin_taking_mail() {
  listen_at("relay", 2525)
  _ = write("relay", "220 slow\r\n", 15m)
  for _ in 0..3 { _ = write("relay", "250 ok\r\n", 1s) }
}

// Returns the text, or none if the server hung up without finishing it.
pub fn take_text() -> Text? {
  text = write("relay", "354 go on\r\n", 1s).map(it => copy it.body).join("")
  if text.ends_with("\r\n.\r\n") { some(text) } else { none }
}
