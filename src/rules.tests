// These tests break each rule in rules.stet on purpose. The mutations never do, so nothing else
// would notice if one were weakened.

// Ann hosts the circle "ink", and Bo is in it. Cy has been invited, and Di hasn't. Ed has left, and
// been invited back. Ann and Ed have solved Monday's puzzle, and remarked on it.
// Di was the last host of the circle "old", which has closed.
fn sample_state() -> State {
  var sample = State {}
  for id in ["ann", "bo", "cy", "di", "ed"] { sample.people.put(id, person(id)) }
  sample.circles.put("ink", hosted_by("ann"))
  for id in ["ann", "bo"] { seat(edit sample, id, "ink") }
  record_departure(edit sample, "ed")
  sample.joinings.put(("ink", "ed"), joining_of("ed", number: 1))
  sample.joinings.put(("ink", "bo"), joining_of("bo", number: 2))
  for id in ["cy", "ed"] { invite(edit sample, id) }
  put_solve(edit sample, "ann", monday, 1)
  put_solve(edit sample, "ed", monday, 2)
  put_remark(edit sample, "ann's", "ann", monday)
  put_remark(edit sample, "ed's", "ed", monday)
  sample.circles.put("old", hosted_by("di"))
  sample.departures.put(("old", "di"), gone_at(Moment.epoch()))
  sample
}

fn person(id: Str) -> Person { Person { name: "Someone", email: "{id}@example.com" } }
fn hosted_by(host_id: Str) -> Circle { Circle { name: "Inkblots", paper: "Courier", host_id } }

fn seat(edit db: State, id: Str, circle_id: Str) {
  db.memberships.put(id, Membership { circle_id })
  db.last_heard.put(id, monday_morning)
}

fn gone_at(left_at: Moment) -> Departure { Departure { left_at, name: "Someone" } }

fn record_departure(edit db: State, id: Str) {
  db.departures.put(("ink", id), gone_at(monday_morning))
}

fn see_out(edit db: State, id: Str) {
  db.memberships.remove(id)
  record_departure(edit db, id)
}

fn invite(edit db: State, id: Str, to: Str = "ink") {
  db.invitations.put((to, person(id).email), Invitation { name: "Someone" })
}

// Ed has been in the circle before.
fn joining_of(id: Str, number: Int = 3) -> Joining {
  Joining {
    number,
    first_number: if id == "ed" { 1 } else { number },
    name: "Someone",
    email: person(id).email,
    host_name: "Someone",
    joined_at: monday_morning,
  }
}

fn let_in(edit db: State, id: Str) {
  db.invitations.remove(("ink", person(id).email))
  seat(edit db, id, "ink")
  db.joinings.put(("ink", id), joining_of(id))
}

const monday = Date { year: 2027, month: 3, day: 1 }
const tuesday = Date { year: 2027, month: 3, day: 2 }
const wednesday = Date { year: 2027, month: 3, day: 3 }

// Tuesday has just begun in Kiritimati.
const monday_morning = time.parse("2027-03-01T10:00:00Z") else panic("that's no time")

fn count_mail(edit db: State, id: Str, count: Int, day: Date = monday) {
  db.mail_counts.put(id, MailCount { day, count })
}

fn invite_as_ann(edit db: State, id: Str, count: Int = 1) {
  invite(edit db, id)
  count_mail(edit db, "ann", count)
}

fn put_solve(edit db: State, id: Str, date: Date, arrival: Int, minutes: Int = 20) {
  db.solves.put(("ink", id, date), Solve {
    arrival,
    figures: Private("ink", Figures { minutes, lookups: 0 }),
  })

  db.last_heard.put(id, monday_morning)
}

fn put_remark(
  edit db: State,
  id: Str,
  author_id: Str,
  date: Date,
  written_at: Moment = monday_morning,
) {
  text: RemarkText = "Phew"
  after_arrival = db.solves.count_under("ink")
  db.remarks.put(("ink", id), Remark {
    date,
    author_id,
    written_at,
    text: Private("ink", text),
    after_arrival,
  })
}

// Returns the name of the first rule that an edit breaks. Each test expects its own rule's, so that
// a weakened rule can't hide behind another.
fn broken_by(user_id: Str, make_edit: fn(edit State), before: State = sample_state()) -> Text? {
  var after = copy before, tx = saved_state.fake_tx(user_id, monday_morning)
  make_edit(edit after)
  saved_state.run_rules(before, after, edit tx)
  tx.broken_rule.map(broken => "{broken.reason}")
}

fn is_allowed(user_id: Str, make_edit: fn(edit State), before: State = sample_state()) -> Bool {
  broken_by(user_id, make_edit, before) is none
}

// ## People and names

test "you can only change your own name" {
  rule = "you can only change your own name"
  renamed = Person { ..person("bo"), name: "Bob" }
  expect is_allowed("bo", db => db.people.put("bo", renamed))
  expect broken_by("ann", db => db.people.put("bo", renamed)) == rule
  expect broken_by("bo", db => db.people.put("bo", person("cy"))) == rule
}

test "your address is the one that you confirmed" {
  rule = "your address is the one that you confirmed"
  expect broken_by("flo", db => db.people.put("flo", person("cy"))) == rule

  // A fake change has no accounts, so these try the comparison by itself.
  account = members.Member { id: "flo", name: "Flo@Example.com", role: 0 }
  expect has_confirmed(account, "flo@example.com")
  expect not has_confirmed(account, "cy@example.com")
  expect not has_confirmed(members.Member { ..account, unconfirmed: true }, "flo@example.com")
}

test "a new name is one line" {
  rule = "a new name is one line"
  expect broken_by("bo", db => db.people.put("bo", Person { ..person("bo"), name: "B\no" })) == rule
  two_lines = each(
    Circle { ..hosted_by("ann"), name: "Ink\nblots" },
    Circle { ..hosted_by("ann"), paper: "The\nCourier" },
  )

  expect broken_by("ann", db => db.circles.put("ink", two_lines)) == rule
  expect broken_by("ann", db => {
    db.invitations.put(("ink", "di@example.com"), Invitation { name: "D\ni" })
  }) == rule

  var before = sample_state()
  before.circles.put("ink", two_lines)
  expect is_allowed(
    "ann",
    db => db.circles.put("ink", Circle { ..two_lines, host_id: "bo" }),
    before,
  )
}

// ## Circles and their hosts

test "only its host can change a circle" {
  rule = "only its host can change a circle"
  renamed = Circle { ..hosted_by("ann"), name: "Blots" }
  expect is_allowed("ann", db => db.circles.put("ink", renamed))
  expect broken_by("bo", db => db.circles.put("ink", each(renamed, hosted_by("bo")))) == rule
  expect broken_by("ann", db => db.circles.remove("ink")) == rule
  expect broken_by("di", db => db.circles.put("old", Circle { ..renamed, host_id: "di" })) == rule
  expect broken_by("di", db => db.circles.put("new", hosted_by("ann"))) == rule
}

test "a circle's host is in it until it's empty" {
  rule = "a circle's host is in it until it's empty"
  expect is_allowed("ann", db => db.circles.put("ink", hosted_by("bo")))
  expect broken_by("ann", db => db.circles.put("ink", hosted_by("cy"))) == rule
  expect broken_by("ann", db => see_out(edit db, "ann")) == rule
  expect is_allowed("ann", db => {
    for id in ["ann", "bo"] { see_out(edit db, id) }
    _ = db.invitations.remove_range(:under("ink"))
  })
}

test "an empty circle is closed for good" {
  rule = "an empty circle is closed for good"
  expect broken_by("ann", db => {
    for id in ["ann", "bo"] { see_out(edit db, id) }
  }) == rule

  var with_stray_invitation = sample_state()
  invite(edit with_stray_invitation, "cy", to: "old")
  expect broken_by("cy", db => seat(edit db, "cy", "old"), before: with_stray_invitation) == rule
}

fn start_as_di(edit db: State) {
  db.circles.put("new", hosted_by("di"))
  seat(edit db, "di", "new")
}

test "you start five circles a day at most" {
  rule = "you start five circles a day at most"
  var before = sample_state()
  for i in 1..=4 {
    before.departures.put(("{i}", "di"), gone_at(monday_morning))
  }

  expect is_allowed("di", db => start_as_di(edit db), before)
  before.departures.put(("5", "di"), gone_at(monday_morning))
  expect broken_by("di", db => start_as_di(edit db), before) == rule
}

// ## Invitations, and getting in

test "only its host invites to a circle" {
  rule = "only its host invites to a circle"
  expect is_allowed("ann", db => invite_as_ann(edit db, "di"))
  expect broken_by(each("bo", "di"), db => invite(edit db, "di")) == rule
  expect broken_by("di", db => invite(edit db, "di", to: "old")) == rule
  expect is_allowed(each("ann", "cy"), db => db.invitations.remove(("ink", "cy@example.com")))
  expect broken_by("bo", db => db.invitations.remove(("ink", "cy@example.com"))) == rule
}

test "nobody gets into a circle uninvited" {
  rule = "nobody gets into a circle uninvited"
  expect is_allowed("cy", db => let_in(edit db, "cy"))
  expect broken_by("ann", db => seat(edit db, "cy", "ink")) == rule
  expect is_allowed("di", db => {
    db.circles.put("new", hosted_by("di"))
    seat(edit db, "di", "new")
  })

  expect broken_by(each("ann", "di"), db => seat(edit db, "di", "ink")) == rule
}

test "a circle holds 12, counting invitations" {
  rule = "a circle holds 12, counting invitations"
  var before = sample_state()
  for i in 0..7 { invite(edit before, "pal{i}") }
  expect is_allowed("ann", db => invite_as_ann(edit db, "di"), before)

  invite(edit before, "twelfth")
  expect broken_by("ann", db => invite_as_ann(edit db, "di"), before) == rule
  expect broken_by("cy", db => seat(edit db, "cy", "ink"), before) == rule
  expect is_allowed("cy", db => let_in(edit db, "cy"), before)
}

test "a host sends 24 invitations a day at most" {
  rule = "a host sends 24 invitations a day at most"
  expect broken_by("ann", db => invite(edit db, "di")) == rule
  expect broken_by("bo", db => count_mail(edit db, "ann", 1)) == rule
  expect broken_by("ann", db => {
    for id in ["di", "flo"] { invite_as_ann(edit db, id) }
  }) == rule

  var before = sample_state()
  count_mail(edit before, "ann", 23)
  expect is_allowed("ann", db => invite_as_ann(edit db, "di", count: 24), before)
  count_mail(edit before, "ann", 24)
  expect broken_by("ann", db => invite_as_ann(edit db, "di", count: each(1, 25)), before) == rule
  expect broken_by("ann", db => db.mail_counts.remove("ann"), before) == rule
  count_mail(edit before, "ann", 24, day: Date { year: 2027, month: 2, day: 28 })
  expect is_allowed("ann", db => invite_as_ann(edit db, "di"), before)
}

test "nobody keeps an invitation to come back with" {
  rule = "nobody keeps an invitation to come back with"
  expect broken_by("cy", db => seat(edit db, "cy", "ink")) == rule
  expect broken_by("ann", db => invite_as_ann(edit db, each("ann", "bo"))) == rule
}

// ## Departures

test "only you or the host can end your membership" {
  rule = "only you or the host can end your membership"
  expect is_allowed(each("ann", "bo"), db => see_out(edit db, "bo"))
  expect broken_by("cy", db => see_out(edit db, "bo")) == rule
}

test "a rival never vanishes" {
  rule = "a rival never vanishes"
  expect broken_by(each("ann", "bo"), db => db.memberships.remove("bo")) == rule
  expect broken_by(each("ann", "ed"), db => db.departures.remove(("ink", "ed"))) == rule
  expect broken_by("bo", db => {
    db.circles.put("new", hosted_by("bo"))
    seat(edit db, "bo", "new")
  }) == rule

  expect is_allowed("ed", db => {
    let_in(edit db, "ed")
    db.departures.remove(("ink", "ed"))
  })
}

test "only someone who has gone is a past rival" {
  rule = "only someone who has gone is a past rival"
  expect broken_by("ann", db => record_departure(edit db, each("bo", "di"))) == rule
  expect broken_by("ed", db => let_in(edit db, "ed")) == rule
}

fn name_departure(edit db: State, id: Str, name: Name?) {
  _ = db.departures.update(("ink", id), it => { it.name = name })
}

test "whoever goes keeps the name that they had" {
  rule = "whoever goes keeps the name that they had"
  untrue: Name? = each(some("Bo"), none)
  expect broken_by("bo", db => {
    see_out(edit db, "bo")
    name_departure(edit db, "bo", untrue)
  }) == rule

  expect broken_by("ed", db => name_departure(edit db, "ed", untrue)) == rule
  expect broken_by("ed", db => db.departures.put(("ink", "ed"), gone_at(Moment.epoch()))) == rule

  var before = sample_state()
  before.people.put("ed", Person { ..person("ed"), name: "Eddie" })
  expect broken_by("", db => name_departure(edit db, "ed", "Eddie"), before) == rule
  name_departure(edit before, "ed", none)
  expect is_allowed("", db => name_departure(edit db, "ed", "Eddie"), before)
  expect broken_by("", db => name_departure(edit db, "ed", "Bo"), before) == rule
}

test "a departure has the time that it happened" {
  rule = "a departure has the time that it happened"
  expect broken_by("bo", db => {
    db.memberships.remove("bo")
    db.departures.put(("ink", "bo"), gone_at(Moment.epoch()))
  }) == rule
}

// ## Notices

test "each joining is recorded as it happened" {
  rule = "each joining is recorded as it happened"
  expect broken_by("cy", db => {
    let_in(edit db, "cy")
    db.joinings.remove(("ink", "cy"))
  }) == rule

  truth = joining_of("cy")
  forged = each(
    Joining { ..truth, name: "Bo" },
    Joining { ..truth, email: "bo@example.com" },
    Joining { ..truth, host_name: "Bo" },
    Joining { ..truth, joined_at: Moment.epoch() },
    Joining { ..truth, cleared_by: ["bo"] },
    Joining { ..truth, first_number: 0 },
    joining_of("cy", number: 2),
  )

  expect broken_by("cy", db => {
    let_in(edit db, "cy")
    db.joinings.put(("ink", "cy"), forged)
  }) == rule

  // That would hide whoever joined while he was away.
  expect broken_by("ed", db => {
    let_in(edit db, "ed")
    db.departures.remove(("ink", "ed"))
    db.joinings.put(("ink", "ed"), Joining { ..joining_of("ed"), first_number: 3 })
  }) == rule
}

fn clear_notice(edit db: State, about: Str, reader: Str) {
  _ = db.joinings.update(("ink", about), joining => joining.cleared_by.push(reader))
}

test "only its reader clears a notice" {
  rule = "only its reader clears a notice"
  expect is_allowed("ann", db => clear_notice(edit db, "bo", reader: "ann"))
  expect broken_by("bo", db => clear_notice(edit db, "bo", reader: "ann")) == rule
  expect broken_by(each("ann", "ed"), db => clear_notice(edit db, "bo", reader: "ed")) == rule
  expect broken_by(each("ann", "bo"), db => db.joinings.remove(("ink", "bo"))) == rule
  expect broken_by("bo", db => db.joinings.put(("ink", "bo"), joining_of("bo"))) == rule
  expect broken_by("di", db => db.joinings.put(("ink", "di"), joining_of("di"))) == rule
  expect broken_by("cy", db => {
    let_in(edit db, "cy")
    db.joinings.remove(("ink", "bo"))
  }) == rule
}

// ## Results

test "figures that are in never change" {
  rule = "figures that are in never change"
  expect broken_by("ann", db => put_solve(edit db, "ann", monday, each(1, 3), minutes: 5)) == rule
  expect broken_by("ann", db => db.solves.remove(("ink", "ann", monday))) == rule
}

test "you only enter your own figures" {
  rule = "you only enter your own figures"
  expect is_allowed("bo", db => put_solve(edit db, "bo", monday, 3))
  expect broken_by("ann", db => put_solve(edit db, "bo", monday, 3)) == rule
  expect broken_by("cy", db => put_solve(edit db, "cy", monday, 3)) == rule
  expect broken_by("ed", db => put_solve(edit db, "ed", tuesday, 3)) == rule
}

test "only a puzzle that's been printed is entered" {
  rule = "only a puzzle that's been printed is entered"
  first = Date { year: 1913, month: 12, day: 21 }
  expect is_allowed("bo", db => put_solve(edit db, "bo", each(first, tuesday), 3))
  expect broken_by("bo", db => put_solve(edit db, "bo", each(first.with_day(20), wednesday), 3))
    == rule
}

test "a new result counts after all earlier ones" {
  rule = "a new result counts after all earlier ones"
  expect broken_by("bo", db => put_solve(edit db, "bo", monday, each(0, 1, 2, 4))) == rule
  expect broken_by("bo", db => {
    for date in [monday, tuesday] { put_solve(edit db, "bo", date, 3) }
  }) == rule
}

test "a result is sealed and numbered for its circle" {
  rule = "a result is sealed and numbered for its circle"
  sealed_for_others = Solve {
    arrival: 3,
    figures: Private("old", Figures { minutes: 9, lookups: 0 }),
  }

  expect broken_by("bo", db => db.solves.put(("ink", "bo", monday), sealed_for_others)) == rule

  var found_at_start = sample_state()
  expect found_at_start.has_sound_results()
  put_solve(edit found_at_start, "bo", monday, 4)
  expect not found_at_start.has_sound_results()
}

// ## Waiting lists

test "you only tidy your own waiting list" {
  rule = "you only tidy your own waiting list"
  expect is_allowed("bo", db => db.set_aside.put(("ink", "bo", monday), Moment.epoch()))
  expect broken_by("ann", db => db.set_aside.put(("ink", "bo", monday), Moment.epoch())) == rule
  expect broken_by("ed", db => db.set_aside.put(("ink", "ed", tuesday), Moment.epoch())) == rule
}

// ## Remarks

test "only its author writes a remark, and only they or the host erase it" {
  rule = "only its author writes a remark, and only they or the host erase it"
  expect is_allowed("ann", db => put_remark(edit db, "new", "ann", monday))
  expect broken_by("ann", db => put_remark(edit db, "new", "bo", monday)) == rule
  expect broken_by("ann", db => put_remark(edit db, "new", "ann", tuesday)) == rule
  expect is_allowed("ann", db => db.remarks.remove(("ink", "ann's")))
  expect broken_by("bo", db => db.remarks.remove(("ink", "ann's"))) == rule
  expect broken_by("ann", db => put_remark(edit db, "ed's", "ann", monday)) == rule
  expect broken_by("ed", db => put_remark(edit db, "new", "ed", monday)) == rule
  expect broken_by("ed", db => db.remarks.remove(("ink", "ed's"))) == rule
  expect broken_by("ann", db => {
    put_solve(edit db, "ann", tuesday, 3)
    put_remark(edit db, "ann's", "ann", tuesday)
  }) == rule

  expect is_allowed("ann", db => db.remarks.remove(("ink", "ed's")))
  var before = sample_state()
  put_solve(edit before, "bo", monday, 3)
  put_solve(edit before, "bo", tuesday, 4)
  put_remark(edit before, "bo's", "bo", tuesday)
  expect is_allowed("bo", db => db.remarks.remove(("ink", "bo's")), before)
  expect broken_by("bo", db => db.remarks.remove(("ink", "ed's")), before) == rule
  expect broken_by("ann", db => db.remarks.remove(("ink", "bo's")), before) == rule
}

test "you add 100 remarks a day at most" {
  rule = "you add 100 remarks a day at most"
  sunday_night = monday_morning - 11h
  expect broken_by("ann", db => put_remark(edit db, "new", "ann", monday, sunday_night)) == rule

  var before = sample_state()
  put_remark(edit before, "sunday's", "ann", monday, sunday_night)
  for i in 2..=99 { put_remark(edit before, "{i}", "ann", monday) }
  expect is_allowed("ann", db => put_remark(edit db, "100", "ann", monday), before)
  put_remark(edit before, "100", "ann", monday)
  expect broken_by("ann", db => put_remark(edit db, "101", "ann", monday), before) == rule
}

test "a remark says which results came before it" {
  after_arrival = each(0, 1, 3)
  expect broken_by("ann", db => {
    put_remark(edit db, "new", "ann", monday)
    _ = db.remarks.update(("ink", "new"), it => { it.after_arrival = after_arrival })
  }) == "a remark says which results came before it"
}

// ## Silences

test "only entering or joining ends a silence" {
  rule = "only entering or joining ends a silence"
  var before = sample_state()
  before.last_heard.put("bo", Moment.epoch())
  expect is_allowed("bo", db => put_solve(edit db, "bo", monday, 3), before)
  expect broken_by(each("ann", "bo"), db => db.last_heard.put("bo", monday_morning), before) == rule
  expect broken_by("bo", db => db.last_heard.remove("bo"), before) == rule
  expect broken_by("bo", db => {
    put_solve(edit db, "bo", monday, 3)
    db.last_heard.put("bo", Moment.epoch())
  }, before) == rule

  expect broken_by("cy", db => {
    let_in(edit db, "cy")
    db.last_heard.remove("cy")
  }) == rule

  before.last_heard.remove("bo")
  expect is_allowed("", db => db.last_heard.put("bo", monday_morning), before)
  expect broken_by("", db => db.last_heard.put("bo", Moment.epoch()), before) == rule
}

// ## Morning letters

const every_day = Subscription {
  frequency: :daily,
  zone: "UTC",
  stop_code: "abc",
  due_at: monday_morning,
}

test "only you ask for your letters" {
  rule = "only you ask for your letters"
  expect is_allowed("bo", db => db.subscriptions.put("bo", every_day))
  expect broken_by(each("ann", ""), db => db.subscriptions.put("bo", every_day)) == rule

  var before = sample_state()
  before.subscriptions.put("bo", Subscription { ..every_day, frequency: :sundays })
  queued = Subscription { ..every_day, frequency: :sundays, is_queued: true }
  expect is_allowed("", db => db.subscriptions.put("bo", queued), before)
  stopped = Subscription { ..every_day, frequency: :off }
  expect is_allowed("", db => db.subscriptions.put("bo", stopped), before)
  changed = each(every_day, Subscription { ..queued, zone: "Asia/Tokyo" })
  expect broken_by(each("ann", ""), db => db.subscriptions.put("bo", changed), before) == rule
  expect broken_by("bo", db => db.subscriptions.remove("bo"), before) == rule
}

test "a link that stops letters never expires" {
  var before = sample_state()
  before.subscriptions.put("bo", every_day)
  recoded = Subscription { ..every_day, stop_code: "xyz" }
  expect broken_by("bo", db => db.subscriptions.put("bo", recoded), before)
    == "a link that stops letters never expires"
}

fn last_mailed_on(date: Date) -> Subscription {
  Subscription { ..every_day, last_letter: Mailing { at: monday_morning, date } }
}

test "your last letter's date is never forgotten" {
  rule = "your last letter's date is never forgotten"
  var before = sample_state()
  before.subscriptions.put("bo", last_mailed_on(tuesday))
  expect is_allowed("", db => db.subscriptions.put("bo", last_mailed_on(wednesday)), before)
  forgetful = each(every_day, last_mailed_on(monday))
  expect broken_by("bo", db => db.subscriptions.put("bo", forgetful), before) == rule
}

const bookmark = Bookmark { arrival: 1, joining: 1, remark_id: "b", at: monday_morning }

test "what's been told stays told" {
  rule = "what's been told stays told"
  var before = sample_state()
  before.bookmarks.put(("ink", "bo"), bookmark)
  later = Bookmark { ..bookmark, arrival: 2 }
  expect is_allowed("", db => db.bookmarks.put(("ink", "bo"), later), before)

  earlier = each(
    Bookmark { ..bookmark, arrival: 0 },
    Bookmark { ..bookmark, joining: 0 },
    Bookmark { ..bookmark, remark_id: "a" },
    Bookmark { ..bookmark, at: Moment.epoch() },
  )

  expect broken_by("bo", db => db.bookmarks.put(("ink", "bo"), earlier), before) == rule
  expect broken_by("bo", db => db.bookmarks.remove(("ink", "bo")), before) == rule
}
