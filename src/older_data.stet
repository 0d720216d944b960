// What older data lacks, and what's done about it. Data from any release has to open, and each is
// known here by what it came before. They're listed from the oldest, and data that lacks one thing
// lacks all that follow. saved/ has the history of the types themselves.
//
// Before an invitation's letter named its circle:
// - A queued letter has no `circle_id`, so `may_be_for` lets it be for any circle.
//
// Before notices (test/data_before_notices):
// - No joining was recorded, and none is made up. `State.first_joining` is 0 for those who were
//   already in or had been, so they're told of every later one.
// - A name may have control characters. It stays until it's changed, which is why only new names
//   are checked and `Name` allows them, and `names.as_lines` mails a space for each.
//
// Before morning letters (test/data_before_letters):
// - Members have no `last_heard`, so `start_counting` gives them the time of the first start.
// - A remark has no `after_arrival`, and is read with 0. That makes it no news to anyone.
// - Nobody has a subscription or a bookmark. Both are made when they first ask for letters.
//
// Before parting names and invitation ids, which came together:
// - A departure is just a time. `Departure.upgrade` reads it with no name, and `name_those_gone`
//   fills in the one that they have at the first start. A rule in rules.stet allows just that edit.
// - An invitation and its queued letter have no id, so `may_be_for` has to guess which go together.
import server/rules
import ./invitation_mail { InvitationLetter }
import ./state { database, Invitation, State }

// Fills in what's missing, before anyone is served. It saves nothing if the data is up to date.
pub fn upgrade() {
  start_counting()
  name_those_gone()
}

// ## Before morning letters

fn start_counting() {
  if uncounted(database.state()).is_empty() { return }
  database.change(rules.no_caller(), (db, tx) => count_from(edit db, tx.now))
}

fn count_from(edit db: State, now: Moment) {
  claim identical(db, State { ..old db, last_heard: db.last_heard })
  claim only_begins_counts(db, old db, now)

  for id in uncounted(db) { db.last_heard.put(id, now) }
}

spec fn only_begins_counts(db: State, earlier: State, now: Moment) -> Bool {
  every id: Text {
    db.last_heard.row(id) == earlier.last_heard.row(id)
      or (earlier.last_heard.row(id) is none
        and earlier.circle_of(id) is not none
        and db.last_heard.row(id) == now)
  }
}

fn uncounted(db: State) -> List<Text> {
  db.memberships.all().keys().filter(id => not db.last_heard.has(id))
}

// ## Before parting names and invitation ids

fn name_those_gone() {
  if unnamed(database.state()).is_empty() { return }
  database.change(rules.no_caller(), (db, _) => {
    for key in unnamed(db) {
      name = db.people.get(key.1)?.name
      _ = db.departures.update(key, it => { it.name = name })
    }
  })
}

fn unnamed(db: State) -> List<(Text, Text)> {
  db.departures.all().keys().filter(key => db.departures.get(key)?.name is none)
}

// Whether a letter that has no invitation's id may be for one that's open to its address. It can't
// be for one that has an id, since that was made later. Otherwise the name and the circle are all
// that tell two apart, and README.md lists what that misses.
pub fn may_be_for(letter: InvitationLetter, circle_id: Str, open: Invitation) -> Bool {
  open.id is none and open.name == letter.name and (letter.circle_id else circle_id) == circle_id
}
