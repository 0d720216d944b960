// Who may see and do what. Queries and mutations get their rows from these functions, and don't
// test the caller themselves.
import calls
import sha256
import time { Date }
import server/backend { User }
import server/private_rows
import ../share/figures { Figures }
import ../share/scoring { Game }
import ./state { Bookmark, Circle, Invitation, Joining, Name, Person, Remark, State, Subscription }

// A caller who is in a circle. Only this module can make one, so nothing can skip the check, or
// ask as someone else.
pub check Player { pub readonly id: Text, pub readonly circle_id: Text }

pub fn find_player(db: State, user: User) -> Player? {
  claim (result is none) == (db.memberships.row(user.id) is none)
  claim if result is some(found) {
    found.id == user.id and db.memberships.row(user.id)?.circle_id == found.circle_id
  }

  membership = try db.memberships.get(user.id)
  Player { id: user.id, circle_id: membership.circle_id }
}

pub fn player(db: State, user: User) -> Player {
  find_player(db, user) else fail calls.forbidden("You aren't in a circle.")
}

// A mutation may arrive long after its press, so it names the circle that was on screen then.
pub fn player_in(db: State, user: User, circle_id: Str) -> Player {
  claim succeeds == (db.circle_of(user.id) == circle_id)
  claim if succeeds { result.id == user.id and result.circle_id == circle_id }

  if find_player(db, user) is some(me) and me.circle_id == circle_id { return me }
  fail calls.forbidden("You're no longer in the circle that this was for, so nothing was saved.")
}

// This takes the place of `player_in` where a mutation has its own answer for a player who has
// moved to another circle. It's none for them, and refuses someone in no circle as `player` does.
pub fn player_unless_moved(db: State, user: User, circle_id: Str) -> Player? {
  claim succeeds == (db.circle_of(user.id) is not none)
  claim if succeeds { (result is not none) == (db.circle_of(user.id) == circle_id) }
  claim if succeeds and result is some(found) {
    found.id == user.id and found.circle_id == circle_id
  }

  me = player(db, user)
  if me.circle_id == circle_id { some(me) } else { none }
}

fn is_in(db: State, circle_id: Str, id: Str) -> Bool {
  claim result == (db.circle_of(id) == circle_id)

  db.memberships.get(id)?.circle_id == circle_id
}

// Whether someone is in the player's circle now.
pub fn is_present(db: State, me: Player, id: Str) -> Bool { is_in(db, me.circle_id, id) }

// ## People

fn person(db: State, id: Str) -> Person { db.people.get(id) else panic("joining saves a person") }

pub fn own_person(db: State, user: User) -> Person { person(db, user.id) }

pub fn own_name(db: State, me: Player) -> Name { person(db, me.id).name }

pub fn own_email(db: State, me: Player) -> Text { person(db, me.id).email }

// What a circle calls someone who is or has been in it.
fn name_in(db: State, circle_id: Str, id: Str) -> Name {
  if is_in(db, circle_id, id) { return person(db, id).name }
  db.departures.get((circle_id, id))?.name else panic("whoever has gone has left their name")
}

// ## Circles

pub fn circle(db: State, me: Player) -> Circle {
  db.circles.get(me.circle_id) else panic("a circle is never removed")
}

pub fn is_host(db: State, me: Player) -> Bool { circle(db, me).host_id == me.id }

pub fn host_name(db: State, me: Player) -> Name { person(db, circle(db, me).host_id).name }

pub fn hosted_circle(db: State, me: Player) -> Circle {
  if not is_host(db, me) { fail calls.forbidden("Only the circle's host can do that.") }
  circle(db, me)
}

pub data Friend { key id: Text, name: Text, has_left: Bool }

fn member_ids(db: State, me: Player) -> List<Text> {
  db.memberships.all_with_key(it => it.circle, me.circle_id).keys()
}

fn by_name(db: State, me: Player, ids: [Text], has_left: Bool) -> List<Friend> {
  claim every friend in result { ids.has(friend.id) }
  claim every id in ids { result.any(it => it.id == id) }
  claim every friend in result { db.known_as(me.circle_id, friend.id) == friend.name }

  ids
    .map(id => Friend { id, name: name_in(db, me.circle_id, id), has_left })
    .sorted_by(it => it.name.lower_ascii())
}

// The others in the player's circle.
pub fn friends(db: State, me: Player) -> List<Friend> {
  claim every id: Text {
    result.any(it => it.id == id) == (id != me.id and db.circle_of(id) == me.circle_id)
  }

  by_name(db, me, member_ids(db, me).filter(id => id != me.id), has_left: false)
}

pub fn past_friends(db: State, me: Player) -> List<Friend> {
  claim every id: Text {
    result.any(it => it.id == id) == (db.departures.row((me.circle_id, id)) is not none)
  }

  ids = db.departures.all().under(me.circle_id).keys().map(key => key.1)
  by_name(db, me, ids, has_left: true)
}

// Everyone that the player has a match with.
pub fn rivals(db: State, me: Player) -> List<Friend> { friends(db, me) + past_friends(db, me) }

pub fn rival(db: State, me: Player, id: Str) -> Friend {
  claim if id != me.id { succeeds == db.has_played_in(me.circle_id, id) }
  claim if succeeds { result.id == id }

  rivals(db, me).first_where(it => it.id == id)
    else fail calls.not_found("They aren't in your circle.")
}

pub fn check_is_present(db: State, me: Player, friend_id: Str) {
  if friend_id == me.id or not is_present(db, me, friend_id) {
    fail calls.not_found("They aren't in your circle.")
  }
}

pub fn has_member_at(db: State, me: Player, email: Str) -> Bool {
  member_ids(db, me).any(id => person(db, id).email == email)
}

// ## Invitations

// Each comes with its address, so only the host gets any.
pub fn sent_invitations(db: State, me: Player) -> List<(Text, Invitation)> {
  if not is_host(db, me) { return [] }
  db.invitations.all().under(me.circle_id).map(row => (row.key().1, row.value()))
}

// All that someone may see of a circle before they're in it.
pub data InvitingCircle { id: Text, circle: Circle, host_name: Text }

pub fn inviting_circles(db: State, user: User) -> List<InvitingCircle> {
  keys = db.invitations.all_with_key(it => it.email, own_person(db, user).email).keys()
  keys.map(((id, _)) => {
    inviting = db.circles.get(id) else panic("a circle is never removed")
    InvitingCircle { id, circle: inviting, host_name: name_in(db, id, inviting.host_id) }
  })
}

// Returns the key of the user's invitation to a circle.
pub fn own_invitation(db: State, user: User, circle_id: Str) -> (Text, Text) {
  key: (Text, Text) = (circle_id, own_person(db, user).email)
  if not db.invitations.has(key) or db.headcount(circle_id) == 0 {
    fail calls.not_found("That invitation is no longer open.")
  }

  key
}

// ## Notices

// The ids of those whom the player has a notice about.
pub fn newcomer_ids(db: State, me: Player) -> List<Text> {
  claim if db.circle_of(me.id) == me.circle_id {
    every id: Text { result.has(id) == db.has_notice(me.circle_id, me.id, id) }
  }

  claim result.all_distinct(id => id)

  keys = db.joinings.all().under(me.circle_id).keys()
  prove every key in keys { key.0 == me.circle_id }
  ids = keys.map(key => key.1)
  prove every id: Text {
    ids.has(id) == (db.joinings.row((me.circle_id, id)) is not none)
  }

  ids.filter(id => unread_joining(db, me, id) is not none)
}

pub fn unread_joining(db: State, me: Player, newcomer_id: Str) -> Joining? {
  joining = try db.joinings.get((me.circle_id, newcomer_id))
  is_news = newcomer_id != me.id and joining.number > db.first_joining(me.circle_id, me.id)
  if is_news and not joining.cleared_by.has(me.id) { some(joining) } else { none }
}

// ## Puzzles

// The whole circle may know who has solved what.
pub fn has_solved(db: State, me: Player, player_id: Str, date: Date) -> Bool {
  db.solves.has((me.circle_id, player_id, date))
}

// The place of someone's result among all of the circle's.
pub fn arrival(db: State, me: Player, player_id: Str, date: Date) -> Int? {
  db.solves.get((me.circle_id, player_id, date))?.arrival
}

// Oldest first.
pub fn solved_dates(db: State, me: Player, player_id: Str) -> List<Date> {
  claim every date: Date {
    result.has(date) == (db.solves.row((me.circle_id, player_id, date)) is not none)
  }

  claim result.all_distinct(date => date)

  keys = db.solves.all().under((me.circle_id, player_id)).keys()
  prove every key in keys { key.0 == me.circle_id and key.1 == player_id }
  keys.map(key => key.2)
}

pub fn is_set_aside(db: State, me: Player, date: Date) -> Bool {
  db.set_aside.has((me.circle_id, me.id, date))
}

// This is the only way to open anyone's figures, as a claim in main.stet proves.
pub fn figures(db: State, me: Player, player_id: Str, date: Date) -> Figures? {
  // Nobody sees figures for a puzzle until their own are in.
  claim if result is not none { db.solves.row((me.circle_id, me.id, date)) is not none }

  // Once they are, these are the figures that the other player entered for that puzzle.
  claim if db.solves.row((me.circle_id, me.id, date)) is not none {
    result == db.entered(me.circle_id, player_id, date)
  }

  if not has_solved(db, me, me.id, date) { return none }
  solve = try db.solves.get((me.circle_id, player_id, date))
  solve.figures.read(private_rows.read_as(me.circle_id))
}

// Returns the game that a puzzle makes between the player and a friend.
pub fn game(db: State, me: Player, friend_id: Str, date: Date) -> Game? {
  // It takes both of their results, and counts from when the second arrived.
  claim if result is some(made) {
    db.solves.row((me.circle_id, me.id, date)) is some(my_solve)
      and db.solves.row((me.circle_id, friend_id, date)) is some(their_solve)
      and made.date == date
      and made.arrival == max(my_solve.arrival, their_solve.arrival)
  }

  // Two results always make a game, which has each player's figures on their own side.
  claim if db.is_valid()
      and db.solves.row((me.circle_id, me.id, date)) is not none
      and db.solves.row((me.circle_id, friend_id, date)) is not none {
    result is not none
  }

  claim result == db.game_on(me.circle_id, me.id, friend_id, date)

  my_arrival = try db.solves.get((me.circle_id, me.id, date))?.arrival
  their_arrival = try db.solves.get((me.circle_id, friend_id, date))?.arrival
  Game {
    date,
    arrival: max(my_arrival, their_arrival),
    mine: try figures(db, me, me.id, date),
    theirs: try figures(db, me, friend_id, date),
  }
}

// ## Remarks

// Oldest first.
pub fn remark_ids(db: State, me: Player) -> List<Text> {
  claim every id: Text {
    result.has(id) == (db.remarks.row((me.circle_id, id)) is not none)
  }

  keys = db.remarks.all().under(me.circle_id).keys()
  prove every key in keys { key.0 == me.circle_id }
  keys.map(key => key.1)
}

pub fn remark_ids_on(db: State, me: Player, date: Date) -> List<Text> {
  db.remarks.all_with_key(it => it.puzzle, (me.circle_id, date)).map(row => row.key().1)
}

// This is the only way to open a remark's text, as a claim in main.stet proves.
pub fn remark(db: State, me: Player, id: Str) -> (Remark, Text)? {
  // Nobody reads about a puzzle until their own figures for it are in.
  claim if result is not none {
    db.remarks.row((me.circle_id, id)) is some(asked)
      and db.solves.row((me.circle_id, me.id, asked.date)) is not none
  }

  // And what they read is that remark, not one about another puzzle.
  claim if result is some((found, words)) {
    identical(db.remarks.row((me.circle_id, id)), some(found))
      and found.text.read(private_rows.read_as(me.circle_id)) == words
  }

  saved = try db.remarks.get((me.circle_id, id))
  if not has_solved(db, me, me.id, saved.date) { return none }
  text = Text(try saved.text.read(private_rows.read_as(me.circle_id)))
  (saved, text)
}

pub fn author_name(db: State, me: Player, of: Remark) -> Text {
  claim db.known_as(me.circle_id, of.author_id) == result

  name_in(db, me.circle_id, of.author_id)
}

pub fn check_may_remark(db: State, me: Player, date: Date) {
  if not has_solved(db, me, me.id, date) {
    fail calls.forbidden("Enter your figures for this puzzle before you leave a note on it.")
  }
}

pub fn may_erase(db: State, me: Player, readable: Remark) -> Bool {
  readable.author_id == me.id or is_host(db, me)
}

pub fn check_may_erase(db: State, me: Player, id: Str) {
  (saved, _) = remark(db, me, id) else fail calls.not_found("That note has already been erased.")
  if not may_erase(db, me, saved) {
    fail calls.forbidden("Only whoever wrote a note, or the circle's host, can erase it.")
  }
}

// ## The morning letter

pub fn own_subscription(db: State, user: User) -> Subscription? { db.subscriptions.get(user.id) }

// The id of whoever was mailed a code. It's only good for stopping their letters.
pub fn stop_code_owner(db: State, code: Str) -> Text {
  db.subscriptions.find(it => it.stop_code_hash, sha256.sha256(code))?.0
    else fail calls.not_found("That link isn't from one of our letters. Check that it's all there.")
}

// This is none unless the player has asked for letters.
pub fn letters_wanted(db: State, me: Player) -> (Subscription, Bookmark)? {
  subscription = try db.subscriptions.get(me.id)
  if subscription.frequency is :off { return none }
  (subscription, try db.bookmarks.get((me.circle_id, me.id)))
}

// A letter has no caller, so it's written as its reader. Only the mail may ask for this, as a claim
// in main.stet proves.
pub fn letter_reader(db: State, id: Str) -> Player? {
  membership = try db.memberships.get(id)
  Player { id, circle_id: membership.circle_id }
}
