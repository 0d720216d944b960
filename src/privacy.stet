// Proves that nobody is told what a friend has set aside. Nothing calls this code.
import time { Date }
import server/backend { Now, User }
import ./account
import ./circles
import ./invitations
import ./matches
import ./morning_letter
import ./notices
import ./puzzles
import ./quiet
import ./record
import ./remarks
import ./state { State }
import ./subscriptions
import ./waiting

// Every query, with its arguments. Add a case for each new one.
pub type Query =
  | profile
  | own_circle
  | sent_invitations
  | received_invitations
  | unread_notices
  | overview
  | sets_ended_by(Date)
  | one_match(friend_id: Text)
  | puzzle(Date)
  | month(Date)
  | totals
  | remarks_on(Date)
  | latest_remarks
  | piles(limit: Size)
  | quiet_friends(Now)
  | own_subscription
  | letter_preview(Now)

// Setting a puzzle aside, or putting it back, changes no reply or refusal that anyone else gets.
pub fn setting_aside_is_private(
  edit db: State,
  user: User,
  asked: Query,
  key: (Text, Text, Date),
  set_aside_at: Moment?,
) -> ProofOnly<Bool> fails nothing {
  claim result

  if key.1 == user.id { return proof_only(true) }
  before = copy db
  if set_aside_at is some(at) { db.set_aside.put(key, at) } else { db.set_aside.remove(key) }

  match asked {
    :profile => agree(before, db, it => account.profile(user, it))
    :own_circle => agree(before, db, it => circles.mine(user, it))
    :sent_invitations => agree(before, db, it => invitations.sent(user, it))
    :received_invitations => agree(before, db, it => invitations.received(user, it))
    :unread_notices => agree(before, db, it => notices.unread(user, it))
    :overview => agree(before, db, it => matches.overview(user, it))
    :sets_ended_by(date) => agree(before, db, it => matches.sets_ended_by(user, it, date))
    :one_match(friend_id) => agree(before, db, it => matches.one(user, it, friend_id))
    :puzzle(date) => agree(before, db, it => puzzles.on(user, it, date))
    :month(date) => agree(before, db, it => record.month(user, it, date))
    :totals => agree(before, db, it => record.totals(user, it))
    :remarks_on(date) => agree(before, db, it => remarks.on(user, it, date))
    :latest_remarks => agree(before, db, it => remarks.latest(user, it))
    :piles(limit) => agree(before, db, it => waiting.piles(user, it, limit))
    :quiet_friends(now) => agree(before, db, it => quiet.friends(user, it, now))
    :own_subscription => agree(before, db, it => subscriptions.mine(user, it))
    :letter_preview(now) => agree(before, db, it => morning_letter.preview(user, it, now))
  }
}

fn agree<T, E>(one: State, other: State, ask: fn(State) -> T fails E) -> ProofOnly<Bool> {
  first = outcome(one, ask)
  second = outcome(other, ask)
  proof_only(identical(first, second))
}

type Outcome<T, E> = replied(T) | refused(E)

fn outcome<T, E>(db: State, ask: fn(State) -> T fails E) -> Outcome<T, E> {
  :replied(ask(db) catch failure { return :refused(failure) })
}
