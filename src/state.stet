// What the server saves. Rows are held in memory, and each change is synced to a log on disk before
// the reply is sent. rules.stet says what no change may do, and access.stet says who may see what.
// older_data.stet says what's missing from rows that past releases saved.
part proof_terms
part rules

import sha256
import time { Date }
import server/members
import server/private_rows { Private }
import server/saved_state
import server/store
import ../share/figures { Figures }
import ./names

pub const max_circle_size = 12

// A form shows the message that follows each `where`.
pub type Name = Text
  where not it.is_blank() and it.char_count() <= 60, "Enter a name of up to 60 characters."

pub type RemarkText = Text
  where not it.is_blank() and it.char_count() <= 1_000, "Write a note of up to 1,000 characters."

// `email` is the address that they confirmed as they joined, in lower case.
pub data Person { name: Name, email: Text }

// Some friends who take the same newspaper.
pub data Circle { name: Name, paper: Name, host_id: Text }

pub data Membership { circle_id: Text }
pub data MembershipIndexes { circle: store.Index<Text> }

pub MembershipIndexes is store.Indexes<Text, Membership> {
  fn add_keys(edit self, _person_id: Text, membership: Membership) {
    @circle.add(membership.circle_id)
  }
}

// `name` is the one that they had when they went, and the circle knows them by no other. It's only
// none in older data, until that has been upgraded (older_data.stet).
pub data Departure { left_at: Moment, name: Name? }

pub Departure is store.Row {
  version = 2
  fn upgrade(take left_at: Moment) -> Departure { Departure { left_at, name: none } }
}

// By account id and the day that they left.
pub data DepartureIndexes { day: store.Index<(Text, Date)> }

pub DepartureIndexes is store.Indexes<(Text, Text), Departure> {
  fn add_keys(edit self, key: (Text, Text), departure: Departure) {
    @day.add((key.1, time.date(departure.left_at)))
  }
}

// `name` is what the host called them. It's in their letter, and only a host sees it otherwise.
// `id` tells it from other invitations to the same person. Older data has none.
pub data Invitation { name: Name, id: Text? = none }
pub data InvitationIndexes { email: store.Index<Text> }

pub InvitationIndexes is store.Indexes<(Text, Text), Invitation> {
  fn add_keys(edit self, key: (Text, Text), _invitation: Invitation) { @email.add(key.1) }
}

// The last time that someone accepted an invitation to a circle, with the names as they were then.
// This one row is the notice for all of its readers, since a circle may have any number of past
// rivals. Each joining has a higher `number` than its circle's earlier ones, and `first_number` is
// that of this person's first, or 0 if they started the circle or came before notices.
pub data Joining {
  number: Int,
  first_number: Int,
  name: Name,
  email: Text,
  host_name: Name,
  joined_at: Moment,
  cleared_by: List<Text> = [],
} where 0 <= first_number <= number

// How many invitations someone sent on the last day that they sent any.
pub data MailCount { day: Date, count: Int }

// Someone's result for a puzzle. The whole circle may know that it's in, but the figures are
// private, and only `access.figures` can open them. `arrival` numbers a circle's results from 1, so
// that their order doesn't depend on a clock.
pub data Solve { arrival: Int, figures: Private<Figures> }

// Something that was said about the puzzle of `date`. Only `access.remark` can open its text.
// `after_arrival` is the number of the circle's last result before it, or 0 in older data.
pub data Remark {
  date: Date,
  author_id: Text,
  written_at: Moment,
  text: Private<RemarkText>,
  after_arrival: Int = 0,
}

// By circle and the puzzle's date, and by author and the day that they wrote it.
pub data RemarkIndexes { puzzle: store.Index<(Text, Date)>, day: store.Index<(Text, Date)> }

pub RemarkIndexes is store.Indexes<(Text, Text), Remark> {
  fn add_keys(edit self, key: (Text, Text), remark: Remark) {
    @puzzle.add((key.0, remark.date))
    @day.add((remark.author_id, time.date(remark.written_at)))
  }
}

pub type Frequency = off | daily | sundays

// When a letter was mailed, and its reader's date then.
pub data Mailing { at: Moment, date: Date }

// Someone's choice about the morning letter. `zone` is a name that tzdata knows. `stop_code` is in
// the link that ends each of their letters. `is_queued` says that they have a job, which sets the
// next `due_at` as it ends.
pub data Subscription {
  frequency: Frequency,
  zone: Text,
  stop_code: Text,
  due_at: Moment,
  is_queued: Bool = false,
  last_letter: Mailing? = none,
}

pub data SubscriptionIndexes { due: store.Due, stop_code_hash: store.Index<[u8; 32]> }

pub SubscriptionIndexes is store.Indexes<Text, Subscription> {
  fn add_keys(edit self, _id: Text, subscription: Subscription) {
    @stop_code_hash.add_unique(sha256.sha256(subscription.stop_code))
    if subscription.frequency is not :off and not subscription.is_queued {
      @due.add(subscription.due_at)
    }
  }
}

// The place in a circle's history after which things are news to one reader. It has the circle's
// last result, joining and remark before then, so only a silence depends on a clock.
pub data Bookmark { arrival: Int, joining: Int, remark_id: Text, at: Moment }

pub type State {
  pub people: store.Table<Text, Person> = store.Table(),  // by account id
  pub circles: store.Table<Text, Circle> = store.Table(),

  // By account id, so nobody can be in two circles.
  pub memberships: store.Table<Text, Membership, store.InMemory, MembershipIndexes> = store.Table(),

  // By circle and account id. One goes if they come back.
  pub departures: store.Table<(Text, Text), Departure, store.InMemory, DepartureIndexes> =
    store.Table(),

  pub joinings: store.Table<(Text, Text), Joining> = store.Table(),  // by circle and account id

  // By circle and email address. One goes as soon as it's answered.
  pub invitations: store.Table<(Text, Text), Invitation, store.InMemory, InvitationIndexes> =
    store.Table(),
  pub mail_counts: store.Table<Text, MailCount> = store.Table(),  // by account id

  // By circle, player and the puzzle's date.
  pub solves: store.Table<(Text, Text, Date), Solve> = store.Table(),

  // When a player took a puzzle off their waiting list, by the same key.
  pub set_aside: store.Table<(Text, Text, Date), Moment> = store.Table(),

  // By circle and id, which puts a circle's in the order that they were written.
  pub remarks: store.Table<(Text, Text), Remark, store.InMemory, RemarkIndexes> = store.Table(),

  // When someone last entered a puzzle or got into a circle, by account id.
  pub last_heard: store.Table<Text, Moment> = store.Table(),

  // By account id. Someone who has never chosen has none, and gets no letters.
  pub subscriptions: store.Table<Text, Subscription, store.InMemory, SubscriptionIndexes> =
    store.Table(),

  pub bookmarks: store.Table<(Text, Text), Bookmark> = store.Table(),  // by circle and account id
}

pub State is store.Tables

pub fn State.headcount(self, circle_id: Str) -> Int {
  @memberships.count_by(it => it.circle, circle_id)
}

// Nobody is told of the joinings up to their own first. This is 0 for a circle's founder,
// and in older data.
pub fn State.first_joining(self, circle_id: Str, id: Str) -> Int {
  @joinings.get((circle_id, id))?.first_number else 0
}

pub const database = saved_state.Database<State>.new()

// People sign in with an email address that they've shown is theirs. Their session is in a cookie.
pub const store_options: saved_state.Options = saved_state.Options {
  members: members.Options { token_transport: :cookie, names: :confirmed_emails },
}
