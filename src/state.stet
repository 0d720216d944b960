// What the server saves. Rows are held in memory, and each change is synced to a log on disk before
// the reply is sent. rules.stet says what no change may do, and access.stet says who may see what.
part rules

import server/members
import server/saved_state
import server/store

// A form shows the message that follows each `where`.
pub type Name = Text
  where not it.is_blank() and it.char_count() <= 60, "Enter a name of up to 60 characters."

// `email` is the address that they confirmed as they joined, in lower case.
pub data Person { name: Name, email: Text }

// Some friends who take the same newspaper.
pub data Circle { name: Name, paper: Name, host_id: Text }

pub data Membership { circle_id: Text }
pub data MembershipIndexes { circle: store.Index<Text> }

pub MembershipIndexes is store.Indexes<Text, Membership> {
  fn add_keys(edit self, _person_id: Text, membership: Membership) {
    @circle.add(membership.circle_id)
  }
}

pub type State {
  pub people: store.Table<Text, Person> = store.Table(),  // by account id
  pub circles: store.Table<Text, Circle> = store.Table(),

  // By account id, so nobody can be in two circles.
  pub memberships: store.Table<Text, Membership, store.InMemory, MembershipIndexes> = store.Table(),
}

pub State is store.Tables

pub const database = saved_state.Database<State>.new()

// People sign in with an email address that they've shown is theirs. Their session is in a cookie.
pub const store_options: saved_state.Options = saved_state.Options {
  members: members.Options { token_transport: :cookie, names: :confirmed_emails },
}
