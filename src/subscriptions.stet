// Choosing how often the morning letter comes, and in which time zone.
import calls { Edit }
import tzdata
import server/backend { Now, User }
import ./access
import ./mornings
import ./news
import ./state { State, Subscription }

pub type Frequency = state.Frequency

// `zone` is none until they first choose, and the page then offers their device's.
pub data Choice { frequency: Frequency = :off, zone: Text? = none }

export query mine(user: User, db: State) -> Choice {
  Subscription { frequency, zone, .. } = access.own_subscription(db, user) else return Choice {}
  Choice { frequency, zone }
}

export mutation choose(user: User, edit db: State, now: Now, change: Edit<Choice>) -> Choice {
  was = mine(user, db)
  choice = change.over(was)
  zone = choice.zone else fail calls.invalid("Choose your time zone.", field: "zone")
  if tzdata.load(zone) is none {
    fail calls.invalid("We don't know that time zone. Choose one from the list.", field: "zone")
  }

  if was.frequency is :off and access.find_player(db, user) is some(me) {
    news.start_afresh(edit db, me)
  }

  var subscription = access.own_subscription(db, user)
    else Subscription { frequency: :off, zone, due_at: now }

  // A change of zone doesn't put off a letter that's been held up.
  is_owed = subscription.frequency == choice.frequency and subscription.due_at <= now
  subscription.frequency = choice.frequency
  subscription.zone = zone
  if not is_owed { subscription.due_at = mornings.next(subscription, now) }
  db.subscriptions.put(user.id, subscription)
  choice
}
