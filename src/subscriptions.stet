// Choosing how often the morning letter comes, and in which time zone.
import calls { Edit }
import tzdata
import server/backend { User }
import ./access
import ./news
import ./state { State, Subscription }

pub type Frequency = state.Frequency

// `zone` is none until they first choose, and the page then offers their device's.
pub data Choice { frequency: Frequency = :off, zone: Text? = none }

export query mine(user: User, db: State) -> Choice {
  Subscription { frequency, zone } = access.own_subscription(db, user) else return Choice {}
  Choice { frequency, zone }
}

export mutation choose(user: User, edit db: State, change: Edit<Choice>) -> Choice {
  was = mine(user, db)
  choice = change.over(was)
  zone = choice.zone else fail calls.invalid("Choose your time zone.", field: "zone")
  if tzdata.load(zone) is none {
    fail calls.invalid("We don't know that time zone. Choose one from the list.", field: "zone")
  }

  if was.frequency is :off and access.find_player(db, user) is some(me) {
    news.start_afresh(edit db, me)
  }

  db.subscriptions.put(user.id, Subscription { frequency: choice.frequency, zone })
  choice
}
