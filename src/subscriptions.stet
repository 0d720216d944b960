// Choosing how often the morning letter comes, and in which time zone, and stopping it.
import calls { Edit }
import codec
import sha256
import tzdata
import server/backend { Now, Tx, User }
import ./access
import ./mornings
import ./news
import ./state { State, Subscription }

pub type Frequency = state.Frequency

// `zone` is none until they first choose, and the page then offers their device's.
pub data Choice { frequency: Frequency = :off, zone: Text? = none }

export query mine(user: User, db: State) -> Choice {
  Subscription { frequency, zone, .. } = access.own_subscription(db, user) else return Choice {}
  Choice { frequency, zone }
}

export mutation choose(user: User, edit db: State, now: Now, change: Edit<Choice>) -> Choice {
  was = mine(user, db)
  choice = change.over(was)
  zone = choice.zone else fail calls.invalid("Choose your time zone.", field: "zone")
  if tzdata.load(zone) is none {
    fail calls.invalid("We don't know that time zone. Choose one from the list.", field: "zone")
  }

  if was.frequency is :off and access.find_player(db, user) is some(me) {
    news.start_afresh(edit db, me, now)
  }

  var subscription = access.own_subscription(db, user)
    else Subscription { frequency: :off, zone, stop_code: codec.hex(Random.bytes(16)), due_at: now }

  // A change of zone doesn't put off a letter that's been held up.
  is_owed = subscription.frequency == choice.frequency and subscription.due_at <= now
  subscription.frequency = choice.frequency
  subscription.zone = zone
  if not is_owed { subscription.due_at = mornings.next(subscription, now) }
  db.subscriptions.put(user.id, subscription)
  choice
}

export mutation stop(edit db: State, edit tx: Tx, code: Text) by anyone {
  // It turns off the letters of the reader whose code it is, and changes nothing else.
  claim identical(db, State { ..old db, subscriptions: db.subscriptions })
  claim every id: Text {
    if (old db).subscriptions.row(id) is some(was)
        and sha256.sha256(was.stop_code) == sha256.sha256(code)
        and succeeds {
      db.subscriptions.row(id) == Subscription { ..was, frequency: :off }
    } else {
      db.subscriptions.row(id) == (old db).subscriptions.row(id)
    }
  }

  reader_id = access.stop_code_owner(db, code)
  tx.allow_when_full()
  _ = db.subscriptions.update(reader_id, it => { it.frequency = :off })
}
