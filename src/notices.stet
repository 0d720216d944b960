// Tells a circle who has joined it. Nobody can know who is behind an address, so a host can let in
// a second account of her own, but she can't do it quietly.
import server/backend { User }
import ./access { Player }
import ./state { Joining, State }

pub data Notice {
  circle_id: Text,
  newcomer_id: Text,
  number: Int,
  name: Text,
  email: Text,
  host_name: Text,
  joined_at: Moment,
  has_left: Bool,
}

// Newest first.
export query unread(user: User, db: State) -> List<Notice> {
  // A player is sent every notice that they have in their circle, once each, and no other.
  claim succeeds and every id: Text {
    result.any(it => it.newcomer_id == id)
      == (db.circle_of(user.id) is some(circle_id) and db.has_notice(circle_id, user.id, id))
  }

  claim succeeds and result.all_distinct(it => it.newcomer_id)
  claim succeeds and every i in 1..result.size { result[i - 1].number >= result[i].number }
  claim succeeds and every notice in result {
    db.circle_of(user.id) is some(circle_id) and notice.is_true_for(db, circle_id)
  }

  me = access.find_player(db, user) else return []
  unread_by(db, me)
}

pub fn unread_by(db: State, me: Player) -> List<Notice> {
  access.newcomer_ids(db, me).map(id => Notice(db, me, id)).sorted_by(it => -it.number)
}

fn Notice.new(db: State, me: Player, newcomer_id: Str) -> Notice {
  claim result.newcomer_id == newcomer_id and result.is_true_for(db, me.circle_id)

  Joining { number, name, email, host_name, joined_at, .. } =
    access.unread_joining(db, me, newcomer_id) else panic("the player has this notice")
  Notice {
    circle_id: me.circle_id,
    newcomer_id,
    number,
    name,
    email,
    host_name,
    joined_at,
    has_left: not access.is_present(db, me, newcomer_id),
  }
}

pub spec fn Notice.is_true_for(self, db: State, circle_id: Str) -> Bool {
  db.joinings.row((circle_id, @newcomer_id)) is some(joining)
    and (@circle_id, @number, @joined_at) == (circle_id, joining.number, joining.joined_at)
    and (@name, @email, @host_name) == (joining.name, joining.email, joining.host_name)
    and @has_left == (db.circle_of(@newcomer_id) != circle_id)
}

// The call names the joining that the player read about. It may arrive late, when the newcomer has
// joined again or the player is in another circle, and then it does nothing. It isn't refused, as
// `player_in` would have it, since the notice that they meant is no longer one that they're shown.
export mutation clear(user: User, edit db: State, circle_id: Text, newcomer_id: Text, number: Int) {
  // Of the player's notices, that one goes and the others stay.
  claim succeeds == ((old db).circle_of(user.id) is not none)
  claim every in_circle: Text, about: Text {
    is_named = (in_circle, about) == (circle_id, newcomer_id)
      and (old db).circle_of(user.id) == circle_id
      and (old db).joinings.row((circle_id, newcomer_id))?.number == number
    db.has_notice(in_circle, user.id, about)
      == ((old db).has_notice(in_circle, user.id, about) and not is_named)
  }

  me = access.player_unless_moved(db, user, circle_id) else return
  var joining = access.unread_joining(db, me, newcomer_id) else return
  if joining.number != number { return }
  joining.cleared_by.push(me.id)
  db.joinings.put((circle_id, newcomer_id), joining)
}

// Tells the circle that the player has just joined. `is_back` is true if they'd been in it before.
pub fn announce(edit db: State, me: Player, is_back: Bool, now: Moment) {
  number = last_number(db, me.circle_id) + 1

  // This is the form in which rules.stet asks for it.
  prove db.joinings.all().under(me.circle_id).values().all(it => it.number < number)
  db.joinings.put((me.circle_id, me.id), Joining {
    number,
    first_number: if is_back { db.first_joining(me.circle_id, me.id) } else { number },
    name: access.own_name(db, me),
    email: access.own_email(db, me),
    host_name: access.host_name(db, me),
    joined_at: now,
  })
}

pub fn last_number(db: State, circle_id: Str) -> Int {
  claim result >= 0
  claim every id: Text {
    if db.joinings.row((circle_id, id)) is some(joining) { joining.number <= result }
  }

  db.joinings.all().under(circle_id).values().map(joining => joining.number).max() else 0
}
