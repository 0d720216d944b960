// What friends say to each other about a puzzle. A remark may give away an answer or a time, so
// it's sealed just as the figures are. The page and the letters call one a note.
import calls
import time { Date }
import server/backend { Now, Tx, User }
import server/private_rows { Private }
import ./access { Player }
import ./state { Remark, State }

pub type RemarkText = state.RemarkText

pub data ShownRemark {
  key id: Text,
  date: Date,
  author: Text,
  is_mine: Bool,
  may_erase: Bool,
  written_at: Moment,
  text: Text,
}

const latest_count = 3

// Without this, one account could fill the server's memory.
const max_remarks_a_day = 100

// Oldest first. There are none until the player's figures are in.
export query on(user: User, db: State, date: Date) -> List<ShownRemark> {
  me = access.player(db, user)
  access.remark_ids_on(db, me, date).filter_map(id => shown(db, me, id))
}

// The friends' newest remarks, of those that the player may read.
export query latest(user: User, db: State) -> List<ShownRemark> {
  me = access.find_player(db, user) else return []
  var found = List<ShownRemark>()
  for id in reverse access.remark_ids(db, me) {
    if shown(db, me, id) is some(remark) and not remark.is_mine { found.push(remark) }
    if found.size == latest_count { break }
  }

  found
}

pub fn shown(db: State, me: Player, id: Str) -> ShownRemark? {
  (remark, text) = try access.remark(db, me, id)
  ShownRemark {
    id,
    date: remark.date,
    author: access.author_name(db, me, remark),
    is_mine: remark.author_id == me.id,
    may_erase: access.may_erase(db, me, remark),
    written_at: remark.written_at,
    text,
  }
}

export mutation add(
  user: User,
  edit db: State,
  edit tx: Tx,
  now: Now,
  circle_id: Text,
  date: Date,
  text: RemarkText,
) {
  // A remark is only saved in the circle that it's for, and only while its author is in that.
  claim if succeeds {
    (old db).circle_of(user.id) == circle_id and every key: (Text, Text) {
      key.0 == circle_id or identical(db.remarks.row(key), (old db).remarks.row(key))
    }
  }

  me = access.player_in(db, user, circle_id)
  access.check_may_remark(db, me, date)
  if db.remarks.count_by(it => it.day, (me.id, time.date(now))) >= max_remarks_a_day {
    fail calls.invalid("That's all the notes that you can leave today. Try again tomorrow.")
  }

  remark = Remark {
    date,
    author_id: me.id,
    written_at: now,
    text: Private(me.circle_id, text),
    after_arrival: db.solves.count_under(me.circle_id),
  }

  db.remarks.insert((me.circle_id, tx.new_id()), remark)
}

// This needn't name its circle. No two remarks share an id, and it only looks in the player's
// present circle, so a late call finds nothing. Nor can a remark be edited, so its id says just
// what the player saw.
export mutation erase(user: User, edit db: State, id: Text) {
  // Its author and the present host can always erase a remark that they can read, and nobody else.
  claim succeeds == (old db).may_erase_remark(user.id, id)
  claim if succeeds and (old db).circle_of(user.id) is some(circle_id) {
    db.remarks.row((circle_id, id)) is none
      and db.remarks.differs_only_at((old db).remarks, (circle_id, id))
      and identical(db, State { ..old db, remarks: db.remarks })
  }

  // There's one refusal for a remark that's sealed and for one that doesn't exist.
  claim if (old db).circle_of(user.id) is not none and not (old db).may_read_remark(user.id, id) {
    fails calls.CallError(refusal)
      and identical(refusal, calls.not_found("That note has already been erased."))
  }

  me = access.player(db, user)
  access.check_may_erase(db, me, id)
  db.remarks.remove((me.circle_id, id))
}
