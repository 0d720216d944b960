// The rules that every change to the saved data has to follow. They run after each change, and
// `stet prove` shows that no mutation can break one. Each subject has a section, which begins with
// a list of its rules, and rules.tests breaks each on purpose, in the same order.
//
// The limits and tests here repeat the mutations' on purpose, so that one slip can't change both.
part of state

pub State is saved_state.Stored {
  keeps_members = true
  keeps_jobs = true

  fn rules(before: State, after: State, edit tx: saved_state.Tx) {
    // A new table won't compile until it's listed here. Give it a rule below.
    State {
      people: _,
      circles: _,
      memberships: _,
      departures: _,
      joinings: _,
      invitations: _,
      mail_counts: _,
      solves: _,
      set_aside: _,
      remarks: _,
      last_heard: _,
      subscriptions: _,
      bookmarks: _,
    } = after

    keep_name_rules(before, after, edit tx)
    keep_circle_rules(before, after, edit tx)
    keep_invitation_rules(before, after, edit tx)
    keep_departure_rules(before, after, edit tx)
    keep_notice_rules(before, after, edit tx)
    keep_result_rules(before, after, edit tx)
    keep_waiting_rules(before, after, edit tx)
    keep_remark_rules(before, after, edit tx)
    keep_silence_rules(before, after, edit tx)
    keep_letter_rules(before, after, edit tx)

    // These follow from the rules. They have to stay in this function, since without a
    // `proved require` of its own it wouldn't pass the subjects' on to each mutation.
    if not tx.skips_proof {
      // Whichever way notices are kept, nobody gets past one, or takes another person's away.
      proved require after.announces_newcomers(before) and after.keeps_notices(before, tx.user_id)

      // The proof that finished sets never change starts from this.
      proved require if before.is_valid() { after.follows(before) }
    }
  }

  // A new release also checks these on all the rows that it finds, before it serves anyone.
  fn invariants(before: State, after: State, edit checks: saved_state.Checks) {
    // A start has an empty `before`, and its proof can only follow a walk over the rows.
    are_sound = if before.solves.size() == 0 {
      after.has_sound_results()
    } else {
      after.solves.all_changes(before.solves, ((circle_id, _, _), _, changed) => {
        changed is some(solve) and after.is_sound(circle_id, solve)
      })
    }

    kept_sound = checks.keeps_rule("a result is sealed and numbered for its circle", are_sound)
    proved require kept_sound
    proved require if before.is_valid() and checks.have_passed() { after.is_valid() }
  }
}

fn State.is_in(self, circle_id: Str, id: Str) -> Bool {
  @memberships.get(id)?.circle_id == circle_id
}

// A closed circle still names its last host, who has no more say in it than a stranger.
fn State.is_host_of(self, circle_id: Str, id: Str) -> Bool {
  @circles.get(circle_id)?.host_id == id and @is_in(circle_id, id)
}

// ## People and names

fn keep_name_rules(before: State, after: State, edit tx: saved_state.Tx) {
  kept_people =
    tx.keeps_rule("you can only change your own name", only_own_name(before, after, tx.user_id))
  proved require kept_people

  kept_addresses = tx.keeps_rule(
    "your address is the one that you confirmed",
    only_confirmed_addresses(before, after, tx.members),
  )
  proved require kept_addresses

  kept_names = tx.keeps_rule("a new name is one line", new_names_are_one_line(before, after))
  proved require kept_names
}

// Invitations go by address, so that never changes.
fn only_own_name(before: State, after: State, me: Str) -> Bool {
  after.people.all_changes(before.people, (id, was, person) => {
    id == me and (was is none or was?.email == person?.email)
  })
}

// Whoever was saved with someone else's address would get their invitations.
fn only_confirmed_addresses(before: State, after: State, accounts: members.Members) -> Bool {
  after.people.all_changes(before.people, (id, was, changed) => {
    person = changed else return true
    was is not none or has_confirmed(accounts.get(id), person.email)
  })
}

fn has_confirmed(account: members.Member?, email: Str) -> Bool {
  account is some(found) and not found.unconfirmed and found.name.lower_ascii() == email
}

// A name that's left as it was isn't tested.
fn new_names_are_one_line(before: State, after: State) -> Bool {
  after.people.all_new_values(before.people, it => it.name, names.is_one_line)
    and after.circles.all_new_values(before.circles, it => it.name, names.is_one_line)
    and after.circles.all_new_values(before.circles, it => it.paper, names.is_one_line)
    and after.invitations.all_new_values(before.invitations, it => it.name, names.is_one_line)
}

// ## Circles and their hosts

fn keep_circle_rules(before: State, after: State, edit tx: saved_state.Tx) {
  kept_circles =
    tx.keeps_rule("only its host can change a circle", only_host_edits(before, after, tx.user_id))
  proved require kept_circles

  kept_hosts = tx.keeps_rule("a circle's host is in it until it's empty", host_stays(before, after))
  proved require kept_hosts

  kept_closed = tx.keeps_rule("an empty circle is closed for good", stays_closed(before, after))
  proved require kept_closed

  kept_ration = tx.keeps_rule(
    "you start five circles a day at most",
    circles_are_rationed(before, after, tx.user_id, tx.now),
  )
  proved require kept_ration
}

fn only_host_edits(before: State, after: State, me: Str) -> Bool {
  after.circles.all_changes(before.circles, (circle_id, was, changed) => {
    circle = changed else return false
    if was is none { circle.host_id == me } else { before.is_host_of(circle_id, me) }
  })
}

fn host_stays(before: State, after: State) -> Bool {
  is_new_host_in = after.circles.all_changes(before.circles, (circle_id, was, changed) => {
    Circle { host_id, .. } = changed else return true
    was?.host_id == host_id or after.is_in(circle_id, host_id)
  })

  is_new_host_in and after.memberships.all_changes(before.memberships, (id, was, _) => {
    Membership { circle_id } = was else return true
    after.circles.get(circle_id)?.host_id != id or after.headcount(circle_id) == 0
  })
}

// Nobody joins it, and its invitations go with its last member, who's always its host.
fn stays_closed(before: State, after: State) -> Bool {
  after.memberships.all_changes(before.memberships, (id, was, changed) => {
    if changed is some(Membership { circle_id }) and before.circles.has(circle_id) {
      if before.headcount(circle_id) == 0 { return false }
    }

    Membership { circle_id } = was else return true
    after.circles.get(circle_id)?.host_id != id or after.invitations.count_under(circle_id) == 0
  })
}

// You have to leave one circle to start another, so the day's departures count the earlier ones.
fn circles_are_rationed(before: State, after: State, me: Str, now: Moment) -> Bool {
  after.circles.all_changes(before.circles, (_, was, _) => {
    was is not none or before.departures.count_by(it => it.day, (me, time.date(now))) < 5
  })
}

// ## Invitations, and getting in

fn keep_invitation_rules(before: State, after: State, edit tx: saved_state.Tx) {
  kept_inviting =
    tx.keeps_rule("only its host invites to a circle", only_host_invites(before, after, tx.user_id))
  proved require kept_inviting

  kept_joining = tx.keeps_rule(
    "nobody gets into a circle uninvited",
    only_invited_join(before, after, tx.user_id),
  )
  proved require kept_joining

  kept_size = tx.keeps_rule("a circle holds 12, counting invitations", has_room(before, after))
  proved require kept_size

  kept_ration = tx.keeps_rule(
    "a host sends 24 invitations a day at most",
    invitations_are_rationed(before, after, tx.user_id, time.date(tx.now)),
  )
  proved require kept_ration

  kept_single_use =
    tx.keeps_rule("nobody keeps an invitation to come back with", none_is_kept(before, after))
  proved require kept_single_use
}

// An invitation is also removed by whoever it's for, as they answer it.
fn only_host_invites(before: State, after: State, me: Str) -> Bool {
  after.invitations.all_changes(before.invitations, ((circle_id, email), _, invitation) => {
    before.is_host_of(circle_id, me)
      or (invitation is none and before.people.get(me)?.email == email)
  })
}

fn only_invited_join(before: State, after: State, me: Str) -> Bool {
  after.memberships.all_changes(before.memberships, (id, _, changed) => {
    Membership { circle_id } = changed else return true
    is_founder = not before.circles.has(circle_id) and after.circles.has(circle_id)
    is_invited =
      before.people.get(id) is some(person) and before.invitations.has((circle_id, person.email))
    id == me and (is_founder or is_invited)
  })
}

fn has_room(before: State, after: State) -> Bool {
  has_room_to_invite = after.invitations.all_changes(
    before.invitations,
    ((circle_id, _), _, invitation) => invitation is none or after.places_taken(circle_id) <= 12,
  )

  has_room_to_invite and after.memberships.all_changes(before.memberships, (_, _, changed) => {
    Membership { circle_id } = changed else return true
    is_new_circle = not before.circles.has(circle_id)
    is_new_circle or after.places_taken(circle_id) <= max(12, before.places_taken(circle_id))
  })
}

fn State.places_taken(self, circle_id: Str) -> Int {
  @headcount(circle_id) + @invitations.count_under(circle_id)
}

// A change that invites adds one invitation, and 1 to the host's count for today.
fn invitations_are_rationed(before: State, after: State, me: Str, today: Date) -> Bool {
  sent = if before.mail_counts.get(me) is some(it) and it.day == today { it.count } else { 0 }
  is_counted = sent < 24 and after.mail_counts.get(me) == MailCount { day: today, count: sent + 1 }
  is_one_more = after.invitations.size() == before.invitations.size() + 1

  after.mail_counts.all_changes(before.mail_counts, (id, _, _) => id == me and is_counted)
    and after.invitations.all_changes(before.invitations, (_, was, invitation) => {
      if is_counted { was is none and is_one_more } else { invitation is none }
    })
}

// Joining uses an invitation up, and nobody who's in is sent another. Otherwise someone who had
// been removed could let themselves back in.
fn none_is_kept(before: State, after: State) -> Bool {
  is_used_up = after.memberships.all_changes(before.memberships, (id, _, changed) => {
    Membership { circle_id } = changed else return true
    person = before.people.get(id) else return true
    not before.circles.has(circle_id) or not after.invitations.has((circle_id, person.email))
  })

  is_used_up
    and after.invitations.all_changes(before.invitations, ((circle_id, email), _, invitation) => {
      ids = before.memberships.all_with_key(it => it.circle, circle_id).keys()
      invitation is none or not ids.any(id => before.people.get(id)?.email == email)
    })
}

// ## Departures

fn keep_departure_rules(before: State, after: State, edit tx: saved_state.Tx) {
  kept_places = tx.keeps_rule(
    "only you or the host can end your membership",
    only_host_removes(before, after, tx.user_id),
  )
  proved require kept_places

  kept_rivals = tx.keeps_rule("a rival never vanishes", rivals_stay(before, after))
  proved require kept_rivals

  kept_departures =
    tx.keeps_rule("only someone who has gone is a past rival", departures_are_true(before, after))
  proved require kept_departures

  kept_names =
    tx.keeps_rule("whoever goes keeps the name that they had", parting_names_stay(before, after))
  proved require kept_names

  kept_times = tx.keeps_rule(
    "a departure has the time that it happened",
    departures_are_dated(before, after, tx.now),
  )
  proved require kept_times
}

fn only_host_removes(before: State, after: State, me: Str) -> Bool {
  after.memberships.all_changes(before.memberships, (id, was, _) => {
    Membership { circle_id } = was else return true
    id == me or before.is_host_of(circle_id, me)
  })
}

// A match is only shown with someone who's in the circle or has a departure from it, so whoever
// loses one of those has to gain the other.
fn rivals_stay(before: State, after: State) -> Bool {
  is_going_recorded = after.memberships.all_changes(before.memberships, (id, was, _) => {
    Membership { circle_id } = was else return true
    after.is_in(circle_id, id) or after.departures.has((circle_id, id))
  })

  is_going_recorded
    and after.departures.all_changes(
      before.departures,
      ((circle_id, id), _, departure) => departure is not none or after.is_in(circle_id, id),
    )
}

// Otherwise a stranger could be listed as a rival, or a friend be listed twice.
fn departures_are_true(before: State, after: State) -> Bool {
  has_just_gone = after.departures.all_changes(
    before.departures,
    ((circle_id, id), was, departure) => {
      departure is none
        or was is not none
        or (before.is_in(circle_id, id) and not after.is_in(circle_id, id))
    },
  )

  has_just_gone and after.memberships.all_changes(before.memberships, (id, _, changed) => {
    Membership { circle_id } = changed else return true
    is_new_circle = not before.circles.has(circle_id)
    is_new_circle or not after.departures.has((circle_id, id))
  })
}

// A departure is only edited to give it a name, if it has none (older_data.stet).
fn parting_names_stay(before: State, after: State) -> Bool {
  after.departures.all_changes(before.departures, ((circle_id, id), was, changed) => {
    departure = changed else return true
    departure.name == before.people.get(id)?.name
      and (before.is_in(circle_id, id) or was == Departure { ..departure, name: none })
  })
}

// The ration of new circles counts on this.
fn departures_are_dated(before: State, after: State, now: Moment) -> Bool {
  after.departures.all_changes(before.departures, (_, was, departure) => {
    departure is none or departure?.left_at == now or departure?.left_at == was?.left_at
  })
}

// ## Notices

fn keep_notice_rules(before: State, after: State, edit tx: saved_state.Tx) {
  kept_announcing = tx.keeps_rule(
    "each joining is recorded as it happened",
    joinings_are_recorded(before, after, tx.now),
  )
  proved require kept_announcing

  kept_notices =
    tx.keeps_rule("only its reader clears a notice", only_reader_clears(before, after, tx.user_id))
  proved require kept_notices
}

fn joinings_are_recorded(before: State, after: State, now: Moment) -> Bool {
  after.memberships.all_changes(before.memberships, (id, _, changed) => {
    Membership { circle_id } = changed else return true
    circle = before.circles.get(circle_id) else return true
    joining = after.joinings.get((circle_id, id)) else return false
    person = before.people.get(id) else return false
    first_number = if before.departures.has((circle_id, id)) {
      before.first_joining(circle_id, id)
    } else {
      joining.number
    }

    (joining.name, joining.email, joining.joined_at) == (person.name, person.email, now)
      and before.people.get(circle.host_id)?.name == joining.host_name
      and joining.number > 0
      and before.joinings.all().under(circle_id).values().all(it => it.number < joining.number)
      and joining.first_number == first_number
      and joining.cleared_by.is_empty()
  })
}

// A joining is only rewritten by the same person's next one.
fn only_reader_clears(before: State, after: State, me: Str) -> Bool {
  after.joinings.all_changes(before.joinings, ((circle_id, id), was, changed) => {
    if before.is_in(circle_id, me) {
      was is some(seen) and changed == Joining { ..seen, cleared_by: seen.cleared_by + [me] }
    } else {
      id == me and before.circles.has(circle_id) and after.is_in(circle_id, me)
    }
  })
}

// ## Results

fn keep_result_rules(before: State, after: State, edit tx: saved_state.Tx) {
  kept_figures = tx.keeps_rule("figures that are in never change", figures_stay(before, after))
  proved require kept_figures

  kept_own_figures =
    tx.keeps_rule("you only enter your own figures", only_own_figures(before, after, tx.user_id))
  proved require kept_own_figures

  kept_dates = tx.keeps_rule(
    "only a puzzle that's been printed is entered",
    only_printed_puzzles(before, after, tx.now),
  )
  proved require kept_dates

  kept_order =
    tx.keeps_rule("a new result counts after all earlier ones", arrives_last(before, after))
  proved require kept_order
}

fn figures_stay(before: State, after: State) -> Bool {
  after.solves.all_old_rows(before.solves, _ => false)
}

fn only_own_figures(before: State, after: State, me: Str) -> Bool {
  after.solves.all_changes(before.solves, ((circle_id, player_id, _), _, _) => {
    player_id == me and before.is_in(circle_id, me)
  })
}

fn only_printed_puzzles(before: State, after: State, now: Moment) -> Bool {
  after.solves.all_changes(before.solves, ((_, _, date), _, _) => is_printed(date, now))
}

// A date begins first in Kiritimati, which is 14 hours ahead of UTC.
pub fn is_printed(date: Date, now: Moment) -> Bool {
  Date { year: 1913, month: 12, day: 21 } <= date <= time.date(now + 14h)
}

// A change adds at most one result to a circle, and gives it the next number.
fn arrives_last(before: State, after: State) -> Bool {
  after.solves.all_changes(before.solves, ((circle_id, _, _), _, solve) => {
    next = before.solves.count_under(circle_id) + 1
    solve?.arrival == next and after.solves.count_under(circle_id) == next
  })
}

// This is what `is_valid` says of each result, in a form that `invariants` can run.
fn State.is_sound(self, circle_id: Str, solve: Solve) -> Bool {
  solve.figures.owner == circle_id and solve.arrival <= @solves.count_under(circle_id)
}

fn State.has_sound_results(self) -> Bool {
  claim result == @is_valid()

  for row in @solves.all() {
    if not @is_sound(row.key().0, row.value()) { return false }
  }

  true
}

// ## Waiting lists

fn keep_waiting_rules(before: State, after: State, edit tx: saved_state.Tx) {
  kept_lists =
    tx.keeps_rule("you only tidy your own waiting list", only_own_list(before, after, tx.user_id))
  proved require kept_lists
}

fn only_own_list(before: State, after: State, me: Str) -> Bool {
  after.set_aside.all_changes(before.set_aside, ((circle_id, player_id, _), _, _) => {
    player_id == me and before.is_in(circle_id, me)
  })
}

// ## Remarks

fn keep_remark_rules(before: State, after: State, edit tx: saved_state.Tx) {
  kept_remarks = tx.keeps_rule(
    "only its author writes a remark, and only they or the host erase it",
    only_author_or_host(before, after, tx.user_id),
  )
  proved require kept_remarks

  kept_ration =
    tx.keeps_rule("you add 100 remarks a day at most", remarks_are_rationed(before, after, tx.now))
  proved require kept_ration

  kept_order =
    tx.keeps_rule("a remark says which results came before it", remarks_are_placed(before, after))
  proved require kept_order
}

// Both take being in the circle now. Writing one, or erasing a friend's, takes having solved its
// puzzle. None is edited, since moving one to another date would unseal it.
fn only_author_or_host(before: State, after: State, me: Str) -> Bool {
  after.remarks.all_changes(before.remarks, ((circle_id, _), was, changed) => {
    before.is_in(circle_id, me) and match (was, changed) {
      (none, some(written)) => {
        written.author_id == me and before.solves.has((circle_id, me, written.date))
      }
      (some(erased), none) => {
        erased.author_id == me
          or (before.is_host_of(circle_id, me) and before.solves.has((circle_id, me, erased.date)))
      }
      else => false
    }
  })
}

// The rows are in memory, and anyone can have an account, so nobody may add them without end.
fn remarks_are_rationed(before: State, after: State, now: Moment) -> Bool {
  after.remarks.all_changes(before.remarks, (_, _, changed) => {
    Remark { author_id, written_at, .. } = changed else return true
    written_at == now and after.remarks.count_by(it => it.day, (author_id, time.date(now))) <= 100
  })
}

fn remarks_are_placed(before: State, after: State) -> Bool {
  after.remarks.all_changes(before.remarks, ((circle_id, _), _, changed) => {
    changed is none or changed?.after_arrival == before.solves.count_under(circle_id)
  })
}

// ## Silences

fn keep_silence_rules(before: State, after: State, edit tx: saved_state.Tx) {
  kept_silences = tx.keeps_rule(
    "only entering or joining ends a silence",
    silences_are_timed(before, after, tx.now),
  )
  proved require kept_silences
}

// Entering and joining always end one. Someone who has no time yet, as in older data, can be given
// the present.
fn silences_are_timed(before: State, after: State, now: Moment) -> Bool {
  is_entry_timed =
    after.solves.all_changes(before.solves, ((_, id, _), _, _) => after.last_heard.get(id) == now)
  is_joining_timed = after.memberships.all_changes(before.memberships, (id, _, changed) => {
    changed is none or after.last_heard.get(id) == now
  })

  is_entry_timed
    and is_joining_timed
    and after.last_heard.all_changes(before.last_heard, (id, was, heard_at) => {
      Membership { circle_id } = after.memberships.get(id) else return false
      has_entered =
        after.solves.count_under((circle_id, id)) > before.solves.count_under((circle_id, id))
      heard_at == now and (was is none or has_entered or not before.is_in(circle_id, id))
    })
}

// ## Morning letters

fn keep_letter_rules(before: State, after: State, edit tx: saved_state.Tx) {
  kept_choices =
    tx.keeps_rule("only you ask for your letters", only_you_ask(before, after, tx.user_id))
  proved require kept_choices

  kept_links =
    tx.keeps_rule("a link that stops letters never expires", stop_codes_stay(before, after))
  proved require kept_links

  kept_last_letters =
    tx.keeps_rule("your last letter's date is never forgotten", last_letters_stay(before, after))
  proved require kept_last_letters

  kept_bookmarks = tx.keeps_rule("what's been told stays told", bookmarks_move_on(before, after))
  proved require kept_bookmarks
}

// The mail's jobs have no caller, and leave the choice as it is. Nor has a link that stops letters.
fn only_you_ask(before: State, after: State, me: Str) -> Bool {
  after.subscriptions.all_changes(before.subscriptions, (id, was, changed) => {
    Subscription { frequency, zone, .. } = changed else return false
    id == me or (was?.zone == zone and (was?.frequency == frequency or frequency is :off))
  })
}

fn stop_codes_stay(before: State, after: State) -> Bool {
  after.subscriptions.all_changes(before.subscriptions, (_, was, changed) => {
    was is none or was?.stop_code == changed?.stop_code
  })
}

fn last_letters_stay(before: State, after: State) -> Bool {
  after.subscriptions.all_changes(before.subscriptions, (_, was, changed) => {
    earlier = was?.last_letter else return true
    changed?.last_letter is some(later) and earlier.date <= later.date
  })
}

fn bookmarks_move_on(before: State, after: State) -> Bool {
  after.bookmarks.all_changes(before.bookmarks, (_, was, changed) => {
    earlier = was else return true
    later = changed else return false
    earlier.arrival <= later.arrival
      and earlier.joining <= later.joining
      and earlier.remark_id <= later.remark_id
      and earlier.at <= later.at
  })
}
