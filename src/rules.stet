// The rules that every change to the saved data has to follow. They run after each change, and
// `stet prove` shows that no mutation can break one. state.tests breaks each on purpose.
part of state

pub State is saved_state.Stored {
  keeps_members = true
  keeps_jobs = true

  fn rules(before: State, after: State, edit tx: saved_state.Tx) {
    // A new table won't compile until it's listed here. Give it a rule below.
    State { people: _, circles: _, memberships: _, invitations: _, mail_counts: _ } = after
    me = tx.user_id

    kept_people =
      tx.keeps_rule("you can only change your own name", only_own_name(before, after, me))
    proved require kept_people

    kept_circles =
      tx.keeps_rule("only its host can change a circle", only_host_edits(before, after, me))
    proved require kept_circles

    kept_inviting =
      tx.keeps_rule("only its host invites to a circle", only_host_invites(before, after, me))
    proved require kept_inviting

    kept_joining =
      tx.keeps_rule("nobody gets into a circle uninvited", only_invited_join(before, after, me))
    proved require kept_joining
  }
}

// Invitations go by address, so that never changes.
fn only_own_name(before: State, after: State, me: Str) -> Bool {
  after.people.all_changes(before.people, (id, was, person) => {
    id == me and (was is none or was?.email == person?.email)
  })
}

fn only_host_edits(before: State, after: State, me: Str) -> Bool {
  after.circles.all_changes(before.circles, (_, was, changed) => {
    circle = changed else return false
    (was?.host_id else circle.host_id) == me
  })
}

// An invitation is also removed by whoever it's for, as they answer it.
fn only_host_invites(before: State, after: State, me: Str) -> Bool {
  after.invitations.all_changes(before.invitations, ((circle_id, email), _, invitation) => {
    before.circles.get(circle_id)?.host_id == me
      or (invitation is none and before.people.get(me)?.email == email)
  })
}

fn only_invited_join(before: State, after: State, me: Str) -> Bool {
  after.memberships.all_changes(before.memberships, (id, _, changed) => {
    Membership { circle_id } = changed else return true
    is_founder = not before.circles.has(circle_id)
    is_invited =
      before.people.get(id) is some(person) and before.invitations.has((circle_id, person.email))
    id == me and (is_founder or is_invited)
  })
}
