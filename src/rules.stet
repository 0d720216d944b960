// The rules that every change to the saved data has to follow. They run after each change, and
// `stet prove` shows that no mutation can break one. state.tests breaks each on purpose.
part of state

pub State is saved_state.Stored {
  keeps_members = true
  keeps_jobs = true

  fn rules(before: State, after: State, edit tx: saved_state.Tx) {
    // A new table won't compile until it's listed here. Give it a rule below.
    State { people: _, circles: _, memberships: _ } = after
    me = tx.user_id

    kept_people =
      tx.keeps_rule("you can only change your own name", only_own_name(before, after, me))
    proved require kept_people

    kept_circles =
      tx.keeps_rule("only its host can change a circle", only_host_edits(before, after, me))
    proved require kept_circles

    kept_joining =
      tx.keeps_rule("nobody gets into a circle uninvited", only_invited_join(before, after, me))
    proved require kept_joining
  }
}

// Invitations go by address, so that never changes.
fn only_own_name(before: State, after: State, me: Str) -> Bool {
  after.people.all_changes(before.people, (id, was, person) => {
    id == me and (was is none or was?.email == person?.email)
  })
}

fn only_host_edits(before: State, after: State, me: Str) -> Bool {
  after.circles.all_changes(before.circles, (_, was, changed) => {
    circle = changed else return false
    (was?.host_id else circle.host_id) == me
  })
}

fn only_invited_join(before: State, after: State, me: Str) -> Bool {
  after.memberships.all_changes(before.memberships, (id, _, changed) => {
    membership = changed else return true
    id == me and not before.circles.has(membership.circle_id)
  })
}
