// A host invites friends by their email address. Whoever has confirmed that address finds the
// invitation when they sign in, so there's no link to lose or to forward by mistake.
import calls
import email { Email }
import server/backend { Now, Tx, User }
import ./access
import ./circles
import ./invitation_mail { InvitationLetter }
import ./names
import ./notices
import ./state { Invitation, max_circle_size, Name, State }

pub data Sent { key email: Text, name: Text }
pub data Received { key circle_id: Text, circle_name: Text, paper: Text, host_name: Text }

// The circle's open invitations. Only its host sees any.
export query sent(user: User, db: State) -> List<Sent> {
  me = access.find_player(db, user) else return []
  access.sent_invitations(db, me)
    .map(((email, invitation)) => Sent { email, name: invitation.name })
}

export query received(user: User, db: State) -> List<Received> {
  access.inviting_circles(db, user).map(inviting => Received {
    circle_id: inviting.id,
    circle_name: inviting.circle.name,
    paper: inviting.circle.paper,
    host_name: inviting.host_name,
  })
}

export mutation invite(
  user: User,
  edit db: State,
  edit tx: Tx,
  circle_id: Text,
  name: Name,
  email: Email,
) {
  me = access.player_in(db, user, circle_id)
  circle = access.hosted_circle(db, me)
  names.check(name, field: "name")
  address = "{email}".lower_ascii()
  if access.has_member_at(db, me, address) {
    fail calls.invalid("They're already in the circle.", field: "email")
  }

  if db.invitations.has((me.circle_id, address)) {
    fail calls.invalid("You've already invited them.", field: "email")
  }

  if db.headcount(me.circle_id) + db.invitations.count_under(me.circle_id) >= max_circle_size {
    fail calls.invalid("A circle holds {max_circle_size} people, counting open invitations.")
  }

  id = tx.new_id()
  db.invitations.insert((me.circle_id, address), Invitation { name, id })
  host_name = access.own_person(db, user).name
  letter = InvitationLetter {
    to: address,
    name,
    host_name,
    circle_name: circle.name,
    paper: circle.paper,
    circle_id: me.circle_id,
    invitation_id: id,
  }

  invitation_mail.post(edit db, edit tx, letter)
}

export mutation withdraw(user: User, edit db: State, circle_id: Text, email: Text) {
  me = access.player_in(db, user, circle_id)
  _ = access.hosted_circle(db, me)
  if not db.invitations.has((me.circle_id, email)) {
    fail calls.not_found("That invitation has already been answered or withdrawn.")
  }

  db.invitations.remove((me.circle_id, email))
}

export mutation accept(user: User, edit db: State, now: Now, circle_id: Text) {
  invitation = access.own_invitation(db, user, circle_id)
  if access.find_player(db, user) is not none {
    fail calls.invalid("You can only be in one circle at a time, so leave yours first.")
  }

  db.invitations.remove(invitation)
  is_back = db.departures.has((circle_id, user.id))
  db.departures.remove((circle_id, user.id))
  me = circles.see_in(edit db, user, circle_id, now)
  notices.announce(edit db, me, is_back, now)
}

export mutation decline(user: User, edit db: State, circle_id: Text) {
  db.invitations.remove(access.own_invitation(db, user, circle_id))
}
