// Who is in the circle, and what its host can do.
import avatar { Avatar }
import editing { Draft }
import widgets/toasts
import ../../src/access { Friend }
import ../../src/account
import ../../src/circles { Details, OwnCircle }
import ../../src/invitations
import ../../src/quiet { Silence }
import ./dates
import ./invitation_views { InvitationCard, InviteForm, SentInvitations }
import ./layout { Field, Shell }
import ./leaving_views { HostButtons, Leaving }
import ./newcomer { Newcomer }

view CircleScreen() at "/circle" in Shell {
  live profile = await Server.account.profile()
  live circle = await Server.circles.mine()
  live received = await Server.invitations.received()
  live sent = await Server.invitations.sent()
  live silences = await Server.quiet.friends()

  <title>"Your circle"</title>
  if @circle is some(circle) {
    <header><hgroup><h1>{circle.details.name}</h1><p>{circle.details.paper}</p></hgroup></header>
    <div class="spread main-first">
      <div class="stack">
        for invitation in @received {
          <InvitationCard invitation={invitation} is_free={false}/>
        }
        <Members circle={circle} my_name={@profile.name} silences={@silences}/>
        <SentInvitations circle_id={circle.id} sent={@sent}/>
        <PastRivals friends={circle.past_friends}/>
        <Leaving circle={circle}/>
      </div>
      if circle.is_host {
        <div class="stack">
          <InviteForm circle_id={circle.id}/>
          <DetailsForm circle_id={circle.id} details={circle.details}/>
        </div>
      }
    </div>
  } else {
    <Newcomer profile={@profile} received={@received}/>
  }
}

view Members(circle: OwnCircle, my_name: Str, silences: [Silence]) {
  <section>
    <h2>"Who's in"</h2>
    <ul class="list members">
      <li>
        <Avatar name={my_name}/>
        <div>
          <strong>"{my_name} (you)"</strong>
          if circle.is_host { <small>"Host"</small> }
        </div>
      </li>
      for friend in circle.friends {
        silence = silences.first_where(it => it.friend.id == friend.id)
        <Member friend={friend} circle={circle} quiet_since={silence?.since}/>
      }
    </ul>
  </section>
}

view Member(friend: Friend, circle: OwnCircle, quiet_since: Moment?) {
  <li tabindex="-1">
    <Avatar name={friend.name}/>
    <div>
      <strong><a href="/matches/{friend.id}">{friend.name}</a></strong>
      if friend.id == circle.host_id { <small>"Host"</small> }
      if quiet_since is some(since) {
        <p class="quiet">"Has entered no puzzle since {dates.full(dates.local(since))}"</p>
      }
    </div>
    if circle.is_host { <HostButtons circle_id={circle.id} friend={friend}/> }
  </li>
}

view PastRivals(friends: [Friend]) {
  if not friends.is_empty() {
    <section>
      <h2>"Past rivals"</h2>
      <ul class="list">
        for friend in friends {
          <li>
            <Avatar name={friend.name}/> <a href="/matches/{friend.id}">
              "Your match with {friend.name}"
            </a>
          </li>
        }
      </ul>
    </section>
  }
}

view DetailsForm(circle_id: Str, details: Details) {
  var draft = Draft.of(details)

  <form
    class="card"
    edits={edit @draft}
    key={1}
    on.submit={
      await Server.circles.rename(circle_id, form)
      toasts.show("The names have been saved.", kind: :success)
    }
  >
    <h2>"The masthead"</h2>
    <Field label="The circle's name" value={edit @draft.name} required/>
    <Field label="Your newspaper" value={edit @draft.paper} required/>
    <footer><button>"Save"</button></footer>
  </form>
}
