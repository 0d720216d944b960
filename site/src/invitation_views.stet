// Invitations, as the host who sends them and the friend who gets one see them.
import avatar { Avatar }
import router
import widgets/toasts
import ../../src/invitations { Received, Sent }
import ./layout { Field }

pub view InviteForm(circle_id: Str) {
  <form
    class="card"
    key={1}
    on.submit={
      await Server.invitations.invite(circle_id, form)
      form.reset()
      toasts.show("Their invitation is on its way.", kind: :success)
    }
  >
    <h2>"Invite a friend"</h2>
    <p class="muted">"We'll email them, and they'll find your invitation when they sign in."</p>
    <Field label="Their name" name="name" required autocomplete="off"/>
    <Field label="Their email" name="email" type="email" required autocomplete="off"/>
    <footer><button class="primary">"Invite"</button></footer>
  </form>
}

pub view SentInvitations(circle_id: Str, sent: [Sent]) {
  if not sent.is_empty() {
    <section>
      <h2>"Invited"</h2>
      <ul class="list invited">
        for invitation in sent {
          <li tabindex="-1">
            <Avatar name={invitation.name}/>
            <div><strong>{invitation.name}</strong> <small>{invitation.email}</small></div>
            <button
              aria-label="Withdraw the invitation to {invitation.name}"
              on.click={await Server.invitations.withdraw(circle_id, invitation.email)}
            >
              "Withdraw"
            </button>
          </li>
        }
      </ul>
    </section>
  }
}

// `is_free` is false for someone who is in another circle.
pub view InvitationCard(invitation: Received, is_free: Bool) {
  <article class="card stack">
    <h2>"{invitation.host_name} has invited you"</h2>
    <p>"Join {invitation.circle_name}, who solve the crossword in {invitation.paper}."</p>
    <p>"If you join, the circle will be told your name and email address."</p>
    if not is_free {
      <p>
        "You can be in one circle at a time, so to accept, first leave "
        <a href="/circle">"yours"</a> "."
      </p>
    }
    <div class="row">
      if is_free {
        <button
          class="primary"
          on.click={
            await Server.invitations.accept(invitation.circle_id)
            router.push("/")
          }
        >
          "Join {invitation.circle_name}"
        </button>
      }
      <button
        aria-label="No thank you, {invitation.host_name}"
        on.click={await Server.invitations.decline(invitation.circle_id)}
      >
        "No thank you"
      </button>
    </div>
  </article>
}
