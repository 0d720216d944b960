// The front page of someone who isn't in a circle.
import ../../src/account { Profile }
import ../../src/circles
import ../../src/invitations { Received }
import ./invitation_views { InvitationCard }
import ./layout { Field }

pub view Newcomer(profile: Profile, received: [Received]) {
  <h1>"Welcome, {profile.name}"</h1>
  <div class="columns">
    <div class="stack">
      for invitation in received { <InvitationCard invitation={invitation} is_free={true}/> }
      if received.is_empty() {
        <article class="card stack">
          <h2>"Joining a friend?"</h2>
          <p>
            "Ask them to invite "
            <strong>{profile.email}</strong>
            ". Their invitation will appear right here."
          </p>
        </article>
      }
    </div>
    <StartForm is_main={received.is_empty()}/>
  </div>
}

view StartForm(is_main: Bool) {
  <form class="card" key={1} on.submit={await Server.circles.start(form)}>
    <h2>"Start a circle"</h2>
    <p class="muted">"A circle is a few friends who do the same crossword. You'll be its host."</p>
    <Field label="The circle's name" name="name" required placeholder="Such as The Inkblots"/>
    <Field label="Your newspaper" name="paper" required placeholder="Such as The Daily Courier"/>
    <footer><button class.primary={is_main}>"Start the circle"</button></footer>
  </form>
}
