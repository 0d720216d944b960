// The front page of someone who isn't in a circle.
import ../../src/account { Profile }
import ../../src/circles
import ./layout { Field }

pub view Newcomer(profile: Profile) {
  <h1>"Welcome, {profile.name}"</h1>
  <div class="columns"><StartForm/></div>
}

view StartForm() {
  <form class="card" on.submit={await Server.circles.start(form)}>
    <h2>"Start a circle"</h2>
    <p class="muted">"A circle is a few friends who do the same crossword. You'll be its host."</p>
    <Field label="The circle's name" name="name" required placeholder="The Inkblots"/>
    <Field label="Your newspaper" name="paper" required placeholder="The Daily Courier"/>
    <footer><button class="primary">"Start the circle"</button></footer>
  </form>
}
