// Someone's own name, password and morning letter.
import editing { Draft }
import widgets/toasts
import ../../src/account { Name }
import ../../src/morning_letter
import ../../src/subscriptions
import ./layout { Field, Shell }
import ./letter_views { LetterForm, LetterPreview }

view AccountScreen() at "/account" in Shell {
  live profile = await Server.account.profile()
  live choice = await Server.subscriptions.mine()
  live preview = await Server.morning_letter.preview()

  <title>"Your account"</title>
  <header>
    <hgroup><h1>"Your account"</h1><p>{@profile.email}</p></hgroup>
    <button on.click={Server.sign_out("/")}>"Sign out"</button>
  </header>
  <div class="columns">
    <NameForm name={@profile.name}/>
    <PasswordForm/>
  </div>
  <div class="spread letters">
    <LetterForm choice={@choice}/>
    <LetterPreview lines={@preview} is_on={@choice.frequency is not :off}/>
  </div>
}

view NameForm(name: Name) {
  var draft = Draft.of(name)

  <form
    class="card"
    edits={edit @draft}
    key={1}
    on.submit={
      await Server.account.rename(form)
      toasts.show("Your name has been saved.", kind: :success)
    }
  >
    <h2>"What your friends call you"</h2>
    // A draft that's one text has no name, so this is how a refusal finds its field.
    <fieldset name="name">
      <Field label="Your name" value={edit @draft} required autocomplete="name"/>
    </fieldset>
    <footer><button>"Save name"</button></footer>
  </form>
}

view PasswordForm() {
  var is_changed = false

  <form
    class="card"
    on.submit={
      @is_changed = false
      await Server.account.change_password(form)
      form.reset()
      @is_changed = true
    }
  >
    <h2>"Your password"</h2>
    <Field
      label="Current password"
      name="old_password"
      type="password"
      required
      autocomplete="current-password"
    />
    <Field
      label="New password"
      name="new_password"
      type="password"
      required
      autocomplete="new-password"
    />
    <footer><button>"Change password"</button></footer>
    <p role="status">
      if @is_changed { "Your password has been changed." }
    </p>
  </form>
}
