// What the link at the end of a morning letter opens.
import router
import ../../src/subscriptions
import ./layout { Lobby }

// The mailed link is /stop-letters#CODE. Mail programs open links by themselves, so only the button
// does anything.
view StopLetters() at "/stop-letters" in Lobby {
  var used_code: Text? = none

  <title>"Stop your morning letters"</title>
  <h1>"Stop your morning letters"</h1>
  if @used_code == router.fragment() {
    <p role="status">
      "Your letters have been stopped. You can ask for them again on your account page."
    </p>
  } else {
    <form
      class="card"
      on.submit={
        code = router.fragment()
        await Server.subscriptions.stop(code)
        @used_code = code
      }
    >
      <p>"You'll get no more crossword news by email. Nothing else will change."</p>
      <button class="primary">"Stop my letters"</button>
    </form>
  }
}
