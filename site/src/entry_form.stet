// The form for a puzzle's figures.
import router
import time { Date }
import widgets/dialog
import ../../share/figures { Figures }
import ../../share/wording
import ../../src/puzzles
import ./dates
import ./layout { Field }

// `children` has the form's heading, and its field named "date". `on.check_date` may refuse that
// date before it's read back. Typing isn't kept on the device, since one day's figures could then
// come back under another day's date.
pub view EntryForm(circle_id: Str, children: view(), on.check_date: Date, ...form) {
  fn enter(date: Date, figures: Figures) -> Date? {
    dates.catch_up()
    await on.check_date(date)
    await enter_if_confirmed(circle_id, date, figures)
  }

  <form
    class="card entry"
    data-never-store=""
    on.submit={
      if await enter(form) is some(date) {
        form.reset()
        router.push("/puzzles/{date}")
      }
    }
    ...
  >
    children()
    <div class="figures">
      <Field
        label="Minutes it took"
        name="minutes"
        inputmode="numeric"
        required
        autocomplete="off"
      />
      <Field
        label="Words looked up"
        name="lookups"
        inputmode="numeric"
        required
        autocomplete="off"
      />
    </div>
    <button class="primary">"Enter my figures"</button>
  </form>
}

// Figures can never be changed, so they're read back first. Returns the date if they were saved.
// `circle_id` stays the one that was on screen before the question, however long that's open.
fn enter_if_confirmed(circle_id: Text, date: Date, figures: Figures) -> Date? {
  is_confirmed = await dialog.confirm(
    "Are these right?",
    detail: "{dates.full(date)}: {wording.summary(figures)}. Once they're in, they can't be changed.",
    accept: "Yes, put them in",
    decline: "Go back",
  )

  if not is_confirmed { return none }
  await Server.puzzles.enter(circle_id, date, figures)
  date
}
