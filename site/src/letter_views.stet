// The morning letter, as the account page offers it.
import editing { Draft }
import locale
import text_search
import tzdata
import widgets/combobox { Option }
import widgets/toasts
import ../../src/morning_letter { Line }
import ../../src/subscriptions { Choice, Frequency }

// This is worked out by the build, so the page has the names and not the zones' rules.
const zone_names: List<Text> = tzdata.names()

pub view LetterForm(choice: Choice) {
  var draft = Draft.of(choice).preset((edit new) => {
    if choice.zone is none { new.zone.set(locale.zone_name()) }
  })

  var search = ""

  <form
    class="card"
    edits={edit @draft}
    key={1}
    on.submit={
      await Server.subscriptions.choose(form)
      toasts.show("Your choice has been saved.", kind: :success)
    }
  >
    <h2>"Your morning letter"</h2>
    <p class="muted">
      "We can email you your circle's news at 7:00 in the morning, if there is any."
    </p>
    <fieldset>
      <legend>"How often"</legend>
      for frequency in Frequency.all {
        <label>
          <input type="radio" value={frequency.name} checked={edit @draft.frequency}/>
          {label(frequency)}
        </label>
      }
    </fieldset>
    <div>
      <label>
        "Your time zone"
        <combobox.SelectField
          value={edit @draft.zone}
          options={zones_like(@search)}
          saved={@draft.zone.value().map(name => option(name))}
          no_options="Try the name of a large city near you."
          not_an_option="We don't know that time zone. Choose one from the list."
          style.width="100%"
          on.search={@search = value}
        />
      </label>
    </div>
    <footer><button>"Save choice"</button></footer>
  </form>
}

table label(frequency: Frequency) -> Str {
  :off     => "Never"
  :daily   => "Every day"
  :sundays => "Sundays"
}

fn option(zone: Str) -> Option { Option { value: zone, label: zone } }

// "new york" finds America/New_York.
fn zones_like(words: Str) -> List<Option> {
  wanted = words.trim().replace(" ", "_")
  zone_names.filter(name => text_search.contains(name, wanted)).map(name => option(name))
}

pub view LetterPreview(lines: [Line], is_on: Bool) {
  <section>
    <h2>"Your next letter, as it stands"</h2>
    if not is_on {
      <p class="muted">"You get no letters, so there's none to show."</p>
    } else if lines.is_empty() {
      <p class="muted">"There's no news so far, so no letter would go."</p>
    } else {
      <div class="letter">
        for i, line in lines key i {
          match line {
            :words(text) => <p>{text}</p>
            :link(date) => <p><a href="/puzzles/{date}">"Open this puzzle"</a></p>
          }
        }
      </div>
    }
  </section>
}
