import calls { Edit }
import test_tabs { BrowserTab, css, open_tab }
import unicode
import server/scenarios { anonymous }
import ./account
import ./circles { Details }
import ./helpers { address_of, hosting, inkblots, joined, on_screen }
import ./invitations
import ./main { play }

const not_one_line = "Enter a name on one line, with no tabs or hidden characters."

test "a name may have any character but Unicode's controls and its two separators" {
  for code in 0..=0x10ffff {
    c = Char.of(u32(code)) else continue
    expect is_control(c)
      == (unicode.category(c) is :control | :line_separator | :paragraph_separator)
  }
}

type Place = joining | own_name | new_circle | new_paper | circle | paper | invited_friend

// Sends a name straight to the server, since a browser's field would drop a line break.
fn send_name(place: Place, name: Str) {
  match place {
    :joining => anonymous().send(Server.account.join(name, address_of("Ann"), "a-password", none))
    :own_name => _ = joined("Ann").send(Server.account.rename(Edit.of("Ann", name)))
    :new_circle => joined("Ann").send(Server.circles.start(Details { ..inkblots, name }))
    :new_paper => joined("Ann").send(Server.circles.start(Details { ..inkblots, paper: name }))
    :circle => rename_circle(Details { ..inkblots, name })
    :paper => rename_circle(Details { ..inkblots, paper: name })
    :invited_friend => {
      ann = hosting("Ann")
      ann.send(Server.invitations.invite(on_screen(ann), name, address_of("Bo")))
    }
  }
}

fn rename_circle(details: Details) {
  ann = hosting("Ann")
  _ = ann.send(Server.circles.rename(on_screen(ann), Edit.of(inkblots, details)))
}

test "a line break or a control character is refused wherever a name is given" with scenarios {
  (place, name) = (each(Place.all), each("A\nB", "A\tB", "AB\r", "A\u{2028}B", "\u{85}AB"))
  play(() => {
    expect send_name(place, name) fails e and e.message == not_one_line
  })
}

test "accents, apostrophes and other alphabets are accepted wherever a name is given"
    with scenarios {
  (place, name) = (each(Place.all), each("Zoë O'Brien-Núñez", "王芳", "علی\u{200c}رضا"))
  play(() => send_name(place, name))
}

// Returns a tab where the rest of the form is filled in, and the labels of its field and button.
fn open_form(place: Place) -> (BrowserTab, Text, Text) {
  label: Text = if place is :new_circle | :circle { "The circle's name" } else { "Your newspaper" }
  match place {
    :joining => {
      tab = open_tab("/")
      tab.click("Create an account")
      tab.type("Email", "ann@example.com")
      tab.type("Password", "a-password")
      (tab, "Your name", "Join")
    }
    :own_name => (joined("Ann").open_tab("/account"), "Your name", "Save name")
    :new_circle | :new_paper => {
      tab = joined("Ann").open_tab("/")
      for field in ["The circle's name", "Your newspaper"] { tab.type(field, "Ink") }
      (tab, label, "Start the circle")
    }
    :circle | :paper => (hosting("Ann").open_tab("/circle"), label, "Save")
    :invited_friend => {
      tab = hosting("Ann").open_tab("/circle")
      tab.type("Their email", "bo@example.com")
      (tab, "Their name", "Invite")
    }
  }
}

test "a name is refused at its own field" with scenarios, test_tabs {
  (place, name) = (each(Place.all), each("A\tB", "A\u{2028}B"))
  play(() => {
    (tab, field, button) = open_form(place)
    tab.type(field, name)
    tab.click(button)
    expect tab.texts(css(".field-error")) == [not_one_line]
    expect tab.is_focused(field) and tab.count(css("[aria-invalid=true]")) == 1
    tab.type(field, "王芳")
    tab.click(button)
    expect tab.count(css(".field-error")) == 0
  })
}
