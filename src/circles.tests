import test_tabs { css, open_tab }
import server/scenarios { anonymous, wait }
import ./helpers { hosting, inkblots, join_by_form, joined, walk_out }
import ./main { play }

test "a newcomer starts a circle, and renames it" with scenarios, test_tabs {
  play(() => {
    tab = open_tab("/")
    join_by_form(tab, "Ann")
    tab.type("The circle's name", "The Inkblots")
    tab.type("Your newspaper", "The Courier")
    tab.click("Start the circle")
    expect tab.texts(css("h1")) == ["The Inkblots"]

    tab.click("Circle")
    expect tab.texts(css(".members strong")) == ["Ann (you)"]
    tab.type("The circle's name", " ")
    tab.click("Save")
    expect tab.is_visible("Enter a name of up to 60 characters.")
    tab.type("The circle's name", "The Cruciverbalists")
    tab.click("Save")
    expect tab.texts(css("h1")) == ["The Cruciverbalists"]
  })
}

test "starting a circle takes an account, and no other circle" with scenarios {
  play(() => {
    expect anonymous().send(Server.circles.start(inkblots)) fails e and e.kind is :signed_out
    expect hosting("Ann").send(Server.circles.start(inkblots)) fails e
      and e.message.contains("already in a circle")
  })
}

test "one account starts five circles a day at most" with scenarios {
  play(() => {
    (ann, starting) = (joined("Ann"), Server.circles.start(inkblots))
    for _ in 0..5 {
      ann.send(starting)
      walk_out(ann, is_last: true)
    }

    expect ann.send(starting) fails e and e.message.contains("Try again tomorrow")
    joined("Bo").send(starting)
    wait(24h)
    ann.send(starting)
  })
}
