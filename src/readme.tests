// The example in README.md, step by step.
import test_tabs { BrowserTab, css, open_tab }
import server/scenarios { becomes_true, checkpoint, start }
import ./helpers { fill_in }
import ./main { play }

fn join_by_printed_code(name: Str) -> BrowserTab {
  (tab, since) = (open_tab("/", browser: name), checkpoint())
  tab.click("Create an account")
  tab.type("Email", "{name.lower_ascii()}@example.com")
  tab.type("Your name", name)
  tab.type("Password", "seven-letter-word")
  tab.click("Join")

  heading: Text = "to \"{name.lower_ascii()}@example.com\": \"Your code to join Crossword Rivals\""
  expect becomes_true(20s, () => since.was_logged(heading))
  printed = since.log_lines()
  at = printed.find_where(line => line.contains(heading)) else panic("it was logged")
  tab.type("Code", printed[at + 1].words().list().last() else panic("there's no code"))
  tab.click("Join")
  tab
}

test "two friends join by the printed codes, enter one puzzle, and see who won"
    with scenarios, test_tabs {
  play(() => {
    start(["SMTP=log"])
    ann = join_by_printed_code("Ann")
    ann.type("The circle's name", "The Inkblots")
    ann.type("Your newspaper", "The Courier")
    ann.click("Start the circle")
    ann.click("Circle")
    ann.type("Their name", "Bo")
    ann.type("Their email", "bo@example.com")
    ann.click("Invite")
    bo = join_by_printed_code("Bo")
    bo.click("Join The Inkblots")

    ann.click("Today")
    fill_in(ann, "25", "0")
    ann.click("Yes, put them in")
    expect becomes_true(5s, () => bo.is_visible("Left by Ann"))
    fill_in(bo, "18", "2")
    bo.click("Yes, put them in")
    expect bo.texts(css(".verdict")) == ["You lost by 2 lookups"]
    expect becomes_true(5s, () => ann.texts(css(".verdict")) == ["You won by 2 lookups"])
  })
}
