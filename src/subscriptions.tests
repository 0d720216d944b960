import calls { Edit }
import test_tabs { css, open_blank_tab }
import server/scenarios { TestClient, kill, start }
import ./account { joined, sign_in_by_form }
import ./main { play }

pub const new_york = "America/New_York"

pub fn choice_of(reader: TestClient) -> Choice { reader.send(Server.subscriptions.mine()) }

pub fn ask_for(reader: TestClient, frequency: Frequency, zone: Str = new_york) {
  change = Edit.of(choice_of(reader), Choice { frequency, zone })
  _ = reader.send(Server.subscriptions.choose(change))
}

test "the account page starts at never in the device's zone, and then keeps what's chosen"
    with scenarios, test_tabs {
  play(() => {
    (ann, tab) = (joined("Ann"), open_blank_tab())
    tab.set_time_zone("Asia/Tokyo")
    tab.visit("/account")
    sign_in_by_form(tab, "Ann", "a-password")
    expect tab.is_checked("Never") and tab.value("Your time zone") == "Asia/Tokyo"
    tab.click("Every day")
    tab.click("Save choice")
    expect choice_of(ann) == Choice { frequency: :daily, zone: "Asia/Tokyo" }

    tab.click("Sundays")
    tab.type("Your time zone", "new york")
    tab.click(css("[role=option]", text: new_york))
    tab.click("Save choice")
    kill()
    start([])
    tab.reload()
    expect tab.is_checked("Sundays") and tab.value("Your time zone") == new_york
  })
}

test "an unknown zone is refused" with scenarios, test_tabs {
  play(() => {
    ann = joined("Ann")
    for zone in ["Mars/Olympus_Mons", "", "america/new_york", "../etc/localtime", "EST5"] {
      expect ask_for(ann, :daily, zone: zone) fails e and e.kind is :invalid
    }

    tab = ann.open_tab("/account")
    tab.click("Every day")
    tab.type("Your time zone", "Atlantis")
    tab.click("Save choice")
    expect tab.is_visible("We don't know that time zone. Choose one from the list.")
    expect choice_of(ann) == Choice {}
  })
}
