import test_tabs { css, open_blank_tab }
import server/scenarios { wait }
import ./account { sign_in_by_form }
import ./circles { hosting }
import ./invitations { brought_in }
import ./leaving { walk_out }
import ./main { play }
import ./puzzles { february, solve }

test "a guest who comes, peeks and goes is named on a friend's front page"
    with scenarios, test_tabs {
  play(() => {
    ann = hosting("Ann")
    bo = brought_in(ann, "Bo")
    solve(bo, february(5), 20)
    guest = brought_in(ann, "Ann2")
    solve(guest, february(5), 1)
    expect guest.send(Server.puzzles.on(february(5))).friends.any(it => it.attempt is :shown(_))
    walk_out(guest)
    expect bo.open_tab("/").screen().contains("ann2@example.com")
  })
}

test "a notice has the date of the joining where its reader lives" with scenarios, test_tabs {
  play(() => {
    ann = hosting("Ann")
    _ = brought_in(ann, "Bo")
    wait(48h)
    tab = open_blank_tab()
    (zone, day) =
      each(("Europe/London", "Monday, March 1"), ("Pacific/Honolulu", "Sunday, February 28"))
    tab.set_time_zone(zone)
    tab.visit("/")
    sign_in_by_form(tab, "Ann", "a-password")
    expect tab.has_text(css(".notice"), "They joined on {day}, 2027, when Ann was the host.")
  })
}
