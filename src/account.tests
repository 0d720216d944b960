import test_tabs { open_tab }
import server/scenarios { anonymous, checkpoint }
import ./helpers { join_by_form, joined, mailed_code, post_join, sign_in_by_form }
import ./main { play }

test "signing in takes the right password, which its owner can change" with scenarios, test_tabs {
  play(() => {
    (_, tab) = (joined("ann"), open_tab("/"))
    sign_in_by_form(tab, "ann", "a-wrong-one")
    expect tab.is_visible("Those details don't match an account.")
    sign_in_by_form(tab, "ann", "a-password")
    tab.visit("/account")
    tab.type("Current password", "a-password")
    tab.type("New password", "another-password")
    tab.click("Change password")
    expect tab.is_visible("Your password has been changed.")
  })
}

test "nobody joins without the code that was mailed to their address" with scenarios {
  play(() => {
    since = checkpoint()
    _ = post_join("ann", none)
    expect post_join("bo", mailed_code("ann", since)).contains("That code is wrong")
    expect anonymous().send(Server.account.sign_in("bo@example.com", "a-password")) fails _
  })
}

test "signing out clears every tab" with scenarios, test_tabs {
  play(() => {
    tab = open_tab("/")
    join_by_form(tab, "Ann")
    open_tab("/account").click("Sign out")
    expect tab.is_visible("Sign in") and not tab.screen().contains("Ann")
  })
}

test "someone changes the name that their friends see" with scenarios, test_tabs {
  play(() => {
    ann = joined("Ann")
    tab = ann.open_tab("/account")
    tab.type("Your name", "Annie")
    tab.click("Save name")
    expect ann.send(Server.account.profile()) == Profile { name: "Annie", email: "ann@example.com" }
  })
}

test "the form for joining says what's wrong with an address" with scenarios, test_tabs {
  play(() => {
    tab = open_tab("/")
    tab.click("Create an account")
    tab.type("Email", "bo@example")
    tab.type("Your name", "Bo")
    tab.type("Password", "a-password")
    tab.click("Join")
    expect tab.screen().contains("ann@example.com") and not tab.is_visible("Code")
  })
}
