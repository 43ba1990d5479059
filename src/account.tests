import test_tabs { css, open_tab }
import server/scenarios
import ./helpers { joined, sign_in_by_form }
import ./main { play }

test "signing in takes the right password, which its owner can change" with scenarios, test_tabs {
  play(() => {
    (_, tab) = (joined("ann"), open_tab("/"))
    sign_in_by_form(tab, "ann", "a-wrong-one")
    expect tab.is_visible("Those details don't match an account.")
    sign_in_by_form(tab, "ann", "a-password")
    tab.visit("/account")
    tab.type("Current password", "a-password")
    tab.type("New password", "another-password")
    tab.click("Change password")
    expect tab.is_visible("Your password has been changed.")
  })
}

test "a member corrects their name, and a sign-out clears every tab" with scenarios, test_tabs {
  play(() => {
    (_, tab) = (joined("ann"), open_tab("/account"))
    sign_in_by_form(tab, "ann", "a-password")
    tab.type("Your name", "Ann Okafor")
    tab.click("Save name")
    expect tab.has_text(css(".account-link"), "Ann Okafor")
    open_tab("/").click("Sign out")
    expect tab.is_visible("Sign in") and not tab.has_text(css("body"), "Ann Okafor")
  })
}
