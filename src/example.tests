// The example in README.md, press by press.
import test_tabs { css, open_tab }
import server/scenarios { becomes_true, checkpoint }
import ./helpers { mailed_code, sign_in_by_form }
import ./main { play }

test "a new captain sees a gap, and a member closes it" with scenarios, test_tabs {
  play(() => {
    (office, since) = (open_tab("/"), checkpoint())
    sign_in_by_form(office, "captain", "a-password")
    office.click("Brigade")
    office.click("Invite someone")
    office.type("Their name", "Ann")
    office.type("Their email", "ann@example.com")
    office.click("Send invitation")

    office.click("Truck")
    office.click("Add a seat")
    office.type("Name", "Driver")
    office.click("Save")
    office.click("Ann as Driver")

    home = open_tab("/reset#{mailed_code("Ann", since)}", browser: "private window")
    home.type("Password", "another-password")
    home.click("Set password")
    home.click("Sign in with it")
    sign_in_by_form(home, "ann", "another-password")
    home.click("Next week")
    home.click("Tuesday night: In a pinch")

    office.click("Cover")
    office.click("Next week")
    expect office.is_visible("Tuesday night: needs Driver")
    expect office.texts(css(".stats dd"))[0] == "0 of 14"

    home.click(css("nav a[href='/requests']"))
    expect home.texts(css(".requests p")) == ["The crew is short. Could you turn out as Driver?"]
    home.click("Accept Tuesday night, 9 Mar")
    expect becomes_true(5s, () => office.is_visible("Tuesday night: covered"))
    expect office.texts(css(".stats dd"))[0] == "1 of 14"
    expect not office.has_text(css("main"), "Ann")
  })
}
