import test_tabs { css, open_tab }
import server/scenarios { anonymous }
import ./main { play }
import ./people
import ./testing/accounts { email_of, invited, signed_in }
import ./testing/pages { sign_in_by_form }

test "signing in takes the right password, which its owner can change" with scenarios, test_tabs {
  play(() => {
    (_, tab) = (invited("ann"), open_tab("/"))
    sign_in_by_form(tab, "ann", "a-wrong-one")
    expect tab.is_visible("Those details don't match an account.")
    sign_in_by_form(tab, "ann", "a-password")
    tab.visit("/account")
    tab.type("Current password", "a-password")
    tab.type("New password", "another-password")
    tab.click("Change password")
    expect tab.is_visible("Your password has been changed.")
  })
}

test "a visitor is told to ask for an invitation, and can't join without one"
    with scenarios, test_tabs {
  play(() => {
    foreman = signed_in("foreman")
    (before, tab) = (foreman.send(Server.people.list()), open_tab("/saw"))
    expect tab.is_visible("New to the shop? Ask the foreman to invite you.")
    expect tab.texts(css("main :is(button, a)")) == ["Sign in", "Forgot your password?"]

    joining = Server.account.join("Ann", email_of("ann"), "a-password", each(none, some("123456")))
    expect anonymous().send(joining) fails e
      and e.kind is :forbidden
      and e.message == "You need an invitation to join."
    as_json = `{"name": "Ann", "email": "ann@example.com", "password": "a-password"}`
    expect anonymous().post("/_calls/account/join", as_json).status() == 403
    expect anonymous().send(Server.account.sign_in(email_of("ann"), "a-password")) fails _
    expect foreman.send(Server.people.list()) == before
  })
}
