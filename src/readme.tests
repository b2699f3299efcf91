// Follows the example in README.md, so change the two together.
import test_tabs { css, open_tab }
import server/scenarios { checkpoint }
import ./main { play }
import ./testing/accounts { mailed_code }
import ./testing/pages { sign_in_by_form }

test "a newcomer takes a set from its report to its recut, as README.md says"
    with scenarios, test_tabs {
  set_time_limit(2m)
  play(() => {
    (tab, since) = (open_tab("/"), checkpoint())
    sign_in_by_form(tab, "foreman", "a-password")
    tab.click("Load the sample kitchens")
    tab.click(css(".kitchen:first-child [aria-label='Cabinet B2']"))
    for target in ["2. Middle drawer front", "Chipped edge", "Report it spoiled"] {
      tab.click(target)
    }

    expect tab.is_visible("Reported. All 3 fronts of its set are on the saw's list as entry 1.")
    tab.click(css("nav a[href='/booth']"))
    expect tab.is_visible(
      "Don't spray 3 fronts. 2 of them look fine, but are being recut with their sets."
    )

    for target in ["Account", "People"] { tab.click(target) }
    tab.type("Their name", "Sam")
    tab.type("Their email", "sam@example.com")
    tab.type("Their role", "sawyer")
    tab.click("Invite")
    tab.visit("/reset#{mailed_code("Sam", since)}")
    tab.type("Password", "a-password")
    for target in ["Set password", "Sign in with it"] { tab.click(target) }
    sign_in_by_form(tab, "Sam", "a-password")

    expect tab.texts(css(".stock h2")) == ["White oak veneer, 19 mm"]
    for target in ["Mark entry 1 recut", "Yes, recut"] { tab.click(target) }
    expect tab.is_visible("Nothing to recut")
    tab.click(css("nav a[href='/booth']"))
    expect tab.is_visible("New from the saw")
      and tab.has_text(css(".cleared"), "Scrap the old fronts")
  })
}
