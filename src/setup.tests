import test_tabs { css }
import server/scenarios
import ./account { signed_in }
import ./main { play }
import ./people { invited }

pub const walnut = Finish { fronts: :walnut, grain: :upright, carcass: :birch_ply }

test "the foreman adds a kitchen, and the shop sees it" with scenarios, test_tabs {
  play(() => {
    (office, bench) =
      (signed_in("foreman").open_tab("/kitchens"), invited("bo").0.open_tab("/kitchens"))
    expect bench.is_visible("No kitchens yet") and not bench.is_visible("Add a kitchen")
    office.click("Add a kitchen")
    office.type("Name", "Elm Road")
    office.type("Fronts", "cherry")
    office.type("Grain", "across")
    office.type("Carcasses", "melamine")
    office.click("Add kitchen")
    expect test_tabs.becomes_true(15s, () => bench.is_visible("Elm Road"))
    expect bench.texts(css(".kitchen hgroup p"))
      == ["Cherry veneer, horizontal grain · White melamine carcasses"]
  })
}

test "only the foreman can add a kitchen" with scenarios {
  play(() => {
    (hand, _) = invited("bo", each(:bench_hand, :finisher, :sawyer))
    expect hand.send(Server.setup.add_kitchen("Elm Road", walnut)) fails e
      and e.message == "Only the foreman can set up kitchens."
  })
}
