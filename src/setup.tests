import test_tabs { css }
import server/scenarios
import ./account { signed_in }
import ./main { play }
import ./people { invited }
import ./kitchens

pub const walnut = Finish { fronts: :walnut, grain: :upright, carcass: :birch_ply }
pub const drawers = Plan.usual(:three_drawers, 600)

test "the foreman adds a kitchen, and the shop sees it" with scenarios, test_tabs {
  play(() => {
    (office, bench) =
      (signed_in("foreman").open_tab("/kitchens"), invited("bo").0.open_tab("/kitchens"))
    expect bench.is_visible("No kitchens yet") and not bench.is_visible("Add a kitchen")
    office.click("Add a kitchen")
    office.type("Name", "Elm Road")
    office.type("Fronts", "cherry")
    office.type("Grain", "across")
    office.type("Carcasses", "melamine")
    office.click("Add kitchen")
    expect test_tabs.becomes_true(15s, () => bench.is_visible("Elm Road"))
    expect bench.texts(css(".kitchen hgroup p"))
      == ["Cherry veneer, horizontal grain · White melamine carcasses"]
  })
}

test "only the foreman can change a kitchen or its cabinets" with scenarios {
  play(() => {
    (foreman, (hand, _)) =
      (signed_in("foreman"), invited("bo", each(:bench_hand, :finisher, :sawyer)))
    elm = foreman.send(Server.setup.add_kitchen("Elm Road", walnut))
    b1 = foreman.send(Server.setup.add_cabinet(elm, "B1", drawers))
    for reply in [
      hand.post_call(Server.setup.add_kitchen("Oak Lane", walnut)),
      hand.post_call(Server.setup.rename_kitchen(elm, Edit.of("Elm Road", "Oak Lane"))),
      hand.post_call(Server.setup.set_delivered(elm, true)),
      hand.post_call(Server.setup.add_cabinet(elm, "B2", drawers)),
      hand.post_call(Server.setup.remove_cabinet(b1)),
    ] {
      expect reply.status() == 403 and reply.contains("Only the foreman can set up kitchens.")
    }
  })
}

test "a cabinet needs a code of its own, a height that suits it, and room" with scenarios {
  play(() => {
    foreman = signed_in("foreman")
    elm = foreman.send(Server.setup.add_kitchen("Elm Road", walnut))
    _ = foreman.send(Server.setup.add_cabinet(elm, "B1", drawers))
    expect foreman.send(Server.setup.add_cabinet(elm, "b1 ", drawers)) fails e
      and e.message.starts_with("This kitchen already has a cabinet b1")
    expect foreman.send(Server.setup.add_cabinet(elm, "B2", Plan {
      ..drawers,
      height: 901,
    })) fails e and e.message == "A base cabinet is 600 to 900 mm high."

    expect foreman.send(Server.setup.add_cabinet("nowhere", "B2", drawers)) fails e
      and e.kind is :not_found

    for n in 2..=60 {
      _ = foreman.send(Server.setup.add_cabinet(elm, "B{n}", drawers))
    }

    expect foreman.send(Server.setup.add_cabinet(elm, "B61", drawers)) fails e
      and e.message.starts_with("A kitchen holds 60 cabinets.")
    expect foreman.send(Server.kitchens.one(elm)).cabinets.size == 60
  })
}
