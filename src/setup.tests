import tasks
import test_tabs { css }
import server/scenarios
import ../share/parts { PartId }
import ./kitchens
import ./main { play }
import ./testing/accounts { invited, signed_in }
import ./testing/actions { marking, race, rename, renaming, spoil }
import ./testing/old_data { play_on_old_data, twin_ids }
import ./testing/pages { field_error }
import ./testing/sample_shop { Shop, drawers, open_shop, walnut }

test "the foreman adds a kitchen, and the shop sees it" with scenarios, test_tabs {
  play(() => {
    (office, bench) =
      (signed_in("foreman").open_tab("/kitchens"), invited("bo").0.open_tab("/kitchens"))
    expect bench.is_visible("No kitchens yet") and not bench.is_visible("Add a kitchen")
    office.click("Add a kitchen")
    office.type("Name", "Elm Road")
    office.type("Fronts", "cherry")
    office.type("Grain", "across")
    office.type("Carcasses", "melamine")
    office.click("Add kitchen")
    expect test_tabs.becomes_true(15s, () => bench.is_visible("Elm Road"))
    expect bench.texts(css(".kitchen hgroup p"))
      == ["Cherry veneer, horizontal grain · White melamine carcasses"]
  })
}

test "only the foreman can change a kitchen or its cabinets" with scenarios {
  play(() => {
    (foreman, (hand, _)) =
      (signed_in("foreman"), invited("bo", each(:bench_hand, :finisher, :sawyer)))
    elm = foreman.send(Server.setup.add_kitchen("Elm Road", walnut))
    b1 = foreman.send(Server.setup.add_cabinet(elm, "B1", drawers))
    for reply in [
      hand.post_call(Server.setup.add_kitchen("Oak Lane", walnut)),
      hand.post_call(renaming(elm, "Elm Road", "Oak Lane")),
      hand.post_call(Server.setup.set_delivered(elm, true)),
      hand.post_call(Server.setup.add_cabinet(elm, "B2", drawers)),
      hand.post_call(Server.setup.remove_cabinet(b1)),
      hand.post_call(Server.setup.remove_kitchen(elm)),
    ] {
      expect reply.status() == 403 and reply.contains("Only the foreman can set up kitchens.")
    }
  })
}

test "a cabinet needs a code of its own, a height that suits it, and room" with scenarios {
  play(() => {
    foreman = signed_in("foreman")
    elm = foreman.send(Server.setup.add_kitchen("Elm Road", walnut))
    _ = foreman.send(Server.setup.add_cabinet(elm, "B1", drawers))
    expect foreman.send(Server.setup.add_cabinet(elm, "b1 ", drawers)) fails e
      and e.message.starts_with("This kitchen already has a cabinet b1")
    expect foreman.send(Server.setup.add_cabinet(elm, "B2", Plan {
      ..drawers,
      height: 901,
    })) fails e and e.message == "A base cabinet is 600 to 900 mm high."

    expect foreman.send(Server.setup.add_cabinet("nowhere", "B2", drawers)) fails e
      and e.kind is :not_found

    for n in 2..=60 {
      _ = foreman.send(Server.setup.add_cabinet(elm, "B{n}", drawers))
    }

    expect foreman.send(Server.setup.add_cabinet(elm, "B61", drawers)) fails e
      and e.message.starts_with("A kitchen holds 60 cabinets.")
    expect foreman.send(Server.kitchens.one(elm)).cabinets.size == 60
  })
}

test "the foreman builds a kitchen up, renames it and marks it delivered"
    with scenarios, test_tabs {
  play(() => {
    foreman = signed_in("foreman")
    tab = foreman.open_tab("/kitchens/{foreman.send(Server.setup.add_kitchen("Elm Road", walnut))}")
    expect tab.is_visible("No cabinets yet")
    for design in ["sink_base", "wall_cabinet", "two_drawers"] {
      tab.click("Add a cabinet")
      tab.type("Design", design)
      tab.type("Width", "800")
      tab.click("Add cabinet")
    }

    tab.click("Remove B1")
    tab.click("Remove it")
    expect tab.texts(css(".cabinets a")) == ["W1 · Wall cabinet", "B2 · Pan-drawer base"]
    expect tab.texts(css(".cabinets small")) == ["800 W × 720 H × 320 D", "800 W × 720 H × 560 D"]

    tab.click("More")
    tab.click("Rename")
    tab.type("Name", "Oak Lane")
    tab.click("Save")
    tab.click("More")
    tab.click("Mark delivered")
    expect tab.texts(css("h1")) == ["Oak Lane Delivered"]
  })
}

test "a cabinet's wrong size is explained, and what was typed stays" with scenarios, test_tabs {
  play(() => {
    foreman = signed_in("foreman")
    tab = foreman.open_tab("/kitchens/{foreman.send(Server.setup.add_kitchen("Elm Road", walnut))}")
    tab.click("Add a cabinet")
    tab.type("Width", "24")
    tab.click("Add cabinet")
    expect tab.is_visible("Enter a width from 300 to 1,200 mm.")
    tab.type("Width", "450")
    tab.type("Height", "2000")
    tab.click("Add cabinet")
    expect tab.is_visible("A base cabinet is 600 to 900 mm high.") and tab.value("Width") == "450"
  })
}

test "a kitchen can only be removed while it's empty" with scenarios, test_tabs {
  play(() => {
    foreman = signed_in("foreman")
    elm = foreman.send(Server.setup.add_kitchen("Elm Road", walnut))
    b1 = foreman.send(Server.setup.add_cabinet(elm, "B1", drawers))
    expect foreman.send(Server.setup.remove_kitchen(elm)) fails e
      and e.message == "This kitchen has cabinets, so it can't be removed."
    foreman.send(Server.setup.remove_cabinet(b1))
    tab = foreman.open_tab("/kitchens/{elm}")
    tab.click("More")
    tab.click("Remove this kitchen")
    expect tab.address() == "/kitchens" and tab.is_visible("No kitchens yet")
  })
}

// ## Kitchens' names

const name_is_taken = "Another kitchen already has this name."

test "a second Alder Street is refused" with scenarios {
  play(() => {
    expect open_shop().foreman.send(Server.setup.add_kitchen("Alder Street", walnut)) fails e
      and e.message == name_is_taken
  })
}

test "a name is taken while any other kitchen has it, however it's typed" with scenarios {
  play(() => {
    Shop { foreman, alder, harbor, mill, .. } = open_shop()
    foreman.send(Server.setup.set_delivered(mill.id, true))
    _ = foreman.send(Server.setup.add_kitchen("Café", walnut))
    taken: List<KitchenName> = ["Alder Street", " alder STREET ", "Mill Cottage", "CAFE\u{301}"]
    for name in taken {
      expect foreman.send(Server.setup.add_kitchen(name, walnut)) fails e
        and e.message == name_is_taken
      expect rename(foreman, harbor.id, name) fails e and e.message == name_is_taken
    }

    rename(foreman, alder.id, "ALDER STREET")
    _ = foreman.send(Server.setup.add_kitchen("Alder Street 2", walnut))
    rename(foreman, harbor.id, "Harbor Annex")
    _ = foreman.send(Server.setup.add_kitchen("Harbor Loft", walnut))
    expect foreman.send(Server.kitchens.floor()).in_progress.map(kitchen => kitchen.name)
      == ["ALDER STREET", "Harbor Annex", "Café", "Alder Street 2", "Harbor Loft"]
  })
}

test "both forms say at the name field that it's taken" with scenarios, test_tabs {
  play(() => {
    Shop { foreman, harbor, .. } = open_shop()
    tab = foreman.open_tab("/kitchens")
    tab.click("Add a kitchen")
    tab.type("Name", "Alder Street")
    tab.click("Add kitchen")
    expect tab.texts(field_error) == [name_is_taken] and tab.is_focused("Name")

    tab.visit("/kitchens/{harbor.id}")
    tab.click("More")
    tab.click("Rename")
    tab.type("Name", "Alder Street")
    tab.click("Save")
    expect tab.texts(field_error) == [name_is_taken] and tab.is_focused("Name")
    tab.type("Name", "Harbor Annex")
    tab.click("Save")
    expect tab.texts(css("h1")) == ["Harbor Annex"]
  })
}

test "of two kitchens that take one name at the same moment, just one gets it" with scenarios {
  play(() => {
    (shop, (deputy, _)) = (open_shop(), invited("Dee", :foreman))
    statuses = race([
      shop.foreman.new_call(Server.setup.add_kitchen("Elm Road", walnut)),
      deputy.new_call(renaming(shop.mill.id, shop.mill.name, "elm road")),
    ])
    expect statuses.sorted() == [200, 400]
  })
}

test "twins that were saved before still work, and can be renamed apart" with scenarios {
  play_on_old_data(:twin_kitchens, () => {
    (foreman, (sam, _)) = (signed_in("foreman"), invited("Sam", :sawyer))
    for id in twin_ids {
      sam.send(marking(sam, [spoil(sam, PartId { cabinet_id: id, number: 1 }).number]))
      foreman.send(Server.setup.set_delivered(id, true))
    }

    expect foreman.send(Server.setup.add_kitchen("Alder Street", walnut)) fails e
      and e.message == name_is_taken
    rename(foreman, "front", "ALDER STREET")
    rename(foreman, "rear", "Alder Street rear")
    expect rename(foreman, "rear", "Alder Street") fails e and e.message == name_is_taken
    expect foreman.send(Server.kitchens.floor()).delivered.map(kitchen => kitchen.name)
      == ["Alder Street rear", "ALDER STREET"]
  })
}
