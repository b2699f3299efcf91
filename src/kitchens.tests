import test_tabs { becomes_true, css }
import server/scenarios
import ./main { play }
import ./setup
import ./testing/accounts { invited, signed_in }
import ./testing/actions { add_extra, marking, renaming, spoil }
import ./testing/pages { address_of }
import ./testing/sample_shop { Shop, cabinet_in, drawers, open_shop, part_in }

test "the foreman loads the samples from the empty floor" with scenarios, test_tabs {
  play(() => {
    tab = signed_in("foreman").open_tab("/")
    tab.click("Load the sample kitchens")
    expect tab.texts(css(".kitchen h2")) == ["Alder Street", "Harbor Loft", "Mill Cottage"]
    expect tab.count(css(".elevation .cabinet")) == 23 and tab.count(css(".elevation .thread")) == 8
    expect not tab.is_visible("Load the sample kitchens")
  })
}

test "the floor marks each spoiled front, its set, and the cabinets that wait"
    with scenarios, test_tabs {
  play(() => {
    Shop { bo, fay, alder, harbor, .. } = open_shop()
    tab = fay.open_tab("/kitchens")
    _ = spoil(bo, part_in(harbor, "W2 Left door"))
    _ = spoil(bo, part_in(harbor, "W2 Back"))
    _ = spoil(bo, part_in(alder, "B3 Left door"))
    expect becomes_true(
      15s,
      () => tab.texts(css(".kitchen .badge")) == ["1 part owed", "5 parts owed"],
    )
    expect tab.texts(css(".waiting text")) == ["B3 · 1", "W1 · 1", "W2 · 3", "W3 · 1"]
    expect tab.count(css(".elevation .spoiled")) == 2
      and tab.count(css(".elevation .called_back")) == 3
  })
}

test "a delivered kitchen is put away, except while it's owed a part" with scenarios, test_tabs {
  play(() => {
    Shop { foreman, bo, sam, harbor, .. } = open_shop()
    foreman.send(Server.setup.set_delivered(harbor.id, true))
    tab = bo.open_tab("/kitchens")
    expect tab.texts(css(".kitchen h2")) == ["Alder Street", "Mill Cottage"]
    expect tab.texts(css(".delivered a")) == ["Harbor Loft"]
    _ = spoil(bo, part_in(harbor, "T1 Shelf 2"))
    expect becomes_true(15s, () => tab.count(css(".kitchen")) == 3)
    sam.send(marking(sam, [1]))
    expect becomes_true(15s, () => tab.count(css(".kitchen")) == 2)
  })
}

test "a cabinet's drawing and key show each part's state" with scenarios, test_tabs {
  play(() => {
    Shop { bo, sam, alder, .. } = open_shop()
    _ = spoil(bo, part_in(alder, "B1 Shelf"))
    sam.send(marking(sam, [1]))
    _ = spoil(bo, part_in(alder, "B1 Door"))
    tab = bo.open_tab("/kitchens")
    tab.click("Cabinet B1, waiting on 2 parts")
    expect tab.texts(css("h1")) == ["B1 · Drawer-and-door base"]
    expect tab.texts(css(".balloon.spoiled")) == ["2"]
      and tab.texts(css(".balloon.called_back")) == ["1"]
    expect tab.count(css(".balloon")) == 13 and tab.count(css(".parts-key tbody tr")) == 13
    expect tab.texts(css(".parts-key tbody tr:has(.badge) td")) == [
      "1", "Drawer front", "176 × 446", "White oak veneer, 19 mm", "Called back",
      "2", "Door", "536 × 446", "White oak veneer, 19 mm", "Spoiled",
      "9", "Shelf", "534 × 412", "Birch plywood, 18 mm", "Recut",
    ]
  })
}

test "a part is chosen by its shape, its balloon or its line in the key" with scenarios, test_tabs {
  play(() => {
    Shop { bo, alder, .. } = open_shop()
    tab = bo.open_tab("/cabinets/{cabinet_in(alder, "B2")}")
    chosen = css(".balloon[aria-pressed=true]")
    tab.click(css("[data-part='3']"))
    expect tab.texts(chosen) == ["3"] and tab.count(css(".companion")) == 3
    tab.press_in("7. Back", "enter")
    expect tab.texts(chosen) == ["7"] and tab.count(css(".companion")) == 0
    tab.click("Front rail")
    expect tab.texts(chosen) == ["8"] and tab.address().ends_with("?part=8")
    tab.tap(css("[data-part='5']"))
    expect tab.texts(chosen) == ["5"]
  })
}

test "the elevation crosses out the spoiled front where it really is" with scenarios, test_tabs {
  play(() => {
    Shop { bo, alder, .. } = open_shop()
    _ = spoil(bo, part_in(alder, "B2 Top drawer front"))
    tab = bo.open_tab("/kitchens/{alder.id}")

    // B2 is past the 600 mm pantry and the 450 mm B1, and its top is 820 mm off the floor.
    face = css(".elevation .spoiled > .face")
    expect ["x", "y", "width", "height"].map(name => tab.attribute(face, name) else "")
      == ["1052", "-818", "596", "176"]
    expect tab.attribute(css(".elevation .thread:nth-of-type(3)"), "points")
      == "1350,-730 1350,-514 1350,-244"
    expect tab.count(css(".elevation .spoiled .strike")) == 2
    expect tab.count(css(".elevation .called_back .strike")) == 2
      and tab.count(css(".elevation .sound .strike")) == 0
  })
}

test "on a phone, a drawing's caption keeps the cabinet's size on one line"
    with scenarios, test_tabs {
  play(() => {
    Shop { bo, harbor, .. } = open_shop()
    tab = bo.open_tab("/cabinets/{cabinet_in(harbor, "T1")}")
    tab.resize(each(320, 390), 800)
    expect tab.texts(css("figcaption"))
      == ["Fig. T1. Tall pantry, exploded. 900 W × 2040 H × 560 D mm."]
    size = tab.bounding_box(css("figcaption span", text: "900 W × 2040 H × 560 D mm."))
    expect size.height < 1.5 * tab.bounding_box(css("figcaption b")).height
    expect not tab.overflows_horizontally(css("html, figcaption"))
  })
}

test "on a phone, the key has each part's size and sheet, and nothing under another's heading"
    with scenarios, test_tabs {
  play(() => {
    Shop { bo, alder, .. } = open_shop()
    _ = spoil(bo, part_in(alder, "B3 Left side"))
    tab = bo.open_tab("/cabinets/{cabinet_in(alder, "B3")}")
    cells = css(".parts-key tbody tr:nth-child(4) td")
    for width in [320, 390, 768] {
      tab.resize(width, 800)
      expect tab.texts(cells) == ["4", "Left side", "720 × 554", "Birch plywood, 18 mm", "Spoiled"]
      expect not tab.overflows_horizontally(css("html, .parts-key, .parts-key td"))

      // Only a screen reader gets the row of headings. The size and the sheet have labels of their
      // own, and are on a line below the name and the state.
      expect tab.bounding_box(css(".parts-key thead")).height <= 1.0
      [_, name, size, sheet, state] = tab.bounding_boxes(cells) else panic("five cells")
      expect max(name.y + name.height, state.y + state.height) <= size.y
      expect size.y == sheet.y and size.x + size.width <= sheet.x
    }

    tab.resize(769, 800)
    expect tab.bounding_boxes(cells).map(box => box.x)
      == tab.bounding_boxes(css(".parts-key th")).map(box => box.x)
    tab.resize(320, 800)
    tab.tap("Left side")
    expect tab.texts(css(".part-panel h2")) == ["Left side Spoiled"]
  })
}

test "the key has all 41 parts, in whole words and with their states in view"
    with scenarios, test_tabs {
  set_time_limit(2m)
  play(() => {
    Shop { foreman, bo, alder, .. } = open_shop()
    b2 = cabinet_in(alder, "B2")
    _ = spoil(bo, part_in(alder, "B2 Middle drawer front"))
    for number in 22..=41 { _ = add_extra(foreman, b2, "Filler {number}") }
    tab = bo.open_tab("/cabinets/{b2}")
    width = each(320, 896, 932, 1_024, 1_280)
    tab.resize(width, 800)

    // Each of its three words may have a line, and no more.
    line = tab.bounding_box(css(".parts-key button", text: "Back")).height
    expect tab.bounding_box(css(".parts-key button", text: "Middle drawer front")).height
      < 3.5 * line
    expect not tab.overflows_horizontally(css("html, .parts-key, .parts-key td"))
    key = tab.bounding_box(css(".parts-key"))
    expect tab.texts(css(".parts-key .badge")) == ["Called back", "Spoiled", "Called back"]
    for state in tab.bounding_boxes(css(".parts-key .badge")) {
      expect state.x + state.width <= min(key.x + key.width, F64(width))
    }

    expect tab.texts(css(".parts-key td:first-child")) == List.filled_by(41, i => "{i + 1}")
    tab.click(css(".parts-key button", text: "Filler 41"))
    expect tab.texts(css(".part-panel h2")) == ["Filler 41"] and tab.is_visible("Report it spoiled")
  })
}

test "a kitchen with a long name doesn't push the booth's cards off a phone"
    with scenarios, test_tabs {
  play(() => {
    Shop { foreman, bo, fay, alder, .. } = open_shop()
    name: KitchenName = "Featherstonehaugh_Cholmondeley_2027_Kitchen_and_Utility_Room"
    _ = foreman.send(renaming(alder.id, alder.name, name))
    _ = spoil(bo, part_in(alder, "B2 Top drawer front"))
    tab = fay.open_tab("/booth")
    tab.resize(360, 800)
    expect not tab.overflows_horizontally(css("html"))
  })
}

test "every screen fits a phone or a tablet, with the longest words that people may type"
    with scenarios, test_tabs {
  set_time_limit(2m)
  play(() => {
    Shop { foreman, sam, alder, mill, .. } = open_shop()
    name = KitchenName.of("W".repeat(60)) else panic("the longest name")
    other_name = KitchenName.of("W".repeat(59) + "M") else panic("the longest name")
    _ = foreman.send(renaming(alder.id, alder.name, name))
    _ = foreman.send(renaming(mill.id, mill.name, other_name))
    foreman.send(Server.setup.set_delivered(mill.id, true))
    cabinet_id = foreman.send(Server.setup.add_cabinet(alder.id, "WWWWWW", drawers))
    (deputy, _) = invited(name, :foreman)
    for number in [1, 2] {
      _ = spoil(deputy, PartId { cabinet_id, number }, note: "W".repeat(300))
    }

    sam.send(marking(sam, [2]))

    tab = deputy.open_tab("/")
    tab.resize(each(360, 800, 1_024), 800)
    screens = [
      "/kitchens/{alder.id}",
      "/cabinets/{cabinet_id}",
      address_of(PartId { cabinet_id, number: 1 }),
      "/log",
      "/log/1",
      "/people",
      "/kitchens",
      "/saw",
      "/booth",
    ]
    for address in screens {
      tab.visit(address)
      expect (address, tab.overflows_horizontally(css("html, .stock, .part-panel")))
        == (address, false)
    }
  })
}
