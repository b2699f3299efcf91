import test_tabs { becomes_true, css, wait }
import server/scenarios
import ./grain_sets
import ./main { play }
import ./reports
import ./saw
import ./testing/actions { change_to, correct, marking, spoil }
import ./testing/pages { to_check }
import ./testing/sample_shop { Shop, cabinet_in, open_shop, part_in, sized }

test "the finisher sees at once that two good drawer fronts aren't worth spraying"
    with scenarios, test_tabs {
  play(() => {
    Shop { bo, fay, alder, .. } = open_shop()
    tab = fay.open_tab("/")
    expect tab.address() == "/booth" and tab.is_visible("Spray away")
    _ = spoil(bo, part_in(alder, "B2 Back"))  // The finisher never sees a back.
    _ = spoil(bo, part_in(alder, "B2 Middle drawer front"))

    expect becomes_true(2s, () => tab.count(css(".hold")) == 1)
    expect tab.is_visible(
      "Don't spray 3 fronts. 2 of them look fine, but are being recut with their sets."
    )
    expect tab.texts(css(".held-fronts .called_back b"))
      == ["B2 top drawer front", "B2 bottom drawer front"]
    expect tab.texts(css(".held-fronts .spoiled b")) == ["B2 middle drawer front"]
    expect tab.count(css(".elevation .called_back")) == 2
      and tab.count(css(".elevation .spoiled")) == 1
    expect tab.texts(css("nav .count")) == ["4", "3"]
  })
}

test "fronts are cleared when they're recut or released, until they're owed again"
    with scenarios, test_tabs {
  play(() => {
    Shop { bo, fay, sam, alder, .. } = open_shop()
    for label in ["T1 Upper door", "W1 Door", "W1 Back"] { _ = spoil(bo, part_in(alder, label)) }
    sam.send(marking(sam, [1, 3]))
    wait(1h)
    _ = bo.send(Server.reports.withdraw(2, 0))
    tab = fay.open_tab("/booth")
    expect tab.texts(css(".cleared .badge")) == ["Spray after all", "New from the saw"]
    expect tab.has_text(css(".cleared"), "Alder Street: T1 upper door and T1 lower door")

    _ = spoil(fay, part_in(alder, "T1 Lower door"), times_recut: 1)
    expect becomes_true(2s, () => tab.texts(css(".cleared .badge")) == ["Spray after all"])
    sam.send(marking(sam, [4]))
    expect becomes_true(
      2s,
      () => tab.texts(css(".cleared .badge")) == ["New from the saw", "Spray after all"],
    )
  })
}

test "only a recut set's row says to scrap the old fronts, even once one is owed again"
    with scenarios, test_tabs {
  play(() => {
    Shop { foreman, bo, fay, sam, alder, .. } = open_shop()
    for label in ["T1 Upper door", "W1 Door", "B1 Door"] { _ = spoil(bo, part_in(alder, label)) }
    sam.send(marking(sam, [1, 2]))
    _ = bo.send(Server.reports.withdraw(3, 0))
    tab = fay.open_tab("/booth")
    rows = css(".cleared li", showing: "Scrap the old fronts, even those that look fine.")
    expect tab.count(css(".cleared li")) == 3 and tab.count(rows) == 1
    expect tab.has_text(rows, "T1 upper door and T1 lower door")

    foreman.send(Server.grain_sets.remove(alder.sets[0].id))
    _ = spoil(bo, part_in(alder, "T1 Upper door"), times_recut: 1)
    expect becomes_true(15s, () => tab.has_text(rows, "Alder Street: T1 lower door"))
  })
}

test "after a week, a front drops off the cleared list, but one that's owed stays held"
    with scenarios {
  play(() => {
    Shop { bo, fay, sam, alder, .. } = open_shop()
    for label in ["W1 Door", "W2 Door"] { _ = spoil(bo, part_in(alder, label)) }
    sam.send(marking(sam, [1]))
    scenarios.wait(167h)
    expect fay.send(Server.booth.spray_list()).cleared.size == 1
    scenarios.wait(2h)
    list = fay.send(Server.booth.spray_list())
    expect list.cleared.is_empty() and list.holds.size == 1
  })
}

test "the finisher withdraws their own report from the booth" with scenarios, test_tabs {
  play(() => {
    Shop { fay, alder, .. } = open_shop()
    _ = spoil(fay, part_in(alder, "W1 Door"), :finish_flaw)
    tab = fay.open_tab("/booth")
    expect tab.is_visible("Don't spray 1 front.")
    tab.click("Withdraw Fay's report on W1 door")
    tab.click("Withdraw it")
    expect tab.is_visible("Withdrawn. 1 part is off the saw's list.")
      and tab.is_visible("Spray away")
  })
}

// ## Fronts that have changed since they were cut

const oak_door = "716 × 446, White oak veneer, 19 mm"
const walnut_door = "716 × 446, Walnut veneer, 19 mm"

test "a door that was recut in oak isn't cleared while it's meant to be walnut"
    with scenarios, test_tabs {
  play(() => {
    Shop { foreman, bo, fay, sam, alder, .. } = open_shop()
    (door, w3) = (part_in(alder, "W3 Left door"), cabinet_in(alder, "W3"))
    sam.send(marking(sam, [spoil(bo, door).number]))
    tab = fay.open_tab("/booth")
    expect tab.texts(css(".cleared .badge")) == ["New from the saw"]

    expect change_to(foreman, w3, :walnut)
    wait(15s)
    expect tab.texts(css("main section > h2")) == ["Check before spraying"]
    expect to_check(tab) == ["Alder Street: W3 left door Recut at {oak_door} Now {walnut_door}"]
    expect not tab.has_text(css("main"), "right door") and not tab.is_visible("Spray away")
    expect tab.count(css(".hold, nav .count")) == 0 and fay.send(Server.saw.tally()).parts == 0

    expect change_to(foreman, w3, :white_oak)
    wait(15s)
    expect tab.texts(css(".cleared .badge")) == ["New from the saw"] and to_check(tab).is_empty()

    expect change_to(foreman, w3, :walnut)
    _ = spoil(bo, door, times_recut: 1)
    wait(15s)
    expect tab.texts(css(".held-fronts b")) == ["W3 left door"]
    expect tab.count(css(".to-check, .cleared")) == 0

    sam.send(marking(sam, [2]))
    wait(15s)
    expect tab.texts(css(".cleared .badge")) == ["New from the saw"] and to_check(tab).is_empty()
  })
}

test "just the changed front of a set is to be checked, and so is one that changed while owed"
    with scenarios, test_tabs {
  play(() => {
    Shop { foreman, bo, fay, sam, alder, .. } = open_shop()
    (top, door) = (part_in(alder, "B2 Top drawer front"), part_in(alder, "W3 Right door"))
    sam.send(marking(sam, [spoil(bo, top).number]))
    correct(foreman, top, sized(170, 596, :white_oak, 19))
    _ = spoil(bo, door)
    correct(foreman, door, sized(716, 446, :walnut, 19))
    _ = bo.send(Server.reports.withdraw(2, 0))

    tab = fay.open_tab("/booth")
    expect tab.texts(css("main section > h2"))
      == ["Check before spraying", "Cleared to spray in the last week"]
    expect to_check(tab) == [
      "Alder Street: W3 right door Reported at {oak_door} Now {walnut_door}",
      "Alder Street: B2 top drawer front Recut at 176 × 596, White oak veneer, 19 mm Now 170 × 596, White oak veneer, 19 mm",
    ]
    expect tab.texts(css("main .badge")) == ["New from the saw"]
    expect tab.has_text(css(".cleared li"), ": B2 middle drawer front and B2 bottom drawer front")
    scrapping = tab.texts(css("main li", showing: "Scrap the old fronts"))
    expect scrapping.size == 2 and scrapping.all(row => row.starts_with("Alder Street: B2"))
    tab.close()

    scenarios.wait(167h)
    expect to_check(fay.open_tab("/booth")).size == 2
    scenarios.wait(25h)
    later = fay.open_tab("/booth")
    expect later.is_visible("Spray away") and later.count(css("main li")) == 0
  })
}

test "a report that's made and withdrawn doesn't clear a door that was recut in another wood"
    with scenarios, test_tabs {
  play(() => {
    Shop { foreman, bo, fay, sam, alder, .. } = open_shop()
    door = part_in(alder, "W3 Left door")
    sam.send(marking(sam, [spoil(bo, door).number]))
    expect change_to(foreman, door.cabinet_id, :walnut)
    scenarios.wait(each(1h, 200h))
    _ = bo.send(Server.reports.withdraw(spoil(bo, door, times_recut: 1).number, 0))
    tab = fay.open_tab("/booth")
    expect to_check(tab) == ["Alder Street: W3 left door Recut at {oak_door} Now {walnut_door}"]
    expect tab.count(css(".cleared")) == 0
  })
}

test "a released front is compared with when it was reported, and then with its last recut"
    with scenarios, test_tabs {
  play(() => {
    Shop { foreman, bo, fay, sam, alder, .. } = open_shop()
    door = part_in(alder, "W3 Left door")
    sam.send(marking(sam, [spoil(bo, door).number]))
    expect change_to(foreman, door.cabinet_id, :walnut)
    _ = spoil(bo, door, times_recut: 1)
    expect change_to(foreman, door.cabinet_id, :cherry)
    _ = bo.send(Server.reports.withdraw(2, 0))

    tab = fay.open_tab("/booth")
    cherry_door = "716 × 446, Cherry veneer, 19 mm"
    expect to_check(tab)
      == ["Alder Street: W3 left door Reported at {walnut_door} Now {cherry_door}"]
    expect tab.has_text(css(".to-check li"), "Report withdrawn") and tab.count(css(".cleared")) == 0

    expect change_to(foreman, door.cabinet_id, :walnut)
    wait(15s)
    expect to_check(tab) == ["Alder Street: W3 left door Recut at {oak_door} Now {walnut_door}"]
    expect tab.has_text(css(".to-check li"), "Report withdrawn") and tab.count(css(".cleared")) == 0
  })
}

test "a recut set that has all changed is one row to check, in its order"
    with scenarios, test_tabs {
  play(() => {
    Shop { foreman, bo, fay, sam, alder, .. } = open_shop()
    sam.send(marking(sam, [spoil(bo, part_in(alder, "B2 Middle drawer front")).number]))
    expect change_to(foreman, cabinet_in(alder, "B2"), :cherry, 22)

    tab = fay.open_tab("/booth")
    expect to_check(tab)
      == [("top", 176), ("middle", 248), ("bottom", 284)].map(((place, length)) => {
        "Alder Street: B2 {place} drawer front Recut at {length} × 596, White oak veneer, 19 mm Now {length} × 596, Cherry veneer, 22 mm"
      })

    expect tab.count(css(".to-check li")) == 1
    expect tab.texts(css(".scrap")) == ["Scrap the old fronts, even those that look fine."]
    expect tab.count(css(".cleared")) == 0 and not tab.is_visible("Spray away")
    expect fay.send(Server.saw.tally()).parts == 0
  })
}
