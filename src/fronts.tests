import tasks
import test_tabs { BrowserTab, css, wait }
import server/scenarios { TestClient }
import ./corrections
import ./extras
import ./grain_sets
import ./kitchens { KitchenView, PartView }
import ./log
import ./main { play, restart }
import ./reports
import ./saw
import ./setup
import ./testing/accounts { invited }
import ./testing/actions {
  add_extra, change_to, correct, corrected_in, cuts_in, marking, plate_of, race, spoil,
}
import ./testing/pages { address_of, begin_correcting, field_error, history, to_check }
import ./testing/sample_shop { Shop, cabinet_in, cherry, drawers, open_shop, part_in, sized }

fn front_sheets(reader: TestClient, cabinet_id: Str) -> List<Text> {
  plate_of(reader, cabinet_id).cabinet.fronts.map(it => it.part.stock.label())
}

fn corrected_numbers(reader: TestClient, cabinet_id: Str) -> List<Int> {
  plate_of(reader, cabinet_id).corrections.map(it => it.number)
}

test "only the foreman changes the fronts" with scenarios {
  play(() => {
    Shop { bo, fay, sam, alder, .. } = open_shop()
    for hand in [bo, fay, sam] {
      expect change_to(hand, cabinet_in(alder, "B3"), :walnut) fails e and e.kind is :forbidden
    }
  })
}

test "a sprayed extra changes with the doors, and keeps its own thickness" with scenarios {
  play(() => {
    Shop { foreman, alder, .. } = open_shop()
    w4 = cabinet_in(alder, "W4")
    _ = add_extra(foreman, w4, "End panel", sized(720, 340, :white_oak, 38))
    _ = add_extra(foreman, w4, "Cleat", sized(700, 60), is_sprayed: false)
    foreman.send(Server.extras.remove(add_extra(foreman, w4, "Filler")))
    others = plate_of(foreman, w4).parts.filter(it => not it.part.is_front())

    expect change_to(foreman, w4, :mdf)
    plate = plate_of(foreman, w4)
    expect plate.cabinet.fronts.map(it => it.part.cut().label()) == [
      "716 × 396, Paint-grade MDF, 19 mm",
      "716 × 396, Paint-grade MDF, 19 mm",
      "720 × 340, Paint-grade MDF, 38 mm",
    ]
    expect plate.parts.filter(it => not it.part.is_front()) == others
    expect corrected_numbers(foreman, w4) == [1, 2, 10] and plate.removed == [12]
  })
}

test "only a correction of a front that the cabinet still has overtakes the form" with scenarios {
  play(() => {
    Shop { foreman, alder, .. } = open_shop()
    w3 = cabinet_in(alder, "W3")
    (filler, valance) = (add_extra(foreman, w3, "Filler"), add_extra(foreman, w3, "Valance"))
    correct(foreman, part_in(alder, "W3 Left side"), sized(700, 314))
    correct(foreman, part_in(alder, "W4 Left door"), sized(700, 396, :white_oak, 19))
    correct(foreman, filler, sized(700, 60, :white_oak, 19))
    correct(foreman, filler, sized(716, 60, :white_oak, 19), times: 1)
    for seen in 0..3 {
      expect foreman.send(Server.fronts.change(w3, seen, cherry)) fails e
        and e.message.starts_with("W3 filler has been corrected since you opened this form")
    }

    for never_seen in [-1, 4] {
      expect foreman.send(Server.fronts.change(w3, never_seen, cherry)) fails e
        and e.kind is :invalid
    }

    foreman.send(Server.extras.remove(filler))
    expect foreman.send(Server.fronts.change(w3, 0, cherry))
    expect corrected_numbers(foreman, w3)[3..] == [1, 2, valance.number]
  })
}

// ## Sets

test "a set that reaches another cabinet is never split between sheets" with scenarios {
  play(() => {
    Shop { foreman, bo, harbor, .. } = open_shop()
    (b3, before) = (cabinet_in(harbor, "B3"), bo.send(Server.kitchens.one(harbor.id)))
    refusal =
      "B3 false front is grain-matched with a front of another cabinet, so nothing was saved."
    expect change_to(foreman, b3, :cherry) fails e and e.message == "{refusal} Undo the set first."
    expect change_to(foreman, b3, :walnut, 22) fails e and e.message.starts_with(refusal)
    expect bo.send(Server.kitchens.one(harbor.id)) == before
      and corrected_numbers(bo, b3).is_empty()

    // The matched front is on this sheet already, so its set isn't in the way.
    correct(foreman, part_in(harbor, "B3 Left door"), sized(396, 536, :mdf, 19))
    expect change_to(foreman, b3, :walnut) and corrected_numbers(bo, b3) == [2, 2]

    _ = spoil(bo, part_in(harbor, "B1 Top drawer front"))
    expect change_to(foreman, b3, :cherry) fails e
      and e.message == "{refusal} {advice(1, "B1 top drawer front")}"
    _ = foreman.send(Server.reports.withdraw(1, 0))
    foreman.send(Server.grain_sets.remove(harbor.sets[0].id))
    expect change_to(foreman, b3, :cherry)
    expect front_sheets(bo, b3) == List.filled(3, Text("Cherry veneer, 19 mm"))
  })
}

test "a refusal for the last front leaves the first ones as they were" with scenarios {
  play(() => {
    Shop { foreman, alder, .. } = open_shop()
    b3 = cabinet_in(alder, "B3")
    foreman.send(Server.grain_sets.add([
      part_in(alder, "W3 Right door"),
      part_in(alder, "B3 Right door"),
    ]))
    before = plate_of(foreman, b3)
    expect change_to(foreman, b3, :cherry) fails e
      and e.message.starts_with("B3 right door is grain-matched")
    expect plate_of(foreman, b3) == before
  })
}

test "matched fronts take any sheet that has grain, and the others once their set is undone"
    with scenarios {
  play(() => {
    Shop { foreman, alder, .. } = open_shop()
    b2 = cabinet_in(alder, "B2")
    for material in [Material.walnut, :cherry, :birch_ply, :white_oak] {
      expect change_to(foreman, b2, material, 22)
    }

    before = plate_of(foreman, b2)
    for material in [Material.mdf, :melamine] {
      expect change_to(foreman, b2, material) fails e
        and e.message
          == "B2 top drawer front is in a grain-matched set, and {material.label} has no grain, so nothing was saved. Undo the set first."
    }

    expect plate_of(foreman, b2) == before and before.kitchen.sets == alder.sets
    foreman.send(Server.grain_sets.remove(alder.sets[2].id))
    expect change_to(foreman, b2, :mdf)
    expect front_sheets(foreman, b2) == List.filled(3, Text("Paint-grade MDF, 22 mm"))
  })
}

// ## A set that's owed

fn advice(number: Int, fronts: Str) -> Text {
  "Withdraw the reports in entry {number}, undo the set, and change the fronts. Then rematch any that still belong together, and after that report {fronts} again."
}

test "a foreman who follows the advice gets the spoiled front recut, and not the one in the way"
    with scenarios, test_tabs {
  play(() => {
    Shop { foreman, bo, fay, sam, harbor, .. } = open_shop()
    b3 = cabinet_in(harbor, "B3")
    tops = ["B1 Top drawer front", "B2 Top drawer front"].map(label => part_in(harbor, label))
    _ = spoil(bo, tops[0])
    expect change_to(foreman, b3, :cherry) fails e
      and e.message.ends_with(advice(1, "B1 top drawer front"))

    _ = foreman.send(Server.reports.withdraw(1, 0))
    foreman.send(Server.grain_sets.remove(harbor.sets[0].id))
    expect change_to(foreman, b3, :cherry)
    foreman.send(Server.grain_sets.add(tops))
    _ = spoil(foreman, tops[0])

    [group] = sam.send(Server.saw.recut_summary()).groups else panic("one sheet")
    [entry] = group.entries else panic("one entry")
    expect (entry.number, group.stock.label()) == (2, "Walnut veneer, 19 mm")
    expect entry.parts.map(it => (it.id, it.is_spoiled)) == [(tops[0], true), (tops[1], false)]
    booth = fay.open_tab("/booth")
    expect booth.texts(css(".held-fronts b")) == ["B1 top drawer front", "B2 top drawer front"]
    expect booth.count(css(".cleared")) == 0
    expect to_check(booth) == [
      "Harbor Loft: B3 false front Reported at 796 × 176, Walnut veneer, 19 mm Now 796 × 176, Cherry veneer, 19 mm",
    ]
  })
}

test "the advice names each front that has an open report once, and no other" with scenarios {
  play(() => {
    Shop { foreman, bo, fay, alder, .. } = open_shop()
    for place in ["Top", "Middle", "Bottom"] {
      _ = spoil(bo, part_in(alder, "B2 {place} drawer front"))
    }

    _ = spoil(fay, part_in(alder, "B2 Bottom drawer front"))
    _ = bo.send(Server.reports.withdraw(1, 0))
    expect change_to(foreman, cabinet_in(alder, "B2"), :mdf) fails e
      and e.message.ends_with(advice(1, "B2 middle drawer front and B2 bottom drawer front"))
    entry = bo.send(Server.log.one(1))
    expect entry.status is :owed and entry.stock.label() == "White oak veneer, 19 mm"
  })
}

test "the advice names the spoiled fronts in the set's order" with scenarios {
  play(() => {
    Shop { foreman, bo, alder, .. } = open_shop()
    for place in ["Bottom", "Top", "Middle"] {
      _ = spoil(bo, part_in(alder, "B2 {place} drawer front"))
    }

    spoiled = "B2 top drawer front, B2 middle drawer front, and B2 bottom drawer front"
    expect change_to(foreman, cabinet_in(alder, "B2"), :mdf) fails e
      and e.message.ends_with(advice(1, spoiled))
  })
}

test "each owed set that's in the way gets a refusal of its own" with scenarios {
  play(() => {
    Shop { foreman, bo, harbor, .. } = open_shop()
    b1 = cabinet_in(harbor, "B1")
    for label in ["B2 Middle drawer front", "B3 False front"] {
      _ = spoil(bo, part_in(harbor, label))
    }

    expect change_to(foreman, b1, :cherry) fails e
      and e.message.starts_with("B1 top drawer front")
      and e.message.ends_with(advice(2, "B3 false front"))

    _ = foreman.send(Server.reports.withdraw(2, 0))
    foreman.send(Server.grain_sets.remove(harbor.sets[0].id))
    expect change_to(foreman, b1, :cherry) fails e
      and e.message.starts_with("B1 middle drawer front")
      and e.message.ends_with(advice(1, "B2 middle drawer front"))
  })
}

fn fronts_of(reader: TestClient, kitchen_id: Str) -> List<(Text, PartView)> {
  reader.send(Server.kitchens.one(kitchen_id)).cabinets.flat_map(cabinet => {
    cabinet.fronts.map(front => (parts.label(cabinet.code, front.part.name), copy front))
  })
}

// Changes the fronts as a foreman would who knows only what each refusal says.
fn follow_advice(foreman: TestClient, kitchen: KitchenView, cabinet_id: Str, material: Material) {
  refusal = {
    _ = change_to(foreman, cabinet_id, material)
    return
  } catch calls.CallError(e) {
    copy e.message
  }

  (obstacle, some(steps)) = refusal.cut_text("nothing was saved.") else panic("no advice")
  fronts = fronts_of(foreman, kitchen.id)
  if steps.cut_text("entry ").1?.cut(',').0.words().list().first()?.to_int() is some(number) {
    for report in foreman.send(Server.log.one(number)).reports {
      if report.withdrawn is none {
        _ = foreman.send(Server.reports.withdraw(number, report.position))
      }
    }
  }

  (_, in_the_way) = fronts.first_where(it => obstacle.starts_with(it.0)) else panic("no front")
  set = kitchen.sets.first_where(it => it.part_ids.has(in_the_way.id)) else panic("no set")
  foreman.send(Server.grain_sets.remove(set.id))
  follow_advice(foreman, kitchen, cabinet_id, material)

  unchanged = set.part_ids.filter(id => id.cabinet_id != cabinet_id)
  if unchanged.size > 1 { foreman.send(Server.grain_sets.add(unchanged)) }
  for (label, front) in fronts {
    times_named = steps.split_text(label).list().size - 1
    expect times_named <= 1
    if times_named == 1 { _ = spoil(foreman, front.id) }
  }
}

// A `u8` picks a front or a cabinet, and the Bool withdraws that report.
test "whatever is reported, a foreman who follows the advice ends with the same fronts spoiled" (
  reports: List<(u8, Bool)>,
  cabinet: u8,
  is_painted: Bool,
) with scenarios {
  set_time_limit(5m)
  play(() => {
    Shop { foreman, bo, alder, harbor, .. } = open_shop()
    kitchen = each(copy harbor, copy alder)
    matched = kitchen.sets.flat_map(set => copy set.part_ids)
    for (pick, is_withdrawn) in reports {
      number = spoil(bo, matched[Int(pick) % matched.size]).number
      last = bo.send(Server.log.one(number)).reports.size - 1
      if is_withdrawn { _ = bo.send(Server.reports.withdraw(number, last)) }
    }

    before = fronts_of(bo, kitchen.id).filter(it => it.1.condition is :spoiled).map(it => copy it.0)
    cabinet_id = matched[Int(cabinet) % matched.size].cabinet_id
    follow_advice(foreman, kitchen, cabinet_id, if is_painted { :mdf } else { :cherry })
    expect fronts_of(bo, kitchen.id).filter(it => it.1.condition is :spoiled).map(it => copy it.0)
      == before
  })
}

// ## Through the page

fn begin_changing(tab: BrowserTab, material: Material, thickness: Str = "") {
  tab.click("Change the fronts")
  tab.type("Material", material.name)
  tab.type("Thickness", thickness)
}

// The name, the size and the sheet in this part's row of the key.
fn key_row(tab: BrowserTab, number: Int) -> List<Text> {
  copy tab.texts(css(".parts-key tbody tr:nth-child({number}) td"))[1..4]
}

test "one cabinet's fronts go to walnut, with a correction each, and nothing else changes"
    with scenarios, test_tabs {
  play(() => {
    Shop { foreman, bo, fay, sam, alder, .. } = open_shop()
    b3 = cabinet_in(alder, "B3")
    for hand in [bo, fay, sam] {
      expect not hand.open_tab("/cabinets/{b3}").is_visible("Change the fronts")
    }

    (office, bench) = (foreman.open_tab("/cabinets/{b3}"), bo.open_tab("/cabinets/{b3}"))
    begin_changing(office, :walnut)
    expect office.texts(css("dialog option")) == Material.all.map(it => Text(it.label))
    office.click("Save")
    expect office.is_visible("The fronts were changed.") and office.count(css("dialog")) == 0
    wait(15s)
    fronts = [("False front", "176 × 896"), ("Left door", "536 × 446"), ("Right door", "536 × 446")]
    for i, (name, size) in fronts {
      expect key_row(bench, i + 1) == [name, size, "Walnut veneer, 19 mm"]
      bench.click(name)
      expect bench.texts(history) == [
        "Corrected from {size}, White oak veneer, 19 mm to {size}, Walnut veneer, 19 mm Flo, now",
      ]
    }

    expect key_row(bench, 4) == ["Left side", "720 × 554", "Birch plywood, 18 mm"]
    expect bo.send(Server.saw.tally()).parts == 0
    for other in [
      cabinet_in(alder, "W3"),
      foreman.send(Server.setup.add_cabinet(alder.id, "B5", drawers)),
    ] {
      expect Set.of(front_sheets(bo, other)).keys() == ["White oak veneer, 19 mm"]
    }
  })
}

test "an owed set moves to the new sheet whole, and its entry keeps the one that it's recut on"
    with scenarios, test_tabs {
  play(() => {
    Shop { foreman, bo, sam, alder, .. } = open_shop()
    b2 = cabinet_in(alder, "B2")
    _ = spoil(bo, part_in(alder, "B2 Middle drawer front"))
    (saw, office) = (sam.open_tab("/saw"), foreman.open_tab("/cabinets/{b2}"))
    saw.click("Mark entry 1 recut")
    begin_changing(office, :cherry, "22")
    office.click("Save")
    saw.click("Yes, recut")
    expect saw.is_visible(corrected_in(1))
    expect saw.texts(css(".stock :is(h2, .amount, .job)"))
      == ["Cherry veneer, 22 mm", "3 parts · 0.42 m²", "Alder Street · Entry 1"]
    expect saw.texts(css(".cuts .size")) == ["176 × 596", "248 × 596", "284 × 596"]
    expect saw.texts(css(".corrected"))[0] == "Corrected from 176 × 596, White oak veneer, 19 mm"
    expect bo.send(Server.log.one(1)).reports.map(it => (it.made.by, it.withdrawn))
      is [("Bo", none)]

    saw.click("Mark entry 1 recut")
    saw.click("Yes, recut")
    expect saw.is_visible("3 parts marked recut.")
    expect change_to(foreman, b2, :walnut, 19)
    for _ in 0..2 {
      expect cuts_in(bo, 1).map(cut => cut.stock.label())
        == List.filled(3, Text("Cherry veneer, 22 mm"))
      expect corrected_numbers(bo, b2) == [1, 2, 3, 1, 2, 3]
      restart()
    }
  })
}

test "a front that's on the sheet already gets no correction, and a wrong thickness is refused"
    with scenarios, test_tabs {
  play(() => {
    Shop { foreman, alder, .. } = open_shop()
    b3 = cabinet_in(alder, "B3")
    correct(foreman, part_in(alder, "B3 Left door"), sized(536, 446, :walnut, 19))
    tab = foreman.open_tab("/cabinets/{b3}")
    for answer in ["The fronts were changed.", "Nothing was changed."] {
      begin_changing(tab, :walnut, "19")
      tab.click("Save")
      expect tab.is_visible(answer) and corrected_numbers(foreman, b3) == [2, 1, 3]
    }

    tab.click("Change the fronts")
    expect (tab.value("Material"), tab.value("Thickness")) == ("walnut", "")
    for wrong in ["2", "61", "18.5"] {
      tab.type("Thickness", wrong)
      tab.click("Save")
      expect tab.count(field_error) == 1 and tab.is_focused("Thickness")
    }

    tab.click("Cancel")
    expect corrected_numbers(foreman, b3).size == 3
    for limit in ["3", "60"] {
      begin_changing(tab, :walnut, limit)
      tab.click("Save")
      expect front_sheets(foreman, b3) == List.filled(3, "Walnut veneer, {limit} mm")
    }
  })
}

test "a form that a front's correction has overtaken is refused until it's opened again"
    with scenarios, test_tabs {
  play(() => {
    (Shop { foreman, alder, .. }, (deputy, _)) = (open_shop(), invited("Dee", :foreman))
    w3 = cabinet_in(alder, "W3")
    first = foreman.open_tab("/cabinets/{w3}")
    begin_changing(first, :cherry)
    correct(deputy, part_in(alder, "W3 Left door"), sized(716, 440, :white_oak, 19))
    second = deputy.open_tab(address_of(part_in(alder, "W3 Right door")))
    begin_correcting(second, [("Width", "440")])
    wait(each(0s, 15s))
    for _ in 0..2 {
      first.click("Save")
      expect first.has_text(
        css("dialog"),
        "W3 left door has been corrected since you opened this form, so nothing was saved. Cancel, check the fronts, and open the form again.",
      )
    }

    expect front_sheets(foreman, w3) == ["White oak veneer, 19 mm", "White oak veneer, 19 mm"]
    first.click("Cancel")
    begin_changing(first, :cherry)
    correct(deputy, part_in(alder, "W3 Left side"), sized(700, 314))
    first.click("Save")
    expect key_row(first, 1) == ["Left door", "716 × 440", "Cherry veneer, 19 mm"]

    second.click("Save")
    expect second.has_text(
      css("dialog"),
      "W3 right door has been corrected since you opened this form",
    )
    expect key_row(first, 2) == ["Right door", "716 × 446", "Cherry veneer, 19 mm"]
  })
}

// ## At the same moment

test "of a change of the fronts and a correction of one, just one is saved" with scenarios {
  play(() => {
    (shop, (deputy, _)) = (open_shop(), invited("Dee", :foreman))
    door = part_in(shop.alder, "W3 Right door")
    statuses = race([
      shop.foreman.new_call(Server.fronts.change(door.cabinet_id, 0, cherry)),
      deputy.new_call(Server.corrections.add(door, 0, sized(716, 440, :white_oak, 19))),
    ])
    sheet = if statuses[0] == 200 { "Cherry veneer, 19 mm" } else { "White oak veneer, 19 mm" }
    expect front_sheets(shop.bo, door.cabinet_id) == [sheet, sheet]
    expect (statuses, corrected_numbers(shop.bo, door.cabinet_id)) is ([200, 400], [1, 2])
      | ([400, 200], [2])
  })
}

test "a set that's marked as its fronts change is recut on the old sheet or owed on the new"
    with scenarios {
  play(() => {
    Shop { foreman, bo, sam, alder, .. } = open_shop()
    _ = spoil(bo, part_in(alder, "B2 Middle drawer front"))
    statuses = race([
      sam.new_call(marking(sam, [1])),
      foreman.new_call(Server.fronts.change(cabinet_in(alder, "B2"), 0, cherry)),
    ])
    expect (statuses, bo.send(Server.saw.tally()).parts, cuts_in(bo, 1)[0].stock.material) is (
      [200, 200],
      0,
      :white_oak,
    ) | ([400, 200], 3, :cherry)
  })
}
