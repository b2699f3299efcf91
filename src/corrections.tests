import tasks
import test_tabs { css, wait }
import server/scenarios { TestClient }
import ./grain_sets
import ./log
import ./main { play, restart }
import ./reports
import ./saw
import ./testing/accounts { invited, signed_in }
import ./testing/actions {
  correct, corrected_in, cuts_in, marking, new_report_in, plate_of, race, spoil,
}
import ./testing/old_data { old_side, play_on_old_data }
import ./testing/pages { address_of, begin_correcting, check_wrong_sizes, history }
import ./testing/sample_shop { Shop, open_shop, part_in, sized }

// A part's size and sheet, as its cabinet's key is sent them.
fn cut_of(reader: TestClient, id: PartId) -> Text {
  all = plate_of(reader, id.cabinet_id).parts
  (all.first_where(it => it.id == id) else panic("no such part")).part.cut().label()
}

fn labels_in(reader: TestClient, number: Int) -> List<Text> {
  cuts_in(reader, number).map(cut => cut.label())
}

test "only the foreman corrects a part" with scenarios {
  play(() => {
    Shop { bo, fay, sam, alder, .. } = open_shop()
    for hand in [bo, fay, sam] {
      expect correct(hand, part_in(alder, "B3 Left side"), sized(720, 534)) fails e
        and e.kind is :forbidden
    }
  })
}

test "a closed entry keeps the size and the sheet that it closed with" with scenarios {
  play(() => {
    Shop { foreman, bo, sam, alder, .. } = open_shop()
    side = part_in(alder, "B3 Left side")
    sam.send(marking(sam, [spoil(bo, side).number]))
    correct_around_entry_2(foreman, side)
  })
}

// The part is a side of 720 × 554, which was recut in entry 1.
fn correct_around_entry_2(foreman: TestClient, side: PartId) {
  correct(foreman, side, sized(700, 554, :melamine, 16))
  expect foreman.send(Server.saw.tally()).parts == 0
  expect spoil(foreman, side, times_recut: 1).number == 2
  groups = foreman.send(Server.saw.recut_summary()).groups
  expect groups.map(group => group.stock.label()) == ["White melamine, 16 mm"]
  [part] = groups[0].entries[0].parts else panic("one part")
  expect part.size.label() == "700 × 554" and part.corrected_from is none

  _ = foreman.send(Server.reports.withdraw(2, 0))
  correct(foreman, side, sized(690, 554, :melamine, 16), times: 1)
  for _ in 0..2 {
    expect cut_of(foreman, side) == "690 × 554, White melamine, 16 mm"
    expect labels_in(foreman, 2) == ["700 × 554, White melamine, 16 mm"]
    expect labels_in(foreman, 1) == ["720 × 554, Birch plywood, 18 mm"]
    restart()
  }
}

test "so does one that was recut before parts could be corrected" with scenarios {
  play_on_old_data(:recut_entry, () => { correct_around_entry_2(signed_in("foreman"), old_side) })
}

test "and so does one that was released" with scenarios {
  play_on_old_data(:released_entry, () => {
    foreman = signed_in("foreman")
    for times in 0..2 {
      correct(
        foreman,
        old_side,
        sized(700, 554, :melamine, if times == 0 { 16 } else { 12 }),
        times: times,
      )
    }

    expect labels_in(foreman, 1) == ["720 × 554, Birch plywood, 18 mm"]
  })
}

test "one that was owed is corrected from the size that it had then" with scenarios {
  play_on_old_data(:owed_entry, () => {
    foreman = signed_in("foreman")
    for times, entered in [sized(700, 554), sized(690, 554)] {
      correct(foreman, old_side, entered, times: times)
    }

    part = foreman.send(Server.log.one(1)).parts[0]
    expect part.size.label() == "690 × 554"
      and part.corrected_from?.label() == "720 × 554, Birch plywood, 18 mm"
    _ = foreman.send(Server.reports.withdraw(1, 0))
    expect labels_in(foreman, 1) == ["690 × 554, Birch plywood, 18 mm"]
  })
}

test "a front in a set may be resized, but keeps its sheet" with scenarios {
  play(() => {
    Shop { foreman, bo, sam, alder, .. } = open_shop()
    top = part_in(alder, "B2 Top drawer front")
    _ = spoil(bo, part_in(alder, "B2 Middle drawer front"))
    correct(foreman, top, sized(170, 596, :white_oak, 19))
    for other in [sized(170, 596, :walnut, 19), sized(170, 596, :white_oak, 22)] {
      expect correct(foreman, top, other, times: 1) fails e
        and e.message
          == "B2 top drawer front is in a grain-matched set, so its sheet can't change. Undo the set first."
    }

    // Once the set is recut and undone, its entry is still on one sheet.
    sam.send(marking(sam, [1]))
    foreman.send(Server.grain_sets.remove(alder.sets[2].id))
    correct(foreman, top, sized(170, 596, :walnut, 22), times: 1)
    expect labels_in(bo, 1)
      == [170, 248, 284].map(length => "{length} × 596, White oak veneer, 19 mm")
  })
}

test "a door that's corrected to walnut can't be matched with oak" with scenarios {
  play(() => {
    Shop { foreman, alder, .. } = open_shop()
    door = part_in(alder, "B3 Left door")
    correct(foreman, door, sized(536, 446, :walnut, 19))
    expect foreman.send(Server.grain_sets.add([part_in(alder, "B3 False front"), door])) fails e
      and e.message == "B3 left door is cut from another kind of sheet."
  })
}

test "a form that was opened before a correction is refused, even if that was put back"
    with scenarios {
  play(() => {
    Shop { foreman, alder, .. } = open_shop()
    side = part_in(alder, "B3 Left side")
    correct(foreman, side, sized(720, 534))
    correct(foreman, side, sized(720, 554), times: 1)
    for entered in [sized(700, 554), sized(720, 554)] {
      expect correct(foreman, side, entered) fails e
        and e.message.starts_with("B3 left side has been corrected since you opened this form")
    }

    correct(foreman, part_in(alder, "B3 Right side"), sized(700, 554))
    expect cut_of(foreman, side) == "720 × 554, Birch plywood, 18 mm"
  })
}

// ## At the saw and the booth

const from_720 = "Corrected from 720 × 554, Birch plywood, 18 mm"

test "the saw has the new size at once, and the one that its entry began with"
    with scenarios, test_tabs {
  play(() => {
    Shop { foreman, bo, sam, alder, .. } = open_shop()
    side = part_in(alder, "B3 Left side")
    _ = spoil(bo, side, :wrong_size)
    tab = sam.open_tab("/saw")
    correct(foreman, side, sized(720, 534))
    wait(15s)
    expect tab.texts(css(".cuts li")) == ["720 × 534 B3 left side {from_720}"]
    expect tab.texts(css(".amount")) == ["1 part · 0.38 m²"]
    expect cut_of(bo, part_in(alder, "B3 Right side")) == "720 × 554, Birch plywood, 18 mm"
    tab.set_printing(true)
    expect tab.is_visible(from_720)
    tab.set_printing(false)

    correct(foreman, side, sized(720, 530), times: 1)
    wait(15s)
    expect tab.texts(css(".cuts li")) == ["720 × 530 B3 left side {from_720}"]
    correct(foreman, side, sized(720, 554), times: 2)
    wait(15s)
    expect tab.texts(css(".cuts li")) == ["720 × 554 B3 left side"]
  })
}

type Meanwhile = nothing_more | reported | put_back

test "a part that's corrected while the sawyer is being asked stops the mark"
    with scenarios, test_tabs {
  play(() => {
    Shop { foreman, bo, fay, sam, alder, .. } = open_shop()
    panels = ["B1 Left side", "B1 Right side", "B1 Bottom"].map(label => part_in(alder, label))
    for panel in panels { _ = spoil(bo, panel) }
    tab = sam.open_tab("/saw")
    tab.click("Mark all Birch plywood, 18 mm recut")
    (question, backward) = (tab.texts(css("dialog")), marking(sam, [3, 2, 1]))
    correct(foreman, panels[2], sized(554, 414, :birch_ply, 12))
    correct(foreman, panels[1], sized(720, 550))
    wait(15s)
    expect tab.texts(css("dialog")) == question
    expect sam.send(backward) fails e and e.message == corrected_in(2)

    match each(Meanwhile.nothing_more, :reported, :put_back) {
      :nothing_more => {
        tab.click("Yes, recut")
        expect tab.is_visible(corrected_in(2))
        expect tab.texts(css(".stock :is(h2, .job)")) == [
          "Birch plywood, 18 mm", "Alder Street · Entry 1", "Alder Street · Entry 2",
          "Birch plywood, 12 mm", "Alder Street · Entry 3",
        ]
        tab.click("Mark all Birch plywood, 18 mm recut")
        expect tab.texts(css(".asked-parts li")) == [
          "Alder Street: B1 left side 720 × 554, Birch plywood, 18 mm",
          "Alder Street: B1 right side 720 × 550, Birch plywood, 18 mm {from_720}",
        ]
        tab.click("Yes, recut")
        expect tab.is_visible("2 parts marked recut.")
      }
      :reported => {
        _ = spoil(fay, panels[2])
        tab.click("Yes, recut")
        expect tab.is_visible(new_report_in(3))
      }
      :put_back => {
        correct(foreman, panels[2], sized(554, 414), times: 1)
        correct(foreman, panels[1], sized(720, 554), times: 1)
        tab.click("Yes, recut")
        expect tab.is_visible("3 parts marked recut.")
      }
    }
  })
}

test "the saw and the booth have a set's resized front in its place, and a door's new sheet"
    with scenarios, test_tabs {
  play(() => {
    Shop { foreman, bo, fay, sam, alder, .. } = open_shop()
    _ = spoil(bo, part_in(alder, "B2 Middle drawer front"))
    (saw, booth) = (sam.open_tab("/saw"), fay.open_tab("/booth"))
    correct(foreman, part_in(alder, "B2 Top drawer front"), sized(170, 596, :white_oak, 19))
    wait(15s)
    expect saw.texts(css(".cuts .size")) == ["170 × 596", "248 × 596", "284 × 596"]
    expect booth.texts(css(".held-fronts small")) == [
      "170 × 596 · Looks fine, but don't spray",
      "248 × 596 · Spoiled",
      "284 × 596 · Looks fine, but don't spray",
    ]
    expect booth.attribute(css(".called_back:first-of-type > .face"), "height") == "176"

    door = part_in(alder, "B3 Left door")
    _ = spoil(bo, door)
    correct(foreman, door, sized(536, 446, :walnut, 22))
    wait(15s)
    expect booth.texts(css(".hold h2 small"))
      == ["Walnut veneer, 22 mm · Entry 2", "White oak veneer, 19 mm · Entry 1"]
    expect booth.count(css(".elevation .walnut")) == 1
  })
}

test "painted doors that are corrected to oak can be matched" with scenarios, test_tabs {
  play(() => {
    Shop { foreman, mill, .. } = open_shop()
    tab = foreman.open_tab("/kitchens/{mill.id}")
    expect not tab.is_visible("Match fronts")
    for door in ["W1 Door", "W3 Door"] {
      correct(foreman, part_in(mill, door), sized(716, 496, :white_oak, 19))
    }

    wait(15s)
    for target in ["Match fronts", "W1 door", "W3 door", "Save the set"] { tab.click(target) }
    expect tab.texts(css(".sets li > div")) == ["W1 door → W3 door"]
  })
}

// ## On the part's form

test "everyone sees each correction, and saving no change records nothing"
    with scenarios, test_tabs {
  play(() => {
    Shop { foreman, bo, fay, sam, alder, .. } = open_shop()
    side = part_in(alder, "B3 Left side")
    (office, bench) = (foreman.open_tab(address_of(side)), bo.open_tab(address_of(side)))
    for hand in [bo, fay, sam] {
      expect not hand.open_tab(address_of(side)).is_visible("Correct size or sheet")
    }

    for answer in ["Corrected.", "Nothing was changed."] {
      begin_correcting(office, [("Width", "534")])
      office.click("Save")
      expect office.is_visible(answer) and office.count(css("dialog")) == 0
      wait(15s)
      expect bench.texts(history) == ["{from_720} to 720 × 534, Birch plywood, 18 mm Flo, now"]
    }

    begin_correcting(office, [("Length", "700"), ("Material", "cherry"), ("Thickness", "16")])
    office.click("Save")
    correct(foreman, side, sized(720, 554), times: 2)
    wait(15s)
    expect bench.texts(history)[1..] == [
      "Corrected from 720 × 534, Birch plywood, 18 mm to 700 × 534, Cherry veneer, 16 mm Flo, now",
      "Corrected from 700 × 534, Cherry veneer, 16 mm to 720 × 554, Birch plywood, 18 mm Flo, now",
    ]
    bench.click("Right side")
    expect bench.count(history) == 0
  })
}

test "a wrong size is refused at its field, and the limits themselves are taken"
    with scenarios, test_tabs {
  play(() => {
    Shop { foreman, alder, .. } = open_shop()
    side = part_in(alder, "T1 Left side")
    tab = foreman.open_tab(address_of(side))
    begin_correcting(tab, [])
    expect ["Length", "Width", "Material", "Thickness"].map(field => tab.value(field))
      == ["2040", "554", "birch_ply", "18"]
    check_wrong_sizes(tab, "Save")
    tab.press("escape")
    expect tab.count(css(".part-panel")) == 1 and tab.count(history) == 0

    begin_correcting(tab, [("Length", "3,000"), ("Width", "10"), ("Thickness", "60")])
    tab.click("Save")
    expect cut_of(foreman, side) == "3000 × 10, Birch plywood, 60 mm"
  })
}

test "the second foreman's form is refused until it's opened again" with scenarios, test_tabs {
  play(() => {
    (Shop { foreman, alder, .. }, (deputy, _)) = (open_shop(), invited("Dee", :foreman))
    side = part_in(alder, "T1 Left side")
    (first, second) = (foreman.open_tab(address_of(side)), deputy.open_tab(address_of(side)))
    begin_correcting(first, [("Length", "2030")])
    begin_correcting(second, [("Width", "550")])
    first.click("Save")
    wait(each(0s, 15s))
    for _ in 0..2 {
      second.click("Save")
      expect second.has_text(
        css("dialog"),
        "T1 left side has been corrected since you opened this form",
      )
    }

    expect cut_of(foreman, side) == "2030 × 554, Birch plywood, 18 mm" and first.count(history) == 1
    if each(true, false) { second.click("Cancel") } else { second.reload() }
    begin_correcting(second, [])
    expect (second.value("Length"), second.value("Width")) == ("2030", "554")
  })
}

// ## At the same moment

test "of two corrections of one part, just one is saved" with scenarios {
  play(() => {
    (shop, (deputy, _)) = (open_shop(), invited("Dee", :foreman))
    (side, entered) = (part_in(shop.alder, "T1 Left side"), [sized(2_030, 554), sized(2_040, 550)])
    statuses = race([
      shop.foreman.new_call(Server.corrections.add(side, 0, entered[0])),
      deputy.new_call(Server.corrections.add(side, 0, entered[1])),
    ])
    expect statuses.sorted() == [200, 400]
    expect cut_of(shop.bo, side) == entered[if statuses[0] == 200 { 0 } else { 1 }].cut().label()
  })
}

test "a part that's corrected as it's marked is recut at the old size or owed at the new"
    with scenarios {
  play(() => {
    Shop { foreman, bo, sam, alder, .. } = open_shop()
    side = part_in(alder, "B3 Left side")
    _ = spoil(bo, side)
    statuses = race([
      sam.new_call(marking(sam, [1])),
      foreman.new_call(Server.corrections.add(side, 0, sized(720, 534))),
    ])
    expect (statuses, bo.send(Server.saw.tally()).parts, cuts_in(bo, 1)[0].size.width) is (
      [200, 200],
      0,
      554,
    ) | ([400, 200], 1, 534)
  })
}
