import tasks
import test_tabs { BrowserTab, css, wait }
import extra/data_table { Query }
import server/scenarios { TestClient }
import ./grain_sets
import ./kitchens
import ./main { play, restart }
import ./reports
import ./saw
import ./setup
import ./testing/accounts { invited }
import ./testing/actions { add_extra, correct, marking, plate_of, race, reporting, spoil }
import ./testing/pages { address_of, check_wrong_sizes, field_error }
import ./testing/sample_shop { Shop, cabinet_in, oak_filler, open_shop, part_in, sized }
import ./log

fn extras_in(reader: TestClient, cabinet_id: Str) -> List<Text> {
  all = plate_of(reader, cabinet_id).parts
  all.filter(it => it.part.is_extra()).map(it => "{it.id.number}. {it.part.name}")
}

test "only the foreman adds or removes an extra" with scenarios {
  play(() => {
    Shop { foreman, bo, fay, sam, alder, .. } = open_shop()
    filler = add_extra(foreman, cabinet_in(alder, "W1"), "Filler")
    for hand in [bo, fay, sam] {
      expect add_extra(hand, filler.cabinet_id, "Valance") fails e and e.kind is :forbidden
      expect hand.send(Server.extras.remove(filler)) fails e and e.kind is :forbidden
    }
  })
}

test "a removed extra's number is never used again, and the others keep theirs" with scenarios {
  play(() => {
    Shop { foreman, fay, alder, .. } = open_shop()
    w1 = cabinet_in(alder, "W1")
    filler = add_extra(foreman, w1, "Filler")
    _ = add_extra(foreman, w1, "Valance")
    expect extras_in(fay, w1) == ["9. Filler", "10. Valance"]
    foreman.send(Server.extras.remove(filler))
    second = add_extra(foreman, w1, "Filler")
    expect extras_in(fay, w1) == ["10. Valance", "11. Filler"]

    gone = "That part has been removed."
    expect spoil(fay, filler) fails e and e.message == gone
    expect correct(foreman, filler, sized(700, 60)) fails e and e.message == gone
    expect foreman.send(Server.grain_sets.add([second, filler])) fails e and e.message == gone
    expect foreman.send(Server.extras.remove(filler)) fails e and e.message == gone
    expect fay.send(Server.saw.tally()).parts == 0

    foreman.send(Server.extras.remove(second))
    restart()
    expect add_extra(foreman, w1, "Scribe").number == 12
  })
}

test "only an extra that's in no entry and no set can be removed" with scenarios {
  play(() => {
    Shop { foreman, fay, alder, .. } = open_shop()
    (w1, door) = (cabinet_in(alder, "W1"), part_in(alder, "W1 Door"))
    (valance, filler) = (add_extra(foreman, w1, "Valance"), add_extra(foreman, w1, "Filler"))
    _ = fay.send(Server.reports.withdraw(spoil(fay, valance).number, 0))
    foreman.send(Server.grain_sets.add([door, filler]))
    refusals = [
      (valance, "W1 valance is in the log, so it has to be kept."),
      (door, "W1 door isn't an extra, so it can't be removed."),
      (copy filler, "W1 filler is in a grain-matched set. Undo the set first."),
    ]
    for (id, reason) in refusals {
      expect foreman.send(Server.extras.remove(id)) fails e and e.message == reason
    }

    foreman.send(Server.grain_sets.remove(fay.send(Server.kitchens.one(alder.id)).sets[4].id))
    foreman.send(Server.extras.remove(filler))
    expect foreman.send(Server.setup.remove_cabinet(w1)) fails e
      and e.message == "This cabinet is in the log, so it has to be kept."
  })
}

test "extras and corrections don't keep a cabinet that isn't in the log" with scenarios {
  play(() => {
    Shop { foreman, alder, .. } = open_shop()
    w2 = cabinet_in(alder, "W2")
    _ = add_extra(foreman, w2, "Filler")
    correct(foreman, part_in(alder, "W2 Door"), sized(710, 596, :white_oak, 19))
    foreman.send(Server.setup.remove_cabinet(w2))
    expect foreman.send(Server.kitchens.one(alder.id)).cabinets.size == 8
  })
}

test "an extra is matched by the same rules as any front, and only if it's sprayed" with scenarios {
  play(() => {
    Shop { foreman, alder, .. } = open_shop()
    (w4, door) = (cabinet_in(alder, "W4"), part_in(alder, "W4 Left door"))
    refusals = [
      (
        add_extra(foreman, w4, "Cleat", is_sprayed: false),
        "W4 cleat isn't a door or a drawer front.",
      ),
      (
        add_extra(foreman, w4, "ÉTAGÈRE", sized(716, 60, :white_oak, 18)),
        "W4 étagère is cut from another kind of sheet.",
      ),
      (
        add_extra(foreman, w4, "Scribe", sized(716, 60, :mdf, 19)),
        "W4 scribe has no grain to match.",
      ),
    ]
    for (id, reason) in refusals {
      expect foreman.send(Server.grain_sets.add([copy door, id])) fails e and e.message == reason
    }
  })
}

test "a cabinet holds 20 extras, each with a name of its own" with scenarios {
  play(() => {
    Shop { foreman, alder, .. } = open_shop()
    t1 = cabinet_in(alder, "T1")
    smallest = add_extra(foreman, t1, "Café", sized(10, 10, :mdf, 3))
    _ = add_extra(foreman, t1, "É".repeat(40), sized(3_000, 3_000, :melamine, 60))
    for name in [" left SIDE ", "CAFE\u{301}"] {
      expect add_extra(foreman, t1, name) fails e and e.field == "name"
    }

    for number in 14..=31 {
      expect add_extra(foreman, t1, "Filler {number}").number == number
    }

    expect add_extra(foreman, t1, "Scribe") fails e
      and e.message == "A cabinet holds 20 extra parts."
    foreman.send(Server.extras.remove(smallest))
    expect add_extra(foreman, t1, "Scribe").number == 32
  })
}

expect ExtraName.of(each("", " ", "\u{a0}", "W".repeat(41))) is none

// ## Through the page

fn begin_adding(tab: BrowserTab, typed: [Str]) {
  tab.click("Add an extra part")
  for i, field in ["Name", "Length", "Width", "Material", "Thickness"] { tab.type(field, typed[i]) }
}

test "an end panel and a toe kick are added, tapped on a phone and reported like any part"
    with scenarios, test_tabs {
  set_time_limit(2m)
  play(() => {
    Shop { foreman, bo, alder, .. } = open_shop()
    (w4, b4) = (cabinet_in(alder, "W4"), cabinet_in(alder, "B4"))
    office = foreman.open_tab("/cabinets/{w4}")
    begin_adding(office, ["End panel", "720", "340", "white_oak", "19"])
    office.click("It's sprayed, like a front")
    office.click("Add part")
    expect office.texts(css(".parts-key tbody tr:last-child td"))[..4]
      == ["10", "End panel", "720 × 340", "White oak veneer, 19 mm"]
    office.visit("/cabinets/{b4}")
    begin_adding(office, ["Toe kick", "800", "100", "birch_ply", "18"])
    office.click("Add part")

    tab = bo.open_tab("/")
    tab.resize(390, 800)
    for (cabinet_id, panel) in [(copy w4, "10. End panel"), (b4, "17. Toe kick")] {
      tab.visit("/cabinets/{cabinet_id}")
      expect not tab.is_visible("Add an extra part")
      tab.tap(panel)
      expect not tab.is_visible("Remove this part")
      tab.click("Chipped edge")
      tab.click("Report it spoiled")
      expect tab.count(css(".loose-panels .spoiled .strike")) == 2
    }

    tab.visit("/saw")
    expect tab.texts(css(".stock h2, .cuts li")) == [
      "White oak veneer, 19 mm", "720 × 340 W4 end panel",
      "Birch plywood, 18 mm", "800 × 100 B4 toe kick",
    ]
    expect tab.texts(css(".waiting-cabinets a")) == ["Alder Street W4", "Alder Street B4"]
    tab.visit("/booth")
    expect tab.texts(css(".held-fronts b")) == ["W4 end panel"]
      and tab.texts(css("nav .count")) == ["2", "1"]
    tab.visit("/log?search=toe+kick")
    expect tab.texts(css("tbody .row-link")) == ["Entry 2"]

    expect add_extra(foreman, w4, "Filler").number == 11
    expect foreman.send(Server.setup.remove_cabinet(w4)) fails e
      and e.message.contains("in the log")
  })
}

test "a filler is matched with two doors on the kitchen's screen, and is recut with them"
    with scenarios, test_tabs {
  play(() => {
    Shop { foreman, fay, sam, alder, .. } = open_shop()
    filler = add_extra(foreman, cabinet_in(alder, "W4"), "Filler")
    _ = add_extra(foreman, filler.cabinet_id, "Cleat", is_sprayed: false)
    office = foreman.open_tab("/kitchens/{alder.id}")
    office.click("Match fronts")
    expect office.texts(css(".extra-number")) == ["10"] and not office.is_visible("W4 cleat")
    for target in ["W4 left door", "W4 right door", "W4 filler", "Save the set"] {
      office.click(target)
    }

    expect office.is_visible("W4 left door → W4 right door → W4 filler")
    expect foreman.send(Server.extras.remove(filler)) fails e
      and e.message.contains("grain-matched set")

    _ = spoil(fay, part_in(alder, "W4 Right door"))
    tab = fay.open_tab("/booth")
    expect tab.texts(css(".held-fronts li")) == [
      "W4 left door 716 × 396 · Looks fine, but don't spray",
      "W4 right door 716 × 396 · Spoiled",
      "W4 filler 716 × 60 · Looks fine, but don't spray",
    ]
    expect tab.texts(css(".elevation .called_back .extra-number")) == ["10"]

    sam.send(marking(sam, [1]))
    wait(15s)
    expect tab.has_text(css(".cleared li"), "W4 left door, W4 right door, and W4 filler")
      and tab.is_visible("Scrap the old fronts, even those that look fine.")
  })
}

test "an extra is named in small letters everywhere but on its own panel"
    with scenarios, test_tabs {
  play(() => {
    Shop { foreman, bo, fay, sam, alder, .. } = open_shop()
    (extra, label) =
      (add_extra(foreman, cabinet_in(alder, "W4"), "ÉTAGÈRE Front"), "W4 étagère front")
    _ = spoil(bo, extra)
    expect sam.open_tab("/saw").texts(css(".cuts li")) == ["716 × 60 {label}"]
    tab = fay.open_tab("/booth")
    expect tab.texts(css(".held-fronts b")) == [label]
    expect bo.send(Server.log.page(Query {})).rows.map(row => row.parts) == [label]
    expect foreman.send(Server.extras.remove(extra)) fails e
      and e.message == "{label} is in the log, so it has to be kept."
    expect foreman.send(Server.grain_sets.add([part_in(alder, "W4 Left door"), extra])) fails e
      and e.message.starts_with("{label} is waiting to be recut alone")

    sam.send(marking(sam, [1]))
    correct(foreman, extra, sized(700, 60, :white_oak, 19))
    wait(15s)
    expect tab.texts(css(".to-check b")) == ["Alder Street: {label}"]
    tab.visit(address_of(extra))
    expect tab.texts(css(".part-panel h2")) == ["ÉTAGÈRE Front"]
  })
}

// The gap in pixels between the extra's number and the dot below it, which is the last of its set.
// A dot is 8 pixels wide at any scale.
fn room_under_number(tab: BrowserTab) -> F64 {
  thread = tab.attribute(css(".elevation .thread:last-of-type"), "points") else panic("no thread")
  dot_y = thread.cut_last(',').1?.to_float() else panic("no dot")
  face = css(".elevation .spoiled > .face")
  face_y = tab.attribute(face, "y")?.to_float() else panic("no face")
  (panel, number) = (tab.bounding_box(face), tab.bounding_box(css(".extra-number", text: "10")))
  panel.y + (dot_y - face_y) * panel.height / 220.0 - 4.0 - (number.y + number.height)
}

test "a set's dot is clear of a matched extra's number" with scenarios, test_tabs {
  play(() => {
    Shop { foreman, fay, alder, .. } = open_shop()
    filler = add_extra(foreman, cabinet_in(alder, "W4"), "Filler")
    foreman.send(Server.grain_sets.add([
      part_in(alder, "W4 Left door"),
      part_in(alder, "W4 Right door"),
      filler,
    ]))
    _ = spoil(fay, filler)
    tab = fay.open_tab("/")
    for address in ["/kitchens/{alder.id}", "/booth"] {
      tab.visit(address)
      for width in [320, 1_200] {
        tab.resize(width, 800)
        expect room_under_number(tab) > 1.0
      }
    }
  })
}

test "a wrong name or size for an extra is refused at its field" with scenarios, test_tabs {
  play(() => {
    Shop { foreman, alder, .. } = open_shop()
    tab = foreman.open_tab("/cabinets/{cabinet_in(alder, "T1")}")
    begin_adding(tab, ["Filler", "716", "60", "walnut", "19"])
    check_wrong_sizes(tab, "Add part")
    for name in ["", " ", "W".repeat(41), " left SIDE "] {
      tab.type("Name", name)
      tab.click("Add part")
      expect tab.count(field_error) == 1 and tab.is_focused("Name")
    }

    expect extras_in(foreman, cabinet_in(alder, "T1")).is_empty()
  })
}

test "someone who's reporting an extra is told that it has been removed" with scenarios, test_tabs {
  play(() => {
    Shop { foreman, fay, alder, .. } = open_shop()
    filler = add_extra(foreman, cabinet_in(alder, "W1"), "Filler")
    (tab, office) = (fay.open_tab(address_of(filler)), foreman.open_tab(address_of(filler)))
    tab.click("Chipped edge")
    is_sent = each(true, false)
    if is_sent {
      tab.set_network(:late_request(5s))
      tab.click("Report it spoiled")
    }

    office.click("Remove this part")
    office.click("Remove it")
    _ = add_extra(foreman, filler.cabinet_id, "Filler")
    wait(30s)
    expect tab.is_visible("Part 9 has been removed, so it can't be reported.")
    expect not tab.is_visible("Report it spoiled") and fay.send(Server.saw.tally()).parts == 0
    expect tab.texts(css(".loose-panels text")) == ["10"]

    office.click("1. Door")
    expect not office.is_visible("Remove this part")
  })
}

test "each of 20 extras can be tapped on a phone, whatever its size and its name"
    with scenarios, test_tabs {
  set_time_limit(2m)
  play(() => {
    Shop { foreman, bo, alder, .. } = open_shop()
    t1 = cabinet_in(alder, "T1")
    names = List.filled_by(20, i => "{"W".repeat(38)}{i + 12}")
    for i, name in names {
      _ = add_extra(
        foreman,
        t1,
        name,
        if i % 2 == 0 { sized(10, 10, :mdf, 3) } else { sized(3_000, 3_000, :walnut, 60) },
      )
    }

    tab = bo.open_tab("/cabinets/{t1}")
    tab.resize(320, 568)
    panels = tab.bounding_boxes(css(".loose-panels button"))
    expect panels.size == 20 and panels.all(box => box.width >= 44.0 and box.height >= 44.0)
    for i, name in names {
      tab.tap("{i + 12}. {name}")
      expect tab.texts(css(".part-panel h2")) == [copy name]
      tab.press("escape")
    }

    last = PartId { cabinet_id: t1, number: 31 }
    _ = spoil(bo, last)
    correct(foreman, last, sized(2_999, 2_999, :white_oak, 59))
    for address in ["/cabinets/{t1}", address_of(last), "/saw", "/booth", "/log", "/log/1"] {
      tab.visit(address)
      expect (address, tab.overflows_horizontally(css("html, .stock, .part-panel, .hold")))
        == (address, false)
    }
  })
}

// ## At the same moment

test "two extras that are added together get a number each, unless they share a name"
    with scenarios {
  play(() => {
    (shop, (deputy, _)) = (open_shop(), invited("Dee", :foreman))
    w1 = cabinet_in(shop.alder, "W1")
    statuses = race([
      shop.foreman.new_call(Server.extras.add(w1, "Filler", oak_filler, true)),
      deputy.new_call(Server.extras.add(w1, "Filler", oak_filler, true)),
      deputy.new_call(Server.extras.add(w1, "Valance", oak_filler, true)),
    ])
    expect statuses.sorted() == [200, 200, 400]
    expect extras_in(shop.bo, w1) is ["9. Filler", "10. Valance"] | ["9. Valance", "10. Filler"]
  })
}

test "an extra that's reported as it's removed is either owed or gone" with scenarios {
  play(() => {
    Shop { foreman, bo, alder, .. } = open_shop()
    filler = add_extra(foreman, cabinet_in(alder, "W1"), "Filler")
    statuses =
      race([bo.new_call(reporting(filler)), foreman.new_call(Server.extras.remove(filler))])
    expect (statuses, bo.send(Server.saw.tally()).parts, extras_in(bo, filler.cabinet_id).size) is (
      [200, 400],
      1,
      1,
    ) | ([404, 200], 0, 0)
  })
}
