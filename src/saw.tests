import test_tabs { BrowserTab, becomes_true, css, wait }
import server/scenarios
import ./booth
import ./entry { Status }
import ./main { play }
import ./reports
import ./setup { KitchenName }
import ./testing/accounts { invited }
import ./testing/actions { corrected_in, cuts_in, marking, new_report_in, renaming, spoil }
import ./testing/pages { address_of }
import ./testing/sample_shop { Shop, cabinet_in, open_shop, part_in }

fn waiting(tab: BrowserTab) -> List<Text> {
  (names, counts) =
    (tab.texts(css(".waiting-cabinets a")), tab.texts(css(".waiting-cabinets .badge")))
  List.filled_by(names.size, i => "{names[i]}: {counts[i]}")
}

test "the summary groups what's owed by material and thickness, and counts each part once"
    with scenarios, test_tabs {
  play(() => {
    Shop { bo, fay, sam, alder, harbor, .. } = open_shop()
    tab = sam.open_tab("/")
    expect tab.address() == "/saw" and tab.is_visible("Nothing to recut")

    _ = spoil(bo, part_in(alder, "B2 Back"))
    _ = spoil(bo, part_in(harbor, "B2 Middle drawer front"), :scratched)
    _ = spoil(fay, part_in(harbor, "B1 Middle drawer front"), :finish_flaw, "Fisheye")
    _ = spoil(bo, part_in(alder, "B2 Left side"))
    _ = spoil(bo, part_in(harbor, "W1 Top"))
    _ = spoil(bo, part_in(alder, "W1 Door"))
    _ = spoil(bo, part_in(alder, "W2 Door"))
    _ = bo.send(Server.reports.withdraw(2, 0))
    _ = bo.send(Server.reports.withdraw(5, 0))
    sam.send(marking(sam, [6]))
    wait(15s)

    expect tab.texts(css(".stock h2"))
      == ["Walnut veneer, 19 mm", "Birch plywood, 18 mm", "Birch plywood, 6 mm"]
    expect tab.texts(css(".amount"))
      == ["2 parts · 0.37 m²", "2 parts · 0.58 m²", "1 part · 0.43 m²"]
    expect tab.texts(css(".job")) == [
      "Harbor Loft · Entry 2",
      "Alder Street · Entry 3",
      "Harbor Loft · Entry 4",
      "Alder Street · Entry 1",
    ]
    expect tab.texts(css(".cuts li")) == [
      "746 × 248 B1 middle drawer front",
      "746 × 248 B2 middle drawer front",
      "720 × 554 B2 left side",
      "564 × 314 W1 top",
      "720 × 600 B2 back",
    ]
    expect tab.texts(css(".ticket:has(.in-sequence) .why span"))
      == ["Flaw in the finish · B1 middle drawer front: “Fisheye”"]
    expect tab.has_text(css(".totals"), "5 parts to cut from 3 kinds of sheet.")
    expect tab.is_visible("4 cabinets waiting") and tab.texts(css("a[href='/saw'] .count")) == ["5"]
    expect waiting(tab) == [
      "Alder Street B2: 2 parts",
      "Harbor Loft B1: 1 part",
      "Harbor Loft B2: 1 part",
      "Harbor Loft W1: 1 part",
    ]
  })
}

// test/printout.py reads real pages. This is for a browser that breaks them somewhere else.
test "on paper, each entry names its own sheet" with scenarios, test_tabs {
  play(() => {
    Shop { bo, sam, alder, .. } = open_shop()
    for label in ["W1 Door", "W1 Back", "W2 Door"] { _ = spoil(bo, part_in(alder, label)) }
    tab = sam.open_tab("/saw")
    tab.set_printing(true)
    expect tab.texts(css(".job")) == [
      "Alder Street · Entry 1 · White oak veneer, 19 mm",
      "Alder Street · Entry 3 · White oak veneer, 19 mm",
      "Alder Street · Entry 2 · Birch plywood, 6 mm",
    ]
  })
}

test "on a set's ticket, a note says which front it's about" with scenarios, test_tabs {
  play(() => {
    Shop { bo, sam, alder, .. } = open_shop()
    _ = spoil(bo, part_in(alder, "B2 Middle drawer front"), :wrong_size, "2 mm too wide")
    expect sam.open_tab("/saw").has_text(css(".ticket .why"), "B2 middle drawer front")
  })
}

test "every screen that shows a set's reports puts each one with its own front"
    with scenarios, test_tabs {
  play(() => {
    Shop { bo, sam, harbor, .. } = open_shop()
    fronts = ["W2 Right door", "W3 Door", "W1 Door", "W2 Left door"]
    for i, front in fronts { _ = spoil(bo, part_in(harbor, front), note: "note {i}") }
    (cabinet, panel) =
      ("/cabinets/{cabinet_in(harbor, "W2")}", address_of(part_in(harbor, "W2 Left door")))
    tab = sam.open_tab(each("/saw", "/booth", "/log/1", cabinet, panel))
    lines = tab.texts(css(":is(.why, .reports) li")).map(line => line.lower_ascii())
    expect lines.size == fronts.size
    for i, line in lines {
      expect line.contains("note {i}")
      expect fronts.filter(front => line.contains(front.lower_ascii())) == [fronts[i]]
    }
  })
}

test "the sawyer marks a set recut, and nobody else is offered that" with scenarios, test_tabs {
  play(() => {
    Shop { foreman, bo, sam, alder, .. } = open_shop()
    _ = spoil(bo, part_in(alder, "B2 Top drawer front"))
    (tab, office) = (sam.open_tab("/saw"), foreman.open_tab("/saw"))
    expect office.count(css(".ticket")) == 1 and office.count(css(".stock button")) == 0
    tab.click("Mark entry 1 recut")
    expect tab.is_visible("Mark 3 parts recut?")
    tab.click("Cancel")
    expect tab.count(css(".ticket")) == 1
    tab.click("Mark entry 1 recut")
    tab.click("Yes, recut")
    expect tab.is_visible("Nothing to recut") and tab.is_visible("3 parts marked recut.")
    expect becomes_true(15s, () => office.is_visible("Nothing to recut"))
  })
}

test "marking all leaves an entry that came in while the sawyer was being asked"
    with scenarios, test_tabs {
  play(() => {
    Shop { bo, sam, alder, .. } = open_shop()
    _ = spoil(bo, part_in(alder, "B1 Left side"))
    _ = spoil(bo, part_in(alder, "B1 Right side"))
    tab = sam.open_tab("/saw")
    tab.click("Mark all Birch plywood, 18 mm recut")
    _ = spoil(bo, part_in(alder, "B1 Bottom"))
    wait(15s)
    tab.click("Yes, recut")
    expect tab.texts(css(".cuts li")) == ["554 × 414 B1 bottom"]
  })
}

test "the sawyer is told if a withdrawal gets there first" with scenarios, test_tabs {
  play(() => {
    Shop { bo, sam, alder, .. } = open_shop()
    _ = spoil(bo, part_in(alder, "B1 Left side"))
    tab = sam.open_tab("/saw")
    tab.click("Mark entry 1 recut")
    tab.set_network(:late_request(2s))
    tab.click("Yes, recut")
    _ = bo.send(Server.reports.withdraw(1, 0))
    wait(15s)
    expect tab.has_text(css("body"), "Entry 1 has been withdrawn, so nothing was marked.")
  })
}

test "a cabinet has waited since the first report that's holding it up" with scenarios, test_tabs {
  play(() => {
    Shop { bo, fay, sam, alder, .. } = open_shop()
    _ = spoil(bo, part_in(alder, "B2 Top drawer front"))
    scenarios.wait(3h)
    for label in ["B2 Bottom drawer front", "B2 Back", "W1 Door"] {
      _ = spoil(fay, part_in(alder, label))
    }

    scenarios.wait(2h + 1m)
    expect sam.open_tab("/saw").texts(css(".waiting-cabinets small"))
      == ["Reported 5 hours ago", "Reported 2 hours ago"]
  })
}

test "the question gives each part's size and sheet" with scenarios, test_tabs {
  play(() => {
    Shop { bo, sam, alder, .. } = open_shop()
    for label in ["B4 Bottom drawer front", "W1 Door"] { _ = spoil(bo, part_in(alder, label)) }
    tab = sam.open_tab("/saw")
    tab.click("Mark all White oak veneer, 19 mm recut")
    expect tab.texts(css(".asked-parts li")) == [
      "Alder Street: B4 top drawer front 356 × 796, White oak veneer, 19 mm",
      "Alder Street: B4 bottom drawer front 356 × 796, White oak veneer, 19 mm",
      "Alder Street: W1 door 716 × 446, White oak veneer, 19 mm",
    ]
  })
}

test "a mark has to give every part's size and sheet, in their order" with scenarios {
  play(() => {
    Shop { bo, sam, alder, .. } = open_shop()
    _ = spoil(bo, part_in(alder, "B1 Door"))
    [front, door] = cuts_in(sam, 1) else panic("a set of two")
    var narrow = copy door, thick = copy door, walnut = copy door
    narrow.size.width -= 1
    thick.stock.thickness += 1
    walnut.stock.material = :walnut
    wrong: List<List<Cut>> = [
      [],
      [front],
      [door, front],
      [front, door, door],
      [front, narrow],
      [front, thick],
      [front, walnut],
    ]
    for cuts in wrong {
      expect sam.send(Server.saw.mark_recut([Mark { number: 1, shown: [], cuts }])) fails e
        and e.message == corrected_in(1)
    }

    sam.send(Server.saw.mark_recut([Mark { number: 1, shown: [], cuts: [front, door] }]))
  })
}

// ## Later reports

const listed_reports = css("dialog .reports li")
const warning = "If one of these is about a piece you've just cut, cut it again before you mark it."

// These start as entries 1 to 3, on one kind of sheet.
const panels: List<Text> = ["B1 Left side", "B1 Right side", "B1 Bottom"]

test "a replacement that's reported while the sawyer is being asked isn't cleared to spray"
    with scenarios, test_tabs {
  play(() => {
    Shop { bo, fay, sam, alder, .. } = open_shop()
    _ = spoil(bo, part_in(alder, "B2 Middle drawer front"))
    tab = sam.open_tab("/saw")
    tab.click("Mark entry 1 recut")
    expect tab.count(listed_reports) == 0 and not tab.is_visible(warning)
    _ = spoil(fay, part_in(alder, "B2 Top drawer front"), :chipped, "This is the replacement")
    wait(15s)
    tab.click("Yes, recut")

    list = fay.send(Server.booth.spray_list())
    expect list.cleared.size == 0 and list.holds.map(hold => hold.entry.parts.size) == [3]
    expect sam.send(Server.saw.tally()).parts == 3
    expect tab.is_visible(new_report_in(1))

    tab.click("Mark entry 1 recut")
    expect tab.texts(listed_reports)
      == ["Entry 1 · B2 top drawer front Chipped edge “This is the replacement” Fay, now"]
    expect tab.is_visible(warning)
    tab.click("Yes, recut")
    expect tab.is_visible("3 parts marked recut.") and not tab.is_visible(new_report_in(1))
  })
}

test "a refusal names an entry that's closed, or else the lowest that has a new report"
    with scenarios, test_tabs {
  play(() => {
    Shop { foreman, bo, fay, sam, alder, .. } = open_shop()
    for panel in panels { _ = spoil(bo, part_in(alder, panel)) }
    tab = sam.open_tab("/saw")
    tab.click("Mark all Birch plywood, 18 mm recut")
    for panel in ["B1 Bottom", "B1 Right side"] { _ = spoil(fay, part_in(alder, panel)) }
    expect sam.send(marking(sam, [3, 2, 1])) fails e and e.message == new_report_in(2)

    (refusal, owed): (Text, Int) = match each(Status.owed, :released, :recut) {
      :owed => (new_report_in(2), 3)
      :released => {
        for position in [0, 1] { _ = foreman.send(Server.reports.withdraw(3, position)) }
        ("Entry 3 has been withdrawn, so nothing was marked.", 2)
      }
      :recut => {
        sam.send(marking(sam, [3], shown: [1]))
        ("Entry 3 has already been recut, so nothing was marked.", 2)
      }
    }

    tab.click("Yes, recut")
    expect tab.is_visible(refusal) and sam.send(Server.saw.tally()).parts == owed
  })
}

test "a report that takes a withdrawn one's place is new, until it's withdrawn too"
    with scenarios, test_tabs {
  play(() => {
    Shop { foreman, bo, fay, sam, alder, .. } = open_shop()
    door = part_in(alder, "W1 Door")
    for hand in [bo, copy fay] { _ = spoil(hand, door) }
    tab = sam.open_tab("/saw")
    tab.click("Mark entry 1 recut")
    _ = fay.send(Server.reports.withdraw(1, 1))
    _ = spoil(foreman, door)
    is_withdrawn = each(false, true)
    if is_withdrawn { _ = foreman.send(Server.reports.withdraw(1, 2)) }
    tab.click("Yes, recut")
    expect tab.is_visible(if is_withdrawn { "1 part marked recut." } else { new_report_in(1) })
    expect tab.is_visible("Nothing to recut") == is_withdrawn
  })
}

// A `u8` picks one of the panels, or one of the later reports. The first reports stay, so all three
// entries stay owed.
type Happening = report(u8) | withdraw(u8)
type Happenings = List<Happening> where it.size <= 4

data Later { number: Int, position: Int, note: Text, is_open: Bool = true }

fn let_happen(shop: Shop, edit later: List<Later>, happenings: [Happening]) {
  for happening in happenings {
    match happening {
      :report(pick) => {
        note = "Later report {later.size}."
        number = spoil(shop.fay, part_in(shop.alder, panels[pick % 3]), note: note).number
        position = later.count(it => it.number == number) + 1
        later.push(Later { number, position, note })
      }
      :withdraw(pick) => if not later.is_empty() {
        edit report = later[Int(pick) % later.size]
        if report.is_open {
          _ = shop.fay.send(Server.reports.withdraw(report.number, report.position))
          report.is_open = false
        }
      }
    }
  }
}

test "parts are marked just when the question showed every later report that's open" (
  on_screen: Happenings,
  missed: Happenings,
  while_asked: Happenings,
) with scenarios, test_tabs {
  set_time_limit(5m)
  play(() => {
    shop = open_shop()
    for panel in panels { _ = spoil(shop.bo, part_in(shop.alder, panel)) }
    var later = List<Later>()
    let_happen(shop, edit later, on_screen)
    tab = shop.sam.open_tab("/saw")
    listed = later.filter(report => report.is_open).map(report => report.note)

    // The screen is behind when the question is asked, and catches up while it's open.
    tab.set_network(:offline, optional: true)
    let_happen(shop, edit later, missed)
    tab.click("Mark all Birch plywood, 18 mm recut")
    question = tab.texts(css("dialog")).join("")
    tab.set_network(:ok)
    let_happen(shop, edit later, while_asked)
    wait(15s)
    expect tab.texts(css("dialog")) == [question]
    tab.click("Yes, recut")

    unseen = later.filter(report => report.is_open and not question.contains(report.note))
    expect shop.sam.send(Server.saw.tally()).parts == (if unseen.is_empty() { 0 } else { 3 })
    if unseen.map(report => report.number).min() is some(lowest) {
      expect tab.is_visible(new_report_in(lowest))
    }

    expect later.map(report => report.note).filter(note => question.contains(note)) == listed
  })
}

test "the question lists each open report but an entry's first, even if that's withdrawn"
    with scenarios, test_tabs {
  play(() => {
    Shop { foreman, bo, fay, sam, alder, .. } = open_shop()
    for panel in panels { _ = spoil(bo, part_in(alder, panel)) }
    _ = spoil(fay, part_in(alder, "B1 Bottom"), :wrong_size, "2 mm short")
    scenarios.wait(1h)
    _ = spoil(foreman, part_in(alder, "B1 Left side"), :scratched)
    _ = spoil(fay, part_in(alder, "B1 Right side"))
    for hand in [copy bo, copy fay] { _ = spoil(hand, part_in(alder, "W1 Door")) }
    _ = bo.send(Server.reports.withdraw(1, 0))
    _ = fay.send(Server.reports.withdraw(2, 1))
    scenarios.wait(2h + 1m)

    tab = sam.open_tab("/saw")
    tab.click("Mark entry 2 recut")
    expect tab.count(listed_reports) == 0 and not tab.is_visible(warning)
    tab.press("escape")
    tab.click("Mark all Birch plywood, 18 mm recut")
    expect tab.texts(listed_reports) == [
      "Entry 1 · B1 left side Scratch or dent Flo, 2 hours ago",
      "Entry 3 · B1 bottom Wrong size “2 mm short” Fay, 3 hours ago",
    ]
    expect tab.is_visible(warning)
    tab.click("Yes, recut")
    expect tab.texts(css(".job")) == ["Alder Street · Entry 4"]
  })
}

test "the question outlasts its ticket, but not its screen" with scenarios, test_tabs {
  play(() => {
    Shop { bo, sam, alder, .. } = open_shop()
    _ = spoil(bo, part_in(alder, "W1 Door"))
    tab = sam.open_tab("/log")
    tab.click(css("nav a[href='/saw']"))
    tab.click("Mark entry 1 recut")
    tab.back()
    tab.forward()
    expect tab.count(css("dialog")) == 0 and tab.count(css(".ticket")) == 1

    tab.click("Mark entry 1 recut")
    _ = bo.send(Server.reports.withdraw(1, 0))
    wait(15s)
    tab.click("Yes, recut")
    expect tab.has_text(css("body"), "Entry 1 has been withdrawn, so nothing was marked.")
    tab.reload()
    expect tab.browser_messages().is_empty()
  })
}

fn is_in_view(tab: BrowserTab, target: Str, window_height: Int) -> Bool {
  tab.bounding_boxes(target).all(box => box.y >= 0.0 and box.y + box.height <= F64(window_height))
}

test "a long question fits a phone, opens at its top, and scrolls to its buttons"
    with scenarios, test_tabs {
  set_time_limit(2m)
  play(() => {
    Shop { foreman, sam, alder, .. } = open_shop()
    name = KitchenName.of("W".repeat(60)) else panic("the longest name")
    _ = foreman.send(renaming(alder.id, alder.name, name))
    (hand, _) = invited(name)
    for i in 0..30 {
      _ = spoil(hand, part_in(alder, panels[i % 3]), note: "W".repeat(300))
    }

    (tab, (width, height)) = (sam.open_tab("/saw"), each((320, 568), (640, 360)))
    tab.resize(width, height)
    tab.click("Mark all Birch plywood, 18 mm recut")
    expect tab.count(listed_reports) == 27
    expect not tab.overflows_horizontally(css("html, dialog"))
    expect is_in_view(tab, css("dialog h2"), height)
    tab.scroll_by(css("dialog"), 0.0, 100_000.0)
    expect is_in_view(tab, css("dialog :is(.warning, button)"), height)
    tab.click("Yes, recut")
    expect tab.is_visible("3 parts marked recut.")
  })
}
