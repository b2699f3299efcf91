import test_tabs { css, wait }
import server/scenarios
import ./main { play }
import ./reports
import ./testing/accounts { signed_in }
import ./testing/actions { marking, spoil }
import ./testing/sample_shop { Shop, open_shop, part_in }

const entry_links = css("tbody .row-link")

test "the log keeps every entry, and can be searched and filtered" with scenarios, test_tabs {
  play(() => {
    Shop { bo, fay, sam, alder, harbor, .. } = open_shop()
    tab = bo.open_tab("/log")
    expect tab.is_visible("Nothing has been reported yet.")
    top = part_in(alder, "B2 Top drawer front")
    _ = spoil(bo, top)
    _ = spoil(fay, top, :scratched, "Clamp mark")
    sam.send(marking(sam, [1], shown: [1]))
    _ = spoil(fay, top, :finish_flaw, times_recut: 1)
    _ = spoil(bo, part_in(harbor, "T1 Back"), :missing)
    _ = bo.send(Server.reports.withdraw(3, 0))
    wait(5s)

    expect tab.texts(css("tbody td:not(:last-child)")) == [
      "Entry 3",
      "Released",
      "Harbor Loft",
      "T1 back",
      "Can't be found",
      "Bo",
      "Entry 2",
      "Owed",
      "Alder Street",
      "B2 top drawer front, and 2 more in its set",
      "Flaw in the finish",
      "Fay",
      "Entry 1",
      "Recut",
      "Alder Street",
      "B2 top drawer front, and 2 more in its set",
      "Chipped edge, Scratch or dent",
      "Bo, Fay",
    ]

    tab.visit("/log?filter=status:owed,status:released&sort=number")
    expect tab.texts(entry_links) == ["Entry 2", "Entry 3"]
    tab.visit("/log?search=alder+clamp")
    expect tab.texts(entry_links) == ["Entry 1"]
    tab.click("Entry 1")
    expect tab.has_text(css(".entry"), "Sam, ") and tab.count(css(".reports li")) == 2
    expect tab.texts(css(".entry .cut"))
      == [176, 248, 284].map(length => "{length} × 596, White oak veneer, 19 mm")
    expect tab.count(css(".reports button")) == 0
    tab.visit("/log/4")
    expect tab.is_visible("There's no entry 4 in the log.")
  })
}

test "an entry is found by the name that every screen gives it" with scenarios {
  play(() => {
    Shop { bo, alder, .. } = open_shop()
    for label in ["W1 Door", "W1 Back"] { _ = spoil(bo, part_in(alder, label)) }
    expect bo.send(Server.log.page(Query { search: "Entry 2" })).rows.map(row => row.number) == [2]
  })
}

// The date is left out, since each browser words that in its own way.
test "whatever a row of the log says, a search for it finds that row" with scenarios, test_tabs {
  play(() => {
    Shop { bo, fay, sam, alder, harbor, .. } = open_shop()
    _ = spoil(bo, part_in(alder, "B2 Top drawer front"))
    _ = spoil(fay, part_in(alder, "B2 Bottom drawer front"), :scratched)
    for label in ["T1 Back", "B3 Left door"] { _ = spoil(bo, part_in(harbor, label), :missing) }
    sam.send(marking(sam, [2]))
    _ = bo.send(Server.reports.withdraw(3, 0))
    tab = bo.open_tab("/log?sort=number")
    for number in 1..=3 {
      cells = tab.texts(css("tbody tr:nth-child({number}) td:not(:last-child)"))
      expect cells.size == 6
      found = bo.send(Server.log.page(Query { search: cells.join(" ") }))
      expect found.rows.map(row => row.number) == [number]
    }
  })
}

test "the second page starts where the first one ends" with scenarios {
  play(() => {
    Shop { bo, sam, alder, .. } = open_shop()
    for times_recut in 0..27 {
      receipt = spoil(bo, part_in(alder, "W1 Door"), times_recut: times_recut)
      sam.send(marking(sam, [receipt.number]))
    }

    second = bo.send(Server.log.page(Query { page: 2, page_size: 25 }))
    expect second.total == 27 and second.rows.map(row => row.number) == [2, 1]
  })
}

test "recent causes leave out what's old or withdrawn, and count a part once"
    with scenarios, test_tabs {
  play(() => {
    Shop { bo, fay, alder, .. } = open_shop()
    _ = spoil(bo, part_in(alder, "W1 Door"), :missing)
    scenarios.wait(480h)
    for label in ["B2 Top drawer front", "B2 Bottom drawer front"] {
      _ = spoil(bo, part_in(alder, label), :misdrilled)
    }

    for hand in [copy bo, copy fay] { _ = spoil(hand, part_in(alder, "W2 Door"), :chipped) }
    mistaken = spoil(bo, part_in(alder, "W3 Back"), :scratched)
    _ = bo.send(Server.reports.withdraw(mistaken.number, 0))
    scenarios.wait(241h)
    tab = signed_in("Bo").open_tab("/log")  // A session doesn't last this long.
    expect tab.texts(css(".recent-causes li")) == ["Drilled wrong 2", "Chipped edge 1"]
  })
}
