import test_tabs { BrowserTab, becomes_true, css, open_tab, wait }
import server/scenarios { kill }
import ./grain_sets
import ./log
import ./main { play }
import ./people
import ./saw
import ./setup
import ./testing/accounts { invited }
import ./testing/actions { marking, spoil }
import ./testing/pages { address_of, is_in_sight, sign_in_by_form }
import ./testing/sample_shop { Shop, cabinet_in, open_shop, part_in }

test "reports on a part or its neighbors join one entry, for the whole set" with scenarios {
  play(() => {
    Shop { bo, fay, alder, .. } = open_shop()
    joined = Receipt { number: 1, part_count: 3, was_owed: true }
    expect spoil(bo, part_in(alder, "B2 Middle drawer front"))
      == Receipt { ..joined, was_owed: false }
    expect spoil(fay, part_in(alder, "B2 Middle drawer front")) == joined
    expect spoil(fay, part_in(alder, "B2 Top drawer front")) == joined
    expect spoil(bo, part_in(alder, "B2 Left side"))
      == Receipt { number: 2, part_count: 1, was_owed: false }
  })
}

test "only its author or the foreman withdraws a report, and the last one releases the parts"
    with scenarios {
  play(() => {
    Shop { foreman, bo, fay, sam, alder, .. } = open_shop()
    _ = spoil(bo, part_in(alder, "B2 Top drawer front"))
    _ = spoil(fay, part_in(alder, "B2 Bottom drawer front"))
    for other in [copy fay, copy sam] {
      expect other.send(Server.reports.withdraw(1, 0)) fails e
        and e.message == "Only its author or the foreman can withdraw a report."
    }

    expect not bo.send(Server.reports.withdraw(1, 0))
    expect bo.send(Server.reports.withdraw(1, 0)) fails e
      and e.message == "That report has already been withdrawn."
    expect foreman.send(Server.reports.withdraw(1, 1))
    expect sam.send(marking(sam, [1])) fails e
      and e.message == "Entry 1 has been withdrawn, so nothing was marked."
    expect spoil(bo, part_in(alder, "B2 Top drawer front")).number == 2
  })
}

test "only the sawyer marks parts recut, and a spoiled replacement starts a new entry"
    with scenarios {
  play(() => {
    Shop { foreman, bo, fay, sam, alder, .. } = open_shop()
    (top, bottom) =
      (part_in(alder, "B4 Top drawer front"), part_in(alder, "B4 Bottom drawer front"))
    _ = spoil(bo, top)
    for other in [copy bo, fay, foreman] {
      expect other.send(marking(other, [1])) fails e
        and e.message == "Only the sawyer can mark parts recut."
    }

    sam.send(marking(sam, [1]))
    expect bo.send(Server.reports.withdraw(1, 0)) fails e and e.message.contains("too late")

    // The first report is about the old piece, which is already in the scrap bin.
    expect spoil(bo, bottom) fails e and e.message.starts_with("This part has just been recut.")
    expect spoil(bo, bottom, times_recut: 1)
      == Receipt { number: 2, part_count: 2, was_owed: false }

    // A list that's out of date marks nothing, not even its entries that are still owed.
    expect sam.send(marking(sam, [2, 1])) fails e
      and e.message == "Entry 1 has already been recut, so nothing was marked."
    sam.send(marking(sam, [2]))
  })
}

test "a call about nothing is refused in words" with scenarios {
  play(() => {
    Shop { bo, sam, alder, .. } = open_shop()
    door = part_in(alder, "W1 Door")
    expect spoil(bo, door, :other, " ") fails e and e.message == "Say what happened."
    for number in [0, 99, Int.min_value()] {
      expect spoil(bo, PartId { ..door, number }) fails e
        and e.message == "That cabinet has no such part."
    }

    expect spoil(bo, PartId { ..door, cabinet_id: "gone" }) fails e
      and e.message == "That cabinet has been removed."
    expect spoil(bo, door, :other, "Dropped it").number == 1
    for position in [-1, 1] {
      expect bo.send(Server.reports.withdraw(1, position)) fails e
        and e.message == "There's no such report."
    }

    unknown = saw.Mark { number: 2, shown: [], cuts: [] }
    expect sam.send(Server.saw.mark_recut([unknown])) fails e
      and e.message == "There's no entry 2 in the log."
  })
}

test "the foreman can't change a set that's owed, or remove a cabinet that's in the log"
    with scenarios {
  play(() => {
    Shop { foreman, bo, sam, alder, .. } = open_shop()
    doors = [part_in(alder, "W1 Door"), part_in(alder, "W2 Door")]
    _ = spoil(bo, doors[1])
    _ = spoil(bo, part_in(alder, "T1 Upper door"))
    changes = [Server.grain_sets.add(doors), Server.grain_sets.remove(alder.sets[0].id)]
    expect foreman.send(changes[0]) fails e
      and e.message.starts_with("W2 door is waiting to be recut alone, in entry 1.")
    expect foreman.send(changes[1]) fails e
      and e.message == "One of these fronts is waiting to be recut. Change its set after that."

    sam.send(marking(sam, [1, 2]))
    for change in changes { foreman.send(change) }
    expect foreman.send(Server.setup.remove_cabinet(cabinet_in(alder, "T1"))) fails e
      and e.message == "This cabinet is in the log, so it has to be kept."
    expect spoil(bo, doors[0]).part_count == 2
    expect spoil(bo, part_in(alder, "T1 Lower door"), times_recut: 1).part_count == 1
  })
}

// ## Through the page

test "a bench hand is told what a front takes with it, and reports it" with scenarios, test_tabs {
  play(() => {
    Shop { bo, harbor, .. } = open_shop()
    tab = bo.open_tab("/cabinets/{cabinet_in(harbor, "B2")}")
    tab.click("1. Top drawer front")
    expect tab.texts(css(".notice"))
      == ["Grain-matched. Reporting it also calls back B1 top drawer front and B3 false front."]
    tab.click("Something else")
    tab.click("Report it spoiled")
    expect tab.is_visible("Say what happened.")
    tab.type("Note", "Fell off the cart")
    tab.click("Report it spoiled")

    expect tab.is_visible("Reported. All 3 fronts of its set are on the saw's list as entry 1.")
    expect tab.texts(css(".entry-parts a"))
      == ["B1 top drawer front", "B2 top drawer front", "B3 false front"]
    expect tab.texts(css(".entry-parts small")) == ["called back", "spoiled", "called back"]
    expect tab.texts(css(".reports p"))
      == ["Something else · B2 top drawer front", "“Fell off the cart”"]
    expect tab.texts(css(".neighbors .waiting")) == ["B1", "B2", "B3"]

    tab.click("7. Back")
    expect tab.count(css(".notice")) == 0 and tab.value("Note") == ""
    tab.click("Report it spoiled")  // It isn't sent without a cause.
    expect bo.send(Server.log.for_cabinet(cabinet_in(harbor, "B2"))).size == 1
  })
}

test "the page offers a withdrawal only to those who may, and says what it did"
    with scenarios, test_tabs {
  play(() => {
    Shop { foreman, bo, fay, sam, alder, .. } = open_shop()
    _ = spoil(bo, part_in(alder, "B4 Top drawer front"))
    _ = spoil(fay, part_in(alder, "B4 Bottom drawer front"), :finish_flaw)
    address = "/cabinets/{cabinet_in(alder, "B4")}"
    (bench, office, buttons) =
      (bo.open_tab(address), foreman.open_tab(address), css(".reports button"))
    expect (bench.count(buttons), office.count(buttons), sam.open_tab(address).count(buttons))
      == (1, 2, 0)

    bench.click("Withdraw Bo's report on B4 top drawer front")
    bench.click("Withdraw it")
    expect bench.is_visible("Withdrawn. Another report still needs those parts recut.")
    expect bench.texts(css(".entry-parts small")) == ["called back", "spoiled"]
      and bench.count(buttons) == 0

    office.click("Withdraw Fay's report on B4 bottom drawer front")
    office.click("Withdraw it")
    expect office.is_visible("Withdrawn. 2 parts are off the saw's list.")
    expect becomes_true(15s, () => bench.texts(css(".entry .badge")) == ["Released"])
    expect bench.has_text(css(".reports"), "Withdrawn by Flo")
    expect bench.count(css(".exploded :is(.spoiled, .called_back)")) == 0
  })
}

test "an owed part's form says how to report its replacement, and that starts a new entry"
    with scenarios, test_tabs {
  play(() => {
    Shop { bo, fay, sam, alder, .. } = open_shop()
    advice = [1, 2].map(number => {
      "If it's the new piece from the saw that's spoiled, have the sawyer mark entry {number} recut first, and then report it."
    })

    _ = spoil(bo, part_in(alder, "W1 Door"))
    tab = fay.open_tab(address_of(part_in(alder, "W2 Door")))
    expect not tab.has_text(css(".part-panel"), "the new piece")
    address = address_of(part_in(alder, "W1 Door"))
    tab.visit(address)
    expect tab.has_text(css(".part-panel"), advice[0])

    sam.send(marking(sam, [1]))
    tab.visit(address)
    tab.click("Chipped edge")
    tab.click("Report it spoiled")
    entries = bo.send(Server.log.for_cabinet(cabinet_in(alder, "W1")))
    expect entries.map(entry => "{entry.number} is {entry.status.name}, with {entry.reports.size}")
      == ["2 is owed, with 1", "1 is recut, with 1"]
    tab.visit(address)
    expect tab.has_text(css(".part-panel"), advice[1])
  })
}

test "a report that's overtaken by a recut doesn't call back the replacement"
    with scenarios, test_tabs {
  play(() => {
    Shop { bo, fay, sam, alder, .. } = open_shop()
    _ = spoil(fay, part_in(alder, "W1 Door"))
    tab = bo.open_tab(address_of(part_in(alder, "W1 Door")))
    expect tab.has_text(css(".notice"), "The saw already owes this part, in entry 1.")
    tab.click("Chipped edge")
    tab.set_network(:late_request(2s))
    tab.click("Report it spoiled")
    sam.send(marking(sam, [1]))
    wait(3s)
    tab.set_network(:ok)
    wait(15s)
    expect tab.has_text(css(".messages"), "This part has just been recut.")
    expect tab.has_text(css(".notice"), "Recut by Sam")
    expect bo.send(Server.log.for_cabinet(cabinet_in(alder, "W1"))).size == 1

    // Bo looks at the replacement, and it's chipped too.
    tab.click("Report it spoiled")
    expect tab.texts(css(".entry h3")) == ["Entry 2", "Entry 1"]
    expect tab.texts(css(".entry .badge")) == ["Owed", "Recut"]
  })
}

test "a report that was begun before a recut doesn't call back the new set after a reload"
    with scenarios, test_tabs {
  play(() => {
    Shop { bo, fay, sam, alder, .. } = open_shop()
    _ = spoil(fay, part_in(alder, "B2 Top drawer front"))
    tab = bo.open_tab(address_of(part_in(alder, "B2 Top drawer front")))
    tab.click("Chipped edge")
    tab.type("Note", "Bottom left corner")
    sam.send(marking(sam, [1]))
    tab.reload()
    tab.click("Report it spoiled")
    expect bo.send(Server.saw.tally()).parts == 0
    expect tab.screen().contains("Bottom left corner")
  })
}

// The ways to break off a report and come back to it.
type Interruption = none_at_all | phone_locked | offline | reload | link_and_back | closed_tab

test "however it's interrupted, a report is only sent for the piece that it was begun on"
    with scenarios, test_tabs {
  set_time_limit(2m)
  (interruption, is_recut) = (Interruption.all[each(0..Interruption.all.size)], each(true, false))
  play(() => {
    Shop { bo, fay, sam, alder, .. } = open_shop()
    door = part_in(alder, "W1 Door")
    address = address_of(door)
    _ = spoil(fay, door)
    var tab = bo.open_tab(address)
    tab.click("Chipped edge")
    tab.type("Note", "Bottom left corner")
    match interruption {
      :none_at_all | :reload => {}
      :phone_locked => tab.hide()
      :offline => tab.set_network(:offline)
      :link_and_back => tab.click("Log")
      :closed_tab => {
        tab.hide()  // A real tab is hidden as it's closed, which is when its typing is stored.
        tab.close()
      }
    }

    if is_recut { sam.send(marking(sam, [1])) }
    wait(20s)
    match interruption {
      :none_at_all => {}
      :phone_locked => tab.show()
      :offline => tab.set_network(:ok)
      :reload => tab.reload()
      :link_and_back => tab.back()
      :closed_tab => tab = bo.open_tab(address)
    }

    wait(20s)
    tab.click("Report it spoiled")
    notes = bo.send(Server.log.for_cabinet(door.cabinet_id))
      .map(entry => entry.reports.map(report => report.note))
    if is_recut {
      expect notes == [[""]]
      expect tab.screen().contains("Bottom left corner")  // in the form, or quoted in a notice
    } else {
      expect notes == [["", "Bottom left corner"]]
    }
  })
}

test "a report is saved once, whatever the network does" with scenarios, test_tabs {
  play(() => {
    Shop { bo, alder, .. } = open_shop()
    tab = bo.open_tab(address_of(part_in(alder, "W1 Door")))
    tab.click("Chipped edge")
    tab.set_network(each(:lost_request(1), :lost_reply(1), :repeat(5s)))
    tab.click("Report it spoiled")
    wait(45s)
    expect tab.count(css(".entry")) == 1 and tab.count(css(".reports li")) == 1
  })
}

test "a slow report doesn't close the next part's form when it's saved" with scenarios, test_tabs {
  play(() => {
    Shop { bo, alder, .. } = open_shop()
    tab = bo.open_tab(address_of(part_in(alder, "W1 Door")))
    tab.click("Chipped edge")
    tab.set_network(:late_request(3s))
    tab.click("Report it spoiled")
    tab.click("5. Back")
    tab.click("Wrong size")
    tab.type("Note", "10 mm short")
    wait(20s)
    expect tab.address().ends_with("?part=5")
    expect tab.is_checked("Wrong size") and tab.value("Note") == "10 mm short"
  })
}

test "whenever a report's answer comes, the next report is saved as it was told too"
    with scenarios, test_tabs {
  set_time_limit(5m)
  play(() => {
    Shop { bo, alder, .. } = open_shop()
    door = part_in(alder, "W1 Door")
    tab = bo.open_tab(address_of(door))
    tab.click("Chipped edge")
    tab.set_network(each(:ok, :late_request(5s), :late_reply(5s), :lost_request(2), :lost_reply(2)))
    tab.click("Report it spoiled")
    if tab.is_visible("Close") { tab.click("Close") }

    (balloon, label) = each(("5. Back", "W1 back"), ("1. Door", "W1 door"))
    tab.click(balloon)
    tab.click("Wrong size")
    tab.type("Note", "10 mm short")
    wait(each(1s, 30s))
    tab.click("Report it spoiled")
    wait(30s)

    saved =
      bo.send(Server.log.for_cabinet(door.cabinet_id)).reversed().flat_map(entry => entry.reports)
    expect saved.map(report => "{report.part_label}, {report.cause.name}: {report.note}")
      == ["W1 door, chipped: ", "{label}, wrong_size: 10 mm short"]
    expect tab.count(css(".part-panel")) == 0
  })
}

test "a part that has been recut twice names the latest recut" with scenarios, test_tabs {
  play(() => {
    Shop { bo, sam, alder, .. } = open_shop()
    for times_recut in 0..2 {
      receipt = spoil(bo, part_in(alder, "W1 Door"), times_recut: times_recut)
      sam.send(marking(sam, [receipt.number]))
      scenarios.wait(2h + 1m)
    }

    tab = bo.open_tab(address_of(part_in(alder, "W1 Door")))
    expect tab.has_text(css(".notice"), "Recut by Sam, 2 hours ago.")
      and tab.is_visible("Recut 2 times")
  })
}

// ## A report that isn't saved

const send_again = "Alder Street W3 left door may not have been reported, as the server couldn't be reached. Send it again."

test "on a phone that's offline, the word to send a report again stays until it's dismissed"
    with scenarios, test_tabs {
  set_time_limit(2m)
  play(() => {
    Shop { bo, alder, .. } = open_shop()
    (width, height) = each((390, 844), (360, 740))
    tab = bo.open_tab(address_of(part_in(alder, "W3 Left door")))
    tab.resize(width, height)
    tab.set_frame_rate(4)
    tab.click("Chipped edge")
    tab.set_network(:offline)
    tab.click("Report it spoiled")
    wait(1m)
    expect is_in_sight(tab, send_again, width, height)

    tab.click("Close")
    expect is_in_sight(tab, send_again, width, height)
    tab.set_network(:ok)
    wait(5m)
    expect is_in_sight(tab, send_again, width, height)
    tab.click("Dismiss this warning")
    expect not tab.is_visible(send_again) and bo.send(Server.saw.tally()).parts == 0

    tab.click("1. Left door")
    tab.click("Chipped edge")
    tab.click("Report it spoiled")
    expect tab.is_visible("Reported. It's on the saw's list as entry 1.")
    expect bo.send(Server.log.one(1)).reports.size == 1
  })
}

test "on a small phone, the reason why a note is refused is in sight" with scenarios, test_tabs {
  set_time_limit(2m)
  play(() => {
    Shop { bo, alder, .. } = open_shop()
    tab = bo.open_tab(address_of(part_in(alder, "B2 Middle drawer front")))
    tab.resize(390, 664)
    tab.click("Something else")
    tab.click("Report it spoiled")
    expect is_in_sight(tab, "Say what happened.", 390, 664)
    tab.type("Note", "Split ".repeat(58) + "up")
    tab.click("Report it spoiled")
    expect is_in_sight(tab, "Keep the note to 300 characters.", 390, 664)
    expect bo.send(Server.saw.tally()).parts == 0
  })
}

table Mishap   | reason: Str {
  no_cause     | "Choose what happened."
  no_note      | "Say what happened."
  long_note    | "Keep the note to 300 characters."
  recut_before | "That wasn't saved, because this has changed since you opened it."
  recut_on_way | "This part has just been recut."
  offline      | send_again
  silent_line  | send_again
  server_down  | send_again
}

// The panel is as crowded as it gets: it lists long reports, and another report's toast is up.
test "however a report fails, and on whatever screen, the reason is in sight"
    with scenarios, test_tabs {
  set_time_limit(5m)
  mishap = Mishap.all[each(0..Mishap.all.size)]
  (width, height) = each((320, 568), (390, 844), (844, 390), (1_024, 600), (1_280, 900))
  play(() => {
    Shop { bo, fay, sam, alder, .. } = open_shop()
    for _ in 0..4 {
      _ = spoil(fay, part_in(alder, "W3 Left door"), note: "Split ".repeat(50))
    }

    tab = bo.open_tab(address_of(part_in(alder, "W3 Right door")))
    tab.resize(width, height)
    tab.set_frame_rate(4)
    tab.click("Chipped edge")
    tab.click("Report it spoiled")
    tab.press_in("1. Left door", "enter")

    if mishap is not :no_cause {
      tab.press_in(if mishap is :no_note { "Something else" } else { "Chipped edge" }, "space")
    }

    match mishap {
      :no_cause | :no_note => {}
      :long_note => tab.paste("Note", "Split ".repeat(200))
      :recut_before => {
        sam.send(marking(sam, [1], shown: [1, 2, 3]))
        wait(2s)
      }
      :recut_on_way => tab.set_network(:late_request(1s))
      :offline => tab.set_network(:offline)
      :silent_line => tab.set_network(:lost_request(1_000), only: "/_calls/")
      :server_down => kill()
    }

    tab.press_in("Report it spoiled", "enter")
    if mishap is :recut_on_way { sam.send(marking(sam, [1], shown: [1, 2, 3])) }
    wait(if mishap.reason == send_again { 35s } else { 2s })
    expect is_in_sight(tab, mishap.reason, width, height)
    wait(20s)
    expect is_in_sight(tab, mishap.reason, width, height)
  })
}

// Where someone goes after pressing "Report it spoiled".
type Errand = stays | closes | next_part | another_screen

test "wherever they go, and whenever, someone whose report was lost is told so"
    with scenarios, test_tabs {
  set_time_limit(5m)
  (errand, delay) = (Errand.all[each(0..Errand.all.size)], each(1s, 35s))
  (width, height) = each((360, 640), (1_280, 720))
  play(() => {
    Shop { bo, alder, .. } = open_shop()
    tab = bo.open_tab(address_of(part_in(alder, "W3 Left door")))
    tab.resize(width, height)
    tab.set_frame_rate(4)
    tab.click("Chipped edge")
    tab.set_network(:offline)
    tab.click("Report it spoiled")
    wait(delay)
    if errand is not :stays { tab.click("Close") }
    match errand {
      :stays => {}
      :closes => tab.focus(css(".parts-key tr:last-child button"))
      :next_part => tab.press_in("2. Right door", "enter")
      :another_screen => tab.press_in("Log", "enter")
    }

    wait(1m)
    expect is_in_sight(tab, send_again, width, height)
    if errand is :next_part {
      tab.click("Report it spoiled")
      expect is_in_sight(tab, Mishap.no_cause.reason, width, height)
    }

    tab.set_network(:ok)
    wait(20s)
    tab.reload()
    expect is_in_sight(tab, send_again, width, height) and bo.send(Server.saw.tally()).parts == 0
  })
}

test "the warning names each part that wasn't sent, until that part's report is saved"
    with scenarios, test_tabs {
  play(() => {
    Shop { bo, alder, .. } = open_shop()
    tab = bo.open_tab("/cabinets/{cabinet_in(alder, "W3")}")
    tab.set_network(:offline)
    for balloon in ["1. Left door", "2. Right door", "1. Left door"] {
      tab.click(balloon)
      tab.click("Chipped edge")
      tab.click("Report it spoiled")
      wait(35s)
    }

    expect tab.is_visible(
      "Alder Street W3 left door and Alder Street W3 right door may not have been reported, as the server couldn't be reached. Send them again."
    )
    tab.set_network(:ok)
    tab.click("Report it spoiled")
    expect tab.is_visible(send_again.replace("left", "right"))
    expect bo.send(Server.log.one(1)).reports.size == 1 and bo.send(Server.saw.tally()).parts == 1
  })
}

fn sign_out(tab: BrowserTab) {
  tab.click("Account")
  tab.click("Sign out")
}

test "on a shared tablet, the warning is only for the person whose report was lost"
    with scenarios, test_tabs {
  set_time_limit(2m)
  play(() => {
    Shop { foreman, alder, .. } = open_shop()
    tab = open_tab(address_of(part_in(alder, "W3 Left door")))
    sign_in_by_form(tab, "Bo", "a-password")
    tab.click("Chipped edge")
    tab.set_network(:offline)
    tab.click("Report it spoiled")
    wait(35s)
    tab.click("Close")
    tab.set_network(:ok)
    wait(15s)
    expect tab.is_visible(send_again)
    tab.set_printing(true)
    expect not tab.is_visible(send_again)
    tab.set_printing(false)

    sign_out(tab)
    expect tab.is_visible("Sign in") and not tab.is_visible(send_again)
    sign_in_by_form(tab, "Fay", "a-password")
    expect tab.is_visible("Spray away") and not tab.is_visible(send_again)
    sign_out(tab)
    sign_in_by_form(tab, "Bo", "a-password")
    expect tab.is_visible(send_again) and foreman.send(Server.saw.tally()).parts == 0
  })
}

test "a report that's refused as its session ends says so, before and after signing in again"
    with scenarios, test_tabs {
  set_time_limit(2m)
  play(() => {
    (Shop { foreman, alder, .. }, (cy, id)) = (open_shop(), invited("Cy"))
    tab = cy.open_tab(address_of(part_in(alder, "B2 Middle drawer front")))
    tab.resize(360, 640)
    tab.click("Chipped edge")
    tab.set_network(:late_request(1s))
    tab.click("Report it spoiled")
    for is_disabled in [true, false] { foreman.send(Server.people.set_disabled(id, is_disabled)) }
    wait(5s)
    expect is_in_sight(tab, "Your session has ended.", 360, 640)
    sign_in_by_form(tab, "Cy", "a-password")
    expect is_in_sight(tab, "You're signed in now. Please try again.", 360, 640)
    expect foreman.send(Server.saw.tally()).parts == 0
  })
}
