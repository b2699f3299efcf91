import test_tabs { css }
import server/saved_state
import server/scenarios
import ./kitchens
import ./log
import ./main { play }
import ./reports
import ./roles { Role }
import ./setup
import ./testing/actions { spoil }
import ./testing/rows { drawer_base, part, sample_state, stack }
import ./testing/sample_shop { Shop, cabinet_in, open_shop, part_in }

test "a set is of two or more fronts with grain, from one kitchen and from no other set"
    with scenarios {
  play(() => {
    Shop { foreman, alder, harbor, mill, .. } = open_shop()
    door = part_in(alder, "W1 Door")
    mistakes: List<(List<PartId>, Text)> = [
      ([], "Choose two or more different fronts."),
      ([door], "Choose two or more different fronts."),
      ([door, door], "Choose two or more different fronts."),
      ([door, part_in(harbor, "B3 Left door")], "B3 left door is in another kitchen."),
      ([door, part_in(alder, "W1 Back")], "W1 back isn't a door or a drawer front."),
      ([door, part_in(alder, "B1 Door")], "B1 door is already in a set."),
      ([door, PartId { ..door, number: 0 }], "That cabinet has no such part."),
      ([part_in(mill, "W1 Door"), part_in(mill, "W3 Door")], "W1 door has no grain to match."),
    ]

    for (fronts, reason) in mistakes {
      expect foreman.send(Server.grain_sets.add(fronts)) fails e and e.message == reason
    }

    foreman.send(Server.grain_sets.add([part_in(alder, "W2 Door"), door]))
    sets = foreman.send(Server.kitchens.one(alder.id)).sets
    expect sets.size == 5 and sets[4].part_ids == [part_in(alder, "W2 Door"), door]
  })
}

test "only the foreman makes or undoes a set" with scenarios {
  play(() => {
    Shop { sam, alder, .. } = open_shop()
    doors = [part_in(alder, "W1 Door"), part_in(alder, "W2 Door")]
    expect sam.send(Server.grain_sets.add(doors)) fails e and e.kind is :forbidden
    expect sam.send(Server.grain_sets.remove(alder.sets[0].id)) fails e and e.kind is :forbidden
  })
}

test "a cabinet isn't removed until its fronts are out of their sets" with scenarios {
  play(() => {
    Shop { foreman, alder, .. } = open_shop()
    removal = Server.setup.remove_cabinet(cabinet_in(alder, "T1"))
    expect foreman.send(removal) fails e and e.message.contains("grain-matched set")
    foreman.send(Server.grain_sets.remove(alder.sets[0].id))
    foreman.send(removal)
    expect foreman.send(Server.kitchens.one(alder.id)).cabinets.size == 8
  })
}

test "the foreman makes a set by tapping its fronts in order, and undoes another"
    with scenarios, test_tabs {
  play(() => {
    Shop { foreman, bo, alder, .. } = open_shop()
    tab = foreman.open_tab("/kitchens/{alder.id}")
    tab.click("Match fronts")
    expect tab.count(css(".pick")) == 9 and tab.is_disabled("Save the set")
    for front in ["W3 right door", "W1 door", "W3 left door", "W1 door"] { tab.click(front) }
    tab.click("Save the set")
    tab.click("Undo T1 upper door → T1 lower door")
    tab.click("Undo the set")

    bench = bo.open_tab("/kitchens/{alder.id}")
    expect bench.count(css("main button")) == 0
    expect bench.texts(css(".sets li")) == [
      "B1 drawer front → B1 door",
      "B2 top drawer front → B2 middle drawer front → B2 bottom drawer front",
      "B4 top drawer front → B4 bottom drawer front",
      "W3 right door → W3 left door",
    ]
  })
}

test "fronts that were saved with different thicknesses can't share a sheet" {
  var db = sample_state(), thicker = drawer_base("B3")
  thicker.parts[1].stock.thickness = 22
  db.cabinets.insert("b3", thicker)
  var tx = saved_state.fake_tx("flo", Moment.epoch(), Role.foreman.rank())
  expect add(edit db, edit tx, stack("b3")) fails calls.CallError(e)
    and e.message == "B3 middle drawer front is cut from another kind of sheet."
  expect add(edit db, edit tx, [part("b3", 1), part("b3", 3)]) succeeds
}

// ## A set that was forgotten

const sink_fronts: List<Text> = ["B3 False front", "B3 Right door", "B3 Left door"]

fn advice(front: Str, number: Int) -> Text {
  "{front} is waiting to be recut alone, in entry {number}. To recut these fronts together, withdraw its reports, make the set, and report it again."
}

test "the foreman is told how to get a forgotten set recut together" with scenarios, test_tabs {
  play(() => {
    Shop { foreman, bo, alder, .. } = open_shop()
    for door in ["B3 Left door", "B3 Right door"] { _ = spoil(bo, part_in(alder, door)) }
    tab = foreman.open_tab("/kitchens/{alder.id}")
    tab.click("Match fronts")
    for front in ["B3 false front", "B3 right door", "B3 left door"] { tab.click(front) }
    tab.click("Save the set")
    expect tab.texts(css(".form-error")) == [advice("B3 right door", 2)]

    for number in [1, 2] { _ = foreman.send(Server.reports.withdraw(number, 0)) }
    tab.click("Save the set")
    _ = spoil(foreman, part_in(alder, "B3 Left door"))
    expect bo.send(Server.log.one(3)).parts.map(part => "B3 {part.name}") == sink_fronts
  })
}

type Pick = Int where 0 <= it < 3
type Picks = List<Pick> where it.size <= 6

test "whichever fronts are owed, a foreman who follows the advice gets them recut together" (
  spoiled: Picks,
  first: Pick,
  swaps_the_rest: Bool,
) with scenarios {
  set_time_limit(5m)
  play(() => {
    Shop { foreman, bo, alder, .. } = open_shop()
    fronts = sink_fronts.map(front => part_in(alder, front))
    for pick in spoiled { _ = spoil(bo, fronts[pick]) }
    var tapped = copy fronts
    tapped.swap(0, first)
    if swaps_the_rest { tapped.swap(1, 2) }

    entries = bo.send(Server.log.for_cabinet(cabinet_in(alder, "B3")))
    for front in tapped {
      owed = entries.first_where(entry => entry.parts[0].id == front) else continue
      expect foreman.send(Server.grain_sets.add(tapped)) fails e
        and e.message == advice(owed.reports[0].part_label, owed.number)
      for report in owed.reports {
        _ = foreman.send(Server.reports.withdraw(owed.number, report.position))
      }
    }

    foreman.send(Server.grain_sets.add(tapped))
    for pick in spoiled {
      entry = bo.send(Server.log.one(spoil(foreman, fronts[pick]).number))
      expect entry.number == entries.size + 1 and entry.parts.map(part => part.id) == tapped
    }
  })
}
