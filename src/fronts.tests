import tasks
import server/scenarios { TestClient }
import ./corrections { correct, sized }
import ./extras { add_extra }
import ./grain_sets
import ./kitchens { CabinetPlate }
import ./main { play }
import ./people { invited }
import ./reports { spoil }
import ./samples { Shop, cabinet_in, open_shop, part_in }
import ./saw { cuts_in, marking }

fn plate_of(reader: TestClient, cabinet_id: Str) -> CabinetPlate {
  reader.send(Server.kitchens.cabinet(cabinet_id))
}

// Changes the fronts from a form that's just been opened.
fn change_to(
  foreman: TestClient,
  cabinet_id: Str,
  material: Material,
  thickness: Thickness? = none,
) -> Bool {
  seen = plate_of(foreman, cabinet_id).corrections.size
  foreman.send(Server.fronts.change(cabinet_id, seen, Sheet { material, thickness }))
}

fn front_sheets(reader: TestClient, cabinet_id: Str) -> List<Text> {
  plate_of(reader, cabinet_id).cabinet.fronts.map(it => it.part.stock.label())
}

fn corrected_numbers(reader: TestClient, cabinet_id: Str) -> List<Int> {
  plate_of(reader, cabinet_id).corrections.map(it => it.number)
}

pub const cherry = Sheet { material: :cherry, thickness: none }

test "only the foreman changes the fronts" with scenarios {
  play(() => {
    Shop { bo, fay, sam, alder, .. } = open_shop()
    for hand in [bo, fay, sam] {
      expect change_to(hand, cabinet_in(alder, "B3"), :walnut) fails e and e.kind is :forbidden
    }
  })
}

test "a sprayed extra changes with the doors, and keeps its own thickness" with scenarios {
  play(() => {
    Shop { foreman, alder, .. } = open_shop()
    w4 = cabinet_in(alder, "W4")
    _ = add_extra(foreman, w4, "End panel", sized(720, 340, :white_oak, 38))
    _ = add_extra(foreman, w4, "Cleat", sized(700, 60), is_sprayed: false)
    foreman.send(Server.extras.remove(add_extra(foreman, w4, "Filler")))
    others = plate_of(foreman, w4).parts.filter(it => not it.part.is_front())

    expect change_to(foreman, w4, :mdf)
    plate = plate_of(foreman, w4)
    expect plate.cabinet.fronts.map(it => it.part.cut().label()) == [
      "716 × 396, Paint-grade MDF, 19 mm",
      "716 × 396, Paint-grade MDF, 19 mm",
      "720 × 340, Paint-grade MDF, 38 mm",
    ]
    expect plate.parts.filter(it => not it.part.is_front()) == others
    expect corrected_numbers(foreman, w4) == [1, 2, 10] and plate.removed == [12]
  })
}

test "only a correction of a front that the cabinet still has overtakes the form" with scenarios {
  play(() => {
    Shop { foreman, alder, .. } = open_shop()
    w3 = cabinet_in(alder, "W3")
    (filler, valance) = (add_extra(foreman, w3, "Filler"), add_extra(foreman, w3, "Valance"))
    correct(foreman, part_in(alder, "W3 Left side"), sized(700, 314))
    correct(foreman, part_in(alder, "W4 Left door"), sized(700, 396, :white_oak, 19))
    correct(foreman, filler, sized(700, 60, :white_oak, 19))
    correct(foreman, filler, sized(716, 60, :white_oak, 19), times: 1)
    for seen in 0..3 {
      expect foreman.send(Server.fronts.change(w3, seen, cherry)) fails e
        and e.message.starts_with("W3 filler has been corrected since you opened this form")
    }

    for never_seen in [-1, 4] {
      expect foreman.send(Server.fronts.change(w3, never_seen, cherry)) fails e
        and e.kind is :invalid
    }

    foreman.send(Server.extras.remove(filler))
    expect foreman.send(Server.fronts.change(w3, 0, cherry))
    expect corrected_numbers(foreman, w3)[3..] == [1, 2, valance.number]
  })
}

// ## Sets

test "a set that reaches another cabinet is never split between sheets" with scenarios {
  play(() => {
    Shop { foreman, bo, harbor, .. } = open_shop()
    (b3, before) = (cabinet_in(harbor, "B3"), bo.send(Server.kitchens.one(harbor.id)))
    refusal =
      "B3 false front is grain-matched with a front of another cabinet, so nothing was saved."
    expect change_to(foreman, b3, :cherry) fails e and e.message == "{refusal} Undo the set first."
    expect change_to(foreman, b3, :walnut, 22) fails e and e.message.starts_with(refusal)
    expect bo.send(Server.kitchens.one(harbor.id)) == before
      and corrected_numbers(bo, b3).is_empty()

    // The matched front is on this sheet already, so its set isn't in the way.
    correct(foreman, part_in(harbor, "B3 Left door"), sized(396, 536, :mdf, 19))
    expect change_to(foreman, b3, :walnut) and corrected_numbers(bo, b3) == [2, 2]

    _ = spoil(bo, part_in(harbor, "B1 Top drawer front"))
    expect change_to(foreman, b3, :cherry) fails e
      and e.message
        == "{refusal} Withdraw the reports in entry 1 and undo the set first, and then report it again."
    _ = foreman.send(Server.reports.withdraw(1, 0))
    foreman.send(Server.grain_sets.remove(harbor.sets[0].id))
    expect change_to(foreman, b3, :cherry)
    expect front_sheets(bo, b3) == List.filled(3, Text("Cherry veneer, 19 mm"))
  })
}

test "a refusal for the last front leaves the first ones as they were" with scenarios {
  play(() => {
    Shop { foreman, alder, .. } = open_shop()
    b3 = cabinet_in(alder, "B3")
    foreman.send(Server.grain_sets.add([
      part_in(alder, "W3 Right door"),
      part_in(alder, "B3 Right door"),
    ]))
    before = plate_of(foreman, b3)
    expect change_to(foreman, b3, :cherry) fails e
      and e.message.starts_with("B3 right door is grain-matched")
    expect plate_of(foreman, b3) == before
  })
}

test "matched fronts take any sheet that has grain, and the others once their set is undone"
    with scenarios {
  play(() => {
    Shop { foreman, alder, .. } = open_shop()
    b2 = cabinet_in(alder, "B2")
    for material in [Material.walnut, :cherry, :birch_ply, :white_oak] {
      expect change_to(foreman, b2, material, 22)
    }

    before = plate_of(foreman, b2)
    for material in [Material.mdf, :melamine] {
      expect change_to(foreman, b2, material) fails e
        and e.message
          == "B2 top drawer front is in a grain-matched set, and {material.label} has no grain, so nothing was saved. Undo the set first."
    }

    expect plate_of(foreman, b2) == before and before.kitchen.sets == alder.sets
    foreman.send(Server.grain_sets.remove(alder.sets[2].id))
    expect change_to(foreman, b2, :mdf)
    expect front_sheets(foreman, b2) == List.filled(3, Text("Paint-grade MDF, 22 mm"))
  })
}

// ## At the same moment

test "of a change of the fronts and a correction of one, just one is saved" with scenarios {
  play(() => {
    (shop, (deputy, _)) = (open_shop(), invited("Dee", :foreman))
    door = part_in(shop.alder, "W3 Right door")
    simulate(only: [], () => {
      racing = [
        shop.foreman.new_call(Server.fronts.change(door.cabinet_id, 0, cherry)),
        deputy.new_call(Server.corrections.add(door, 0, sized(716, 440, :white_oak, 19))),
      ]
      statuses = tasks.map_index(2, i => racing[i].send().status())
      sheet = if statuses[0] == 200 { "Cherry veneer, 19 mm" } else { "White oak veneer, 19 mm" }
      expect front_sheets(shop.bo, door.cabinet_id) == [sheet, sheet]
      expect (statuses, corrected_numbers(shop.bo, door.cabinet_id)) is ([200, 400], [1, 2])
        | ([400, 200], [2])
    })
  })
}

test "a set that's marked as its fronts change is recut on the old sheet or owed on the new"
    with scenarios {
  play(() => {
    Shop { foreman, bo, sam, alder, .. } = open_shop()
    _ = spoil(bo, part_in(alder, "B2 Middle drawer front"))
    simulate(only: [], () => {
      racing = [
        sam.new_call(marking(sam, [1])),
        foreman.new_call(Server.fronts.change(cabinet_in(alder, "B2"), 0, cherry)),
      ]
      statuses = tasks.map_index(2, i => racing[i].send().status())
      expect (statuses, bo.send(Server.saw.tally()).parts, cuts_in(bo, 1)[0].stock.material) is (
        [200, 200],
        0,
        :white_oak,
      ) | ([400, 200], 3, :cherry)
    })
  })
}
