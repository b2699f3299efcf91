import tasks
import server/rules
import server/saved_state
import server/scenarios { TestClient, kill, start }
import server/store
import ../share/cut_list
import ../share/materials { Material }
import ../share/measures { Span, Thickness }
import ./account { signed_in }
import ./entry { Report }
import ./kitchens
import ./main { main_on_old_log, play, scene_settings }
import ./people { invited }
import ./reports { spoil }
import ./samples { Shop, open_shop, part_in }
import ./saw { cuts_in, marking }
import ./setup { drawers, walnut }
import ./state { Cabinet, Kitchen }
import ./grain_sets

pub fn sized(
  length: Span,
  width: Span,
  material: Material = :birch_ply,
  thickness: Thickness = 18,
) -> Measures {
  Measures { length, width, material, thickness }
}

// Corrects a part that has been corrected this many times.
pub fn correct(foreman: TestClient, id: PartId, entered: Measures, times: Int = 0) {
  _ = foreman.send(Server.corrections.add(id, times, entered))
}

// A part's size and sheet, as its cabinet's key is sent them.
fn cut_of(reader: TestClient, id: PartId) -> Text {
  all = reader.send(Server.kitchens.cabinet(id.cabinet_id)).parts
  (all.first_where(it => it.id == id) else panic("no such part")).part.cut().label()
}

fn labels_in(reader: TestClient, number: Int) -> List<Text> {
  cuts_in(reader, number).map(cut => cut.label())
}

test "only the foreman corrects a part" with scenarios {
  play(() => {
    Shop { bo, fay, sam, alder, .. } = open_shop()
    for hand in [bo, fay, sam] {
      expect correct(hand, part_in(alder, "B3 Left side"), sized(720, 534)) fails e
        and e.kind is :forbidden
    }
  })
}

test "a closed entry keeps the size and the sheet that it closed with" with scenarios {
  play(() => {
    Shop { foreman, bo, sam, alder, .. } = open_shop()
    side = part_in(alder, "B3 Left side")
    sam.send(marking(sam, [spoil(bo, side).number]))
    correct_around_entry_2(foreman, side)
  })
}

// The part is a side of 720 × 554, which was recut in entry 1.
fn correct_around_entry_2(foreman: TestClient, side: PartId) {
  correct(foreman, side, sized(700, 554, :melamine, 16))
  expect foreman.send(Server.saw.tally()).parts == 0
  expect spoil(foreman, side, times_recut: 1).number == 2
  groups = foreman.send(Server.saw.recut_summary()).groups
  expect groups.map(group => group.stock.label()) == ["White melamine, 16 mm"]
  expect groups[0].entries[0].parts.map(part => part.size.label()) == ["700 × 554"]

  _ = foreman.send(Server.reports.withdraw(2, 0))
  correct(foreman, side, sized(690, 554, :melamine, 16), times: 1)
  for _ in 0..2 {
    expect cut_of(foreman, side) == "690 × 554, White melamine, 16 mm"
    expect labels_in(foreman, 2) == ["700 × 554, White melamine, 16 mm"]
    expect labels_in(foreman, 1) == ["720 × 554, Birch plywood, 18 mm"]
    kill()
    start(["OLD_ENTRY="])
  }
}

// The rows as they were saved before parts could be corrected.
data OldEntry { part_ids: List<PartId>, reports: List<Report>, recut: Signature? = none }

type OldState {
  kitchens: store.Table<Text, Kitchen> = store.Table(),
  cabinets: store.Table<Text, Cabinet> = store.Table(),
  entries: store.Table<Int, OldEntry> = store.Table(),
}

OldState is store.Tables

OldState is saved_state.Stored {
  fn rules(_before: OldState, _after: OldState, edit _tx: saved_state.Tx) {}
}

const old_side = PartId { cabinet_id: "b1", number: 4 }

// Saves one entry, for `old_side`.
pub fn save_old_log(status: entry.Status) {
  made = Signature { user_id: "gone", at: Moment.epoch() }
  var report = Report { part_id: old_side, cause: :wrong_size, note: "", made }
  if status is :released { report.withdrawn = made }
  var saved = OldEntry { part_ids: [old_side], reports: [report] }
  if status is :recut { saved.recut = made }

  older = saved_state.Database<OldState>.new()
  with saved_state.Store = older.open() {
    older.change(rules.no_caller(), (db, _) => {
      db.kitchens.insert("elm", Kitchen { name: "Elm Road", finish: walnut })
      all = cut_list.parts_of(drawers, walnut)
      db.cabinets.insert("b1", Cabinet { kitchen_id: "elm", code: "B1", plan: drawers, parts: all })
      db.entries.insert(1, copy saved)
    })
  }
}

test "so does one that was recut before parts could be corrected" with scenarios {
  scenarios.run(main_on_old_log, settings: scene_settings() + ["OLD_ENTRY=recut"], () => {
    correct_around_entry_2(signed_in("foreman"), old_side)
  })
}

test "and so does one that was released" with scenarios {
  scenarios.run(main_on_old_log, settings: scene_settings() + ["OLD_ENTRY=released"], () => {
    foreman = signed_in("foreman")
    for times in 0..2 {
      correct(
        foreman,
        old_side,
        sized(700, 554, :melamine, if times == 0 { 16 } else { 12 }),
        times: times,
      )
    }

    expect labels_in(foreman, 1) == ["720 × 554, Birch plywood, 18 mm"]
  })
}

test "a front in a set may be resized, but keeps its sheet" with scenarios {
  play(() => {
    Shop { foreman, bo, sam, alder, .. } = open_shop()
    top = part_in(alder, "B2 Top drawer front")
    _ = spoil(bo, part_in(alder, "B2 Middle drawer front"))
    correct(foreman, top, sized(170, 596, :white_oak, 19))
    for other in [sized(170, 596, :walnut, 19), sized(170, 596, :white_oak, 22)] {
      expect correct(foreman, top, other, times: 1) fails e
        and e.message
          == "B2 top drawer front is in a grain-matched set, so its sheet can't change. Undo the set first."
    }

    // Once the set is recut and undone, its entry is still on one sheet.
    sam.send(marking(sam, [1]))
    foreman.send(Server.grain_sets.remove(alder.sets[2].id))
    correct(foreman, top, sized(170, 596, :walnut, 22), times: 1)
    expect labels_in(bo, 1)
      == [170, 248, 284].map(length => "{length} × 596, White oak veneer, 19 mm")
  })
}

test "a door that's corrected to walnut can't be matched with oak" with scenarios {
  play(() => {
    Shop { foreman, alder, .. } = open_shop()
    door = part_in(alder, "B3 Left door")
    correct(foreman, door, sized(536, 446, :walnut, 19))
    expect foreman.send(Server.grain_sets.add([part_in(alder, "B3 False front"), door])) fails e
      and e.message == "B3 left door is cut from another kind of sheet."
  })
}

test "a form that was opened before a correction is refused, even if that was put back"
    with scenarios {
  play(() => {
    Shop { foreman, alder, .. } = open_shop()
    side = part_in(alder, "B3 Left side")
    correct(foreman, side, sized(720, 534))
    correct(foreman, side, sized(720, 554), times: 1)
    for entered in [sized(700, 554), sized(720, 554)] {
      expect correct(foreman, side, entered) fails e
        and e.message.starts_with("B3 left side has been corrected since you opened this form")
    }

    correct(foreman, part_in(alder, "B3 Right side"), sized(700, 554))
    expect cut_of(foreman, side) == "720 × 554, Birch plywood, 18 mm"
  })
}

// ## At the same moment

test "of two corrections of one part, just one is saved" with scenarios {
  play(() => {
    (shop, (deputy, _)) = (open_shop(), invited("Dee", :foreman))
    (side, entered) = (part_in(shop.alder, "T1 Left side"), [sized(2_030, 554), sized(2_040, 550)])
    simulate(only: [], () => {
      racing = [
        shop.foreman.new_call(Server.corrections.add(side, 0, entered[0])),
        deputy.new_call(Server.corrections.add(side, 0, entered[1])),
      ]
      statuses = tasks.map_index(2, i => racing[i].send().status())
      expect statuses.sorted() == [200, 400]
      expect cut_of(shop.bo, side) == entered[if statuses[0] == 200 { 0 } else { 1 }].cut().label()
    })
  })
}

test "a part that's corrected as it's marked is recut at the old size or owed at the new"
    with scenarios {
  play(() => {
    Shop { foreman, bo, sam, alder, .. } = open_shop()
    side = part_in(alder, "B3 Left side")
    _ = spoil(bo, side)
    simulate(only: [], () => {
      racing = [
        sam.new_call(marking(sam, [1])),
        foreman.new_call(Server.corrections.add(side, 0, sized(720, 534))),
      ]
      statuses = tasks.map_index(2, i => racing[i].send().status())
      expect (statuses, bo.send(Server.saw.tally()).parts, cuts_in(bo, 1)[0].size.width) is (
        [200, 200],
        0,
        554,
      ) | ([400, 200], 1, 534)
    })
  })
}
