// These tests break each rule on purpose. The mutations never do, so nothing else would notice if a
// rule were weakened or removed.
import ./entry { Report }
import ./testing/rows {
  begun, closing, cuts, drawer_base, owed, part, report_by, sample_state, signed, stack,
}
import ./testing/sample_shop { walnut }

fn is_allowed(role: Role, make_edit: fn(edit State), before: State = sample_state()) -> Bool {
  var after = copy before, tx = saved_state.fake_tx(role.name, Moment.epoch(), role.rank())
  make_edit(edit after)
  saved_state.run_rules(before, after, edit tx)
  tx.broken_rule is none
}

fn may_save(role: Role, number: Int, entry: Entry) -> Bool {
  is_allowed(role, db => db.entries.put(number, entry))
}

test "only the foreman sets someone else's name" (role: Role) {
  expect is_allowed(role, db => db.names.put(role.name, "Me"))
  expect is_allowed(role, db => db.names.put("ann", "Ann")) == (role is :foreman)
}

test "only the foreman sets up kitchens" (role: Role) {
  renamed = Kitchen { name: "Oak Lane", finish: walnut }
  expect is_allowed(role, db => db.kitchens.put(each("elm", "oak"), renamed)) == (role is :foreman)
  expect is_allowed(role, db => db.cabinets.put("b9", drawer_base("B9"))) == (role is :foreman)
  expect is_allowed(role, db => db.sets.remove("b2")) == (role is :foreman)
}

test "a kitchen's materials don't change" {
  cherry = Kitchen { name: "Oak Lane", finish: Finish { ..walnut, fronts: :cherry } }
  expect is_allowed(:foreman, db => db.kitchens.put("oak", cherry))
  expect not is_allowed(:foreman, db => db.kitchens.put("elm", cherry))
}

test "no kitchen takes another's name" {
  twin = Kitchen { name: each("Elm Road", " elm ROAD "), finish: walnut }
  expect is_allowed(:foreman, db => db.kitchens.put("elm", twin))
  expect not is_allowed(:foreman, db => db.kitchens.put("oak", twin))
  expect not is_allowed(:foreman, db => {
    for id in ["elm", "oak"] {
      db.kitchens.put(id, Kitchen { name: "Oak Lane", finish: walnut })
    }
  })
}

test "a set doesn't change while its fronts are owed" {
  expect not is_allowed(:foreman, db => db.sets.remove("b1"))
  shorter = GrainSet { kitchen_id: "elm", part_ids: [part("b1", 1), part("b1", 2)] }
  expect not is_allowed(:foreman, db => db.sets.put("b1", shorter))
}

test "a cabinet in the log is kept, with its code and its plan" {
  expect is_allowed(:foreman, db => db.cabinets.remove("b2"))
  expect not is_allowed(:foreman, db => db.cabinets.remove("b1"))
  expect not is_allowed(:foreman, db => db.cabinets.put("b1", drawer_base("B9")))
  var changed = drawer_base("b1")
  expect is_allowed(:foreman, db => db.cabinets.put("b1", changed))
  match each(0..3) {
    0 => changed.plan.width = 601
    1 => changed.plan.design = :two_drawers
    else => changed.kitchen_id = "oak"
  }

  expect not is_allowed(:foreman, db => db.cabinets.put("b1", changed))
}

// B2 isn't in the log.
fn may_change_b2(make_edit: fn(edit Cabinet)) -> Bool {
  var cabinet = drawer_base("b2")
  make_edit(edit cabinet)
  is_allowed(:foreman, db => db.cabinets.put("b2", cabinet))
}

test "a part's number never comes to mean another part" {
  expect not may_change_b2(it => it.parts.swap(3, 4))  // The two sides are cut alike.
  expect not may_change_b2(it => it.parts.truncate(20))
  expect not may_change_b2(it => { it.parts[3].name = "End panel" })
  expect not may_change_b2(it => { it.parts[3].kind = :door })
  expect not may_change_b2(it => { it.parts[3].block.depth -= 20 })
}

test "only an extra that's in no entry and no set is removed, and then for good" {
  // B1 has three extras. The first is in a closed entry, the second in a set, and the third is
  // idle.
  var before = sample_state(), cabinet = drawer_base("b1")
  for name in ["End panel", "Filler", "Valance"] {
    cabinet.parts.push(Part { ..cabinet.parts[0], name, kind: :sprayed_extra })
  }

  before.cabinets.put("b1", cabinet)
  before.entries.put(1, Entry { ..closing, part_ids: [part("b1", 22)], recut: signed(:sawyer) })
  before.sets.put("new", GrainSet { kitchen_id: "elm", part_ids: [part("b1", 23), part("b1", 5)] })
  for number in [0, 4, 22, 23, 24, 25] {
    expect is_allowed(
      :foreman,
      db => db.cabinets.put("b1", Cabinet { ..cabinet, removed: [number] }),
      before: before,
    ) == (number == 24)
  }

  before.cabinets.put("b1", Cabinet { ..cabinet, removed: [24] })
  expect not is_allowed(:foreman, db => db.cabinets.put("b1", cabinet), before: before)
}

test "a part's size and sheet only change by a correction" (role: Role) {
  var shorter = drawer_base("b1")
  was = shorter.parts[3].cut()
  shorter.parts[3].size.length = 700
  record = Correction { number: 4, was, now: shorter.parts[3].cut(), made: signed(role) }
  expect is_allowed(role, db => db.cabinets.put("b1", Cabinet { ..shorter, corrections: [record] }))
    == (role is :foreman)

  untrue: List<List<Correction>> = [
    [],
    [record, record],
    [Correction { ..record, number: 5 }],
    [Correction { ..record, was: record.now }],
    [Correction { ..record, now: was }],
    [Correction { ..record, made: Signature { ..record.made, user_id: "ann" } }],
  ]
  for corrections in untrue {
    expect not is_allowed(role, db => db.cabinets.put("b1", Cabinet { ..shorter, corrections }))
  }

  expect not may_change_b2(it => it.corrections.push(record))
  expect not is_allowed(role, db => db.cabinets.put("b9", Cabinet {
    ..shorter,
    code: "B9",
    corrections: [record],
  }))
}

test "each part that one change corrects has one record of its own" {
  var before = sample_state(), cabinet = drawer_base("b1")
  cut = cabinet.parts[3].cut()
  older = Correction { number: 4, was: cut, now: cut, made: signed(:foreman) }
  before.cabinets.put("b1", Cabinet { ..cabinet, corrections: [older] })
  for edit panel in cabinet.parts[..2] { panel.stock.thickness = 22 }
  [top, middle, same] = [1, 2, 3].map(number => Correction {
    number,
    was: cuts([part("b1", number)])[0],
    now: cabinet.parts[number - 1].cut(),
    made: signed(:foreman),
  }) else panic("three fronts")

  tried: List<List<Correction>> = [
    [older, top, middle],
    [older, top],
    [older, middle],
    [older, top, top],
    [older, top, middle, middle],
    [older, top, middle, same],
    [older, top, Correction { ..middle, was: top.was }],
    [older, top, Correction { ..middle, made: signed(:sawyer) }],
    [top, middle],
    [same, top, middle],
  ]
  for i, corrections in tried {
    saved = Cabinet { ..cabinet, corrections }
    expect is_allowed(:foreman, db => db.cabinets.put("b1", saved), before: before) == (i == 0)
  }
}

test "a new entry is for the spoiled part's whole set, and nothing else" {
  (front, side) = (part("b2", 1), part("b2", 4))
  expect may_save(:finisher, 3, begun(stack("b2"), [report_by(:finisher, front)]))
  expect may_save(:finisher, 3, begun([side], [report_by(:finisher, side)]))
  expect not may_save(:finisher, 3, begun([front], [report_by(:finisher, front)]))
  expect not may_save(:finisher, 3, begun([side, front], [report_by(:finisher, side)]))
  expect not may_save(:finisher, 3, Entry {
    ..begun(stack("b2"), []),
    closed_with: cuts(stack("b2")),
  })
}

test "an entry records the sizes that it begins and closes with" {
  fresh = begun(stack("b2"), [report_by(:finisher, part("b2", 1))])
  wrong: List<List<Cut>> = [[], cuts(stack("b1")).reversed(), cuts(stack("b1")[..2])]
  for given in wrong {
    expect not may_save(:finisher, 3, Entry { ..fresh, began_with: given })
    expect not may_save(:finisher, 2, Entry { ..owed, began_with: given })
    expect not may_save(:sawyer, 2, Entry { ..owed, recut: signed(:sawyer), closed_with: given })
    reports = [Report { ..owed.reports[0], withdrawn: signed(:foreman) }]
    expect not may_save(:foreman, 2, Entry { ..owed, reports, closed_with: given })
  }
}

test "a part is owed only once" {
  db = sample_state()
  expect db.entries.has_conflict(3, Entry { ..owed, part_ids: [part("b1", each(1, 2, 3))] })
  expect not db.entries.has_conflict(3, Entry { ..owed, part_ids: stack("b2") })
}

test "an old entry is kept as it was" (role: Role) {
  expect not is_allowed(role, db => db.entries.remove(each(1, 2)))
  expect not may_save(role, 2, Entry { ..owed, part_ids: [part("b1", 2)] })
  reports = owed.reports + [report_by(role, part("b1", 1))]
  expect may_save(role, 2, Entry { ..owed, reports })
  expect not may_save(role, 1, Entry { ..closing, reports, recut: signed(:sawyer) })
}

test "nobody forges or rewrites a report" {
  first = owed.reports[0]
  tampered: List<List<Report>> = [
    [],
    [Report { ..first, cause: :missing }],
    [Report { ..first, withdrawn: signed(:bench_hand) }],
    [first, report_by(:finisher, first.part_id)],
  ]

  for reports in tampered {
    expect not may_save(:foreman, 2, Entry { ..closing, reports })
  }
}

test "only its author or the foreman withdraws a report" (role: Role) {
  reports = [Report { ..owed.reports[0], withdrawn: signed(role) }]
  expect may_save(role, 2, Entry { ..closing, reports }) == (role is :bench_hand | :foreman)
}

test "only the sawyer marks parts recut, in their own name" (role: Role) {
  expect may_save(role, 2, Entry { ..closing, recut: signed(role) }) == (role is :sawyer)
  expect not may_save(:sawyer, 2, Entry { ..closing, recut: signed(:foreman) })
}
