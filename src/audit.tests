// Each test spoils a sound shop in one way. The audit is proved to agree with sound.stet, so these
// would also notice if that were weakened.
import ../share/materials { Stock }
import ./state { Cabinet, Kitchen }
import ./testing/rows { cuts, drawer_base, owed, part, report_by, sample_state, signed, stack }
import ./testing/sample_shop { walnut }

fn is_sound_after(make_edit: fn(edit State)) -> Bool {
  var db = sample_state()
  db.kitchens.insert("oak", Kitchen { name: "Oak Lane", finish: walnut })
  db.cabinets.insert("b3", drawer_base("B3"))
  db.cabinets.insert("oak-b1", Cabinet { ..drawer_base("B1"), kitchen_id: "oak" })
  make_edit(edit db)
  broken_rule(db) is none
}

fn set_of(part_ids: List<PartId>) -> GrainSet { GrainSet { kitchen_id: "elm", part_ids } }

test "a cabinet's kitchen exists" {
  expect is_sound_after(db => db.cabinets.remove("oak-b1"))
  expect not is_sound_after(db => db.kitchens.remove("oak"))
}

test "a set is two or more fronts that exist, in its kitchen and in no other set" {
  top = part("b3", 1)
  expect is_sound_after(db => db.sets.put("new", set_of([top, part("b3", 3)])))
  others = [top, part("b3", 4), part("b3", 99), part("gone", 1), part("oak-b1", 1), part("b2", 1)]
  for other in others {
    expect not is_sound_after(db => db.sets.put("new", set_of([top, other])))
  }

  expect not is_sound_after(db => db.sets.put("new", set_of([top])))
  expect not is_sound_after(db => db.sets.put("new", set_of(stack("oak-b1"))))
  expect not is_sound_after(db => db.cabinets.remove("b2"))
  expect not is_sound_after(db => db.cabinets.put("b2", Cabinet {
    ..drawer_base("B2"),
    removed: [2],
  }))
}

test "a set's fronts share a kind of sheet that has grain" {
  var mixed = drawer_base("B2"), painted = drawer_base("B2")
  mixed.parts[2].stock =
    each(Stock { material: :cherry, thickness: 19 }, Stock { material: :walnut, thickness: 22 })
  for edit saved in painted.parts { saved.stock.material = :mdf }
  for cabinet in [mixed, painted] {
    expect not is_sound_after(db => db.cabinets.put("b2", cabinet))
  }
}

// An owed entry for these parts, with a report on the first.
fn entry_for(part_ids: List<PartId>) -> Entry {
  Entry { part_ids, reports: [report_by(:finisher, part_ids[0])] }
}

fn is_sound_with(entry: Entry) -> Bool { is_sound_after(db => db.entries.put(3, entry)) }

test "a part is owed only once" {
  side = part("b1", 4)
  expect is_sound_with(entry_for([side]))
    and is_sound_with(Entry { ..owed, recut: signed(:sawyer) })
  expect not is_sound_with(owed)
  expect not is_sound_with(entry_for([side, side]))
  expect not is_sound_after(db => {
    for number in [3, 4] { db.entries.put(number, entry_for([side])) }
  })
}

test "what's owed is one whole set in its order, or one part that's in no set" {
  expect is_sound_with(entry_for(stack("b2")))
  wrong: List<List<PartId>> = [
    [part("b2", 1)],
    stack("b2").reversed(),
    stack("b2") + [part("b3", 1)],
    stack("b3"),
  ]
  for part_ids in wrong { expect not is_sound_with(entry_for(part_ids)) }
  expect not is_sound_after(db => db.sets.remove("b1"))
}

test "an entry has a report, and each is on one of its parts" {
  stray = report_by(:finisher, part("b2", 1))
  expect not is_sound_after(db => db.entries.put(2, Entry {
    ..owed,
    reports: owed.reports + [stray],
  }))

  expect not is_sound_with(Entry { ..owed, reports: [] })
}

test "even an old entry's parts exist, and are alike in all that's taken from its first" {
  front = part("b3", 1)
  recut = Entry { ..entry_for([front]), recut: signed(:sawyer) }
  expect is_sound_with(Entry { ..recut, part_ids: [front, part("b2", 1)] })
  for other in [front, part("b3", 0), part("gone", 1), part("oak-b1", 1), part("b3", 4)] {
    expect not is_sound_with(Entry { ..recut, part_ids: [front, other] })
  }

  var odd = drawer_base("B3")
  if each(true, false) { odd.parts[1].kind = :shelf } else { odd.parts[1].stock.thickness = 22 }
  expect not is_sound_after(db => {
    db.cabinets.put("b3", odd)
    db.entries.put(3, Entry { ..recut, part_ids: stack("b3") })
  })
}

test "a closed entry's sheet is the one that it closed with" {
  recut = Entry { ..entry_for(stack("b3")), recut: signed(:sawyer), closed_with: cuts(stack("b3")) }
  var changed = drawer_base("B3"), mixed = copy recut
  changed.parts[1].stock.thickness = 22
  mixed.closed_with[1].stock.thickness = 22
  expect not is_sound_with(mixed)
  expect is_sound_after(db => {
    db.cabinets.put("b3", changed)
    db.entries.put(3, recut)
  })
}

test "the log's numbers have no gaps" {
  expect not is_sound_after(db => db.entries.put(each(0, 4), entry_for([part("b3", 4)])))
}

test "the audit names the rule that's broken" {
  var db = sample_state()
  db.entries.put(3, owed)
  expect broken_rule(db) == "a part is owed only once"
}
