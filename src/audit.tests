// Each test spoils a sound shop in one way. The audit is proved to agree with sound.stet, so these
// would also notice if that were weakened.
import ./state { Cabinet, Kitchen, drawer_base, finish, part, sample_state, stack }
import ../share/materials { Stock }

fn is_sound_after(make_edit: fn(edit State)) -> Bool {
  var db = sample_state()
  db.kitchens.insert("oak", Kitchen { name: "Oak Lane", finish })
  db.cabinets.insert("b3", drawer_base("B3"))
  db.cabinets.insert("oak-b1", Cabinet { ..drawer_base("B1"), kitchen_id: "oak" })
  make_edit(edit db)
  is_sound(db)
}

fn set_of(part_ids: List<PartId>) -> GrainSet { GrainSet { kitchen_id: "elm", part_ids } }

test "a cabinet's kitchen exists" {
  expect is_sound_after(db => db.cabinets.remove("oak-b1"))
  expect not is_sound_after(db => db.kitchens.remove("oak"))
}

test "a set is two or more fronts that exist, in its kitchen and in no other set" {
  top = part("b3", 1)
  expect is_sound_after(db => db.sets.put("new", set_of([top, part("b3", 3)])))
  others = [top, part("b3", 4), part("b3", 99), part("gone", 1), part("oak-b1", 1), part("b2", 1)]
  for other in others {
    expect not is_sound_after(db => db.sets.put("new", set_of([top, other])))
  }

  expect not is_sound_after(db => db.sets.put("new", set_of([top])))
  expect not is_sound_after(db => db.sets.put("new", set_of(stack("oak-b1"))))
  expect not is_sound_after(db => db.cabinets.remove("b2"))
}

test "a set's fronts share a kind of sheet that has grain" {
  var mixed = drawer_base("B2"), painted = drawer_base("B2")
  mixed.parts[2].stock =
    each(Stock { material: :cherry, thickness: 19 }, Stock { material: :walnut, thickness: 22 })
  for edit saved in painted.parts { saved.stock.material = :mdf }
  for cabinet in [mixed, painted] {
    expect not is_sound_after(db => db.cabinets.put("b2", cabinet))
  }
}
