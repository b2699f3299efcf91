// Three kitchens to try the log on. They're made by the same mutations as the foreman's own.
import calls
import unicode
import server/backend { Tx }
import ../share/designs { Design, Plan, Width }
import ../share/materials { Finish }
import ../share/parts { PartId }
import ./access
import ./grain_sets
import ./setup
import ./sound
import ./state { CabinetCode, KitchenName, State }

// Each set lists its fronts by their cabinet's code and their number in it.
data Sample {
  name: KitchenName,
  finish: Finish,
  cabinets: List<(CabinetCode, Design, Width)>,
  sets: List<List<(Text, Int)>>,
}

const alder_street = Sample {
  name: "Alder Street",
  finish: Finish { fronts: :white_oak, grain: :upright, carcass: :birch_ply },
  cabinets: [
    ("T1", :pantry, 600),
    ("B1", :drawer_and_door, 450),
    ("B2", :three_drawers, 600),
    ("B3", :sink_base, 900),
    ("B4", :two_drawers, 800),
    ("W1", :wall_cabinet, 450),
    ("W2", :wall_cabinet, 600),
    ("W3", :wall_cabinet, 900),
    ("W4", :wall_cabinet, 800),
  ],
  sets: [
    [("T1", 1), ("T1", 2)],
    [("B1", 1), ("B1", 2)],
    [("B2", 1), ("B2", 2), ("B2", 3)],
    [("B4", 1), ("B4", 2)],
  ],
}

// Here the grain runs sideways, so a set crosses from one cabinet to the next.
const harbor_loft = Sample {
  name: "Harbor Loft",
  finish: Finish { fronts: :walnut, grain: :across, carcass: :birch_ply },
  cabinets: [
    ("B1", :three_drawers, 750),
    ("B2", :three_drawers, 750),
    ("B3", :sink_base, 800),
    ("W1", :wall_cabinet, 600),
    ("W2", :wall_cabinet, 1_100),
    ("W3", :wall_cabinet, 600),
    ("T1", :pantry, 900),
  ],
  sets: [
    [("B1", 1), ("B2", 1), ("B3", 1)],
    [("B1", 2), ("B2", 2)],
    [("B1", 3), ("B2", 3)],
    [("W1", 1), ("W2", 1), ("W2", 2), ("W3", 1)],
  ],
}

const mill_cottage = Sample {
  name: "Mill Cottage",
  finish: Finish { fronts: :mdf, grain: :upright, carcass: :melamine },
  cabinets: [
    ("B1", :door_base, 500),
    ("B2", :sink_base, 800),
    ("B3", :three_drawers, 500),
    ("B4", :drawer_and_door, 900),
    ("W1", :wall_cabinet, 500),
    ("W2", :wall_cabinet, 800),
    ("W3", :wall_cabinet, 500),
  ],
  sets: [],
}

export mutation load(edit db: State, edit tx: Tx) {
  access.permit(tx.role, :set_up_kitchens)
  if db.kitchens.size() > 0 {
    fail calls.invalid("The samples are only for a shop with no kitchens.")
  }

  for sample in [alder_street, harbor_loft, mill_cottage] {
    invariant has_no_twins(db)
    invariant only_adds_cabinets(old db, db)
    invariant only_adds_idle_sets(old db, db)

    add(edit db, edit tx, sample)
  }
}

fn add(edit db: State, edit tx: Tx, sample: Sample) {
  claim if succeeds and sound.is_sound(old db) { sound.is_sound(db) }
  claim if succeeds and has_no_twins(old db) { has_no_twins(db) }
  claim if succeeds { only_adds_cabinets(old db, db) }
  claim if succeeds { only_adds_idle_sets(old db, db) }

  kitchen_id = setup.add_kitchen(edit db, edit tx, sample.name, sample.finish)
  var ids = Map<Text, Text>()
  for (code, design, width) in sample.cabinets {
    invariant only_adds_cabinets(old db, db)

    ids[code] = setup.add_cabinet(edit db, edit tx, kitchen_id, code, Plan.usual(design, width))
  }

  for fronts in sample.sets {
    invariant only_adds_idle_sets(old db, db)

    part_ids = fronts.map(((code, number)) => {
      PartId {
        cabinet_id: ids.get(code) else panic("a sample's sets are of its own cabinets"),
        number,
      }
    })

    grain_sets.add(edit db, edit tx, part_ids)
  }
}

spec fn has_no_twins(db: State) -> Bool {
  every id, kitchen in db.kitchens.contents() {
    every other_id, other in db.kitchens.contents() {
      id == other_id or unicode.name_key(kitchen.name) != unicode.name_key(other.name)
    }
  }
}

// The old cabinets are as they were, and the new ones are as they were designed.
spec fn only_adds_cabinets(before: State, after: State) -> Bool {
  every id: Text {
    if before.cabinets.row(id) is some(was) {
      after.cabinets.row(id) == was
    } else if after.cabinets.row(id) is some(added) {
      added.removed.is_empty() and added.corrections.is_empty()
    } else {
      true
    }
  }
}

// The log and the old sets are as they were, and no front of a new set is owed.
spec fn only_adds_idle_sets(before: State, after: State) -> Bool {
  identical(after.entries, before.entries) and every key: Text {
    if before.sets.row(key) is some(was) {
      after.sets.row(key) == was
    } else if after.sets.row(key) is some(added) {
      every id in added.part_ids { not before.owes(id) }
    } else {
      true
    }
  }
}
