import ./designs { Design }

const oak = Finish { fronts: :white_oak, grain: :upright, carcass: :melamine }

fn lines(plan: Plan, finish: Finish) -> List<Text> {
  parts_of(plan, finish).map(part => "{part.name}: {part.size.label()} {part.stock.label()}")
}

// Any plan's height, brought into the range that its design allows.
pub fn buildable(plan: Plan) -> Plan {
  row = plan.design.row
  Plan { ..plan, height: row.lowest + plan.height % (row.highest - row.lowest + 1) }
}

test "a drawer-and-door base has the sizes that were worked out by hand" {
  expect lines(Plan.usual(:drawer_and_door, 800), oak) == [
    "Drawer front: 176 × 796 White oak veneer, 19 mm",
    "Left door: 536 × 396 White oak veneer, 19 mm",
    "Right door: 536 × 396 White oak veneer, 19 mm",
    "Left side: 720 × 554 White melamine, 18 mm",
    "Right side: 720 × 554 White melamine, 18 mm",
    "Bottom: 764 × 554 White melamine, 18 mm",
    "Back: 800 × 720 White melamine, 6 mm",
    "Front rail: 764 × 100 White melamine, 18 mm",
    "Back rail: 764 × 100 White melamine, 18 mm",
    "Shelf: 762 × 534 White melamine, 18 mm",
    "Drawer left side: 500 × 108 Birch plywood, 12 mm",
    "Drawer right side: 500 × 108 Birch plywood, 12 mm",
    "Drawer back: 714 × 108 Birch plywood, 12 mm",
    "Drawer floor: 738 × 500 Birch plywood, 6 mm",
  ]
}

test "a front's length runs along the grain" {
  across = Finish { ..oak, grain: :across }
  expect parts_of(Plan.usual(:wall_cabinet, 600), oak)[0].size.label() == "716 × 596"
  expect parts_of(Plan.usual(:wall_cabinet, 600), across)[0].size.label() == "596 × 716"
}

test "a cabinet's parts have different names" (design: Design) {
  names = parts_of(Plan.usual(design, each(600, 601)), oak).map(part => part.name)
  expect Set.of(names).size == names.size
}

fn are_apart(a: Block, b: Block) -> Bool {
  a.x + a.width <= b.x
    or b.x + b.width <= a.x
    or a.y + a.height <= b.y
    or b.y + b.height <= a.y
    or a.z + a.depth <= b.z
    or b.z + b.depth <= a.z
}

test "at any size, the parts fit together and can be cut" (plan: Plan, finish: Finish) {
  all = parts_of(buildable(plan), finish)
  for i, part in all {
    expect part.size.length >= 50 and part.size.width >= 50
    expect part.stock.thickness is 6 | 12 | 18 | 19
    expect all[..i].all(other => are_apart(part.block, other.block))
  }
}
