// These tests break each rule on purpose. The mutations never do, so nothing else would notice if a
// rule were weakened or removed.
import ../share/cut_list

const finish = Finish { fronts: :walnut, grain: :upright, carcass: :birch_ply }

fn drawer_base(code: CabinetCode) -> Cabinet {
  plan = Plan.usual(:three_drawers, 600)
  Cabinet { kitchen_id: "elm", code, plan, parts: cut_list.parts_of(plan, finish) }
}

fn b1(number: Int) -> PartId { PartId { cabinet_id: "b1", number } }

fn sample_state() -> State {
  var sample = State {}
  sample.kitchens.insert("elm", Kitchen { name: "Elm Road", finish })
  sample.cabinets.insert("b1", drawer_base("B1"))
  sample.sets.insert("stack", GrainSet { kitchen_id: "elm", part_ids: [b1(1), b1(2), b1(3)] })
  sample
}

// Returns whether the rules let someone make this edit to the sample. Their id is their role's
// name.
fn is_allowed(role: Role, make_edit: fn(edit State)) -> Bool {
  before = sample_state()
  var after = copy before, tx = saved_state.fake_tx(role.name, Moment.epoch(), role.rank())
  make_edit(edit after)
  saved_state.run_rules(before, after, edit tx)
  tx.broken_rule is none
}

test "only the foreman sets someone else's name" (role: Role) {
  expect is_allowed(role, db => db.names.put(role.name, "Me"))
  expect is_allowed(role, db => db.names.put("ann", "Ann")) == (role is :foreman)
}

test "only the foreman sets up kitchens" (role: Role) {
  renamed = Kitchen { name: "Oak Lane", finish }
  expect is_allowed(role, db => db.kitchens.put(each("elm", "oak"), renamed)) == (role is :foreman)
  expect is_allowed(role, db => db.cabinets.put("b9", drawer_base("B9"))) == (role is :foreman)
  expect is_allowed(role, db => db.sets.remove("stack")) == (role is :foreman)
}
