// These tests break each rule on purpose. The mutations never do, so nothing else would notice if a
// rule were weakened or removed.

const finish = Finish { fronts: :walnut, grain: :upright, carcass: :birch_ply }

fn sample_state() -> State {
  var sample = State {}
  sample.kitchens.insert("elm", Kitchen { name: "Elm Road", finish })
  sample
}

// Returns whether the rules let someone make this edit to the sample. Their id is their role's
// name.
fn is_allowed(role: Role, make_edit: fn(edit State)) -> Bool {
  before = sample_state()
  var after = copy before, tx = saved_state.fake_tx(role.name, Moment.epoch(), role.rank())
  make_edit(edit after)
  saved_state.run_rules(before, after, edit tx)
  tx.broken_rule is none
}

test "only the foreman sets someone else's name" (role: Role) {
  expect is_allowed(role, db => db.names.put(role.name, "Me"))
  expect is_allowed(role, db => db.names.put("ann", "Ann")) == (role is :foreman)
}

test "only the foreman sets up kitchens" (role: Role) {
  renamed = Kitchen { name: "Oak Lane", finish }
  expect is_allowed(role, db => db.kitchens.put(each("elm", "oak"), renamed)) == (role is :foreman)
}
