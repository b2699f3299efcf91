// How the foreman sets up kitchens and their cabinets.
import calls { Edit }
import unicode
import server/backend { Tx }
import ../share/cut_list
import ../share/designs { Plan }
import ../share/materials { Finish }
import ./access
import ./sound
import ./state { Cabinet, Kitchen, State }

pub type KitchenName = state.KitchenName
pub type CabinetCode = state.CabinetCode

// A kitchen's cabinets are all sent and drawn at once.
const max_cabinets = 60

export mutation add_kitchen(
  edit db: State,
  edit tx: Tx,
  name: KitchenName,
  finish: Finish,
) -> Text {
  access.permit(tx.role, :set_up_kitchens)
  check_name_is_free(db, name)
  id = tx.new_id()
  db.kitchens.insert(id, Kitchen { name, finish })
  id
}

// This is a record because a form can only put a refusal at a named part of what it edits.
pub data Naming { name: KitchenName }

export mutation rename_kitchen(
  edit db: State,
  edit tx: Tx,
  id: Text,
  change: Edit<Naming>,
) -> Naming {
  access.permit(tx.role, :set_up_kitchens)
  kitchen = access.kitchen(db, id)
  name = change.over(Naming { name: kitchen.name }).name
  if unicode.name_key(name) != unicode.name_key(kitchen.name) { check_name_is_free(db, name) }
  db.kitchens.put(id, Kitchen { ..kitchen, name })
  Naming { name }
}

// A unique index would do this, but it would also refuse older data that has twins.
fn check_name_is_free(db: State, name: Str) {
  claim fails == any _, kitchen in db.kitchens.contents() {
    unicode.name_key(kitchen.name) == unicode.name_key(name)
  }

  key = unicode.name_key(name)
  if db.kitchens.all().to_list().any(((_, kitchen)) => unicode.name_key(kitchen.name) == key) {
    fail calls.invalid("Another kitchen already has this name.", field: "name")
  }
}

export mutation set_delivered(edit db: State, edit tx: Tx, id: Text, is_delivered: Bool) {
  access.permit(tx.role, :set_up_kitchens)
  db.kitchens.put(id, Kitchen { ..access.kitchen(db, id), is_delivered })
}

export mutation add_cabinet(
  edit db: State,
  edit tx: Tx,
  kitchen_id: Text,
  code: CabinetCode,
  plan: Plan,
) -> Text {
  claim if succeeds and sound.is_sound(old db) { sound.is_sound(db) }

  access.permit(tx.role, :set_up_kitchens)
  kitchen = access.kitchen(db, kitchen_id)
  check_room_for(db, kitchen_id, code, plan)
  id = tx.new_id()
  db.cabinets.insert(id, Cabinet {
    kitchen_id,
    code,
    plan,
    parts: cut_list.parts_of(plan, kitchen.finish),
  })

  id
}

fn check_room_for(db: State, kitchen_id: Str, code: Str, plan: Plan) {
  if db.cabinets.count_by(it => it.kitchen, kitchen_id) >= max_cabinets {
    fail calls.invalid("A kitchen holds {max_cabinets} cabinets. Add the rest as a second kitchen.")
  }

  if db.cabinets.find(it => it.code, (kitchen_id, unicode.name_key(code))) is not none {
    fail calls.invalid("This kitchen already has a cabinet {code}.", field: "code")
  }

  if not plan.suits_its_row() {
    row = plan.design.row
    reason = "A {row.name} cabinet is {row.lowest} to {row.highest} mm high."
    fail calls.invalid(reason, field: "height")
  }
}

// A cabinet's code and plan never change, so its id says which one the foreman meant. Its
// corrections and its extras go with it.
export mutation remove_cabinet(edit db: State, edit tx: Tx, id: Text) {
  access.permit(tx.role, :set_up_kitchens)
  if db.is_in_log(id) {
    fail calls.invalid("This cabinet is in the log, so it has to be kept.")
  }

  if db.sets.count_by(it => it.cabinet, id) > 0 {
    fail calls.invalid("This cabinet has fronts in a grain-matched set. Undo the set first.")
  }

  db.cabinets.remove(id)
}

// For a kitchen that was added by mistake. Any other is marked delivered.
export mutation remove_kitchen(edit db: State, edit tx: Tx, id: Text) {
  access.permit(tx.role, :set_up_kitchens)
  if db.cabinets.count_by(it => it.kitchen, id) > 0 {
    fail calls.invalid("This kitchen has cabinets, so it can't be removed.")
  }

  db.kitchens.remove(id)
}
