// The kitchens that the shop is building, as the page draws them.
import server/backend { User }
import ../share/designs { Plan }
import ../share/materials { Finish }
import ../share/parts { Part, PartId }
import ./access
import ./state { Cabinet, Kitchen, State }

pub data PartView { key id: PartId, part: Part }
pub data CabinetView { key id: Text, code: Text, plan: Plan, parts: List<PartView> }

pub data SetView { key id: Text, part_ids: List<PartId> }

pub data KitchenView {
  key id: Text,
  name: Text,
  finish: Finish,
  is_delivered: Bool,
  cabinets: List<CabinetView>,  // in the order they were added, which is left to right
  sets: List<SetView>,
}

pub data KitchenLink { key id: Text, name: Text }

// Delivered kitchens pile up, so they're only named, with the newest first.
pub data Floor { in_progress: List<KitchenView> = [], delivered: List<KitchenLink> = [] }

export query floor(_user: User, db: State) -> Floor {
  var all = Floor {}
  for (id, kitchen) in db.kitchens.all().to_list() {
    if kitchen.is_delivered {
      all.delivered.push(KitchenLink { id, name: kitchen.name })
    } else {
      all.in_progress.push(kitchen_view(db, id, kitchen))
    }
  }

  all.delivered.reverse()
  all
}

export query one(_user: User, db: State, id: Text) -> KitchenView {
  kitchen_view(db, id, access.kitchen(db, id))
}

fn kitchen_view(db: State, id: Str, kitchen: Kitchen) -> KitchenView {
  Kitchen { name, finish, is_delivered } = kitchen
  rows = db.cabinets.all_with_key(it => it.kitchen, id).to_list()
  cabinets = rows.map(((cabinet_id, cabinet)) => cabinet_view(cabinet_id, cabinet))
  sets = db.sets
    .all_with_key(it => it.kitchen, id)
    .map(row => SetView { id: row.key(), part_ids: row.value().part_ids })
  KitchenView { id, name, finish, is_delivered, cabinets, sets }
}

fn cabinet_view(id: Str, cabinet: Cabinet) -> CabinetView {
  shown = List.filled_by(cabinet.parts.size, i => {
    PartView { id: PartId { cabinet_id: id, number: i + 1 }, part: cabinet.parts[i] }
  })

  CabinetView { id, code: cabinet.code, plan: cabinet.plan, parts: shown }
}
