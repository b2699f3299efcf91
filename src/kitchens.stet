// The kitchens that the shop is building, as the page draws them.
import server/backend { User }
import ../share/designs { Plan }
import ../share/materials { Finish }
import ../share/parts { Cut, Part, PartId }
import ./access
import ./entry_view { Act }
import ./state { Cabinet, Kitchen, KitchenName, State }

// A part that's called back is in good shape, but is owed with a spoiled neighbor.
pub type Condition = sound | spoiled | called_back

pub data PartView {
  key id: PartId,
  part: Part,
  condition: Condition,
  is_matched: Bool,
  times_recut: Int,
}

pub data CabinetView {
  key id: Text,
  code: Text,
  plan: Plan,
  fronts: List<PartView>,
  owed_count: Int,
}

pub data SetView { key id: Text, part_ids: List<PartId> }

pub data KitchenView {
  key id: Text,
  name: KitchenName,
  finish: Finish,
  is_delivered: Bool,
  cabinets: List<CabinetView>,  // in the order they were added, which is left to right
  sets: List<SetView>,
}

pub data KitchenLink { key id: Text, name: Text }

// Delivered kitchens pile up, so they're only named, with the newest first. One that's owed a
// part, as after damage on site, is in progress again.
pub data Floor { in_progress: List<KitchenView> = [], delivered: List<KitchenLink> = [] }

export query floor(_user: User, db: State) -> Floor {
  var all = Floor {}
  waiting = waiting_kitchens(db)
  for (id, kitchen) in db.kitchens.all().to_list() {
    if kitchen.is_delivered and not waiting.has(id) {
      all.delivered.push(KitchenLink { id, name: kitchen.name })
    } else {
      all.in_progress.push(kitchen_view(db, id, kitchen))
    }
  }

  all.delivered.reverse()
  all
}

fn waiting_kitchens(db: State) -> Set<Text> {
  owed = db.owed_entries()
  Set.of(owed.map(((_, entry)) => access.cabinet(db, entry.part_ids[0].cabinet_id).kitchen_id))
}

export query one(_user: User, db: State, id: Text) -> KitchenView {
  kitchen_view(db, id, access.kitchen(db, id))
}

pub data CorrectionView { number: Int, was: Cut, now: Cut, made: Act }

// A cabinet with all of its parts, and the kitchen that its sets may reach into.
pub data CabinetPlate {
  kitchen: KitchenView,
  cabinet: CabinetView,
  parts: List<PartView>,
  removed: List<Int>,                 // the numbers of extras that have gone
  corrections: List<CorrectionView>,  // with the oldest first
}

export query cabinet(_user: User, db: State, id: Text) -> CabinetPlate {
  saved = access.cabinet(db, id)
  CabinetPlate {
    kitchen: kitchen_view(db, saved.kitchen_id, access.kitchen(db, saved.kitchen_id)),
    cabinet: cabinet_view(db, id, saved),
    parts: part_views(db, id, saved),
    removed: saved.removed,
    corrections: saved.corrections.map(it => CorrectionView {
      number: it.number,
      was: it.was,
      now: it.now,
      made: entry_view.act(db, it.made),
    }),
  }
}

fn kitchen_view(db: State, id: Str, kitchen: Kitchen) -> KitchenView {
  Kitchen { name, finish, is_delivered } = kitchen
  rows = db.cabinets.all_with_key(it => it.kitchen, id).to_list()
  cabinets = rows.map(((cabinet_id, cabinet)) => cabinet_view(db, cabinet_id, cabinet))
  sets = db.sets
    .all_with_key(it => it.kitchen, id)
    .map(row => SetView { id: row.key(), part_ids: row.value().part_ids })
  KitchenView { id, name, finish, is_delivered, cabinets, sets }
}

pub fn cabinet_view(db: State, id: Str, cabinet: Cabinet) -> CabinetView {
  all = part_views(db, id, cabinet)
  CabinetView {
    id,
    code: cabinet.code,
    plan: cabinet.plan,
    fronts: all.filter(shown => shown.part.is_front()),
    owed_count: all.count(shown => shown.condition is not :sound),
  }
}

fn part_views(db: State, cabinet_id: Str, cabinet: Cabinet) -> List<PartView> {
  cabinet.numbered_parts().map(((number, part)) => {
    id = PartId { cabinet_id, number }
    PartView {
      id,
      part,
      condition: condition_of(db, id),
      is_matched: db.set_of(id) is not none,
      times_recut: db.times_recut(id),
    }
  })
}

fn condition_of(db: State, id: PartId) -> Condition {
  claim (result is :sound) == not db.owes(id)

  (_, owed) = db.owed_entry(id) else return :sound
  if owed.has_spoiled(id) { :spoiled } else { :called_back }
}
