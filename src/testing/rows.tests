// Saved rows that are built by hand, with no server. Each person's id is their role's name.
import ../../share/cut_list
import ../../share/parts { Cut, PartId }
import ../entry { Entry, Report, Signature }
import ../roles { Role }
import ../state { Cabinet, CabinetCode, GrainSet, Kitchen, State }
import ./sample_shop { drawers, walnut }

pub fn drawer_base(code: CabinetCode) -> Cabinet {
  Cabinet { kitchen_id: "elm", code, plan: drawers, parts: cut_list.parts_of(drawers, walnut) }
}

pub fn part(cabinet_id: Str, number: Int) -> PartId { PartId { cabinet_id, number } }

pub fn stack(cabinet_id: Str) -> List<PartId> { [1, 2, 3].map(number => part(cabinet_id, number)) }

pub fn signed(role: Role) -> Signature { Signature { user_id: role.name, at: Moment.epoch() } }

pub fn report_by(role: Role, part_id: PartId) -> Report {
  Report { part_id, cause: :chipped, note: "", made: signed(role) }
}

// Every cabinet here is a drawer base.
pub fn cuts(ids: [PartId]) -> List<Cut> {
  ids.map(id => drawer_base("B1").parts[id.number - 1].cut())
}

pub fn begun(part_ids: List<PartId>, reports: List<Report>) -> Entry {
  Entry { part_ids, reports, began_with: cuts(part_ids) }
}

pub const owed = begun(stack("b1"), [report_by(:bench_hand, part("b1", 2))])
pub const closing = Entry { ..owed, closed_with: cuts(stack("b1")) }

// Both cabinets have a set of three fronts. B1's has been recut once, and is owed again.
pub fn sample_state() -> State {
  var sample = State {}
  sample.kitchens.insert("elm", Kitchen { name: "Elm Road", finish: walnut })
  for id in ["b1", "b2"] {
    sample.cabinets.insert(id, drawer_base(id))
    sample.sets.insert(id, GrainSet { kitchen_id: "elm", part_ids: stack(id) })
  }

  sample.entries.insert(1, Entry { ..closing, recut: signed(:sawyer) })
  sample.entries.insert(2, owed)
  sample
}
