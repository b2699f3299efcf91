// The shop that most scenes start from, and the sizes and sheets that they add to it.
import server/scenarios { TestClient }
import ../../share/cut_list
import ../../share/designs { Plan }
import ../../share/materials { Finish, Material }
import ../../share/measures { Measures, Span, Thickness }
import ../../share/parts { PartId }
import ../fronts { Sheet }
import ../kitchens { KitchenView }
import ../samples
import ./accounts { invited, signed_in }

pub data Shop {
  foreman: TestClient,
  bo: TestClient,   // a bench hand
  fay: TestClient,  // the finisher
  sam: TestClient,  // the sawyer
  alder: KitchenView,
  harbor: KitchenView,
  mill: KitchenView,
}

pub fn open_shop() -> Shop {
  foreman = signed_in("foreman")
  foreman.send(Server.samples.load())
  [alder, harbor, mill] =
    foreman.send(Server.kitchens.floor()).in_progress else panic("three samples")
  (bo, fay, sam) = (invited("Bo").0, invited("Fay", :finisher).0, invited("Sam", :sawyer).0)
  Shop { foreman, bo, fay, sam, alder, harbor, mill }
}

pub fn cabinet_in(kitchen: KitchenView, code: Str) -> Text {
  copy (kitchen.cabinets.first_where(it => it.code == code) else panic("no such cabinet")).id
}

// Finds a part by a label such as "B2 Top drawer front".
pub fn part_in(kitchen: KitchenView, label: Str) -> PartId {
  for cabinet in kitchen.cabinets {
    for i, part in cut_list.parts_of(cabinet.plan, kitchen.finish) {
      if "{cabinet.code} {part.name}" == label {
        return PartId { cabinet_id: cabinet.id, number: i + 1 }
      }
    }
  }

  panic("no such part")
}

pub fn sized(
  length: Span,
  width: Span,
  material: Material = :birch_ply,
  thickness: Thickness = 18,
) -> Measures {
  Measures { length, width, material, thickness }
}

pub const walnut = Finish { fronts: :walnut, grain: :upright, carcass: :birch_ply }
pub const drawers = Plan.usual(:three_drawers, 600)
pub const cherry = Sheet { material: :cherry, thickness: none }
pub const oak_filler = sized(716, 60, :white_oak, 19)
