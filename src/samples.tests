// Most scenes start from the sample kitchens, by `open_shop`.
import server/scenarios { TestClient }
import ../share/cut_list
import ./account { signed_in }
import ./kitchens { KitchenView }
import ./main { play }
import ./people { invited }

pub data Shop {
  foreman: TestClient,
  bo: TestClient,   // a bench hand
  fay: TestClient,  // the finisher
  sam: TestClient,  // the sawyer
  alder: KitchenView,
  harbor: KitchenView,
  mill: KitchenView,
}

pub fn open_shop() -> Shop {
  foreman = signed_in("foreman")
  foreman.send(Server.samples.load())
  [alder, harbor, mill] =
    foreman.send(Server.kitchens.floor()).in_progress else panic("three samples")
  (bo, fay, sam) = (invited("Bo").0, invited("Fay", :finisher).0, invited("Sam", :sawyer).0)
  Shop { foreman, bo, fay, sam, alder, harbor, mill }
}

pub fn cabinet_in(kitchen: KitchenView, code: Str) -> Text {
  copy (kitchen.cabinets.first_where(it => it.code == code) else panic("no such cabinet")).id
}

// Finds a part by a label such as "B2 Top drawer front".
pub fn part_in(kitchen: KitchenView, label: Str) -> PartId {
  for cabinet in kitchen.cabinets {
    for i, part in cut_list.parts_of(cabinet.plan, kitchen.finish) {
      if "{cabinet.code} {part.name}" == label {
        return PartId { cabinet_id: cabinet.id, number: i + 1 }
      }
    }
  }

  panic("no such part")
}

test "only the foreman loads the samples, and only once" with scenarios {
  play(() => {
    expect invited("cy", :sawyer).0.send(Server.samples.load()) fails e and e.kind is :forbidden
    Shop { foreman, alder, harbor, mill, .. } = open_shop()
    expect [alder, harbor, mill].map(it => (it.name, it.cabinets.size, it.sets.size))
      == [("Alder Street", 9, 4), ("Harbor Loft", 7, 4), ("Mill Cottage", 7, 0)]
    expect foreman.send(Server.samples.load()) fails e
      and e.message == "The samples are only for a shop with no kitchens."
  })
}
