// What the page calls the parts of a kitchen that it has been sent.
import ../../share/parts { PartId }
import ../../src/kitchens { CabinetPlate, KitchenView, PartView }

// As in "W3 left door".
pub fn front_label(kitchen: KitchenView, id: PartId) -> Text {
  cabinet = kitchen.cabinets.first_where(it => it.id == id.cabinet_id) else return ""
  parts.label(cabinet.code, cabinet.fronts.first_where(it => it.id == id)?.part.name else "")
}

// For where any kitchen could be meant, as in "Alder Street W3 left door".
pub fn full_label(plate: CabinetPlate, shown: PartView) -> Text {
  "{plate.kitchen.name} {parts.label(plate.cabinet.code, shown.part.name)}"
}
