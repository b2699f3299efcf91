// The sheet goods that the shop cuts.

pub table Material | label: Str         | has_grain: Bool {
  white_oak        | "White oak veneer" | true
  walnut           | "Walnut veneer"    | true
  cherry           | "Cherry veneer"    | true
  mdf              | "Paint-grade MDF"  | false
  birch_ply        | "Birch plywood"    | true
  melamine         | "White melamine"   | false
}

pub const for_fronts: List<Material> = [:white_oak, :walnut, :cherry, :mdf]
pub const for_carcasses: List<Material> = [:birch_ply, :melamine]

// Which way the grain runs on a kitchen's fronts.
pub table Grain | label: Str {
  upright       | "Vertical grain"
  across        | "Horizontal grain"
}

// What a kitchen is made of. Its cabinets take their materials from this.
pub data Finish { fronts: Material, grain: Grain, carcass: Material }

pub fn Finish.summary(self) -> Text {
  grain = if @fronts.has_grain { ", {@grain.label.lower_ascii()}" } else { "" }
  "{@fronts.label}{grain} · {@carcass.label} carcasses"
}

// A kind of sheet. The saw is set up once for each, and the thickness is in millimeters.
pub data Stock { material: Material, thickness: Int }

pub fn Stock.label(self) -> Text { "{@material.label}, {@thickness} mm" }
