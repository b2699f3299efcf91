// A size and a sheet as the foreman enters them, for a correction or an extra part.
import ./materials { Material, Stock }
import ./parts { Cut, CutSize }

pub type Span = Int where 10 <= it <= 3_000, "Enter whole millimeters, from 10 to 3,000."
pub type Thickness = Int where 3 <= it <= 60, "Enter whole millimeters, from 3 to 60."

pub data Measures { length: Span, width: Span, material: Material, thickness: Thickness }

pub fn Measures.cut(self) -> Cut {
  Cut {
    size: CutSize { length: @length, width: @width },
    stock: Stock { material: @material, thickness: @thickness },
  }
}
