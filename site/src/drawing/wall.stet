// Lays a kitchen's cabinets out along one wall, as an elevation shows them. Lengths are in
// millimeters, with x to the right and y down the page, so everything above the floor is negative.
import ../../../share/designs { Plan, Row }
import ../../../share/parts { Block }

pub data Rect { x: Int, y: Int, width: Int, height: Int }

pub fn Rect.right(self) -> Int { @x + @width }
pub fn Rect.bottom(self) -> Int { @y + @height }
pub fn Rect.center(self) -> (Int, Int) { (@x + @width / 2, @y + @height / 2) }

pub const toe_kick = 100

pub table height_off_floor(row: Row) -> Int {
  :base or :tall => toe_kick
  :wall          => 1_420
}

// Base and wall cabinets each follow the last of their own row, and a tall one follows both.
pub fn lay_out(plans: [Plan]) -> List<Rect> {
  var places = List<Rect>(), base_end = 0, wall_end = 0
  for plan in plans {
    row = plan.design.row
    x = match row {
      :base => base_end
      :wall => wall_end
      :tall => max(base_end, wall_end)
    }

    if row is not :wall { base_end = x + plan.width }
    if row is not :base { wall_end = x + plan.width }
    places.push(Rect {
      x,
      y: -height_off_floor(row) - plan.height,
      width: plan.width,
      height: plan.height,
    })
  }

  places
}

// Where a part of the cabinet at `place` is, seen from the front.
pub fn face_of(block: Block, place: Rect) -> Rect {
  Rect {
    x: place.x + block.x,
    y: place.bottom() - block.y - block.height,
    width: block.width,
    height: block.height,
  }
}

test "a tall cabinet starts after both rows, and both rows go on after it" {
  (base, upper, tall) =
    (Plan.usual(:door_base, 500), Plan.usual(:wall_cabinet, 800), Plan.usual(:pantry, 600))
  expect lay_out([base, upper, tall, upper, base]).map(place => (place.x, place.y))
    == [(0, -820), (0, -2_140), (800, -2_140), (1_400, -2_140), (1_400, -820)]
}
