// Lays a kitchen's cabinets out along one wall, as an elevation shows them. Lengths are in
// millimeters, with x to the right and y down the page, so everything above the floor is negative.
import ../../../share/designs { Plan, Row }
import ../../../share/parts { Block }

pub data Rect { x: Int, y: Int, width: Int, height: Int }

pub fn Rect.right(self) -> Int { @x + @width }
pub fn Rect.bottom(self) -> Int { @y + @height }
pub fn Rect.center(self) -> (Int, Int) { (@x + @width / 2, @y + @height / 2) }

pub const toe_kick = 100
pub const label_room = 170  // under a cabinet, for its code

pub table height_off_floor(row: Row) -> Int {
  :base or :tall => toe_kick
  :wall          => 1_420
}

// Base and wall cabinets each follow the last of their own row, and a tall one follows both.
pub fn lay_out(plans: [Plan]) -> List<Rect> {
  var places = List<Rect>(), base_end = 0, wall_end = 0
  for plan in plans {
    row = plan.design.row
    x = match row {
      :base => base_end
      :wall => wall_end
      :tall => max(base_end, wall_end)
    }

    if row is not :wall { base_end = x + plan.width }
    if row is not :base { wall_end = x + plan.width }
    places.push(Rect {
      x,
      y: -height_off_floor(row) - plan.height,
      width: plan.width,
      height: plan.height,
    })
  }

  places
}

// Where a part of the cabinet at `place` is, seen from the front.
pub fn face_of(block: Block, place: Rect) -> Rect {
  Rect {
    x: place.x + block.x,
    y: place.bottom() - block.y - block.height,
    width: block.width,
    height: block.height,
  }
}

// Where a cabinet's sprayed extras are drawn, counting from 0. They're in rows that go down from a
// base cabinet's code, or up from any other's top, where there's nothing else.
pub fn loose_face(position: Int, row: Row, place: Rect) -> Rect {
  (pitch, gap) = (260, 20)
  across = place.width / pitch
  (column, line) = (position % across, position / across)
  y = if row is :base { label_room + line * pitch } else { place.y - (line + 1) * pitch }
  Rect {
    x: place.x + column * pitch + gap,
    y: y + gap,
    width: pitch - 2 * gap,
    height: pitch - 2 * gap,
  }
}

test "a tall cabinet starts after both rows, and both rows go on after it" {
  (base, upper, tall) =
    (Plan.usual(:door_base, 500), Plan.usual(:wall_cabinet, 800), Plan.usual(:pantry, 600))
  expect lay_out([base, upper, tall, upper, base]).map(place => (place.x, place.y))
    == [(0, -820), (0, -2_140), (800, -2_140), (1_400, -2_140), (1_400, -820)]
}

test "no extra is drawn over another, or over a cabinet" (width: designs.Width) {
  all: List<designs.Design> = [:door_base, :wall_cabinet, :pantry, :wall_cabinet, :door_base]
  plans = all.map(design => Plan.usual(design, width))
  places = lay_out(plans)
  var drawn = copy places
  for i, plan in plans {
    drawn.append(List.filled_by(20, position => loose_face(position, plan.design.row, places[i])))
  }

  for i, a in drawn {
    expect drawn[..i].all(
      b => a.right() <= b.x or b.right() <= a.x or a.bottom() <= b.y or b.bottom() <= a.y
    )
  }
}
