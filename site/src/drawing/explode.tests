import ../../../share/cut_list
import ../../../share/cut_list { buildable }
import ../../../share/designs { Design }
import ../../../share/materials { Finish }

const finish = Finish { fronts: :walnut, grain: :upright, carcass: :birch_ply }

// A tap lands on whatever was painted last at that point.
fn part_tapped_at(drawing: Exploded, point: Point) -> Int? {
  drawing.parts.last_where(part => part.solid.covers(point))?.index
}

// Solves for the place where the two lines meet, and asks if it's on both leaders.
fn leaders_meet(a: Placed, b: Placed) -> Bool {
  (ax, ay) = (a.balloon.x - a.anchor.x, a.balloon.y - a.anchor.y)
  (bx, by) = (b.balloon.x - b.anchor.x, b.balloon.y - b.anchor.y)
  (dx, dy) = (b.anchor.x - a.anchor.x, b.anchor.y - a.anchor.y)
  slant = ax * by - ay * bx
  slant.abs() > 0.001
    and 0.0 < (dx * by - dy * bx) / slant < 1.0
    and 0.0 < (dx * ay - dy * ax) / slant < 1.0
}

fn check_drawing(plan: Plan) {
  parts = cut_list.parts_of(plan, finish)
  drawing = explode(plan, parts)
  expect drawing.parts.map(part => part.index).sorted() == List.filled_by(parts.size, i => Int(i))
  for i, part in drawing.parts {
    expect part_tapped_at(drawing, part.anchor) == part.index
    expect part_tapped_at(drawing, part.balloon) is none
    for earlier in drawing.parts[..i] {
      expect not earlier.solid.is_in_front_of(part.solid)
      expect earlier.balloon.distance_to(part.balloon) > 2.0 * drawing.balloon_radius
      expect not leaders_meet(earlier, part)
    }
  }
}

test "at the usual sizes, each leader points at its own part, and no balloons or leaders meet" (
  design: Design,
) {
  check_drawing(Plan.usual(design, each(300, 600, 900, 1_200)))
}

test "that holds at any size" (plan: Plan) {
  set_time_limit(120s)
  check_drawing(buildable(plan))
}

test "leaders don't cross on Harbor Loft's T1, or where one is boxed in by the others" {
  check_drawing(Plan.usual(:pantry, 900))
  check_drawing(Plan { design: :pantry, width: 850, height: 1_800, depth: 650 })
  check_drawing(Plan { design: :three_drawers, width: 640, height: 600, depth: 576 })
}

test "what's nearer, higher or further right is in front" {
  cube = parts.Block { x: 0, y: 0, z: 0, width: 100, height: 100, depth: 100 }
  origin = Solid.of(cube, shift(0, 0, 0))
  beside = Solid.of(cube, each(shift(110, 0, 0), shift(0, 110, 0), shift(0, 0, 110)))
  expect beside.is_in_front_of(origin) and not origin.is_in_front_of(beside)
  expect not Solid.of(cube, shift(900, 0, 0)).is_in_front_of(origin)
}
