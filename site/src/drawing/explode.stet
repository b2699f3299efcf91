// Pulls a cabinet's parts away from each other, and finds room for each one's numbered balloon.
import ../../../share/designs { Plan }
import ../../../share/parts { Part }
import ./space { Point, Side, Solid, Vector, project }

// A leader runs from the balloon to the anchor, which is on the part. `home` is where the part's
// middle is when the cabinet is assembled.
pub data Placed { index: Int, solid: Solid, home: Point, anchor: Point, balloon: Point }

// The parts are in the order to paint them, from the farthest to the nearest.
pub data Exploded { parts: List<Placed>, low: Point, high: Point, balloon_radius: F64 }

pub fn explode(plan: Plan, parts: [Part]) -> Exploded {
  solids = parts.map(part => Solid.of(part.block, pull(plan, part)))
  corners = solids.flat_map(solid => Side.all.flat_map(side => solid.corners(side)))
  (low, high) = bounds(corners, 0.0)
  radius = max(high.x - low.x, (high.y - low.y) * 1.15) * 0.021

  var placed = List<Placed>()
  for index in far_to_near(solids) {
    anchor = clearest_spot(solids, index)
    placed.push(Placed {
      index,
      solid: solids[index],
      home: project(Solid.of(parts[index].block, shift(0, 0, 0)).at(0.5, 0.5, 0.5)),
      anchor,
      balloon: free_spot(anchor, radius, solids, placed),
    })
  }

  uncross(edit placed)
  frame = bounds(corners + placed.map(part => part.balloon), radius * 1.5)
  Exploded { parts: placed, low: frame.0, high: frame.1, balloon_radius: radius }
}

fn shift(x: Int, y: Int, z: Int) -> Vector { Vector { x: F64(x), y: F64(y), z: F64(z) } }

// Each part comes off the way it would on the bench, and far enough not to hide the others.
fn pull(plan: Plan, part: Part) -> Vector {
  drawer = plan.depth + 160 + (part.drawer else 0) * 330
  drop = (part.drawer else 0) * -70
  match part.kind {
    :left_side => shift(-260, 0, 0)
    :right_side => shift(plan.depth * 6 / 10 + 60, 0, 0)
    :top => shift(0, 240, 0)
    :bottom => shift(0, -120, 0)
    :back => shift(0, 0, -380)
    :shelf | :extra | :sprayed_extra => shift(0, 0, 0)
    :drawer_left => shift(-50, drop, drawer)
    :drawer_right => shift(50, drop, drawer)
    :drawer_back => shift(0, drop, drawer - 50)
    :drawer_bottom => shift(0, drop - 40, drawer)
    :drawer_front if part.drawer is not none => shift(0, drop, drawer + 190)
    :drawer_front | :door => {
      // A pair of doors opens out from the middle, and a door keeps clear of a drawer above it.
      off_center = 2 * part.block.x + part.block.width - plan.width
      rise = (2 * part.block.y + part.block.height - plan.height) / 14
      reach = plan.width + (if plan.design is :drawer_and_door { 650 } else { 300 })
      shift(off_center.clamp(-60, 60), rise, reach)
    }
  }
}

fn bounds(points: [Point], margin: F64) -> (Point, Point) {
  var low = points[0], high = points[0]
  for point in points {
    low = Point { x: min(low.x, point.x - margin), y: min(low.y, point.y - margin) }
    high = Point { x: max(high.x, point.x + margin), y: max(high.y, point.y + margin) }
  }

  (low, high)
}

// Takes a solid that hides none of those that are left, until all are taken.
fn far_to_near(solids: [Solid]) -> List<Int> {
  var order = List<Int>(), left = List.filled_by(solids.size, i => Int(i))
  while not left.is_empty() {
    next = left.find_where(i => left.all(j => i == j or not solids[i].is_in_front_of(solids[j])))
    order.push(left.remove(next else 0))  // If they hide each other in a ring, any will do.
  }

  order
}

// The point on a part's broad side that's farthest from its edges and from whatever hides it.
fn clearest_spot(solids: [Solid], index: Int) -> Point {
  steps = 10
  (solid, side) = (solids[index], solids[index].broad_side())
  var clear = List<Point>(), blocked = List<Point>()
  for u in 0..=steps {
    for v in 0..=steps {
      place = solid.on_side(side, F64(u) / F64(steps), F64(v) / F64(steps))
      is_edge = u % steps == 0 or v % steps == 0
      if is_edge or solids.any(other => other != solid and other.hides(place)) {
        blocked.push(project(place))
      } else {
        clear.push(project(place))
      }
    }
  }

  best = clear.max_by(point => room_around(point, blocked))
  best else project(solid.on_side(side, 0.5, 0.5))
}

fn room_around(point: Point, others: [Point]) -> Int {
  others.map(other => point.distance_to(other).to_int_clamped(0, 100_000)).min() else 0
}

// The nearest place to the anchor where a balloon touches no part, balloon or leader. Its own
// leader only crosses another if the anchor is boxed in.
fn free_spot(anchor: Point, radius: F64, solids: [Solid], placed: [Placed]) -> Point {
  var distance = radius * 2.0
  loop {
    is_boxed_in = distance > radius * 40.0
    for spot in ring(anchor, distance, 24) {
      is_crowded = placed.any(other => {
        other.balloon.distance_to(spot) < radius * 2.4
          or passes_near(other.anchor, other.balloon, spot, radius * 1.2)
          or passes_near(anchor, spot, other.balloon, radius * 1.2)
          or (not is_boxed_in and crosses(anchor, spot, other))
      })

      if not is_crowded and not touches_any(spot, radius * 1.3, solids) { return spot }
    }

    distance += radius * 0.6
  }
}

// Two parts whose leaders still cross trade balloons. Each trade shortens them, so this ends.
fn uncross(edit placed: List<Placed>) {
  while crossed_pair(placed) is some((i, j)) {
    (placed[i].balloon, placed[j].balloon) = (placed[j].balloon, placed[i].balloon)
  }
}

fn crossed_pair(placed: [Placed]) -> (Int, Int)? {
  for i, part in placed {
    if placed[..i].find_where(other => crosses(part.anchor, part.balloon, other)) is some(j) {
      return (i, j)
    }
  }

  none
}

// Whether the line from `start` to `end` crosses that part's leader.
fn crosses(start: Point, end: Point, other: Placed) -> Bool {
  separates(start, end, other.anchor, other.balloon)
    and separates(other.anchor, other.balloon, start, end)
}

// Whether two points are clearly on opposite sides of the line through `start` and `end`.
fn separates(start: Point, end: Point, one: Point, other: Point) -> Bool {
  (dx, dy) = (end.x - start.x, end.y - start.y)
  sides = [one, other].map(point => dx * (point.y - start.y) - dy * (point.x - start.x))
  sides[0] * sides[1] < -1.0
}

fn touches_any(center: Point, radius: F64, solids: [Solid]) -> Bool {
  (ring(center, radius, 8) + [center]).any(point => solids.any(solid => solid.covers(point)))
}

fn ring(center: Point, radius: F64, count: Size) -> List<Point> {
  List.filled_by(count, i => {
    angle = 6.2832 * (F64(i) + 0.5) / F64(count)
    Point { x: center.x + radius * angle.cos(), y: center.y + radius * angle.sin() }
  })
}

// Whether the line from `start` to `end` comes within `reach` of the point.
fn passes_near(start: Point, end: Point, point: Point, reach: F64) -> Bool {
  (dx, dy) = (end.x - start.x, end.y - start.y)
  along =
    (((point.x - start.x) * dx + (point.y - start.y) * dy) / (dx * dx + dy * dy)).clamp(0.0, 1.0)
  point.distance_to(Point { x: start.x + along * dx, y: start.y + along * dy }) < reach
}
