// Works out the parts of a frameless cabinet. The sides run its full height, the back is screwed on
// behind them, and the fronts cover the carcass. A drawer's box is fixed straight to its front.
import ./designs { Plan }
import ./materials { Finish, Stock }
import ./parts { Block, CutSize, Kind, Part }

const front_thickness = 19
const carcass_thickness = 18
const box_thickness = 12
const thin_panel = 6  // for backs and drawer bottoms

const reveal_gap = 2  // left round each front
const slide_gap = 13  // on each side of a drawer
const rail_width = 100
const widest_door = 600

// A cabinet's face is divided into bands, from the top down.
type Filling = drawer | false_front | doors
data Band { filling: Filling, prefix: Text, y: Int, height: Int }

// The fronts come first, from the top down and from left to right.
pub fn parts_of(plan: Plan, finish: Finish) -> List<Part> {
  face = bands(plan)
  var all = List<Part>()
  for level, band in face { all.append(fronts(plan, finish, band, level)) }
  all.append(carcass(plan, finish))
  all.append(shelves(plan, finish))
  for level, band in face {
    if band.filling is :drawer { all.append(drawer_box(plan, band, level)) }
  }

  all
}

fn bands(plan: Plan) -> List<Band> {
  // The last band takes whatever the others leave.
  layout: List<(Filling, Text, Int)> = match plan.design {
    :three_drawers => [(:drawer, "top", 25), (:drawer, "middle", 35), (:drawer, "bottom", 40)]
    :two_drawers => [(:drawer, "top", 50), (:drawer, "bottom", 50)]
    :drawer_and_door => [(:drawer, "", 25), (:doors, "", 75)]
    :sink_base => [(:false_front, "", 25), (:doors, "", 75)]
    :door_base | :wall_cabinet => [(:doors, "", 100)]
    :pantry => [(:doors, "upper", 40), (:doors, "lower", 60)]
  }

  var face = List<Band>(), top: Int = plan.height
  for i, (filling, prefix, percent) in layout {
    height = if i == layout.size - 1 { top } else { plan.height * percent / 100 }
    top -= height
    face.push(Band { filling, prefix, y: top, height })
  }

  face
}

fn Band.name(self, noun: Str) -> Text {
  words = "{@prefix} {noun}"
  name = words.trim()
  "{name[..1].upper_ascii()}{name[1..]}"
}

fn fronts(plan: Plan, finish: Finish, band: Band, level: Int) -> List<Part> {
  half = plan.width / 2
  match band.filling {
    :drawer => [Part { ..front(plan, finish, band, "drawer front", 0, plan.width), drawer: level }]
    :false_front => [front(plan, finish, band, "false front", 0, plan.width)]
    :doors if plan.width <= widest_door => [front(plan, finish, band, "door", 0, plan.width)]
    :doors => [
      front(plan, finish, band, "left door", 0, half),
      front(plan, finish, band, "right door", plan.width - half, half),
    ]
  }
}

// The front that covers `span` millimeters of a band, starting at `x`.
fn front(plan: Plan, finish: Finish, band: Band, noun: Str, x: Int, span: Int) -> Part {
  (width, height) = (span - 2 * reveal_gap, band.height - 2 * reveal_gap)
  Part {
    name: band.name(noun),
    kind: if band.filling is :doors { :door } else { :drawer_front },
    block: block(
      (x + reveal_gap, band.y + reveal_gap, plan.depth),
      (width, height, front_thickness),
    ),
    stock: Stock { material: finish.fronts, thickness: front_thickness },
    size: match finish.grain {
      :upright => CutSize { length: height, width }
      :across => CutSize { length: width, width: height }
    },
  }
}

fn carcass(plan: Plan, finish: Finish) -> List<Part> {
  (t, sheet) = (carcass_thickness, finish.carcass)
  (inner, deep, top_y) = (plan.width - 2 * t, plan.depth - thin_panel, plan.height - t)
  side = (t, Int(plan.height), deep)
  var all: List<Part> = [
    panel("Left side", :left_side, sheet, (0, 0, thin_panel), side),
    panel("Right side", :right_side, sheet, (plan.width - t, 0, thin_panel), side),
    panel("Bottom", :bottom, sheet, (t, 0, thin_panel), (inner, t, deep)),
    panel("Back", :back, sheet, (0, 0, 0), (plan.width, plan.height, thin_panel)),
  ]

  if plan.design.row is :base {
    rail = (inner, t, rail_width)
    all.push(panel("Front rail", :top, sheet, (t, top_y, plan.depth - rail_width), rail))
    all.push(panel("Back rail", :top, sheet, (t, top_y, thin_panel), rail))
  } else {
    all.push(panel("Top", :top, sheet, (t, top_y, thin_panel), (inner, t, deep)))
  }

  all
}

// Shelves are a little narrow and shallow, so that they can be lifted out.
fn shelves(plan: Plan, finish: Finish) -> List<Part> {
  (t, count) = (carcass_thickness, plan.design.shelves)
  extent = (plan.width - 2 * t - 2, t, plan.depth - thin_panel - 20)
  List.filled_by(count, i => {
    name: Text = if count == 1 { "Shelf" } else { "Shelf {i + 1}" }
    y = plan.height * (count - i) / (count + 1)
    panel(name, :shelf, finish.carcass, (t + 1, y, thin_panel), extent)
  })
}

// Drawer boxes are plywood whatever the carcass is.
fn drawer_box(plan: Plan, band: Band, level: Int) -> List<Part> {
  (t, x, length) = (box_thickness, carcass_thickness + slide_gap, plan.depth - 60)
  (width, height) = (plan.width - 2 * x, band.height * 6 / 10)
  (y, z) = (band.y + 30, plan.depth - length)
  pieces: List<(Text, Kind, Triple, Triple)> = [
    ("drawer left side", :drawer_left, (x, y, z), (t, height, length)),
    ("drawer right side", :drawer_right, (x + width - t, y, z), (t, height, length)),
    ("drawer back", :drawer_back, (x + t, y, z), (width - 2 * t, height, t)),
    ("drawer floor", :drawer_bottom, (x, y - thin_panel, z), (width, thin_panel, length)),
  ]

  pieces.map(((noun, kind, corner, extent)) => {
    Part { ..panel(band.name(noun), kind, :birch_ply, corner, extent), drawer: level }
  })
}

type Triple = (Int, Int, Int)

fn block(corner: Triple, extent: Triple) -> Block {
  ((x, y, z), (width, height, depth)) = (corner, extent)
  Block { x, y, z, width, height, depth }
}

// A part that doesn't show. Its smallest dimension is its thickness, and the grain runs its length.
fn panel(
  name: Str,
  kind: Kind,
  material: materials.Material,
  corner: Triple,
  extent: Triple,
) -> Part {
  sorted = [extent.0, extent.1, extent.2].sorted()
  Part {
    name,
    kind,
    block: block(corner, extent),
    stock: Stock { material, thickness: sorted[0] },
    size: CutSize { length: sorted[2], width: sorted[1] },
  }
}
