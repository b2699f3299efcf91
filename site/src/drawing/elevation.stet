// A kitchen seen from the front. Each cabinet leads to its exploded drawing.
import ../../../share/materials { Finish }
import ../../../share/parts { PartId }
import ../../../src/kitchens { CabinetView, PartView, SetView }
import ./front_face { GrainLines, Strike }
import ./wall { Rect }

const margin = 60
const counter_thickness = 34

// Where a front is drawn, and where a set's thread is tied to it.
pub data FrontPlace { face: Rect, knot: (Int, Int) }

// `overlay` is drawn on top, and is given the place of each front.
pub view Elevation(
  label: Str,
  cabinets: [CabinetView],
  sets: [SetView],
  finish: Finish,
  overlay: view(Map<PartId, FrontPlace>) = view(_fronts) {},
) {
  live places = wall.lay_out(cabinets.map(cabinet => cabinet.plan))
  live fronts = place_fronts(cabinets, @places)
  live frame = frame_of(@places, @fronts.values().map(it => it.face))

  <svg
    class="elevation"
    role="group"
    aria-label={label}
    viewBox="{@frame.x} {@frame.y} {@frame.width} {@frame.height}"
    style.--least-width="{@frame.width / 12}px"
  >
    for i, cabinet in cabinets {
      <CabinetFront cabinet={cabinet} place={@places[i]} fronts={@fronts} finish={finish}/>
    }
    for set in sets {
      <Thread knots={set.part_ids.filter_map(id => @fronts.get(id)?.knot)}/>
    }
    overlay(@fronts)

    // These come last, so that a thread that passes a number goes behind it.
    for cabinet in cabinets {
      for front in cabinet.fronts if front.part.is_extra() {
        placed = @fronts.get(front.id) else continue
        <ExtraNumber front={front} face={placed.face}/>
      }
    }
  </svg>
}

fn place_fronts(cabinets: [CabinetView], places: [Rect]) -> Map<PartId, FrontPlace> {
  var fronts = Map<PartId, FrontPlace>()
  for i, cabinet in cabinets {
    var loose_count = 0
    for front in cabinet.fronts {
      if front.part.is_extra() {
        // Its number is at the top, so its knot is at the foot.
        face = wall.loose_face(loose_count, cabinet.plan.design.row, places[i])
        fronts[front.id] = FrontPlace { face, knot: (face.center().0, face.bottom() - 40) }
        loose_count += 1
      } else {
        face = wall.face_of(front.part.block, places[i])
        fronts[front.id] = FrontPlace { face, knot: face.center() }
      }
    }
  }

  fronts
}

fn frame_of(places: [Rect], faces: [Rect]) -> Rect {
  top = ((places + faces).map(place => place.y).min() else 0) - margin
  bottom = max(
    (places.map(place => place.bottom()).max() else 0) + wall.toe_kick + wall.label_room,
    (faces.map(face => face.bottom() + margin).max() else 0),
  )
  right = (places.map(place => place.right()).max() else 0) + margin
  Rect { x: -margin, y: top, width: right + margin, height: bottom - top }
}

view CabinetFront(
  cabinet: CabinetView,
  place: Rect,
  fronts: Map<PartId, FrontPlace>,
  finish: Finish,
) {
  live row = cabinet.plan.design.row
  live label_y = place.bottom() + (if @row is :wall { 80 } else { wall.toe_kick + 85 })

  // Without the <g>, the link would be HTML's and not SVG's, and nothing in it would be drawn.
  <g>
    <a
      href="/cabinets/{cabinet.id}"
      class="cabinet"
      class.waiting={cabinet.owed_count > 0}
      aria-label={spoken(cabinet)}
    >
      if @row is not :wall {
        <rect
          class="plinth"
          x={place.x}
          y={place.bottom()}
          width={place.width}
          height={wall.toe_kick}
        />
      }
      if @row is :base {
        <rect
          class="counter"
          x={place.x}
          y={place.y - counter_thickness}
          width={place.width}
          height={counter_thickness}
        />
      }
      for front in cabinet.fronts {
        placed = fronts.get(front.id) else continue
        <Front front={front} face={placed.face} finish={finish}/>
      }
      <rect class="outline" x={place.x} y={place.y} width={place.width} height={place.height}/>
      <text x={place.center().0} y={@label_y}>
        {cabinet.code}
        if cabinet.owed_count > 0 { <tspan class="owed-count">" · {cabinet.owed_count}"</tspan> }
      </text>
    </a>
  </g>
}

fn spoken(cabinet: CabinetView) -> Text {
  if cabinet.owed_count == 0 { return "Cabinet {cabinet.code}" }
  "Cabinet {cabinet.code}, waiting on {cabinet.owed_count.with_noun("part", "parts")}"
}

view Front(front: PartView, face: Rect, finish: Finish) {
  live material = front.part.stock.material

  <g class="piece {@material.name} {front.condition.name}">
    <rect class="face" x={face.x} y={face.y} width={face.width} height={face.height}/>
    if @material.has_grain {
      <GrainLines
        face={face}
        grain={finish.grain}
        patch={if front.is_matched { 0 } else { face.x - face.y }}
      />
    }
    <Strike face={face} condition={front.condition}/>
  </g>
}

view ExtraNumber(front: PartView, face: Rect) {
  <g class="piece {front.part.stock.material.name} {front.condition.name}" aria-hidden="true">
    <text class="extra-number" x={face.center().0} y={face.y + 55}>"{front.id.number}"</text>
  </g>
}

// Ties a set's fronts together, in the order that they're cut.
pub view Thread(knots: [(Int, Int)]) {
  <polyline class="thread" points={knots.map(((x, y)) => "{x},{y}").join(" ")}/>
  <path class="knot" d={knots.map(((x, y)) => "M{x} {y}h0").join("")}/>
}
