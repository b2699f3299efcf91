// A cabinet's exploded drawing, in which a part or its balloon can be tapped.
import ../../../share/designs { Plan }
import ../../../share/materials { Grain }
import ../../../share/parts { Part }
import ../../../src/kitchens { PartView }
import ./explode { Placed }
import ./front_face { GrainLines, Strike }
import ./space { Point, Side, Solid, Vector }
import ./wall { Rect }

// `chosen` is a part's number, and `companions` are those of the fronts that go with it.
pub view ExplodedView(
  plan: Plan,
  shown: [PartView],
  grain: Grain,
  chosen: Int?,
  companions: [Int],
  on.choose: Int,
) {
  // The layout is kept apart from the parts' conditions, so that a report doesn't redo it.
  live bare_parts = shown.map(it => it.part)
  live drawing = explode.explode(plan, @bare_parts)
  live size = Point { x: @drawing.high.x - @drawing.low.x, y: @drawing.high.y - @drawing.low.y }

  <svg
    class="exploded"
    role="group"
    aria-label="Exploded drawing"
    viewBox="{@drawing.low.x} {@drawing.low.y} {@size.x} {@size.y}"
  >
    for placed in @drawing.parts key placed.index {
      middle = space.project(placed.solid.at(0.5, 0.5, 0.5))
      <line class="assembly" x1={placed.home.x} y1={placed.home.y} x2={middle.x} y2={middle.y}/>
    }
    // The balloons are the controls for a keyboard or a screen reader.
    for placed in @drawing.parts key placed.index {
      part = shown[placed.index]
      <g
        class="piece {part.part.stock.material.name} {part.condition.name}"
        class.chosen={chosen == part.id.number}
        class.companion={companions.has(part.id.number)}
        role="presentation"
        data-part={part.id.number}
        on.click={on.choose(part.id.number)}
      >
        <Panel solid={placed.solid} shown={part} grain={grain}/>
      </g>
    }
    for placed in @drawing.parts.sorted_by(it => it.index) key placed.index {
      part = shown[placed.index]
      <Balloon
        placed={placed}
        shown={part}
        radius={@drawing.balloon_radius}
        is_chosen={chosen == part.id.number}
        on.choose={on.choose(part.id.number)}
      />
    }
  </svg>
}

// A cabinet's extras. Each is drawn by itself, so that it's as easy to tap however many there are.
pub view LoosePanels(
  shown: [PartView],
  grain: Grain,
  chosen: Int?,
  companions: [Int],
  on.choose: Int,
) {
  <div class="loose-panels" role="group" aria-label="Extra parts">
    for part in shown {
      solid = Solid.of(part.part.block, Vector { x: 0.0, y: 0.0, z: 0.0 })
      middle = space.project(solid.at(0.5, 0.5, 1.0))
      <button
        class="plain"
        aria-label="{part.id.number}. {part.part.name}"
        aria-pressed={chosen == part.id.number}
        on.click={on.choose(part.id.number)}
      >
        <svg
          class="exploded"
          aria-hidden="true"
          viewBox="{middle.x - 180.0} {middle.y - 190.0} 360 380"
        >
          <g
            class="piece {part.part.stock.material.name} {part.condition.name}"
            class.chosen={chosen == part.id.number}
            class.companion={companions.has(part.id.number)}
          >
            <Panel solid={solid} shown={part} grain={grain}/>
          </g>
          <g class="balloon piece {part.condition.name}">
            <circle class="ring" cx={middle.x} cy={middle.y} r="66"/>
            <text x={middle.x} y={middle.y} font-size="76">"{part.id.number}"</text>
          </g>
        </svg>
        <small>{part.part.name}</small>
      </button>
    }
  </div>
}

view Panel(solid: Solid, shown: PartView, grain: Grain) {
  live broad = solid.broad_side()
  live face = face_of(shown.part, @broad)

  for side in Side.all {
    <polygon
      class={if side == @broad { "face" } else { "edge" }}
      data-side={side.name}
      points={outline(solid.corners(side))}
    />
  }
  <g transform={laid_on(solid, @broad, @face)}>
    if shown.part.is_front() and shown.part.stock.material.has_grain {
      <GrainLines
        face={@face}
        grain={grain}
        patch={if shown.is_matched { 0 } else { shown.id.number * 7 }}
      />
    }
    <Strike face={@face} condition={shown.condition}/>
  </g>
}

fn outline(corners: [Point]) -> Text {
  corners.map(it => "{it.x.to_fixed(1)},{it.y.to_fixed(1)}").join(" ")
}

// A part's broad side as a flat rectangle. A front's is where it is on the cabinet, so that the
// grain of a set lines up.
fn face_of(part: Part, side: Side) -> Rect {
  block = part.block
  match side {
    :front => Rect { x: block.x, y: block.y, width: block.width, height: block.height }
    :top => Rect { x: 0, y: 0, width: block.width, height: block.depth }
    :right => Rect { x: 0, y: 0, width: block.height, height: block.depth }
  }
}

// The transform that lays that rectangle on the solid's side.
fn laid_on(solid: Solid, side: Side, face: Rect) -> Text {
  [origin, along, _, across] = solid.corners(side) else panic("a side has four corners")
  (width, height) = (F64(face.width), F64(face.height))
  u = "{(along.x - origin.x) / width} {(along.y - origin.y) / width}"
  v = "{(across.x - origin.x) / height} {(across.y - origin.y) / height}"
  "matrix({u} {v} {origin.x} {origin.y}) translate({-face.x} {-face.y})"
}

view Balloon(placed: Placed, shown: PartView, radius: F64, is_chosen: Bool, on.choose) {
  live anchor = placed.anchor
  live center = placed.balloon

  <g
    class="balloon piece {shown.condition.name}"
    role="button"
    tabindex="0"
    aria-label="{shown.id.number}. {shown.part.name}"
    aria-pressed={is_chosen}
    on.click={on.choose()}
    on.keydown.enter={on.choose()}
    on.keydown.space.prevent={on.choose()}
  >
    <line class="leader" x1={@anchor.x} y1={@anchor.y} x2={@center.x} y2={@center.y}/>
    <circle class="anchor" cx={@anchor.x} cy={@anchor.y} r={radius / 7.0}/>
    <circle class="ring" cx={@center.x} cy={@center.y} r={radius}/>
    <text x={@center.x} y={@center.y} font-size={radius * 1.15}>"{shown.id.number}"</text>
  </g>
}
