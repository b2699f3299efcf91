// The face of a door or a drawer front, with its grain, and the mark on a part that's owed.
import ../../../share/materials { Grain }
import ../../../src/kitchens { Condition }
import ./wall { Rect }

// The lines depend only on where they are, so they carry on from one matched front to the next. Any
// other front was cut from its own patch of a sheet, which `patch` picks.
pub view GrainLines(face: Rect, grain: Grain, patch: Int) {
  <svg
    x={face.x}
    y={face.y}
    width={face.width}
    height={face.height}
    viewBox="{face.x} {face.y} {face.width} {face.height}"
  >
    <path class="grain" d={grain_path(face, grain, patch)}/>
  </svg>
}

const line_spacing = 42
const step = 60

fn grain_path(face: Rect, grain: Grain, patch: Int) -> Text {
  (along, across) = match grain {
    :upright => ((face.y, face.bottom()), (face.x, face.right()))
    :across => ((face.x, face.right()), (face.y, face.bottom()))
  }

  var path = ""
  for line in across.0.floor_div(line_spacing) - 1..=across.1.floor_div(line_spacing) + 1 {
    for i in along.0.floor_div(step)..=along.1.ceil_div(step) {
      (at, side) = (i * step, line * line_spacing + wobble(line + patch, i + patch))
      path.add(if i == along.0.floor_div(step) { "M" } else { "L" })
      path.add(if grain is :upright { "{side} {at}" } else { "{at} {side}" })
    }
  }

  path
}

// Neighboring lines wander together, and bunch up here and there, as growth rings do.
fn wobble(line: Int, distance: Int) -> Int {
  (l, d) = (F64(line), F64(distance))
  offset = 17.0 * (d * 0.33 + l * 0.55).sin() + 13.0 * (l * 1.9 + d * 0.11).sin()
  offset.to_int_clamped(-line_spacing, line_spacing)
}

// A spoiled part is crossed out, and one that's called back with it is struck through once. So the
// two can be told apart without their colors.
pub view Strike(face: Rect, condition: Condition) {
  if condition is not :sound {
    <line class="strike" x1={face.x} y1={face.bottom()} x2={face.right()} y2={face.y}/>
  }
  if condition is :spoiled {
    <line class="strike" x1={face.x} y1={face.y} x2={face.right()} y2={face.bottom()}/>
  }
}

pub view Legend() {
  <ul class="legend">
    <li><Swatch condition={:spoiled}/>"Spoiled"</li>
    <li><Swatch condition={:called_back}/>"Called back with its set"</li>
    <li>
      <svg viewBox="0 0 30 20" aria-hidden="true">
        <path class="thread" d="M4 10H26"/><path class="knot" d="M4 10h0M26 10h0"/>
      </svg>
      "Grain-matched set"
    </li>
    <li><b class="owed-sample">"B2 · 3"</b> "Cabinet, and the parts it's owed"</li>
  </ul>
}

view Swatch(condition: Condition) {
  <svg viewBox="0 0 30 20" aria-hidden="true" class="piece {condition.name}">
    <rect class="face" x="1" y="1" width="28" height="18"/>
    <Strike face={Rect { x: 1, y: 1, width: 28, height: 18 }} condition={condition}/>
  </svg>
}
