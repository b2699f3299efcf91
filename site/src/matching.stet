// Making a grain-matched set, by tapping its fronts on the elevation in the order they're cut.
import ../../share/parts { PartId }
import ../../src/grain_sets
import ../../src/kitchens { KitchenView }
import ./drawing/elevation { FrontPlace, Thread }
import ./part_labels { front_label }

pub view MatchingBar(picked: List<PartId>, kitchen: KitchenView, on.close) {
  <form
    class="matching notice matched row"
    on.submit={
      await Server.grain_sets.add(picked)
      on.close()
    }
  >
    <p role="status">
      if picked.is_empty() {
        "Tap the fronts in the order that they're cut from the sheet."
      } else {
        "{picked.map(id => front_label(kitchen, id)).join(" → ")}"
      }
    </p>
    <button type="button" class="end" on.click={on.close()}>"Cancel"</button>
    <button class="primary" disabled={picked.size < 2}>"Save the set"</button>
  </form>
}

// Covers each front that isn't in a set yet with a checkbox.
pub view FrontPicker(
  kitchen: KitchenView,
  fronts: Map<PartId, FrontPlace>,
  picked: List<PartId>,
  on.pick: List<PartId>,
) {
  fn toggle(id: PartId) {
    on.pick(if picked.has(id) { picked.filter(other => other != id) } else { picked + [id] })
  }

  for front in kitchen.cabinets.flat_map(cabinet => cabinet.fronts) if not front.is_matched {
    face = fronts.get(front.id)?.face else continue
    <rect
      class="pick"
      x={face.x}
      y={face.y}
      width={face.width}
      height={face.height}
      role="checkbox"
      tabindex="0"
      aria-label={front_label(kitchen, front.id)}
      aria-checked={picked.has(front.id)}
      on.click={toggle(front.id)}
      on.keydown.space.prevent={toggle(front.id)}
    />
  }
  <Thread knots={picked.filter_map(id => fronts.get(id)?.knot)}/>
}
