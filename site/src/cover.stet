// The picture beside the sign-in form. It's a made-up cabinet, so a visitor sees none of the
// shop's.
import ../../share/cut_list
import ../../share/designs { Plan }
import ../../share/materials { Finish }
import ../../share/parts { PartId }
import ../../src/kitchens { Condition, PartView }
import ./drawing/exploded_view { ExplodedView }

const plan = Plan.usual(:three_drawers, 600)
const finish = Finish { fronts: :white_oak, grain: :upright, carcass: :birch_ply }

// The middle front is spoiled, and takes the other two with it.
table condition(number: Int) -> Condition {
  2      => :spoiled
  1 or 3 => :called_back
  else   => :sound
}

fn example_parts() -> List<PartView> {
  all = cut_list.parts_of(plan, finish)
  List.filled_by(all.size, i => PartView {
    id: PartId { cabinet_id: "", number: i + 1 },
    part: all[i],
    condition: condition(i + 1),
    is_matched: all[i].is_front(),
    times_recut: 0,
  })
}

pub view Cover() {
  <figure class="plate light wide-only" inert>
    <ExplodedView
      plan={plan}
      shown={example_parts()}
      grain={finish.grain}
      chosen={none}
      companions={[]}
      on.choose={}
    />
    <figcaption>
      <b>"Fig. 1."</b> " Spoil front 2, and fronts 1 and 3 go back to the saw with it."
    </figcaption>
  </figure>
}
