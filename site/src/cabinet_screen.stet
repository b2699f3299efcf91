// One cabinet, drawn as a plate in a workshop manual.
import extra/zoomable { Zoomable }
import ../../src/kitchens { CabinetPlate }
import ./drawing/exploded_view { ExplodedView }
import ./layout { Shell }
import ./parts_key { PartsKey }

// `part` is the number of the part that's been tapped.
view CabinetScreen(id: Text, edit part: Int? = none) at "/cabinets/{id}" in Shell {
  live plate = await Server.kitchens.cabinet(id)
  live cabinet = @plate.cabinet

  <title>"{@cabinet.code}, {@plate.kitchen.name}"</title>
  <header>
    <hgroup>
      <p><a href="/kitchens/{@plate.kitchen.id}">{@plate.kitchen.name}</a></p>
      <h1>"{@cabinet.code} · {@cabinet.plan.design.label}"</h1>
    </hgroup>
    <nav class="neighbors" aria-label="Cabinets in this kitchen">
      for other in @plate.kitchen.cabinets {
        <a
          href="/cabinets/{other.id}"
          class.waiting={other.owed_count > 0}
          aria-current={if other.id == id { "page" }}
        >
          {other.code}
        </a>
      }
    </nav>
  </header>
  <div class="bench">
    <figure class="plate light">
      <Zoomable label="Drawing of {@cabinet.code}">
        <ExplodedView
          plan={@cabinet.plan}
          shown={@plate.parts}
          grain={@plate.kitchen.finish.grain}
          chosen={@part}
          companions={companions(@plate, @part)}
          on.choose={@part = value}
        />
      </Zoomable>
      <figcaption>
        <b>"Fig. {@cabinet.code}."</b>
        " {@cabinet.plan.design.label}, exploded. {@cabinet.plan.size_label()} mm."
      </figcaption>
    </figure>
    <PartsKey shown={@plate.parts} chosen={@part} on.choose={@part = value}/>
  </div>
}

// The numbers of this cabinet's fronts that are in the chosen part's set.
fn companions(plate: CabinetPlate, chosen: Int?) -> List<Int> {
  here = plate.kitchen.sets.map(
    set => set.part_ids.filter(it => it.cabinet_id == plate.cabinet.id).map(it => it.number)
  )
  here.first_where(numbers => numbers.any(number => number == chosen)) else []
}
