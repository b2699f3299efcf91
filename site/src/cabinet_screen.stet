// One cabinet, drawn as a plate in a workshop manual.
import icons { Icon }
import extra/zoomable { Zoomable }
import ../../src/account
import ../../src/kitchens { CabinetPlate }
import ../../src/log
import ./drawing/exploded_view { ExplodedView, LoosePanels }
import ./entry_card { EntryCard }
import ./layout { Shell }
import ./part_forms { FrontsDialog, NewExtraDialog }
import ./part_panel { PartPanel, RemovedNotice }
import ./parts_key { PartsKey }

// `part` is the number of the part that's been tapped.
view CabinetScreen(id: Text, edit part: Int? = none) at "/cabinets/{id}" in Shell {
  live me = await Server.account.me()
  live plate = await Server.kitchens.cabinet(id)
  live entries = await Server.log.for_cabinet(id)
  live chosen = @plate.parts.first_where(shown => shown.id.number == @part)
  live cabinet = @plate.cabinet
  live extras = @plate.parts.filter(shown => shown.part.is_extra())
  var is_adding = false
  var is_changing_fronts = false

  <title>"{@cabinet.code}, {@plate.kitchen.name}"</title>
  <header>
    <hgroup>
      <p><a href="/kitchens/{@plate.kitchen.id}">{@plate.kitchen.name}</a></p>
      <h1>"{@cabinet.code} · {@cabinet.plan.design.label}"</h1>
    </hgroup>
    <nav class="neighbors" aria-label="Cabinets in this kitchen">
      for other in @plate.kitchen.cabinets {
        <a
          href="/cabinets/{other.id}"
          class.waiting={other.owed_count > 0}
          aria-current={if other.id == id { "page" }}
        >
          {other.code}
        </a>
      }
    </nav>
  </header>
  <div class="bench">
    <figure class="plate light">
      <div class.with-extras={not @extras.is_empty()}>
        <Zoomable label="Drawing of {@cabinet.code}">
          <ExplodedView
            plan={@cabinet.plan}
            shown={@plate.parts.filter(shown => not shown.part.is_extra())}
            grain={@plate.kitchen.finish.grain}
            chosen={@part}
            companions={companions(@plate, @part)}
            on.choose={@part = value}
          />
        </Zoomable>
        if not @extras.is_empty() {
          <LoosePanels
            shown={@extras}
            grain={@plate.kitchen.finish.grain}
            chosen={@part}
            companions={companions(@plate, @part)}
            on.choose={@part = value}
          />
        }
      </div>
      <figcaption>
        <b>"Fig. {@cabinet.code}."</b>
        " {@cabinet.plan.design.label}, exploded. "
        <span class="unbroken">"{@cabinet.plan.size_label()} mm."</span>
      </figcaption>
    </figure>
    <aside tabindex="-1">
      if @chosen is some(shown) {
        <PartPanel
          key={shown.id}
          shown={shown}
          plate={@plate}
          entries={@entries}
          may_change={@me.may_set_up}
          on.close={@part = none}
        />
      } else if @part is some(number) and @plate.removed.has(number) {
        <RemovedNotice number={number} on.close={@part = none}/>
      } else {
        <p class="hint">
          <b>"Tap the spoiled part."</b> <span class="muted">
            "Use the drawing, its number or the key below it."
          </span>
        </p>
        if @me.may_set_up {
          <button on.click={@is_adding = true}><Icon name={icons.plus}/>"Add an extra part"</button>
          <button on.click={@is_changing_fronts = true}>
            <Icon name={icons.layers}/>"Change the fronts"
          </button>
        }
        for entry in @entries { <EntryCard entry={entry}/> }
      }
    </aside>
    <PartsKey shown={@plate.parts} chosen={@part} on.choose={@part = value}/>
  </div>
  if @is_adding {
    <NewExtraDialog
      cabinet={@cabinet}
      finish={@plate.kitchen.finish}
      on.close={@is_adding = false}
    />
  }
  if @is_changing_fronts {
    <FrontsDialog plate={@plate} on.close={@is_changing_fronts = false}/>
  }
}

// The numbers of this cabinet's fronts that are in the chosen part's set.
fn companions(plate: CabinetPlate, chosen: Int?) -> List<Int> {
  here = plate.kitchen.sets.map(
    set => set.part_ids.filter(it => it.cabinet_id == plate.cabinet.id).map(it => it.number)
  )
  here.first_where(numbers => numbers.any(number => number == chosen)) else []
}
