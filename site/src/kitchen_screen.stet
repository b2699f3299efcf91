// One kitchen, with its cabinets and its grain-matched sets. The foreman sets it up here.
import icons { Icon }
import router
import widgets/dialog
import widgets/menus
import ../../share/parts { PartId }
import ../../src/account
import ../../src/grain_sets
import ../../src/kitchens { CabinetView, KitchenView, SetView }
import ../../src/setup
import ./drawing/elevation { Elevation }
import ./drawing/front_face { Legend }
import ./kitchen_forms { NewCabinetDialog, RenameDialog }
import ./layout { Empty, Shell }
import ./matching { FrontPicker, MatchingBar }
import ./part_labels { front_label }

view KitchenScreen(id: Text) at "/kitchens/{id}" in Shell {
  live me = await Server.account.me()
  live kitchen = await Server.kitchens.one(id)
  var picked: List<PartId>? = none  // the fronts for a new set, while one is being made

  <title>{@kitchen.name}</title>
  <header>
    <hgroup>
      <h1>
        {@kitchen.name} " " if @kitchen.is_delivered { <span class="badge">"Delivered"</span> }
      </h1>
      <p>{@kitchen.finish.summary()}</p>
    </hgroup>
    if @me.may_set_up {
      <KitchenTools kitchen={@kitchen} on.match={@picked = []}/>
    }
  </header>
  if @kitchen.cabinets.is_empty() {
    <Empty title="No cabinets yet">
      <p>"The foreman adds them from left to right along the wall."</p>
    </Empty>
  } else {
    if @picked is some(picked) {
      <MatchingBar picked={picked} kitchen={@kitchen} on.close={@picked = none}/>
    }
    <figure class="plate light" class.picking={@picked is not none}>
      <div class="scroller">
        <Elevation
          label={@kitchen.name}
          cabinets={@kitchen.cabinets}
          sets={@kitchen.sets}
          finish={@kitchen.finish}
        >
          view overlay(fronts) {
            if @picked is some(picked) {
              <FrontPicker
                kitchen={@kitchen}
                fronts={fronts}
                picked={picked}
                on.pick={@picked = value}
              />
            }
          }
        </Elevation>
      </div>
      <figcaption><Legend/></figcaption>
    </figure>
    <div class="columns">
      <section>
        <h2>"Cabinets"</h2>
        <ul class="list cabinets" tabindex="-1">
          for cabinet in @kitchen.cabinets {
            <CabinetRow cabinet={cabinet} may_remove={@me.may_set_up}/>
          }
        </ul>
      </section>
      <section>
        <h2>"Grain-matched sets"</h2>
        if @kitchen.sets.is_empty() {
          <p class="muted">"There are none, so each front is recut by itself."</p>
        }
        <ul class="list sets" tabindex="-1">
          for set in @kitchen.sets {
            <SetRow set={set} kitchen={@kitchen} may_undo={@me.may_set_up}/>
          }
        </ul>
      </section>
    </div>
  }
}

view KitchenTools(kitchen: KitchenView, on.match) {
  var is_adding = false
  var is_renaming = false
  live has_grain = kitchen.cabinets.any(
    cabinet => cabinet.fronts.any(front => front.part.stock.material.has_grain)
  )

  fn remove() {
    await Server.setup.remove_kitchen(kitchen.id)
    router.replace("/kitchens")
  }

  <div class="row">
    <button on.click={@is_adding = true}><Icon name={icons.plus}/>"Add a cabinet"</button>
    if @has_grain {
      <button on.click={on.match()}><Icon name={icons.link}/>"Match fronts"</button>
    }
    <menus.Menu class="ghost icon" aria-label="More">
      view label() { <Icon name={icons.ellipsis}/> }
      <menus.MenuItem on.click={@is_renaming = true}>"Rename"</menus.MenuItem>
      <menus.MenuItem
        on.click={await Server.setup.set_delivered(kitchen.id, not kitchen.is_delivered)}
      >
        if kitchen.is_delivered { "Put back in progress" } else { "Mark delivered" }
      </menus.MenuItem>
      if kitchen.cabinets.is_empty() {
        <menus.MenuItem on.click={await remove()}>"Remove this kitchen"</menus.MenuItem>
      }
    </menus.Menu>
  </div>
  if @is_adding {
    <NewCabinetDialog kitchen={kitchen} on.close={@is_adding = false}/>
  }
  if @is_renaming {
    <RenameDialog kitchen={kitchen} on.close={@is_renaming = false}/>
  }
}

view CabinetRow(cabinet: CabinetView, may_remove: Bool) {
  fn remove() {
    if await dialog.confirm(
      "Remove cabinet {cabinet.code}?",
      accept: "Remove it",
      is_destructive: true,
    ) {
      await Server.setup.remove_cabinet(cabinet.id)
    }
  }

  <li>
    <div>
      <a href="/cabinets/{cabinet.id}">"{cabinet.code} · {cabinet.plan.design.label}"</a>
      <small>{cabinet.plan.size_label()}</small>
    </div>
    if cabinet.owed_count > 0 {
      <span class="badge danger">"{cabinet.owed_count.with_noun("part", "parts")} owed"</span>
    } else if may_remove {
      <button class="ghost small" aria-label="Remove {cabinet.code}" on.click={await remove()}>
        "Remove"
      </button>
    }
  </li>
}

view SetRow(set: SetView, kitchen: KitchenView, may_undo: Bool) {
  live fronts = set.part_ids.map(id => front_label(kitchen, id)).join(" → ")

  fn undo() {
    detail = "{@fronts}. After that, a spoiled front is recut by itself."
    if await dialog.confirm(
      "Undo this set?",
      detail,
      accept: "Undo the set",
      is_destructive: true,
    ) {
      await Server.grain_sets.remove(set.id)
    }
  }

  <li>
    <div>{@fronts}</div>
    if may_undo {
      <button class="ghost small" aria-label="Undo {@fronts}" on.click={await undo()}>
        "Undo"
      </button>
    }
  </li>
}
