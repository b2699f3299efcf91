// Every kitchen in the shop, to pick a cabinet from.
import icons { Icon }
import ../../src/account
import ../../src/kitchens { KitchenView }
import ../../src/samples
import ./drawing/elevation { Elevation }
import ./drawing/front_face { Legend }
import ./kitchen_forms { NewKitchenDialog }
import ./layout { Empty, Shell }

view KitchensScreen() at "/kitchens" in Shell {
  live me = await Server.account.me()
  live floor = await Server.kitchens.floor()
  var is_adding = false

  <title>"Kitchens"</title>
  <header>
    <hgroup><h1>"Kitchens"</h1><p>"Spoiled a part? Tap its cabinet."</p></hgroup>
    if @me.may_set_up {
      <button on.click={@is_adding = true}><Icon name={icons.plus}/>"Add a kitchen"</button>
    }
  </header>
  if @floor.in_progress.is_empty() and @floor.delivered.is_empty() {
    <NoKitchens may_set_up={@me.may_set_up}/>
  }
  if not @floor.in_progress.is_empty() { <Legend/> }
  <div class="kitchens">
    for kitchen in @floor.in_progress { <KitchenCard kitchen={kitchen}/> }
  </div>
  if not @floor.delivered.is_empty() {
    <section class="delivered">
      <h2>"Delivered"</h2>
      <p class="row">
        for kitchen in @floor.delivered { <a href="/kitchens/{kitchen.id}">{kitchen.name}</a> }
      </p>
    </section>
  }
  if @is_adding { <NewKitchenDialog on.close={@is_adding = false}/> }
}

view NoKitchens(may_set_up: Bool) {
  <Empty title="No kitchens yet">
    if may_set_up {
      <p>"Add your own, or try the log on three samples."</p>
      <button class="primary" on.click={await Server.samples.load()}>
        "Load the sample kitchens"
      </button>
    } else {
      <p>"They'll be here once the foreman has added them."</p>
    }
  </Empty>
}

view KitchenCard(kitchen: KitchenView) {
  live owed = kitchen.cabinets.sum(cabinet => cabinet.owed_count)

  <article class="kitchen stack">
    <div class="row">
      <hgroup>
        <h2><a href="/kitchens/{kitchen.id}">{kitchen.name}</a></h2>
        <p>{kitchen.finish.summary()}</p>
      </hgroup>
      if @owed > 0 {
        <span class="badge danger end">"{@owed.with_noun("part", "parts")} owed"</span>
      }
    </div>
    <figure class="plate light">
      if kitchen.cabinets.is_empty() {
        <p>"This kitchen has no cabinets yet."</p>
      } else {
        <div class="scroller">
          <Elevation
            label={kitchen.name}
            cabinets={kitchen.cabinets}
            sets={kitchen.sets}
            finish={kitchen.finish}
          />
        </div>
      }
    </figure>
  </article>
}
