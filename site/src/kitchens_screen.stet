// Every kitchen in the shop.
import icons { Icon }
import ../../src/account
import ../../src/kitchens { KitchenView }
import ./kitchen_forms { NewKitchenDialog }
import ./layout { Empty, Shell }

view KitchensScreen() at "/kitchens" in Shell {
  live me = await Server.account.me()
  live floor = await Server.kitchens.floor()
  var is_adding = false

  <title>"Kitchens"</title>
  <header>
    <hgroup><h1>"Kitchens"</h1></hgroup>
    if @me.may_set_up {
      <button on.click={@is_adding = true}><Icon name={icons.plus}/>"Add a kitchen"</button>
    }
  </header>
  if @floor.in_progress.is_empty() {
    <Empty title="No kitchens yet"><p>"They'll be here once the foreman has added them."</p></Empty>
  }
  for kitchen in @floor.in_progress { <KitchenCard kitchen={kitchen}/> }
  if @is_adding { <NewKitchenDialog on.close={@is_adding = false}/> }
}

view KitchenCard(kitchen: KitchenView) {
  <article class="kitchen card stack">
    <hgroup><h2>{kitchen.name}</h2><p>{kitchen.finish.summary()}</p></hgroup>
  </article>
}
