// How the foreman sets up kitchens.
import server/backend { Tx }
import ../share/materials { Finish }
import ./access
import ./state { Kitchen, State }

pub type KitchenName = state.KitchenName

export mutation add_kitchen(
  edit db: State,
  edit tx: Tx,
  name: KitchenName,
  finish: Finish,
) -> Text {
  access.permit(tx.role, :set_up_kitchens)
  id = tx.new_id()
  db.kitchens.insert(id, Kitchen { name, finish })
  id
}
