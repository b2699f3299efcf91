// The kitchens that the shop is building.
import server/backend { User }
import ../share/materials { Finish }
import ./state { State }

pub data KitchenView { key id: Text, name: Text, finish: Finish }

export query list(_user: User, db: State) -> List<KitchenView> {
  db.kitchens.all().to_list().map(((id, kitchen)) => {
    KitchenView { id, name: kitchen.name, finish: kitchen.finish }
  })
}
