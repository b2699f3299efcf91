import server/scenarios
import ./main { play }
import ./testing/accounts { invited }
import ./testing/sample_shop { Shop, open_shop }

test "only the foreman loads the samples, and only once" with scenarios {
  play(() => {
    expect invited("cy", :sawyer).0.send(Server.samples.load()) fails e and e.kind is :forbidden
    Shop { foreman, alder, harbor, mill, .. } = open_shop()
    expect [alder, harbor, mill].map(it => (it.name, it.cabinets.size, it.sets.size))
      == [("Alder Street", 9, 4), ("Harbor Loft", 7, 4), ("Mill Cottage", 7, 0)]
    expect foreman.send(Server.samples.load()) fails e
      and e.message == "The samples are only for a shop with no kitchens."
  })
}
