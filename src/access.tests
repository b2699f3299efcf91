import server/access_test { Customer }
import server/scenarios { anonymous }
import server/two_worlds
import ../share/designs { Plan }
import ../share/parts { PartId }
import ./fronts { Sheet }
import ./grain_sets
import ./main { play }
import ./people
import ./reports
import ./samples
import ./setup
import ./testing/accounts { invited, signed_in }
import ./testing/actions { marking, spoil }
import ./testing/sample_shop { cherry, drawers, walnut }

// This fails if a visitor or someone who has left can use an export, or if a role can use one that
// isn't for it. It finds each export by itself. Everyone in the shop works on the same kitchens and
// the same log, so the routes for those are shared.
test "each route is only for those who may use it" with scenarios {
  set_time_limit(5m)
  access_test.run(play, set_up_users, [
    :shared("/_calls/account/join"),
    :shared("/_calls/reset/*"),
    :shared("/_calls/booth/*"),
    :shared("/_calls/kitchens/*"),
    :shared("/_calls/log/*"),
    :shared("/_calls/reports/add"),
    :shared("/_calls/saw/recut_summary"),
    :shared("/_calls/saw/tally"),
  ])
}

// The test above lets a `:shared` route send anything. This one plays a scene twice, changing only
// a secret, and fails if any route then sends an outsider something different.
test "only the foreman can tell what someone's email address is" with scenarios {
  set_time_limit(5m)
  two_worlds.run(play, worlds => {
    (foreman, (bo, _)) = (signed_in("foreman"), invited("bo"))
    ((fay, _), (sam, _)) = (invited("fay", :finisher), invited("sam", :sawyer))
    kitchen = foreman.send(Server.setup.add_kitchen("Elm Road", walnut))
    cabinet_id = foreman.send(Server.setup.add_cabinet(kitchen, "B2", drawers))
    fronts = [1, 2].map(number => PartId { cabinet_id, number })
    entries = fronts.map(front => spoil(bo, front).number)
    _ = worlds.secretly_either(
      owner: foreman,
      outsiders: [bo, fay, sam, anonymous()],
      () => foreman.post_call(Server.people.invite("Ann", "ann@example.com", :bench_hand)),
      () => foreman.post_call(Server.people.invite("Ann", "amy@example.com", :bench_hand)),
    )

    for hand in [copy bo, copy fay, copy sam] {
      expect hand.send(Server.setup.add_cabinet(kitchen, "B1", drawers)) fails _
      expect hand.send(Server.grain_sets.add(fronts)) fails _
      expect hand.send(Server.fronts.change(cabinet_id, 0, cherry)) fails _
      expect hand.send(Server.samples.load()) fails _
    }

    sam.send(marking(sam, entries[..1]))
    expect sam.send(marking(sam, entries)) fails _
  })
}

// This is called for each of two users, on one server.
fn set_up_users(name: Str) -> Customer {
  ((user, _), (signed_out, _), foreman) =
    (invited(name), invited("old-{name}"), signed_in("foreman"))
  expect signed_out.post("/_calls/sign_out", "").status() == 204
  ((sawyer, _), (leaver, leaver_id)) =
    (invited("saw-{name}", :sawyer), invited("left-{name}", :foreman))
  kitchen = foreman.send(Server.setup.add_kitchen("{name} kitchen", walnut))
  cabinet_id = foreman.send(Server.setup.add_cabinet(kitchen, "B1", drawers))
  entries = [1, 2, 3, 4, 5].map(number => spoil(user, PartId { cabinet_id, number }).number)
  pantry = foreman.send(Server.setup.add_cabinet(kitchen, "T1", Plan.usual(:pantry, 600)))
  _ = foreman.send(Server.fronts.change(pantry, 0, Sheet { ..cherry, thickness: 22 }))
  sawyer.send(marking(sawyer, entries[..2]))
  _ = user.send(Server.reports.withdraw(entries[2], 0))
  Customer {
    people: [user],
    staff: [copy foreman, copy sawyer],
    staff_only: [only_for_foreman, "/_calls/saw/mark_recut"],
    refused: [
      (signed_out, "/_calls/account/me"),
      (sawyer, only_for_foreman),
      (copy foreman, "/_calls/saw/mark_recut"),
    ],
    leavers: [(leaver, foreman.new_call(Server.people.set_disabled(leaver_id, true)))],
  }
}

const only_for_foreman = "/_calls/people/* /_calls/setup/* /_calls/corrections/* /_calls/extras/* /_calls/fronts/* /_calls/grain_sets/* /_calls/samples/*"
