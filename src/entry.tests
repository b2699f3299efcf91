// Several people act at once, and the server crashes. days.tests has the random days.
import calls { Seen }
import tasks
import server/scenarios
import ./days { Person, Spot, client }
import ./grain_sets
import ./log
import ./main { play, restart }
import ./reports { Piece }
import ./saw
import ./testing/accounts { invited }
import ./testing/actions { marking }
import ./testing/sample_shop { Shop, open_shop }

// Each part on the saw's list, and whether it's spoiled.
fn owed_parts(shop: Shop) -> List<(PartId, Bool)> {
  entries = shop.sam.send(Server.saw.recut_summary()).groups.flat_map(group => group.entries)
  entries.flat_map(entry => entry.parts.map(part => (part.id, part.is_spoiled)))
}

fn report_on(shop: Shop, spot: Spot) -> calls.ExportCall<reports.Receipt> {
  piece = Piece { part_id: spot.id(shop), times_recut: 0 }
  Server.reports.add(Seen.of(piece), :chipped, "")
}

test "three people report three fronts of a set at once, and each front is owed once"
    with scenarios {
  play(() => {
    shop = open_shop()
    simulate(only: [], () => {
      receipts =
        tasks.map_index(3, i => client(shop, Person.all[i]).send(report_on(shop, Spot.all[i])))
      expect receipts.all(it => it.number == 1) and receipts.count(it => not it.was_owed) == 1
      expect owed_parts(shop).map(part => part.1) == [true, true, true]
    })
  })
}

test "of a withdrawal and a recut at the same moment, exactly one goes through" with scenarios {
  play(() => {
    shop = open_shop()
    _ = shop.bo.send(report_on(shop, :top_1))
    simulate(only: [], () => {
      racing = [
        shop.bo.new_call(Server.reports.withdraw(1, 0)),
        shop.sam.new_call(marking(shop.sam, [1])),
      ]
      went_through = tasks.map_index(2, i => racing[i].send().status() < 300)
      expect went_through[0] != went_through[1]
      expect shop.bo.send(Server.log.one(1)).status
        == (if went_through[0] { :released } else { :recut })
    })
  })
}

test "of a report and a recut at the same moment, exactly one goes through" with scenarios {
  play(() => {
    shop = open_shop()
    _ = shop.bo.send(report_on(shop, :top_1))
    simulate(only: [], () => {
      racing = [
        shop.fay.new_call(report_on(shop, :top_2)),
        shop.sam.new_call(marking(shop.sam, [1])),
      ]
      statuses = tasks.map_index(2, i => racing[i].send().status())
      expect (statuses, owed_parts(shop).size) is ([200, 400], 3) | ([400, 200], 0)
    })
  })
}

test "a report isn't lost when a neighbor's is withdrawn at the same moment" with scenarios {
  play(() => {
    shop = open_shop()
    _ = shop.bo.send(report_on(shop, :top_1))
    simulate(only: [], () => {
      racing = [
        shop.bo.new_call(Server.reports.withdraw(1, 0)),
        shop.fay.new_call(report_on(shop, :top_3)),
      ]
      expect tasks.map_index(2, i => racing[i].send().status()) == [200, 200]
      expect owed_parts(shop).map(part => part.1) == [false, false, true]
    })
  })
}

test "a front that's reported as its set is undone is owed with all of the set or none of it"
    with scenarios {
  play(() => {
    shop = open_shop()
    simulate(only: [], () => {
      racing = [
        shop.bo.new_call(report_on(shop, :top_2)),
        shop.foreman.new_call(Server.grain_sets.remove(shop.harbor.sets[0].id)),
      ]
      statuses = tasks.map_index(2, i => racing[i].send().status())
      expect (statuses, owed_parts(shop).size) is ([200, 200], 1) | ([200, 400], 3)
    })
  })
}

test "a door that's reported as it's being matched is owed with all of the set or none of it"
    with scenarios {
  play(() => {
    shop = open_shop()
    doors = [Spot.left_door.id(shop), Spot.right_door.id(shop)]
    simulate(only: [], () => {
      racing = [
        shop.bo.new_call(report_on(shop, :left_door)),
        shop.foreman.new_call(Server.grain_sets.add(doors)),
      ]
      statuses = tasks.map_index(2, i => racing[i].send().status())
      expect (statuses, owed_parts(shop).size) is ([200, 200], 2) | ([200, 400], 1)
    })
  })
}

test "two sawyers mark lists that overlap, and just one whole list is marked" with scenarios {
  play(() => {
    (shop, (sal, _)) = (open_shop(), invited("Sal", :sawyer))
    for spot in [Spot.left_door, :right_door, :side] { _ = shop.bo.send(report_on(shop, spot)) }
    simulate(only: [], () => {
      racing = [shop.sam.new_call(marking(shop.sam, [1, 2])), sal.new_call(marking(sal, [3, 2]))]
      went_through = tasks.map_index(2, i => racing[i].send().status() < 300)
      expect went_through[0] != went_through[1]
      left: Spot = if went_through[0] { :side } else { :left_door }
      expect owed_parts(shop) == [(left.id(shop), true)]
    })
  })
}

test "a report is saved once, even if the server crashes or its disk fails" with scenarios {
  set_time_limit(5m)
  play(() => {
    shop = open_shop()
    same_call = shop.bo.with_header("idempotency-key", "first-report")
    _ = simulate(() => same_call.post_call(report_on(shop, :top_2)))
    _ = same_call.send(report_on(shop, :top_2))
    restart()
    expect shop.bo.send(Server.log.one(1)).reports.size == 1
    expect shop.fay.send(report_on(shop, :top_1)).was_owed and owed_parts(shop).size == 3
  })
}
