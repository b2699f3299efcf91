// Several people act at once, and the server crashes. days.tests has the random days.
import tasks
import server/scenarios
import ./grain_sets
import ./log
import ./main { play, restart }
import ./reports
import ./saw
import ./testing/accounts { invited }
import ./testing/actions { marking, race, reporting, spoil }
import ./testing/sample_shop { Shop, open_shop, part_in }

// Each part on the saw's list, and whether it's spoiled.
fn owed_parts(shop: Shop) -> List<(PartId, Bool)> {
  entries = shop.sam.send(Server.saw.recut_summary()).groups.flat_map(group => group.entries)
  entries.flat_map(entry => entry.parts.map(part => (part.id, part.is_spoiled)))
}

// The fronts of Harbor Loft's first set, which crosses three cabinets.
fn tops(shop: Shop) -> List<PartId> {
  ["B1 Top drawer front", "B2 Top drawer front", "B3 False front"].map(
    label => part_in(shop.harbor, label)
  )
}

test "three people report three fronts of a set at once, and each front is owed once"
    with scenarios {
  play(() => {
    shop = open_shop()
    (hands, fronts) = ([copy shop.bo, copy shop.fay, copy shop.sam], tops(shop))
    simulate(only: [], () => {
      receipts = tasks.map_index(3, i => spoil(hands[i], fronts[i]))
      expect receipts.all(it => it.number == 1) and receipts.count(it => not it.was_owed) == 1
      expect owed_parts(shop).map(part => part.1) == [true, true, true]
    })
  })
}

test "of a withdrawal and a recut at the same moment, exactly one goes through" with scenarios {
  play(() => {
    shop = open_shop()
    _ = spoil(shop.bo, tops(shop)[0])
    statuses = race([
      shop.bo.new_call(Server.reports.withdraw(1, 0)),
      shop.sam.new_call(marking(shop.sam, [1])),
    ])
    went_through = statuses.map(status => status < 300)
    expect went_through[0] != went_through[1]
    expect shop.bo.send(Server.log.one(1)).status
      == (if went_through[0] { :released } else { :recut })
  })
}

test "of a report and a recut at the same moment, exactly one goes through" with scenarios {
  play(() => {
    shop = open_shop()
    _ = spoil(shop.bo, tops(shop)[0])
    statuses =
      race([shop.fay.new_call(reporting(tops(shop)[1])), shop.sam.new_call(marking(shop.sam, [1]))])
    expect (statuses, owed_parts(shop).size) is ([200, 400], 3) | ([400, 200], 0)
  })
}

test "a report isn't lost when a neighbor's is withdrawn at the same moment" with scenarios {
  play(() => {
    shop = open_shop()
    _ = spoil(shop.bo, tops(shop)[0])
    statuses = race([
      shop.bo.new_call(Server.reports.withdraw(1, 0)),
      shop.fay.new_call(reporting(tops(shop)[2])),
    ])
    expect statuses == [200, 200]
    expect owed_parts(shop).map(part => part.1) == [false, false, true]
  })
}

test "a front that's reported as its set is undone is owed with all of the set or none of it"
    with scenarios {
  play(() => {
    shop = open_shop()
    statuses = race([
      shop.bo.new_call(reporting(tops(shop)[1])),
      shop.foreman.new_call(Server.grain_sets.remove(shop.harbor.sets[0].id)),
    ])
    expect (statuses, owed_parts(shop).size) is ([200, 200], 1) | ([200, 400], 3)
  })
}

test "a door that's reported as it's being matched is owed with all of the set or none of it"
    with scenarios {
  play(() => {
    shop = open_shop()
    doors = ["B3 Left door", "B3 Right door"].map(label => part_in(shop.harbor, label))
    statuses = race([
      shop.bo.new_call(reporting(doors[0])),
      shop.foreman.new_call(Server.grain_sets.add(doors)),
    ])
    expect (statuses, owed_parts(shop).size) is ([200, 200], 2) | ([200, 400], 1)
  })
}

test "two sawyers mark lists that overlap, and just one whole list is marked" with scenarios {
  play(() => {
    (shop, (sal, _)) = (open_shop(), invited("Sal", :sawyer))
    spoiled =
      ["B3 Left door", "B3 Right door", "B1 Left side"].map(label => part_in(shop.harbor, label))
    for id in spoiled { _ = spoil(shop.bo, id) }
    statuses =
      race([shop.sam.new_call(marking(shop.sam, [1, 2])), sal.new_call(marking(sal, [3, 2]))])
    went_through = statuses.map(status => status < 300)
    expect went_through[0] != went_through[1]
    left = if went_through[0] { spoiled[2] } else { spoiled[0] }
    expect owed_parts(shop) == [(left, true)]
  })
}

test "a report is saved once, even if the server crashes or its disk fails" with scenarios {
  set_time_limit(5m)
  play(() => {
    shop = open_shop()
    same_call = shop.bo.with_header("idempotency-key", "first-report")
    _ = simulate(() => same_call.post_call(reporting(tops(shop)[1])))
    _ = same_call.send(reporting(tops(shop)[1]))
    restart()
    expect shop.bo.send(Server.log.one(1)).reports.size == 1
    expect spoil(shop.fay, tops(shop)[0]).was_owed and owed_parts(shop).size == 3
  })
}
