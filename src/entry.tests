// Plays random days in the shop against the real server and against a plain model of the brief, and
// then has several people act at once.
import calls { Seen }
import tasks
import server/scenarios { TestClient, kill, start }
import ./main { play }
import ./reports { Piece, spoil }
import ./samples { open_shop, part_in, Shop }
import ./saw
import ./log

// Three fronts of one set, two of another that crosses two cabinets, and a part in no set.
table Spot | label: Str               | set: Int {
  top_1    | "B1 Top drawer front"    | 0
  top_2    | "B2 Top drawer front"    | 0
  top_3    | "B3 False front"         | 0
  middle_1 | "B1 Middle drawer front" | 1
  middle_2 | "B2 Middle drawer front" | 1
  side     | "B1 Left side"           | 2
}

type Person = bo | fay | sam | foreman
type Step = report(Person, Spot) | withdraw(Person, u8) | recut(Person, Spot)

// The model has no entries. It only knows the reports, and which of them are still open. `number`
// and `position` are just how to name a report to the server.
data Told { author: Person, spot: Spot, is_open: Bool, number: Int, position: Int }
data Model { reports: List<Told> = [], recuts: List<Int> = [0, 0, 0] }

fn Model.needing(self, spot: Spot) -> List<Told> {
  @reports.filter(told => told.is_open and told.spot.set == spot.set)
}

fn client(shop: Shop, person: Person) -> TestClient {
  match person {
    :bo => shop.bo
    :fay => shop.fay
    :sam => shop.sam
    :foreman => shop.foreman
  }
}

fn take_step(shop: Shop, edit model: Model, step: Step) {
  match step {
    :report(author, spot) => {
      part_id = part_in(shop.harbor, spot.label)
      number = spoil(client(shop, author), part_id, times_recut: model.recuts[spot.set]).number
      position = model.reports.count(told => told.number == number)
      model.reports.push(Told { author, spot, is_open: true, number, position })
    }
    :withdraw(person, pick) => {
      if model.reports.is_empty() { return }
      edit told = model.reports[Int(pick) % model.reports.size]
      reply = client(shop, person).post_call(Server.reports.withdraw(told.number, told.position))
      is_allowed = told.is_open and (person == told.author or person is :foreman)
      expect (reply.status() == 200) == is_allowed
      if is_allowed { told.is_open = false }
    }
    :recut(person, spot) => {
      number = model.needing(spot).first()?.number else return
      reply = client(shop, person).post_call(Server.saw.mark_recut([number]))
      expect (reply.status() < 300) == (person is :sam)
      if person is not :sam { return }
      for edit told in model.reports {
        if told.spot.set == spot.set { told.is_open = false }
      }

      model.recuts[spot.set] += 1
    }
  }
}

// Each part on the saw's list, and whether it's spoiled.
fn owed_parts(shop: Shop) -> List<(PartId, Bool)> {
  entries = shop.sam.send(Server.saw.recut_summary()).groups.flat_map(group => group.entries)
  entries.flat_map(entry => entry.parts.map(part => (part.id, part.is_spoiled)))
}

test "the saw is owed just the parts that an open report needs, once each" (steps: List<Step>)
    with scenarios {
  set_time_limit(5m)
  play(() => {
    var model = Model {}
    shop = open_shop()
    for step in steps {
      take_step(shop, edit model, step)
      expected = Spot.all.filter(spot => not model.needing(spot).is_empty()).map(spot => {
        (part_in(shop.harbor, spot.label), model.needing(spot).any(told => told.spot == spot))
      })

      owed = owed_parts(shop)
      expect owed.size == expected.size and expected.all(part => owed.has(part))
    }
  })
}

fn report_on(shop: Shop, spot: Spot) -> calls.ExportCall<reports.Receipt> {
  piece = Piece { part_id: part_in(shop.harbor, spot.label), times_recut: 0 }
  Server.reports.add(Seen.of(piece), :chipped, "")
}

test "three people report three fronts of a set at once, and each front is owed once"
    with scenarios {
  play(() => {
    simulate(only: [], () => {
      shop = open_shop()
      receipts =
        tasks.map_index(3, i => client(shop, Person.all[i]).send(report_on(shop, Spot.all[i])))
      expect receipts.all(it => it.number == 1) and receipts.count(it => not it.was_owed) == 1
      expect owed_parts(shop).map(part => part.1) == [true, true, true]
    })
  })
}

test "of a withdrawal and a recut at the same moment, exactly one goes through" with scenarios {
  play(() => {
    simulate(only: [], () => {
      shop = open_shop()
      _ = shop.bo.send(report_on(shop, :top_1))
      racing = [
        shop.bo.new_call(Server.reports.withdraw(1, 0)),
        shop.sam.new_call(Server.saw.mark_recut([1])),
      ]
      went_through = tasks.map_index(2, i => racing[i].send().status() < 300)
      expect went_through[0] != went_through[1]
      expect shop.bo.send(Server.log.one(1)).status
        == (if went_through[0] { :released } else { :recut })
    })
  })
}

test "a report isn't lost when a neighbor's is withdrawn at the same moment" with scenarios {
  play(() => {
    simulate(only: [], () => {
      shop = open_shop()
      _ = shop.bo.send(report_on(shop, :top_1))
      racing = [
        shop.bo.new_call(Server.reports.withdraw(1, 0)),
        shop.fay.new_call(report_on(shop, :top_3)),
      ]
      expect tasks.map_index(2, i => racing[i].send().status()) == [200, 200]
      expect owed_parts(shop).map(part => part.1) == [false, false, true]
    })
  })
}

test "a report is saved once, even if the server crashes or its disk fails" with scenarios {
  set_time_limit(5m)
  play(() => {
    shop = open_shop()
    same_call = shop.bo.with_header("idempotency-key", "first-report")
    _ = simulate(() => same_call.post_call(report_on(shop, :top_2)))
    _ = same_call.send(report_on(shop, :top_2))
    kill()
    start([])
    expect shop.bo.send(Server.log.one(1)).reports.size == 1
    expect shop.fay.send(report_on(shop, :top_1)).was_owed and owed_parts(shop).size == 3
  })
}
