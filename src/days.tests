// Plays random days in the shop against the real server and against a plain model of the brief.
import random
import server/scenarios { Reply, TestClient, wait }
import ../share/materials { Stock }
import ../share/measures { Measures }
import ../share/parts { Cut, PartId }
import ./booth
import ./corrections
import ./entry { Status }
import ./entry_view { EntryView }
import ./extras
import ./fronts { Sheet }
import ./grain_sets
import ./kitchens { Condition }
import ./log
import ./main { play, restart }
import ./people
import ./reports
import ./roles { Role }
import ./saw { Mark }
import ./testing/accounts { signed_in }
import ./testing/actions { plate_of, spoil }
import ./testing/sample_shop { Shop, cabinet_in, open_shop, sized }

// Parts of Harbor Loft. The tops start as one set and the middles as another. The last three are
// extras, which are added in this order.
table Spot   | code: Str | number: Int | is_front: Bool | designed: Measures {
  top_1      | "B1"      | 1           | true           | sized(746, 176, :walnut, 19)
  top_2      | "B2"      | 1           | true           | sized(746, 176, :walnut, 19)
  top_3      | "B3"      | 1           | true           | sized(796, 176, :walnut, 19)
  middle_1   | "B1"      | 2           | true           | sized(746, 248, :walnut, 19)
  middle_2   | "B2"      | 2           | true           | sized(746, 248, :walnut, 19)
  left_door  | "B3"      | 2           | true           | sized(396, 536, :walnut, 19)
  right_door | "B3"      | 3           | true           | sized(396, 536, :walnut, 19)
  side       | "B1"      | 4           | false          | sized(720, 554, :birch_ply, 18)
  back       | "B2"      | 7           | false          | sized(750, 720, :birch_ply, 6)
  filler     | "B3"      | 10          | true           | sized(60, 716, :walnut, 19)
  toe_kick   | "B3"      | 11          | false          | sized(800, 100, :birch_ply, 18)
  end_panel  | "B3"      | 12          | true           | sized(580, 720, :walnut, 19)
}

const extra_spots: List<Spot> = [:filler, :toe_kick, :end_panel]

// There are few of these, so that a correction often changes nothing, or puts another back.
type Change = as_designed | shorter | thicker | painted

fn Spot.changed(self, change: Change) -> Measures {
  match change {
    :as_designed => @designed
    :shorter => Measures { ..@designed, length: 50 }
    :thicker => Measures { ..@designed, thickness: 22 }
    :painted => Measures { ..@designed, material: :mdf }
  }
}

// What a cabinet's fronts are changed to.
table Refit   | sheet: Sheet {
  walnut      | Sheet { material: :walnut, thickness: none }
  thin_walnut | Sheet { material: :walnut, thickness: 19 }
  cherry      | Sheet { material: :cherry, thickness: none }
  thick_oak   | Sheet { material: :white_oak, thickness: 22 }
  mdf         | Sheet { material: :mdf, thickness: none }
}

fn Spot.id(self, shop: Shop) -> PartId {
  PartId { cabinet_id: cabinet_in(shop.harbor, @code), number: @number }
}

table Person | called: Str {
  bo         | "Bo"
  fay        | "Fay"
  sam        | "Sam"
  foreman    | "Flo"
}

fn client(shop: Shop, person: Person) -> TestClient {
  match person {
    :bo => shop.bo
    :fay => shop.fay
    :sam => shop.sam
    :foreman => shop.foreman
  }
}

// ## The model

// The model has no entries. It only knows the reports, and which of them are still open. `number`
// and `position` are just how to name a report to the server.
data Told { author: Person, spot: Spot, is_open: Bool, number: Int, position: Int }

data Model {
  reports: List<Told> = [],
  sets: List<List<Spot>> = [[:top_1, :top_2, :top_3], [:middle_1, :middle_2]],
  roles: List<Role> = [:bench_hand, :finisher, :sawyer, :foreman],  // by Person
  recuts: Map<Spot, Int> = Map(),
  hour: Int = 0,
  last_closed: Map<Spot, (Int, Status)> = Map(),  // the hour, and how
  extras_added: Int = 0,
  removed: List<Spot> = [],
  corrections: List<(Spot, Cut)> = [],
  began_with: Map<Spot, Cut> = Map(),        // when each part last came to be owed
  closed_with: Map<Int, List<Cut>> = Map(),  // by the entry's number
  recut_at: Map<Spot, Cut> = Map(),          // the last time
}

fn Model.has(self, spot: Spot) -> Bool {
  not extra_spots[@extras_added..].has(spot) and not @removed.has(spot)
}

// A part's size and sheet, leaving out this many of the day's newest corrections.
fn Model.cut(self, spot: Spot, missed: Int = 0) -> Cut {
  heard = @corrections[..max(@corrections.size - missed, 0)]
  heard.last_where(it => it.0 == spot)?.1 else spot.designed.cut()
}

fn Model.corrected_from(self, spot: Spot) -> Cut? {
  began = try @began_with.get(spot)
  if began == @cut(spot) { none } else { began }
}

// Why the finisher has to check a front that would be cleared.
fn Model.changed_from(self, spot: Spot, status: Status) -> Cut? {
  if status is :released and @corrected_from(spot) is some(began) { return began }
  recut = try @recut_at.get(spot)
  if recut == @cut(spot) { none } else { recut }
}

fn Model.role(self, person: Person) -> Role { @roles[Int(person)] }

fn Model.cut_with(self, spot: Spot) -> List<Spot> {
  copy (@sets.first_where(set => set.has(spot)) else return [spot])
}

fn Model.needing(self, spot: Spot) -> List<Told> {
  @reports.filter(told => told.is_open and @cut_with(told.spot).has(spot))
}

fn Model.is_owed(self, spot: Spot) -> Bool { not @needing(spot).is_empty() }

fn Model.is_spoiled(self, spot: Spot) -> Bool { @needing(spot).any(told => told.spot == spot) }

// The parts that are owed, with those that have waited longest first, and each set in its order.
fn Model.owed(self) -> List<Spot> {
  Spot.all.filter(spot => @is_owed(spot)).sorted_by(spot => {
    (@needing(spot)[0].number, @cut_with(spot).find(spot) else 0)
  })
}

fn Model.last_number(self) -> Int { @reports.map(told => told.number).max() else 0 }

fn Model.close(edit self, spot: Spot, number: Int, status: Status) {
  @closed_with[number] = @cut_with(spot).map(neighbor => @cut(neighbor))
  for neighbor in @cut_with(spot) {
    @last_closed[neighbor] = (@hour, status)
    if status is :recut {
      @recuts.get_or_insert(neighbor, 0) += 1
      @recut_at[neighbor] = @cut(neighbor)
    }

    for edit told in @reports {
      if told.spot == neighbor { told.is_open = false }
    }
  }
}

// ## What people do

// Anyone may try anything, and a `u8` counts back from the newest report. If the person is left
// out, it's someone who has the right role, or else too few of those steps would go through.
// `missed` is how many of the newest reports or corrections hadn't reached the sawyer's screen.
type Step =
  | report(Person, Spot)
  | report_old_piece(Person, Spot)
  | withdraw(Person?, u8)
  | recut(Person?, List<u8>)
  | recut_all(person: Person?, missed: u8)
  | recut_at_old_sizes(missed: u8)
  | correct(Person?, Spot, Change)
  | correct_from_old_form(Spot, Change)
  | change_fronts(person: Person?, beside: Spot, refit: Refit)
  | change_fronts_from_old_form(beside: Spot, refit: Refit, missed: u8)
  | add_extra(Person?)
  | remove_extra(Person?, Spot)
  | make_set(Person?, Spot, Spot, Spot?)
  | undo_set(Person?, Spot)
  | give_role(Person?, Person, Role)
  | wait_50_hours
  | restart

fn Model.position_of(self, pick: u8) -> Int { @reports.size - 1 - Int(pick) % @reports.size }

fn Model.who(self, person: Person?, role: Role) -> Person {
  person else Person.all.first_where(it => @role(it) == role) else :sam
}

fn take_step(edit shop: Shop, edit model: Model, step: Step) {
  match step {
    :report(author, spot) => report(shop, edit model, author, spot)
    :report_old_piece(author, spot) => if model.recuts.get(spot) is some(count) {
      expect spoil(client(shop, author), spot.id(shop), times_recut: count - 1) fails e
        and e.message.starts_with("This part has just been recut.")
    }
    :withdraw(person, pick) => if not model.reports.is_empty() {
      at = model.position_of(pick)
      withdraw(shop, edit model, person else model.reports[at].author, at)
    }
    :recut(person, picks) => if not model.reports.is_empty() {
      numbers = picks.map(pick => model.reports[model.position_of(pick)].number)
      recut(shop, edit model, model.who(person, :sawyer), numbers, 0)
    }
    :recut_all(person, missed) => {
      numbers = model.owed().map(spot => model.needing(spot)[0].number)
      recut(shop, edit model, model.who(person, :sawyer), numbers, missed)
    }
    :recut_at_old_sizes(missed) => {
      numbers = model.owed().map(spot => model.needing(spot)[0].number)
      recut(shop, edit model, model.who(none, :sawyer), numbers, 0, missed_corrections: missed)
    }
    :correct(person, spot, change) =>
      correct(shop, edit model, model.who(person, :foreman), spot, change, 0)
    :correct_from_old_form(spot, change) =>
      correct(shop, edit model, model.who(none, :foreman), spot, change, 1)
    :change_fronts(person, spot, refit) =>
      change_fronts(shop, edit model, model.who(person, :foreman), spot.code, refit.sheet, 0)
    :change_fronts_from_old_form(spot, refit, missed) =>
      change_fronts(shop, edit model, model.who(none, :foreman), spot.code, refit.sheet, missed)
    :add_extra(person) => add_extra(shop, edit model, model.who(person, :foreman))
    :remove_extra(person, spot) => remove_extra(shop, edit model, model.who(person, :foreman), spot)
    :make_set(person, first, second, third) => {
      spots: List<Spot> = if third is some(spot) { [first, second, spot] } else { [first, second] }
      make_set(shop, edit model, model.who(person, :foreman), spots)
    }
    :undo_set(person, spot) => undo_set(shop, edit model, model.who(person, :foreman), spot)
    :give_role(person, to, role) =>
      give_role(shop, edit model, model.who(person, :foreman), to, role)
    :wait_50_hours => {
      wait(50h)
      model.hour += 50

      // A sign-in only lasts 30 days.
      [bo, fay, sam, foreman] =
        ["Bo", "Fay", "Sam", "foreman"].map(signed_in) else panic("four people")
      shop = Shop { ..shop, bo, fay, sam, foreman }
    }
    :restart => restart()
  }
}

// A 500 would mean that a mutation left it to a rule to refuse.
fn is_taken(reply: Reply) -> Bool {
  expect reply.status() < 500
  reply.status() < 300
}

fn report(shop: Shop, edit model: Model, author: Person, spot: Spot) {
  if not model.has(spot) {
    expect spoil(client(shop, author), spot.id(shop)) fails e and e.kind is :not_found
    return
  }

  if not model.is_owed(spot) {
    for neighbor in model.cut_with(spot) { model.began_with[neighbor] = model.cut(neighbor) }
  }

  number = model.needing(spot).first()?.number else model.last_number() + 1
  receipt = spoil(client(shop, author), spot.id(shop), times_recut: model.recuts.get(spot) else 0)
  expect (receipt.number, receipt.part_count, receipt.was_owed)
    == (number, model.cut_with(spot).size, model.is_owed(spot))
  position = model.reports.count(told => told.number == number)
  model.reports.push(Told { author, spot, is_open: true, number, position })
}

fn withdraw(shop: Shop, edit model: Model, person: Person, at: Int) {
  told = copy model.reports[at]
  is_allowed = told.is_open and (person == told.author or model.role(person) is :foreman)
  expect is_taken(
    client(shop, person).post_call(Server.reports.withdraw(told.number, told.position))
  ) == is_allowed
  if not is_allowed { return }
  model.reports[at].is_open = false
  if not model.is_owed(told.spot) { model.close(told.spot, told.number, :released) }
}

fn recut(
  shop: Shop,
  edit model: Model,
  person: Person,
  numbers: List<Int>,
  missed: Int,
  missed_corrections: Int = 0,
) {
  open = model.reports.filter(told => told.is_open)
  heard = max(model.reports.size - missed, 0)
  listed = model.reports[..heard].filter(told => told.is_open and told.position > 0)
  unseen = model.reports[heard..].filter(told => told.is_open and told.position > 0)
  asked = model.owed().filter(spot => numbers.has(model.needing(spot)[0].number))
  marks = numbers.map(number => Mark {
    number,
    shown: listed.filter(told => told.number == number).map(told => told.position),
    cuts: asked
      .filter(spot => model.needing(spot)[0].number == number)
      .map(spot => model.cut(spot, missed: missed_corrections)),
  })

  is_allowed = model.role(person) is :sawyer
    and numbers.all(number => open.any(told => told.number == number))
    and not unseen.any(told => numbers.has(told.number))
    and asked.all(spot => model.cut(spot, missed: missed_corrections) == model.cut(spot))
  expect is_taken(client(shop, person).post_call(Server.saw.mark_recut(marks))) == is_allowed
  if not is_allowed { return }
  for told in open {
    if numbers.has(told.number) and model.is_owed(told.spot) {
      model.close(told.spot, told.number, :recut)
    }
  }
}

// `missed` is how many of the part's corrections were saved after the form was opened.
fn correct(shop: Shop, edit model: Model, person: Person, spot: Spot, change: Change, missed: Int) {
  (entered, times) = (spot.changed(change), model.corrections.count(it => it.0 == spot))
  is_allowed = model.role(person) is :foreman
    and model.has(spot)
    and missed == 0
    and (model.cut_with(spot).size == 1 or entered.cut().stock == model.cut(spot).stock)
  call = Server.corrections.add(spot.id(shop), Int(times) - missed, entered)
  expect is_taken(client(shop, person).post_call(call)) == is_allowed
  if is_allowed and entered.cut() != model.cut(spot) {
    model.corrections.push((spot, entered.cut()))
  }
}

// `missed` is how many of the cabinet's corrections were saved after the form was opened.
fn change_fronts(
  shop: Shop,
  edit model: Model,
  person: Person,
  code: Str,
  sheet: Sheet,
  missed: Int,
) {
  here = Spot.all.filter(spot => spot.code == code and spot.is_front and model.has(spot))
  corrected = model.corrections.map(it => it.0).filter(spot => spot.code == code)
  seen = max(corrected.size - missed, 0)
  var after = copy model
  for spot in here {
    was = model.cut(spot)
    stock = Stock { material: sheet.material, thickness: sheet.thickness else was.stock.thickness }
    if stock != was.stock { after.corrections.push((spot, Cut { ..was, stock })) }
  }

  // B1's and B2's bottom fronts aren't spots. They're matched all day, in 19 mm walnut.
  keeps_bottoms = code == "B3" or (sheet.material is :walnut and sheet.thickness != 22)
  keeps_sets = after.sets.all(set => {
    stock = after.cut(set[0]).stock
    stock.material is not :mdf and set.all(spot => after.cut(spot).stock == stock)
  })

  is_allowed = model.role(person) is :foreman
    and not corrected[seen..].any(spot => here.has(spot))
    and keeps_bottoms
    and keeps_sets
  call = Server.fronts.change(cabinet_in(shop.harbor, code), seen, sheet)
  expect is_taken(client(shop, person).post_call(call)) == is_allowed
  if is_allowed { model = after }
}

fn add_extra(shop: Shop, edit model: Model, person: Person) {
  spot = extra_spots.get(model.extras_added) else return
  name = extras.ExtraName.of(spot.name) else panic("not a name")
  call = Server.extras.add(spot.id(shop).cabinet_id, name, spot.designed, spot.is_front)
  is_allowed = model.role(person) is :foreman
  expect is_taken(client(shop, person).post_call(call)) == is_allowed
  if is_allowed { model.extras_added += 1 }
}

fn remove_extra(shop: Shop, edit model: Model, person: Person, spot: Spot) {
  is_allowed = model.role(person) is :foreman
    and extra_spots.has(spot)
    and model.has(spot)
    and not model.began_with.has(spot)
    and model.cut_with(spot).size == 1
  expect is_taken(client(shop, person).post_call(Server.extras.remove(spot.id(shop)))) == is_allowed
  if is_allowed { model.removed.push(spot) }
}

fn make_set(shop: Shop, edit model: Model, person: Person, spots: List<Spot>) {
  is_allowed = model.role(person) is :foreman
    and Set.of(spots).size == spots.size
    and spots.all(
      spot => spot.is_front and model.cut_with(spot).size == 1 and not model.is_owed(spot)
    )
    and spots.all(spot => model.has(spot) and model.cut(spot).stock == model.cut(spots[0]).stock)
    and model.cut(spots[0]).stock.material is not :mdf
  call = Server.grain_sets.add(spots.map(spot => spot.id(shop)))
  expect is_taken(client(shop, person).post_call(call)) == is_allowed
  if is_allowed { model.sets.push(spots) }
}

fn undo_set(shop: Shop, edit model: Model, person: Person, spot: Spot) {
  if model.cut_with(spot).size == 1 { return }
  sets = shop.bo.send(Server.kitchens.one(shop.harbor.id)).sets
  set = sets.first_where(it => it.part_ids.has(spot.id(shop))) else panic("its set is missing")
  is_allowed = model.role(person) is :foreman and not model.is_owed(spot)
  expect is_taken(client(shop, person).post_call(Server.grain_sets.remove(set.id))) == is_allowed
  if is_allowed { model.sets.retain(it => not it.has(spot)) }
}

fn give_role(shop: Shop, edit model: Model, person: Person, to: Person, role: Role) {
  everyone = client(shop, model.who(none, :foreman)).send(Server.people.list())
  member = everyone.first_where(it => it.name == to.called) else panic("not listed")
  is_allowed = model.role(person) is :foreman and person != to
  expect is_taken(client(shop, person).post_call(Server.people.set_role(member.id, role)))
    == is_allowed
  if is_allowed { model.roles[Int(to)] = role }
}

// ## What the screens are sent

fn same_items<T: Equal>(shown: [T], expected: [T]) -> Bool {
  shown.size == expected.size and expected.all(item => shown.has(item))
}

fn check_saw(shop: Shop, model: Model) {
  (owed, summary) = (model.owed(), shop.sam.send(Server.saw.recut_summary()))
  sheets = Set.of(owed.map(spot => model.cut(spot).stock)).keys()
  expect summary.groups.map(group => group.stock)
    == sheets.sorted_by(it => (Int(it.material), -it.thickness))
  for group in summary.groups {
    expected = owed.filter(spot => model.cut(spot).stock == group.stock)
    expect group.entries.flat_map(
      entry => entry.parts.map(part => (part.size, part.corrected_from))
    ) == expected.map(spot => (model.cut(spot).size, model.corrected_from(spot)))
    expect group.entries.flat_map(entry => entry.parts.map(part => (part.id, part.is_spoiled)))
      == expected.map(spot => (spot.id(shop), model.is_spoiled(spot)))
  }

  codes = Set.of(owed.map(spot => Text(spot.code))).keys()
  expect summary.waiting.map(it => (it.code, it.part_count))
    == codes.map(code => (copy code, Int(owed.count(spot => spot.code == code))))
  expect summary.may_mark == (model.role(:sam) is :sawyer)
  tally = shop.bo.send(Server.saw.tally())
  expect tally.parts == owed.size and tally.fronts == owed.count(spot => spot.is_front)
}

fn check_booth(shop: Shop, model: Model) {
  (fronts, list) =
    (Spot.all.filter(spot => spot.is_front), shop.fay.send(Server.booth.spray_list()))
  held =
    list.holds.reversed().flat_map(hold => hold.entry.parts.map(part => (part.id, part.is_spoiled)))
  expect held == model.owed()
    .filter(spot => spot.is_front)
    .map(spot => (spot.id(shop), model.is_spoiled(spot)))

  lately = fronts.filter_map(spot => {
    (hour, status) = try model.last_closed.get(spot)
    if model.is_owed(spot) or model.hour - hour > 168 { none } else { some((spot, status)) }
  })

  cleared = lately.filter(((spot, status)) => model.changed_from(spot, status) is none)
  expect same_items(
    list.cleared.flat_map(entry => entry.parts.map(part => (part.id, entry.status))),
    cleared.map(((spot, status)) => (spot.id(shop), status)),
  )

  to_check = lately.filter_map(((spot, status)) => {
    some((spot.id(shop), try model.changed_from(spot, status), model.cut(spot)))
  })

  expect same_items(
    list.to_check.flat_map(check => check.fronts.map(it => (it.id, it.was, it.now))),
    to_check,
  )
}

fn check_drawings(shop: Shop, model: Model) {
  cabinets = shop.bo.send(Server.kitchens.one(shop.harbor.id)).cabinets
  for cabinet in cabinets {
    expect cabinet.owed_count == model.owed().count(spot => spot.code == cabinet.code)
  }

  fronts = cabinets.flat_map(cabinet => cabinet.fronts)
  for spot in Spot.all.filter(it => it.is_front) {
    id = spot.id(shop)
    expect fronts.any(it => it.id == id) == model.has(spot)
    shown = fronts.first_where(it => it.id == id) else continue
    expect shown.part.cut() == model.cut(spot)
    condition: Condition = if model.is_spoiled(spot) {
      :spoiled
    } else if model.is_owed(spot) {
      :called_back
    } else {
      :sound
    }

    expect (shown.condition, shown.is_matched, shown.times_recut)
      == (condition, model.cut_with(spot).size > 1, model.recuts.get(spot) else 0)
  }
}

// B3 has the extras.
fn check_key(shop: Shop, model: Model) {
  plate = plate_of(shop.bo, cabinet_in(shop.harbor, "B3"))
  expect plate.parts[9..].map(it => (it.id.number, it.part.name, it.part.cut()))
    == extra_spots
      .filter(spot => model.has(spot))
      .map(spot => (spot.number, Text(spot.name), model.cut(spot)))
  expect plate.corrections.map(it => (it.number, it.now))
    == model.corrections.filter(it => it.0.code == "B3").map(((spot, cut)) => (spot.number, cut))
}

// Once an entry is closed, it has to read the same for the rest of the day.
fn check_log(shop: Shop, model: Model, edit closed: Map<Int, EntryView>) {
  for number in 1..=model.last_number() {
    (entry, told) =
      (shop.bo.send(Server.log.one(number)), model.reports.filter(it => it.number == number))
    expect entry.reports.map(it => it.made.by) == told.map(it => Text(it.author.called))
    expect (entry.status is :owed) == told.any(it => it.is_open)
    expect entry.reports.map(it => it.may_withdraw)
      == told.map(it => it.is_open and (it.author is :bo or model.role(:bo) is :foreman))
    if entry.status is not :owed {
      expect closed.get_or_insert(number, entry) == entry
      expect entry.parts.map(part => Cut { size: part.size, stock: entry.stock })
        == model.closed_with.get(number)
    }
  }
}

fn play_day(steps: [Step]) {
  play(() => {
    var model = Model {}, closed = Map<Int, EntryView>(), shop = open_shop()
    for step in steps {
      take_step(edit shop, edit model, step)
      check_saw(shop, model)
      check_booth(shop, model)
      check_drawings(shop, model)
      check_key(shop, model)
      check_log(shop, model, edit closed)
    }
  })
}

test "every screen shows just the parts that an open report needs, once each" (steps: List<Step>)
    with scenarios {
  set_time_limit(5m)
  play_day(steps)
}

// Generated lists are mostly short, and it takes many steps to recut a set, undo it, make another
// and spoil that.
test "they still do after a long and busy day" (seed: u64) with scenarios {
  set_time_limit(5m)
  var rng = random.new(seed)
  play_day(List.filled_by(150, _ => likely_step(edit rng)))
}

fn likely_step(edit rng: random.Rng) -> Step {
  (person, to) = (Person.all[rng.below(4)], Person.all[rng.below(4)])
  actor: Person? = if rng.below(4) == 0 { person } else { none }
  spots = List.filled_by(3, _ => Spot.all[rng.below(Spot.all.size)])
  picks = List.filled_by(3, _ => u8(rng.below(4)))
  change = Change.all[rng.below(4)]
  refit = Refit.all[rng.below(Refit.all.size)]
  match rng.below(41) {
    0..=5 => :report(person, spots[0])
    6 => :report_old_piece(person, spots[0])
    7..=10 => :withdraw(actor, picks[0])
    11..=12 => :recut(actor, picks[rng.below(3)..])
    13 => :recut_all(actor, 0)
    14..=17 => :make_set(actor, spots[0], spots[1], if rng.below(3) == 0 { spots[2] } else { none })
    18..=19 => :undo_set(actor, spots[0])
    20 => :give_role(actor, to, Role.all[rng.below(4)])
    21..=22 => :wait_50_hours
    23 => :recut_all(actor, picks[0] + 1)
    24..=28 => :correct(actor, spots[0], change)
    29 => :correct_from_old_form(spots[0], change)
    30 => :recut_at_old_sizes(picks[0] + 1)
    31..=32 => :add_extra(actor)
    33 => :remove_extra(actor, if rng.below(4) == 0 { spots[0] } else { extra_spots[rng.below(3)] })
    34..=36 => :change_fronts(actor, spots[0], refit)
    37 => :change_fronts_from_old_form(spots[0], refit, picks[0] + 1)

    // Few sets would otherwise be within one cabinet, and only those can change their sheet.
    38 => :make_set(actor, :left_door, :right_door, none)
    39 => :undo_set(actor, :top_3)
    else => :restart
  }
}
