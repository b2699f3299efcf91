// What the finisher needs to know before spraying a front.
import server/backend { Now, User }
import ../share/materials { Finish }
import ../share/parts { Cut, EntryPart, PartId }
import ./access
import ./entry { Entry }
import ./entry_view { EntryView }
import ./kitchens { CabinetView }
import ./sound
import ./state { State }

// Fronts that are owed, with the cabinets that they're on, so that they can be drawn.
pub data Hold { entry: EntryView, cabinets: List<CabinetView>, finish: Finish }

// `was` is the size and the sheet that the front no longer has. For a released front, that's what
// its entry began with, or if it still matches that, what it was last recut at. For any other, it's
// what it was recut at. `was_recut` says which.
pub data ChangedFront { key id: PartId, label: Text, was: Cut, was_recut: Bool, now: Cut }

// The fronts of an entry that would be cleared, if their sizes or sheets hadn't changed.
pub data Check { entry: EntryView, fronts: List<ChangedFront> }

// Every front that's owed is in `holds`. `listing_of` says where one goes that was lately recut or
// released. Each list has the newest first.
pub data SprayList { holds: List<Hold>, to_check: List<Check>, cleared: List<EntryView> }

// How long a front that was recut or released stays under `to_check` or `cleared`.
const listed_for = 168h  // a week

export query spray_list(user: User, now: Now, db: State) -> SprayList {
  claim if sound.is_sound(db) { succeeds }

  // The finisher is told not to spray every front that's owed, and nothing else.
  claim if succeeds and sound.is_sound(db) {
    every id: PartId {
      (any hold in result.holds { entry_view.lists(hold.entry, id) })
        == (db.owes(id) and sound.part_at(db.cabinets.contents(), id)?.is_front() == true)
    }
  }

  claim if succeeds and sound.is_sound(db) {
    every hold in result.holds { entry_view.is_faithful(db, hold.entry) }
  }

  // A front that's owed is never cleared.
  claim if succeeds {
    every entry in result.cleared { none_is_owed(db, entry) }
  }

  claim if succeeds and sound.is_sound(db) {
    every entry in result.cleared { has_closed_fronts(db, entry) }
  }

  // No front is cleared that differs from what it was last recut at, whatever came after.
  claim if succeeds and sound.is_sound(db) {
    every entry in result.cleared { all_are_unchanged(db, entry) }
  }

  // A front that's to be checked isn't owed, has really changed, and is given as it is now.
  claim if succeeds and sound.is_sound(db) {
    every check in result.to_check { all_have_changed(db, check) }
  }

  owed = entry_view.all_owed(db, user).filter(entry => entry.is_front).reversed()
  (to_check, cleared) = closed_since(db, user, now - listed_for)
  SprayList { holds: owed.map(entry => hold(db, entry)), to_check, cleared }
}

fn hold(db: State, entry: EntryView) -> Hold {
  claim if sound.is_sound(db) and entry_view.is_faithful(db, entry) { succeeds }
  claim if succeeds { result.entry == entry }

  // Ids sort in the order that the cabinets were added, which is left to right.
  ids = Set.of(entry.parts.map(part => part.id.cabinet_id)).keys().sorted()
  cabinets = ids.map(id => kitchens.cabinet_view(db, id, access.cabinet(db, id)))
  Hold { entry, cabinets, finish: access.kitchen(db, entry.kitchen_id).finish }
}

// ## Fronts that were lately recut or released

type Listing = held | to_check(ChangedFront) | cleared

// Which list a front goes on, given the last entry that closed with it.
fn listing_of(db: State, closed: Entry, part: EntryPart) -> Listing {
  claim (result is :held) == db.owes(part.id)
  claim every number, saved in db.entries.contents() {
    if sound.is_sound(db) and saved == closed {
      match result {
        :held => true
        :to_check(front) => front.id == part.id and has_changed(db, number, front)
        :cleared => is_unchanged(db, number, part.id)
      }
    }
  }

  // It's owed again, so the don't-spray list has it under its new entry.
  if db.owed_entry(part.id) is not none { return :held }

  // Its size or sheet has changed since that entry, so the piece in the shop may be wrong.
  now = db.part(part.id)?.cut() else panic("an entry's parts exist")
  if change_since(db, closed, part, now) is some(front) { return :to_check(front) }

  // A withdrawn report brings no new piece, so it also has to match its last recut, however old.
  (_, last_recut) = db.last_recut(part.id) else return :cleared
  if change_since(db, last_recut, part, now) is some(front) { :to_check(front) } else { :cleared }
}

// Compares a front with what this entry was recut at, or if it was released, with what it began as.
fn change_since(db: State, closed: Entry, part: EntryPart, now: Cut) -> ChangedFront? {
  at = closed.part_ids.find(part.id) else panic("the part is in the entry")
  was_recut = closed.recut is not none
  then = if was_recut { db.cut_in(closed, at) } else { db.began_as(closed, at) }
  was = then else panic("an entry's parts exist")
  if was == now { return none }
  ChangedFront { id: part.id, label: part.label(), was, was_recut, now }
}

// Returns the rows to check and the cleared ones. A front is only in the last entry that had it.
fn closed_since(db: State, user: User, since: Moment) -> (List<Check>, List<EntryView>) {
  claim if sound.is_sound(db) { succeeds }
  claim if succeeds {
    every view in result.1 { none_is_owed(db, view) }
  }

  claim if succeeds and sound.is_sound(db) {
    (every check in result.0 { all_have_changed(db, check) })
      and every view in result.1 { has_closed_fronts(db, view) and all_are_unchanged(db, view) }
  }

  var to_check = List<Check>(), cleared = List<EntryView>(), seen = Set<PartId>()
  for (number, closed) in db.entries.all_by(it => it.closed).from(since).reversed().to_list() {
    invariant if sound.is_sound(db) {
      every row in cleared { has_closed_fronts(db, row) and all_are_unchanged(db, row) }
    }

    var view = entry_view.shown(db, user, number, closed)
    if not view.is_front { continue }
    view.parts.retain(part => not seen.has(part.id))
    for part in view.parts { seen.add(part.id) }

    prove if sound.is_sound(db) { view.number == number and has_own_fronts(db, view) }
    (check_row, cleared_row) = rows_for(db, closed, view)
    if check_row is some(row) { to_check.push(row) }
    if cleared_row is some(row) { cleared.push(row) }
  }

  (to_check, cleared)
}

// A set's fronts may go different ways, so one entry can have a row on each list.
fn rows_for(db: State, closed: Entry, view: EntryView) -> (Check?, EntryView?) {
  spec is_saved = sound.is_sound(db) and db.entries.row(view.number) == closed

  claim if result.0 is some(check) and is_saved { all_have_changed(db, check) }
  claim if result.1 is some(cleared) {
    none_is_owed(db, cleared)
      and (not is_saved or all_are_unchanged(db, cleared))
      and (not has_own_fronts(db, view) or has_closed_fronts(db, cleared))
  }

  var listed = List<EntryPart>(), changed = List<ChangedFront>(), unchanged = List<EntryPart>()
  for part in view.parts {
    match listing_of(db, closed, part) {
      :held => continue
      :to_check(front) => changed.push(front)
      :cleared => unchanged.push(part)
    }

    listed.push(part)
  }

  (
    if changed.is_empty() {
      none
    } else {
      Check { entry: EntryView { ..view, parts: listed }, fronts: changed }
    },
    if unchanged.is_empty() { none } else { EntryView { ..view, parts: unchanged } },
  )
}

// ## For the claims

spec fn none_is_owed(db: State, view: EntryView) -> Bool {
  every part in view.parts { not db.owes(part.id) }
}

// The view is of fronts that were recut or released, and says truly which. So the finisher is only
// told that a front is new from the saw if it was recut, and to spray it after all if it was
// released.
spec fn has_closed_fronts(db: State, view: EntryView) -> Bool {
  has_own_fronts(db, view) and db.entries.row(view.number)?.is_owed() == false
}

spec fn has_own_fronts(db: State, view: EntryView) -> Bool {
  db.entries.row(view.number) is some(entry)
    and view.status == entry.status()
    and every part in view.parts {
      entry.part_ids.has(part.id)
        and sound.part_at(db.cabinets.contents(), part.id)?.is_front() == true
    }
}

spec fn all_have_changed(db: State, check: Check) -> Bool {
  every front in check.fronts {
    not db.owes(front.id) and has_changed(db, check.entry.number, front)
  }
}

spec fn all_are_unchanged(db: State, view: EntryView) -> Bool {
  every part in view.parts { is_unchanged(db, view.number, part.id) }
}

spec fn has_changed(db: State, listed_in: Int, front: ChangedFront) -> Bool {
  not is_unchanged(db, listed_in, front.id)
    and front.now == sound.part_at(db.cabinets.contents(), front.id)?.cut()
    and front.was != front.now
}

spec fn is_unchanged(db: State, listed_in: Int, id: PartId) -> Bool {
  is_as_its_entry_had_it(db, listed_in, id) and every number, _ in db.entries.contents() {
    if db.was_last_recut_in(number, id) { is_as_its_entry_had_it(db, number, id) }
  }
}

// It has the size and the sheet that it was recut at, or if it was released, that it began with.
spec fn is_as_its_entry_had_it(db: State, number: Int, id: PartId) -> Bool {
  cabinets = db.cabinets.contents()
  db.entries.row(number) is some(entry) and every at, listed in entry.part_ids {
    then = if entry.recut is none {
      sound.began_as(cabinets, entry, at)
    } else {
      sound.cut_in(cabinets, entry, at)
    }

    listed != id or then == sound.part_at(cabinets, id)?.cut()
  }
}
