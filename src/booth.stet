// What the finisher needs to know before spraying a front.
import server/backend { Now, User }
import ../share/materials { Finish }
import ../share/parts { Cut, EntryPart, PartId }
import ./access
import ./entry { Entry }
import ./entry_view { EntryView }
import ./kitchens { CabinetView }
import ./sound
import ./state { State }

// Fronts that are owed, with the cabinets that they're on, so that they can be drawn.
pub data Hold { entry: EntryView, cabinets: List<CabinetView>, finish: Finish }

// `was` is what the front was recut at, or else what it was when its entry began.
pub data ChangedFront { key id: PartId, label: Text, was: Cut, was_recut: Bool, now: Cut }

// The fronts of an entry that would be cleared, if their sizes or sheets hadn't changed.
pub data Check { entry: EntryView, fronts: List<ChangedFront> }

// A front that was lately recut or released is either `cleared` or `to_check`. Each list has the
// newest first.
pub data SprayList { holds: List<Hold>, to_check: List<Check>, cleared: List<EntryView> }

const cleared_for = 168h  // a week

export query spray_list(user: User, now: Now, db: State) -> SprayList {
  claim if sound.is_sound(db) { succeeds }

  // The finisher is told not to spray every front that's owed, and nothing else.
  claim if succeeds and sound.is_sound(db) {
    every id: PartId {
      (any hold in result.holds { entry_view.lists(hold.entry, id) })
        == (db.owes(id) and sound.part_at(db.cabinets.contents(), id)?.is_front() == true)
    }
  }

  claim if succeeds and sound.is_sound(db) {
    every hold in result.holds { entry_view.is_faithful(db, hold.entry) }
  }

  // A front that's owed is never cleared.
  claim if succeeds {
    every entry in result.cleared {
      every part in entry.parts { not db.owes(part.id) }
    }
  }

  claim if succeeds and sound.is_sound(db) {
    every entry in result.cleared { is_truly_cleared(db, entry) }
  }

  // No front is cleared that differs from what it was last recut at, whatever came after.
  claim if succeeds and sound.is_sound(db) {
    every entry in result.cleared {
      every part in entry.parts { is_unchanged(db, entry.number, part.id) }
    }
  }

  // A front that's to be checked isn't owed, has really changed, and is given as it is now.
  claim if succeeds and sound.is_sound(db) {
    every check in result.to_check {
      every front in check.fronts {
        not db.owes(front.id) and has_changed(db, check.entry.number, front)
      }
    }
  }

  owed = entry_view.all_owed(db, user).filter(entry => entry.is_front).reversed()
  lately = closed_since(db, user, now - cleared_for)
  SprayList {
    holds: owed.map(entry => hold(db, entry)),
    to_check: changed(db, lately),
    cleared: unchanged(db, lately),
  }
}

fn hold(db: State, entry: EntryView) -> Hold {
  claim if sound.is_sound(db) and entry_view.is_faithful(db, entry) { succeeds }
  claim if succeeds { result.entry == entry }

  // Ids sort in the order that the cabinets were added, which is left to right.
  ids = Set.of(entry.parts.map(part => part.id.cabinet_id)).keys().sorted()
  cabinets = ids.map(id => kitchens.cabinet_view(db, id, access.cabinet(db, id)))
  Hold { entry, cabinets, finish: access.kitchen(db, entry.kitchen_id).finish }
}

// A front is only listed under the last thing that happened to it, and never while it's owed again.
fn closed_since(db: State, user: User, since: Moment) -> List<EntryView> {
  claim if sound.is_sound(db) { succeeds }
  claim if succeeds { none_is_owed(db, result) }
  claim if succeeds and sound.is_sound(db) {
    every entry in result { is_truly_cleared(db, entry) }
  }

  var closed = List<EntryView>(), listed = Set<PartId>()
  for (number, entry) in db.entries.all_by(it => it.closed).from(since).reversed().to_list() {
    var shown = entry_view.shown(db, user, number, entry)
    shown.parts.retain(part => not listed.has(part.id) and db.owed_entry(part.id) is none)
    for part in shown.parts { listed.add(part.id) }
    if shown.is_front and not shown.parts.is_empty() { closed.push(shown) }
  }

  closed
}

fn changed(db: State, lately: [EntryView]) -> List<Check> {
  claim if sound.is_sound(db) and none_is_owed(db, lately) {
    every check in result {
      every front in check.fronts {
        not db.owes(front.id) and has_changed(db, check.entry.number, front)
      }
    }
  }

  var checks = List<Check>()
  for view in lately {
    entry = db.entries.get(view.number) else panic("a view is of an entry")
    fronts = view.parts.filter_map(part => change_in(db, entry, part))
    if not fronts.is_empty() { checks.push(Check { entry: view, fronts }) }
  }

  checks
}

fn unchanged(db: State, lately: [EntryView]) -> List<EntryView> {
  claim if none_is_owed(db, lately) { none_is_owed(db, result) }
  claim if every view in lately { is_truly_cleared(db, view) } {
    every view in result { is_truly_cleared(db, view) }
  }

  claim if sound.is_sound(db) {
    every view in result {
      every part in view.parts { is_unchanged(db, view.number, part.id) }
    }
  }

  var cleared = List<EntryView>()
  for view in lately {
    entry = db.entries.get(view.number) else panic("a view is of an entry")
    same = view.parts.filter(part => change_in(db, entry, part) is none)
    if not same.is_empty() { cleared.push(EntryView { ..view, parts: same }) }
  }

  cleared
}

// A withdrawn report brings no new piece, so a released front also has to match its last recut.
fn change_in(db: State, entry: Entry, part: EntryPart) -> ChangedFront? {
  claim every number, saved in db.entries.contents() {
    if sound.is_sound(db) and saved == entry {
      if result is some(front) {
        front.id == part.id and has_changed(db, number, front)
      } else {
        is_unchanged(db, number, part.id)
      }
    }
  }

  now = db.part(part.id)?.cut() else panic("an entry's parts exist")
  var was = cut_to_match(db, entry, part.id), was_recut = entry.recut is not none
  if was == now and db.last_recut(part.id) is some((_, recut)) {
    (was, was_recut) = (cut_to_match(db, recut, part.id), true)
  }

  if was == now { return none }
  ChangedFront { id: part.id, label: part.label(), was, was_recut, now }
}

fn cut_to_match(db: State, entry: Entry, id: PartId) -> Cut {
  at = entry.part_ids.find(id) else panic("the part is in the entry")
  cut = if entry.recut is none { db.began_as(entry, at) } else { db.cut_in(entry, at) }
  cut else panic("an entry's parts exist")
}

// ## For the claims

spec fn none_is_owed(db: State, views: [EntryView]) -> Bool {
  every view in views {
    every part in view.parts { not db.owes(part.id) }
  }
}

// The finisher is only told that a front is new from the saw if it was recut, and to spray it after
// all if it was released.
spec fn is_truly_cleared(db: State, view: EntryView) -> Bool {
  db.entries.row(view.number) is some(entry)
    and view.status == entry.status()
    and not entry.is_owed()
    and every part in view.parts {
      entry.part_ids.has(part.id)
        and sound.part_at(db.cabinets.contents(), part.id)?.is_front() == true
    }
}

spec fn has_changed(db: State, listed_in: Int, front: ChangedFront) -> Bool {
  not is_unchanged(db, listed_in, front.id)
    and front.now == sound.part_at(db.cabinets.contents(), front.id)?.cut()
    and front.was != front.now
}

spec fn is_unchanged(db: State, listed_in: Int, id: PartId) -> Bool {
  is_as_its_entry_had_it(db, listed_in, id) and every number, _ in db.entries.contents() {
    if db.was_last_recut_in(number, id) { is_as_its_entry_had_it(db, number, id) }
  }
}

// It has the size and the sheet that it was recut at, or if it was released, that it began with.
spec fn is_as_its_entry_had_it(db: State, number: Int, id: PartId) -> Bool {
  cabinets = db.cabinets.contents()
  db.entries.row(number) is some(entry) and every at, listed in entry.part_ids {
    then = if entry.recut is none {
      sound.began_as(cabinets, entry, at)
    } else {
      sound.cut_in(cabinets, entry, at)
    }

    listed != id or then == sound.part_at(cabinets, id)?.cut()
  }
}
