// What the finisher needs to know before spraying a front.
import server/backend { Now, User }
import ../share/materials { Finish }
import ../share/parts { PartId }
import ./access
import ./entry_view { EntryView }
import ./kitchens { CabinetView }
import ./sound
import ./state { State }

// Fronts that are owed, with the cabinets that they're on, so that they can be drawn.
pub data Hold { entry: EntryView, cabinets: List<CabinetView>, finish: Finish }

// `cleared` has the fronts that were lately recut or released. Both lists have the newest first.
pub data SprayList { holds: List<Hold>, cleared: List<EntryView> }

const cleared_for = 168h  // a week

export query spray_list(user: User, now: Now, db: State) -> SprayList {
  claim if sound.is_sound(db) { succeeds }

  // The finisher is told not to spray every front that's owed, and nothing else.
  claim if succeeds and sound.is_sound(db) {
    every id: PartId {
      (any hold in result.holds { entry_view.lists(hold.entry, id) })
        == (db.owes(id) and sound.part_at(db.cabinets.contents(), id)?.is_front() == true)
    }
  }

  claim if succeeds and sound.is_sound(db) {
    every hold in result.holds { entry_view.is_faithful(db, hold.entry) }
  }

  // A front that's owed is never cleared.
  claim if succeeds {
    every entry in result.cleared {
      every part in entry.parts { not db.owes(part.id) }
    }
  }

  claim if succeeds and sound.is_sound(db) {
    every entry in result.cleared { is_truly_cleared(db, entry) }
  }

  // Nor is one whose size or sheet differs from what it was last recut at, whatever came after.
  claim if succeeds and sound.is_sound(db) {
    every entry in result.cleared {
      every part in entry.parts {
        is_as_last_recut(db, part.id) and is_as_its_entry_had_it(db, entry.number, part.id)
      }
    }
  }

  owed = entry_view.all_owed(db, user).filter(entry => entry.is_front).reversed()
  SprayList {
    holds: owed.map(entry => hold(db, entry)),
    cleared: cleared_since(db, user, now - cleared_for),
  }
}

fn hold(db: State, entry: EntryView) -> Hold {
  claim if sound.is_sound(db) and entry_view.is_faithful(db, entry) { succeeds }
  claim if succeeds { result.entry == entry }

  // Ids sort in the order that the cabinets were added, which is left to right.
  ids = Set.of(entry.parts.map(part => part.id.cabinet_id)).keys().sorted()
  cabinets = ids.map(id => kitchens.cabinet_view(db, id, access.cabinet(db, id)))
  Hold { entry, cabinets, finish: access.kitchen(db, entry.kitchen_id).finish }
}

// A front is only listed under the last thing that happened to it, and never while it's owed again.
fn cleared_since(db: State, user: User, since: Moment) -> List<EntryView> {
  claim if sound.is_sound(db) { succeeds }
  claim if succeeds {
    every entry in result {
      every part in entry.parts { not db.owes(part.id) }
    }
  }

  claim if succeeds and sound.is_sound(db) {
    every entry in result { is_truly_cleared(db, entry) }
  }

  var cleared = List<EntryView>(), listed = Set<PartId>()
  for (number, entry) in db.entries.all_by(it => it.closed).from(since).reversed().to_list() {
    var shown = entry_view.shown(db, user, number, entry)
    shown.parts.retain(part => not listed.has(part.id) and db.owed_entry(part.id) is none)
    for part in shown.parts { listed.add(part.id) }
    if shown.is_front and not shown.parts.is_empty() { cleared.push(shown) }
  }

  cleared
}

// The finisher is only told that a front is new from the saw if it was recut, and to spray it after
// all if it was released.
spec fn is_truly_cleared(db: State, view: EntryView) -> Bool {
  db.entries.row(view.number) is some(entry)
    and view.status == entry.status()
    and not entry.is_owed()
    and every part in view.parts {
      entry.part_ids.has(part.id)
        and sound.part_at(db.cabinets.contents(), part.id)?.is_front() == true
    }
}

spec fn is_as_last_recut(db: State, id: PartId) -> Bool {
  every number, _ in db.entries.contents() {
    if db.was_last_recut_in(number, id) { is_as_its_entry_had_it(db, number, id) }
  }
}

// It has the size and the sheet that it was recut at, or if it was released, that it began with.
spec fn is_as_its_entry_had_it(db: State, number: Int, id: PartId) -> Bool {
  cabinets = db.cabinets.contents()
  db.entries.row(number) is some(entry) and every at, listed in entry.part_ids {
    then = if entry.recut is none {
      sound.began_as(cabinets, entry, at)
    } else {
      sound.cut_in(cabinets, entry, at)
    }

    listed != id or then == sound.part_at(cabinets, id)?.cut()
  }
}
