// The sawyer's work.
import calls
import server/backend { Tx, User }
import ../share/parts { Cut, PartId }
import ./access
import ./entry { Entry, Signature }
import ./entry_view
import ./roles { Role }
import ./sound
import ./state { State }
import ./summary { StockGroup, WaitingCabinet }

pub data Summary { groups: List<StockGroup>, waiting: List<WaitingCabinet>, may_mark: Bool }

export query recut_summary(user: User, db: State) -> Summary {
  claim if sound.is_sound(db) { succeeds }

  // The sawyer is shown every part that's owed and no other, under its own kind of sheet.
  claim if succeeds and sound.is_sound(db) {
    every id: PartId {
      db.owes(id) == any group in result.groups {
        any entry in group.entries { entry_view.lists(entry, id) }
      }
    }
  }

  claim if succeeds and sound.is_sound(db) {
    every group in result.groups {
      every entry in group.entries {
        entry.stock == group.stock and entry_view.is_faithful(db, entry)
      }
    }
  }

  // A part has one kind of sheet, so with these two it's listed only once.
  claim if succeeds and sound.is_sound(db) {
    every group in result.groups { entry_view.repeat_no_part(group.entries) }
  }

  claim if succeeds {
    every i in 0..result.groups.size {
      every j in 0..i { result.groups[i].stock != result.groups[j].stock }
    }
  }

  // A cabinet is waiting just while one of its parts is owed.
  claim if succeeds and sound.is_sound(db) {
    every id: PartId {
      if db.owes(id) {
        any cabinet in result.waiting { cabinet.id == id.cabinet_id }
      }
    }
  }

  claim if succeeds and sound.is_sound(db) {
    every cabinet in result.waiting {
      any id: PartId { db.owes(id) and id.cabinet_id == cabinet.id }
    }
  }

  owed = entry_view.all_owed(db, user)
  groups = summary.by_stock(owed)
  prove every group in groups {
    if sound.is_sound(db) { entry_view.repeat_no_part(group.entries) }
  } by {
    if sound.is_sound(db) {
      prove entry_view.are_oldest_first(group.entries)
      entry_view.owed_views_repeat_no_part(db, group.entries)
    }
  }

  Summary {
    groups,
    waiting: summary.waiting_cabinets(owed),
    may_mark: access.may(roles.with_rank(user.role), :mark_recut),
  }
}

// How many parts are owed, and how many of those are fronts. Every screen shows these.
pub data Tally { parts: Int, fronts: Int }

export query tally(_user: User, db: State) -> Tally {
  owed = db.owed_entries().flat_map(((_, entry)) => entry.part_ids)
  Tally { parts: owed.size, fronts: owed.count(id => access.part(db, id).is_front()) }
}

// An entry that the sawyer was asked about. `shown` has the positions of the later reports that the
// question listed, where a later report is any but the entry's first. `cuts` has the size and the
// sheet that it gave for each of the entry's parts.
pub data Mark { number: Int, shown: List<Int>, cuts: List<Cut> }

// Marks all of these entries, or none. An entry's parts never change and it's never owed twice, so
// a screen that's out of date can't mark a later remake. Nor can it close a report that it missed,
// or a part that it had at another size or sheet.
export mutation mark_recut(edit db: State, edit tx: Tx, marks: List<Mark>) {
  // A sawyer who was shown every open report on some owed entries, and their parts as they are now,
  // can always mark them.
  claim succeeds == (tx.role == Role.sawyer.rank() and are_owed_and_seen(old db, marks))

  // Any later report that the sawyer wasn't shown is still open, and its parts are still owed.
  claim every number, was in (old db).entries.contents() {
    every position in 1..was.reports.size {
      if was.recut is none and was.reports[position].withdrawn is none {
        db.entries.row(number) == was
          or any mark in marks { mark.number == number and mark.shown.has(position) }
      }
    }
  }

  // No part is marked at a size or a sheet other than the sawyer was shown.
  claim every number, now in db.entries.contents() {
    if now.recut is not none and (old db).entries.row(number) != now {
      marks.any(mark => mark.number == number) and every mark in marks {
        if mark.number == number { mark.cuts == now.closed_with }
      }
    }
  }

  claim if fails { identical(db, old db) }

  spec signature = Signature { user_id: (old tx).user_id, at: (old tx).now }
  claim if succeeds {
    marks_just(old db, db, marks.map(mark => mark.number), signature)
  }

  claim if succeeds and sound.is_sound(old db) { sound.is_sound(db) }

  access.permit(tx.role, :mark_recut)
  check_can_mark(db, marks)
  distinct = Set.of(marks.map(mark => mark.number)).keys()
  prove every number in distinct { db.entries.row(number)?.is_owed() == true }
  for done, number in distinct {
    invariant marks_just(old db, db, distinct[..done], signature)
    invariant if sound.is_sound(old db) { sound.is_sound(db) }

    close(edit db, number, Signature { user_id: tx.user_id, at: tx.now })
  }
}

fn close(edit db: State, number: Int, signature: Signature) {
  proved require db.entries.row(number)?.is_owed() == true
  claim succeeds and marks_just(old db, db, [number], signature)
  claim if sound.is_sound(old db) { sound.is_sound(db) }

  owed = access.entry(db, number)
  spec before = owed
  recut = Entry { ..owed, recut: signature, closed_with: db.cuts_of(owed.part_ids) }

  // It closes with what it showed, so it's still on one sheet.
  prove every at in 0..before.part_ids.size {
    sound.cut_in(db.cabinets.contents(), recut, at)
      == sound.cut_in(db.cabinets.contents(), before, at)
  }

  db.entries.put(number, recut)
}

// An entry that's closed is named first, then one that has a new report, and then one that has been
// corrected.
fn check_can_mark(db: State, marks: [Mark]) {
  claim succeeds == are_owed_and_seen(db, marks)

  var unread = List<Int>(), corrected = List<Int>()
  for done, mark in marks {
    invariant (unread.is_empty() and corrected.is_empty()) == are_owed_and_seen(db, marks[..done])

    (number, saved) = (mark.number, access.entry(db, mark.number))
    match saved.status() {
      :recut => fail calls.invalid("Entry {number} has already been recut, so nothing was marked.")
      :released => fail calls.invalid("Entry {number} has been withdrawn, so nothing was marked.")
      :owed => {
        if misses_a_report(mark, saved) { unread.push(number) }
        if misses_a_correction(db, mark, saved) { corrected.push(number) }
      }
    }
  }

  if unread.min() is some(number) {
    fail calls.invalid(
      "Entry {number} has a new report, so nothing was marked. Read it, and mark again."
    )
  }

  if corrected.min() is some(number) {
    fail calls.invalid(
      "Entry {number} has been corrected, so nothing was marked. Check its sizes, and mark again."
    )
  }
}

fn misses_a_report(mark: Mark, entry: Entry) -> Bool {
  claim result == not showed_all(mark, entry)

  shown = Set.of(mark.shown)
  for position, report in entry.reports {
    if position > 0 and report.stands() and not shown.has(position) { return true }
  }

  false
}

fn misses_a_correction(db: State, mark: Mark, entry: Entry) -> Bool {
  claim result == not sound.are_cut_as(db.cabinets.contents(), entry.part_ids, mark.cuts)

  if mark.cuts.size != entry.part_ids.size { return true }
  for i, id in entry.part_ids {
    if db.part(id)?.cut() != mark.cuts[i] { return true }
  }

  false
}

spec fn are_owed_and_seen(db: State, marks: [Mark]) -> Bool {
  every mark in marks {
    db.entries.row(mark.number) is some(entry)
      and entry.is_owed()
      and showed_all(mark, entry)
      and sound.are_cut_as(db.cabinets.contents(), entry.part_ids, mark.cuts)
  }
}

spec fn showed_all(mark: Mark, entry: Entry) -> Bool {
  every position in 1..entry.reports.size {
    entry.reports[position].withdrawn is not none or mark.shown.has(position)
  }
}

// Those entries were owed and are now recut, and nothing else has changed.
spec fn marks_just(before: State, after: State, numbers: [Int], signature: Signature) -> Bool {
  identical(after, State { ..before, entries: after.entries })
    and after.entries.has_same_origin(before.entries)
    and every number: Int {
      if numbers.has(number) {
        before.entries.row(number) is some(was)
          and was.is_owed()
          and after.entries.row(number) is some(now)
          and now == Entry { ..was, recut: signature, closed_with: now.closed_with }
          and sound.are_cut_as(before.cabinets.contents(), was.part_ids, now.closed_with)
      } else {
        after.entries.row(number) == before.entries.row(number)
      }
    }
}
