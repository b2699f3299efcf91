// An entry as the screens show it, with names in place of ids.
part proofs/entry_view

import server/backend { User }
import ../share/causes { Cause }
import ../share/materials { Stock }
import ../share/parts { Cut, EntryPart, PartId }
import ./access
import ./account
import ./entry { Entry, Report, Signature, Status }
import ./sound
import ./state { State }

// Who did something, and when.
pub data Act { by: Text, at: Moment }

pub data ReportView {
  key position: Int,
  part_label: Text,
  cause: Cause,
  note: Text,
  made: Act,
  withdrawn: Act?,
  may_withdraw: Bool,
}

// An entry's parts are all from one kitchen and one kind of sheet.
pub data EntryView {
  key number: Int,
  status: Status,
  kitchen_id: Text,
  kitchen: Text,
  stock: Stock,
  is_front: Bool,
  is_set: Bool,  // even if a list leaves some of its parts out
  parts: List<EntryPart>,
  reports: List<ReportView>,
  opened_at: Moment,
  closed_at: Moment?,
  recut: Act?,
}

pub fn shown(db: State, user: User, number: Int, entry: Entry) -> EntryView {
  claim if sound.is_sound(db) and db.entries.row(number) == entry {
    succeeds and result.number == number and is_faithful(db, result)
  }

  first = access.part(db, entry.part_ids[0])
  kitchen_id = access.cabinet(db, entry.part_ids[0].cabinet_id).kitchen_id
  EntryView {
    number,
    status: entry.status(),
    kitchen_id,
    kitchen: access.kitchen(db, kitchen_id).name,
    stock: cut_in(db, entry, 0).stock,
    is_front: first.is_front(),
    is_set: entry.part_ids.size > 1,
    parts: entry_parts(db, entry),
    reports: report_views(db, user, entry),
    opened_at: entry.reports[0].made.at,
    closed_at: entry.closed_at(),
    recut: entry.recut.map(signature => act(db, signature)),
  }
}

// Every entry that's owed, with the one that has waited longest first.
pub fn all_owed(db: State, user: User) -> List<EntryView> {
  claim if sound.is_sound(db) {
    succeeds and every view in result { is_faithful(db, view) and view.status is :owed }
  }

  claim if succeeds and sound.is_sound(db) {
    every id: PartId {
      db.owes(id) == any view in result { lists(view, id) }
    }
  }

  claim if succeeds and sound.is_sound(db) { are_oldest_first(result) }

  db.owed_entries().map(((number, entry)) => shown(db, user, number, entry))
}

fn cut_in(db: State, entry: Entry, at: Int) -> Cut {
  db.cut_in(entry, at) else panic("an entry's parts exist")
}

fn corrected_from(db: State, entry: Entry, at: Int) -> Cut? {
  if not entry.is_owed() { return none }
  began = db.began_as(entry, at)
  if began == cut_in(db, entry, at) { none } else { began }
}

fn entry_parts(db: State, entry: Entry) -> List<EntryPart> {
  claim succeeds == every id in entry.part_ids { db.part(id) is not none }
  claim if succeeds {
    result.size == entry.part_ids.size
      and every at, part in result { shows_part(db, entry, at, part) }
  }

  claim if succeeds {
    every id: PartId { result.any(part => part.id == id) == entry.part_ids.has(id) }
  }

  List.filled_by(entry.part_ids.size, at => entry_part(db, entry, at))
}

fn entry_part(db: State, entry: Entry, at: Int) -> EntryPart {
  require 0 <= at < entry.part_ids.size
  claim succeeds == (db.part(entry.part_ids[at]) is not none)
  claim if succeeds { shows_part(db, entry, at, result) }

  id = entry.part_ids[at]
  (cabinet, part) = (access.cabinet(db, id.cabinet_id), access.part(db, id))
  EntryPart {
    id,
    cabinet_code: cabinet.code,
    name: part.name,
    size: cut_in(db, entry, at).size,
    corrected_from: corrected_from(db, entry, at),
    is_spoiled: entry.has_spoiled(id),
  }
}

fn report_views(db: State, user: User, entry: Entry) -> List<ReportView> {
  claim succeeds == every report in entry.reports { db.part(report.part_id) is not none }
  claim if succeeds { repeats_reports(result, entry.reports) }

  List.filled_by(entry.reports.size, position => report_view(db, user, entry, position))
}

fn report_view(db: State, user: User, entry: Entry, position: Int) -> ReportView {
  report = entry.reports[position]
  ReportView {
    position,
    part_label: access.part_label(db, report.part_id),
    cause: report.cause,
    note: report.note,
    made: act(db, report.made),
    withdrawn: report.withdrawn.map(signature => act(db, signature)),
    may_withdraw: entry.is_owed()
      and report.stands()
      and access.may_withdraw(user.id, user.role, report),
  }
}

pub fn act(db: State, signature: Signature) -> Act {
  Act { by: account.name_of(db, signature.user_id), at: signature.at }
}

// ## For the screens' claims

// The view has its entry's parts in their order, and what it says of them is true of each one.
pub spec fn is_faithful(db: State, view: EntryView) -> Bool {
  db.entries.row(view.number) is some(entry)
    and view.status == entry.status()
    and db.kitchens.row(view.kitchen_id)?.name == view.kitchen
    and repeats_reports(view.reports, entry.reports)
    and view.is_set == (entry.part_ids.size > 1)
    and view.parts.size == entry.part_ids.size
    and (every id: PartId { lists(view, id) == entry.part_ids.has(id) })
    and every i, shown in view.parts {
      shows_part(db, entry, i, shown)
        and db.cabinets.row(shown.id.cabinet_id)?.kitchen_id == view.kitchen_id
        and sound.part_at(db.cabinets.contents(), shown.id)?.is_front() == view.is_front
        and sound.cut_in(db.cabinets.contents(), entry, i)?.stock == view.stock
    }
}

spec fn shows_part(db: State, entry: Entry, at: Int, shown: EntryPart) -> Bool {
  entry.part_ids.get(at) == shown.id
    and sound.part_at(db.cabinets.contents(), shown.id)?.name == shown.name
    and db.cabinets.row(shown.id.cabinet_id)?.code == shown.cabinet_code
    and sound.cut_in(db.cabinets.contents(), entry, at)?.size == shown.size
    and shown.is_spoiled
      == any report in entry.reports { report.withdrawn is none and report.part_id == shown.id }
}

// The page withdraws a report by its position, and the sawyer acts on its cause and its note.
spec fn repeats_reports(views: [ReportView], reports: [Report]) -> Bool {
  views.size == reports.size and every i, view in views {
    view.position == i
      and view.cause == reports[i].cause
      and view.note == reports[i].note
      and (view.withdrawn is none) == (reports[i].withdrawn is none)
  }
}

pub spec fn lists(view: EntryView, id: PartId) -> Bool {
  any part in view.parts { part.id == id }
}

// No part is on two of these views, or twice on one.
pub spec fn repeat_no_part(views: [EntryView]) -> Bool {
  (every view in views { has_different_parts(view) }) and every i in 0..views.size {
    every j in 0..i { share_no_part(views[i], views[j]) }
  }
}

spec fn has_different_parts(view: EntryView) -> Bool {
  every i in 0..view.parts.size {
    every j in 0..i { view.parts[i].id != view.parts[j].id }
  }
}

spec fn share_no_part(view: EntryView, other: EntryView) -> Bool {
  every part in view.parts { not lists(other, part.id) }
}

pub spec fn are_oldest_first(views: [EntryView]) -> Bool {
  every i in 0..views.size {
    every j in 0..i { views[j].number < views[i].number }
  }
}
