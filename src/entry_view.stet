// An entry as the screens show it, with names in place of ids.
import server/backend { User }
import ../share/causes { Cause }
import ../share/materials { Stock }
import ../share/parts { CutSize, PartId }
import ./access
import ./account
import ./entry { Entry, Report, Signature, Status }
import ./state { State }

// Who did something, and when.
pub data Act { by: Text, at: Moment }

pub data EntryPart {
  key id: PartId,
  cabinet_code: Text,
  name: Text,
  size: CutSize,
  is_spoiled: Bool,  // If not, it's called back with its set.
}

pub data ReportView {
  key position: Int,
  part_label: Text,
  cause: Cause,
  note: Text,
  made: Act,
  withdrawn: Act?,
  may_withdraw: Bool,
}

// An entry's parts are all from one kitchen and one kind of sheet.
pub data EntryView {
  key number: Int,
  status: Status,
  kitchen_id: Text,
  kitchen: Text,
  stock: Stock,
  is_front: Bool,
  parts: List<EntryPart>,
  reports: List<ReportView>,
  opened_at: Moment,
  closed_at: Moment?,
  recut: Act?,
}

pub fn shown(db: State, user: User, number: Int, entry: Entry) -> EntryView {
  first = access.part(db, entry.part_ids[0])
  kitchen_id = access.cabinet(db, entry.part_ids[0].cabinet_id).kitchen_id
  EntryView {
    number,
    status: entry.status(),
    kitchen_id,
    kitchen: access.kitchen(db, kitchen_id).name,
    stock: first.stock,
    is_front: first.is_front(),
    parts: entry.part_ids.map(id => entry_part(db, entry, id)),
    reports: List.filled_by(entry.reports.size, position => report_view(db, user, entry, position)),
    opened_at: entry.reports[0].made.at,
    closed_at: entry.closed_at(),
    recut: entry.recut.map(signature => act(db, signature)),
  }
}

// Every entry that's owed, with the one that has waited longest first.
pub fn all_owed(db: State, user: User) -> List<EntryView> {
  db.entries
    .all_by(it => it.is_owed)
    .to_list()
    .map(((number, entry)) => shown(db, user, number, entry))
}

fn entry_part(db: State, entry: Entry, id: PartId) -> EntryPart {
  (cabinet, part) = (access.cabinet(db, id.cabinet_id), access.part(db, id))
  EntryPart {
    id,
    cabinet_code: cabinet.code,
    name: part.name,
    size: part.size,
    is_spoiled: entry.has_spoiled(id),
  }
}

fn report_view(db: State, user: User, entry: Entry, position: Int) -> ReportView {
  report = entry.reports[position]
  part = entry_part(db, entry, report.part_id)
  ReportView {
    position,
    part_label: parts.label(part.cabinet_code, part.name),
    cause: report.cause,
    note: report.note,
    made: act(db, report.made),
    withdrawn: report.withdrawn.map(signature => act(db, signature)),
    may_withdraw: entry.is_owed()
      and report.stands()
      and access.may_withdraw(user.id, user.role, report),
  }
}

fn act(db: State, signature: Signature) -> Act {
  Act { by: account.name_of(db, signature.user_id), at: signature.at }
}
