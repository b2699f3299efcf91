// Who may do what. Everyone who is signed in works in the shop, and may see all of its kitchens and
// its log, so only changes are limited. A mutation passes `tx.role`, which is what the rules see.
import calls
import ../share/parts { Part, PartId }
import ./entry { Entry, Report }
import ./roles { Role }
import ./state { Cabinet, Kitchen, State }

pub type Action = set_up_kitchens | withdraw_any_report | mark_recut

pub table may(role: Role, action: Action) -> Bool {
  :foreman | :set_up_kitchens or :withdraw_any_report => true
  :sawyer  | :mark_recut                              => true
  _        | _                                        => false
}

table refusal(action: Action) -> Str {
  :set_up_kitchens     => "Only the foreman can set up kitchens."
  :withdraw_any_report => "Only its author or the foreman can withdraw a report."
  :mark_recut          => "Only the sawyer can mark parts recut."
}

pub fn permit(rank: Int, action: Action) {
  if not may(roles.with_rank(rank), action) { fail calls.forbidden(refusal(action)) }
}

pub fn may_withdraw(user_id: Str, rank: Int, report: Report) -> Bool {
  report.made.user_id == user_id or may(roles.with_rank(rank), :withdraw_any_report)
}

pub fn permit_withdrawal(user_id: Str, rank: Int, report: Report) {
  if not may_withdraw(user_id, rank, report) { fail calls.forbidden(refusal(:withdraw_any_report)) }
}

pub fn kitchen(db: State, id: Str) -> Kitchen {
  db.kitchens.get(id) else fail calls.not_found("There's no such kitchen.")
}

pub fn cabinet(db: State, id: Str) -> Cabinet {
  db.cabinets.get(id) else fail calls.not_found("That cabinet has been removed.")
}

pub fn part(db: State, id: PartId) -> Part {
  if cabinet(db, id.cabinet_id).removed.has(id.number) {
    fail calls.not_found("That part has been removed.")
  }

  db.part(id) else fail calls.not_found("That cabinet has no such part.")
}

pub fn part_label(db: State, id: PartId) -> Text {
  parts.label(cabinet(db, id.cabinet_id).code, part(db, id).name)
}

pub fn entry(db: State, number: Int) -> Entry {
  db.entries.get(number) else fail calls.not_found("There's no entry {number} in the log.")
}
