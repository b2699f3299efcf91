// Who may do what. Everyone who is signed in works in the shop, and may see all of its kitchens and
// its log, so only changes are limited. A mutation passes `tx.role`, which is what the rules see.
import calls
import ../share/parts { Part, PartId }
import ./roles { Role }
import ./state { Cabinet, Kitchen, State }

pub type Action = set_up_kitchens

pub table may(role: Role, action: Action) -> Bool {
  :foreman | :set_up_kitchens => true
  _        | _                => false
}

table refusal(action: Action) -> Str { :set_up_kitchens => "Only the foreman can set up kitchens." }

pub fn permit(rank: Int, action: Action) {
  if not may(roles.with_rank(rank), action) { fail calls.forbidden(refusal(action)) }
}

pub fn kitchen(db: State, id: Str) -> Kitchen {
  db.kitchens.get(id) else fail calls.not_found("There's no such kitchen.")
}

pub fn cabinet(db: State, id: Str) -> Cabinet {
  db.cabinets.get(id) else fail calls.not_found("That cabinet has been removed.")
}

pub fn part(db: State, id: PartId) -> Part {
  _ = cabinet(db, id.cabinet_id)
  db.part(id) else fail calls.not_found("That cabinet has no such part.")
}
