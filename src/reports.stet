// Reporting a spoiled part, and taking that back.
import calls { Seen }
import server/backend { Tx }
import ../share/causes { Cause }
import ../share/parts { PartId }
import ./access
import ./entry { Entry, Report, Signature }
import ./sound
import ./state { State }

pub type Note = entry.Note

// The piece of wood that someone is looking at. Each recut makes a new one for the same part.
pub data Piece { part_id: PartId, times_recut: Int }

// `was_owed` says that the report joined an entry, so there's nothing more to cut.
pub data Receipt { number: Int, part_count: Int, was_owed: Bool }

export mutation add(
  edit db: State,
  edit tx: Tx,
  piece: Seen<Piece>,
  cause: Cause,
  note: Note,
) -> Receipt {
  part_id = piece.value.part_id
  _ = access.part(db, part_id)
  piece.check_unchanged(
    Piece { part_id, times_recut: db.times_recut(part_id) },
    message: "This part has just been recut. Only report it if the replacement is spoiled too.",
  )

  if cause is :other and note.is_blank() { fail calls.invalid("Say what happened.", field: "note") }
  file(edit db, Report {
    part_id,
    cause,
    note,
    made: Signature { user_id: tx.user_id, at: tx.now },
  })
}

// Adds the report to the entry that its part is owed in, or else starts one.
fn file(edit db: State, report: Report) -> Receipt {
  proved require db.part(report.part_id) is not none and report.stands()
  claim if sound.is_sound(old db) { sound.is_sound(db) }

  if db.owed_entry(report.part_id) is some((number, owed)) {
    db.entries.put(number, Entry { ..owed, reports: owed.reports + [report] })
    return Receipt { number, part_count: owed.part_ids.size, was_owed: true }
  }

  number = db.entries.size() + 1
  part_ids = db.called_back_with(report.part_id)
  db.entries.insert(number, Entry { part_ids, reports: [report] })
  Receipt { number, part_count: part_ids.size, was_owed: false }
}

// Returns whether that released the entry's parts.
export mutation withdraw(edit db: State, edit tx: Tx, number: Int, position: Int) -> Bool {
  claim if succeeds and sound.is_sound(old db) { sound.is_sound(db) }

  var changed = access.entry(db, number)
  report = changed.reports.get(position) else fail calls.not_found("There's no such report.")
  access.permit_withdrawal(tx.user_id, tx.role, report)
  if not report.stands() {
    fail calls.invalid("That report has already been withdrawn.")
  }

  if not changed.is_owed() {
    fail calls.invalid("It's too late to withdraw that. It has been recut.")
  }

  changed.withdraw(position, Signature { user_id: tx.user_id, at: tx.now })
  db.entries.put(number, changed)
  not changed.is_owed()
}
