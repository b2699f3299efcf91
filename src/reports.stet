// Reporting a spoiled part, and taking that back.
import calls { Seen }
import server/backend { Tx }
import ../share/causes { Cause }
import ../share/parts { PartId }
import ./access
import ./entry { Entry, Report, Signature }
import ./roles { Role }
import ./sound
import ./state { State }

pub type Note = entry.Note

// The piece of wood that someone is looking at. Each recut makes a new one for the same part.
pub data Piece { part_id: PartId, times_recut: Int }

// `was_owed` says that the report joined an entry, so there's nothing more to cut.
pub data Receipt { number: Int, part_count: Int, was_owed: Bool }

export mutation add(
  edit db: State,
  edit tx: Tx,
  piece: Seen<Piece>,
  cause: Cause,
  note: Note,
) -> Receipt {
  spec id = piece.value.part_id

  // Anyone's report on a real part is taken, unless it's about an older piece or explains nothing.
  claim succeeds
    == ((old db).part(id) is not none
      and piece.value.times_recut == (old db).times_recut(id)
      and not (cause is :other and note.is_blank()))

  // It's saved as it was told, in the entry that the receipt names.
  claim if succeeds {
    db.entries.row(result.number) is some(saved)
      and saved.is_owed()
      and saved.reports.last()
        == Report { part_id: id, cause, note, made: Signature { user_id: tx.user_id, at: tx.now } }
      and result.was_owed == (old db).owes(id)
  }

  // It calls back the part's whole set and nothing else, and what was owed still is.
  claim if succeeds and sound.is_sound(old db) {
    every other: PartId {
      db.owes(other) == ((old db).owes(other) or sound.are_cut_together(old db, id, other))
    }
  }

  part_id = piece.value.part_id
  _ = access.part(db, part_id)
  piece.check_unchanged(
    Piece { part_id, times_recut: db.times_recut(part_id) },
    message: "This part has just been recut. Only report it if the replacement is spoiled too.",
  )

  if cause is :other and note.is_blank() { fail calls.invalid("Say what happened.", field: "note") }
  file(edit db, Report {
    part_id,
    cause,
    note,
    made: Signature { user_id: tx.user_id, at: tx.now },
  })
}

// Adds the report to the entry that its part is owed in, or else starts one.
fn file(edit db: State, report: Report) -> Receipt {
  proved require db.part(report.part_id) is not none and report.stands()
  claim if sound.is_sound(old db) { sound.is_sound(db) }

  if db.owed_entry(report.part_id) is some((number, owed)) {
    db.entries.put(number, Entry { ..owed, reports: owed.reports + [report] })
    return Receipt { number, part_count: owed.part_ids.size, was_owed: true }
  }

  number = db.entries.size() + 1
  part_ids = db.called_back_with(report.part_id)

  // The set is owed whole or not at all, so none of these parts is owed yet.
  prove if sound.is_sound(db) {
    every id in part_ids { not db.owes(id) }
  }

  // A set's fronts can share a sheet, so they can share an entry.
  prove if sound.is_sound(db) {
    sound.are_alike(db.cabinets.contents(), part_ids)
      and sound.is_whole(db.sets.contents(), part_ids)
  }

  db.entries.insert(number, Entry { part_ids, reports: [report], began_with: db.cuts_of(part_ids) })
  Receipt { number, part_count: part_ids.size, was_owed: false }
}

// Returns whether that released the entry's parts.
export mutation withdraw(edit db: State, edit tx: Tx, number: Int, position: Int) -> Bool {
  // Its author and the foreman always may, until it's withdrawn or recut.
  claim succeeds
    == ((old db).entries.row(number) is some(was)
      and was.recut is none
      and was.reports.get(position) is some(named)
      and named.withdrawn is none
      and (named.made.user_id == tx.user_id or tx.role == Role.foreman.rank()))

  // That report is withdrawn, and no other.
  claim if succeeds {
    db.entries.differs_only_at((old db).entries, number)
      and (old db).entries.row(number) is some(was)
      and db.entries.row(number) is some(now)
      and now.reports.size == was.reports.size
      and result == not now.is_owed()
      and every i, kept in now.reports {
        (kept.withdrawn is none) == (i != position and was.reports[i].withdrawn is none)
      }
  }

  claim if succeeds and sound.is_sound(old db) { sound.is_sound(db) }

  var changed = access.entry(db, number)
  report = changed.reports.get(position) else fail calls.not_found("There's no such report.")
  access.permit_withdrawal(tx.user_id, tx.role, report)
  if not report.stands() {
    fail calls.invalid("That report has already been withdrawn.")
  }

  if not changed.is_owed() {
    fail calls.invalid("It's too late to withdraw that. It has been recut.")
  }

  changed.withdraw(position, Signature { user_id: tx.user_id, at: tx.now })
  if not changed.is_owed() { changed.closed_with = db.cuts_of(changed.part_ids) }
  db.entries.put(number, changed)
  not changed.is_owed()
}
