// The sawyer's work.
import calls
import server/backend { Tx }
import ./access
import ./entry { Entry, Signature }
import ./state { State }

// Marks all of these entries, or none. An entry's parts never change and it's never owed twice, so
// its number says all that the sawyer saw, and a screen that's out of date can't mark a later
// remake.
export mutation mark_recut(edit db: State, edit tx: Tx, numbers: List<Int>) {
  access.permit(tx.role, :mark_recut)
  for number in numbers {
    saved = access.entry(db, number)
    match saved.status() {
      :recut => fail calls.invalid("Entry {number} has already been recut, so nothing was marked.")
      :released => fail calls.invalid("Entry {number} has been withdrawn, so nothing was marked.")
      :owed => db.entries.put(number, Entry {
        ..saved,
        recut: Signature { user_id: tx.user_id, at: tx.now },
      })
    }
  }
}
