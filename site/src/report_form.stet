// The form that reports a part as spoiled.
import calls
import widgets/toasts
import ../../share/causes { Cause }
import ../../src/kitchens { PartView }
import ../../src/reports { Note, Piece, Receipt }
import ./unsent

// How long a report waits for an answer. Stet tries a mutation for 30 seconds, and then asks the
// server to cancel it, if a try may have arrived. It would wait for that answer until the outage
// ended, so this lets all the tries be made, allows 2 seconds for the answer, and then gives up.
const patience = 32s

// `full_label` names the part in the warning, if its report is lost.
pub view ReportForm(shown: PartView, full_label: Str, on.sent) {
  live decision = calls.deciding_on(piece_of(shown))

  // The decision stops a report if its part is recut while the form is open. After a reload or
  // Back it starts over, so the key keeps what was typed from going back in for a newer piece.
  var begun_on = piece_of(shown)

  // Returns none if the server couldn't be reached.
  fn send(cause: Cause, note: Note) -> Receipt? {
    receipt = await calls.with_timeout(
      patience,
      () => await Server.reports.add(@decision.seen, cause, note),
    ) catch error {
      if error.kind is not :unreachable | :uncertain { fail error }
      unsent.warn_of(full_label)
      return none
    }

    unsent.stop_warning_of(full_label)
    receipt
  }

  <form
    key={@begun_on}
    on.submit={
      receipt = await send(form) else return
      form.reset()
      toasts.show(confirmation(receipt), kind: :success)
      on.sent()  // With `await`, a late answer would close the panel of the next part.
    }
  >
    <fieldset class="causes">
      <legend>"What happened?"</legend>
      for cause in Cause.all {
        <label><input type="radio" name="cause" value={cause.name} required/>{cause.label}</label>
      }
    </fieldset>
    <div>
      <label>
        "Note"
        <textarea name="note" rows="2" placeholder="Anything the sawyer should know"></textarea>
      </label>
    </div>
    <button class="primary">"Report it spoiled"</button>
  </form>
}

fn piece_of(shown: PartView) -> Piece {
  Piece { part_id: shown.id, times_recut: shown.times_recut }
}

fn confirmation(receipt: Receipt) -> Text {
  if receipt.was_owed {
    return "Added to entry {receipt.number}. It was already on the saw's list."
  }

  if receipt.part_count == 1 {
    return "Reported. It's on the saw's list as entry {receipt.number}."
  }

  "Reported. All {receipt.part_count} fronts of its set are on the saw's list as entry {receipt.number}."
}
