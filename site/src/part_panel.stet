// What's known about the part that was tapped, and the form to report it.
import calls
import icons { Icon }
import locale
import notices { Notice, Notices }
import widgets/dialog
import widgets/toasts
import ../../share/causes { Cause }
import ../../share/parts { PartId }
import ../../src/entry_view { EntryView }
import ../../src/extras
import ../../src/kitchens { CabinetPlate, CorrectionView, KitchenView, PartView }
import ../../src/reports { Note, Piece, Receipt }
import ./entry_card { ByWhom, ReportList }
import ./part_forms { CorrectionDialog }
import ./part_labels { front_label }
import ./parts_key { ConditionBadge }
import ./unsent { UnsentWarning }

// `entries` are the cabinet's, with the newest first.
pub view PartPanel(
  shown: PartView,
  plate: CabinetPlate,
  entries: [EntryView],
  may_change: Bool,
  on.close,
) {
  var is_correcting = false
  live own = entries.filter(entry => entry.parts.any(part => part.id == shown.id))
  live neighbors = neighbors_of(shown.id, plate.kitchen)
  live corrections = plate.corrections.filter(it => it.number == shown.id.number)

  fn remove() {
    id = shown.id
    if await dialog.confirm(
      "Remove part {id.number}, {shown.part.name}?",
      "Its number won't be used again.",
      accept: "Remove it",
      is_destructive: true,
    ) {
      await Server.extras.remove(id)
    }
  }

  <section
    class="part-panel with-messages card"
    tabindex="-1"
    autofocus
    aria-label={shown.part.name}
    on.keydown.escape={on.close()}
  >
    <div class="panel-body stack">
      <div class="heading">
        <span class="balloon-number">"{shown.id.number}"</span>
        <hgroup>
          <h2>{shown.part.name} " " <ConditionBadge condition={shown.condition}/></h2>
          <p>"{shown.part.size.label()} · {shown.part.stock.label()}"</p>
        </hgroup>
        <button class="ghost icon" aria-label="Close" on.click={on.close()}>
          <Icon name={icons.x}/>
        </button>
      </div>
      if may_change {
        <div class="row">
          <button class="small" on.click={@is_correcting = true}>"Correct size or sheet"</button>
          if shown.part.is_extra() {
            <button class="ghost small" on.click={await remove()}>"Remove this part"</button>
          }
        </div>
      }
      if not @corrections.is_empty() { <CorrectionList corrections={@corrections}/> }
      if @own.first_where(entry => entry.status is :owed) is some(owed) {
        <p class="notice">
          "The saw already owes this part, in entry {owed.number}. Another report won't get it cut twice."
          " If it's the new piece from the saw that's spoiled, have the sawyer mark entry {owed.number} recut first, and then report it."
        </p>
        <ReportList entry={owed}/>
      } else {
        if @own.filter_map(entry => entry.recut).first() is some(recut) {
          <p class="notice">
            "Recut by " <ByWhom act={recut}/> ". Only report it if the replacement is spoiled too."
          </p>
        }
        if not @neighbors.is_empty() {
          <p class="notice matched">
            <b>"Grain-matched."</b> " Reporting it also calls back {locale.list(@neighbors)}."
          </p>
        }
      }
      <ReportForm
        shown={shown}
        full_label={part_labels.full_label(plate, shown)}
        on.sent={on.close()}
      />
    </div>
    <Messages/>
  </section>
  if @is_correcting {
    <CorrectionDialog
      shown={shown}
      times_corrected={@corrections.size}
      on.close={@is_correcting = false}
    />
  }
}

// The panel's foot doesn't scroll with the rest. It takes in the notices that would otherwise float
// over it, so that one message can't hide another.
view Messages() {
  <div class="messages">
    <Notices show={Message}/>
    <UnsentWarning/>
    <Notices status show={Message}/>
  </div>
}

view Message(notice: Notice) {
  <div class="message" class.minor={notice.is_status}>
    <p>{reason_in(notice)}</p>
    <notices.Buttons notice={notice}/>
  </div>
}

// A notice that's away from its field starts with the field's label, which these don't need.
fn reason_in(notice: Notice) -> Text {
  if notice.field == "cause" { return "Choose what happened." }
  notice.text.strip_prefix("{notice.label}: ") else notice.text
}

// Takes the place of an extra's panel once it's removed, since someone may have been reporting it.
pub view RemovedNotice(number: Int, on.close) {
  <section
    class="part-panel card stack"
    tabindex="-1"
    autofocus
    aria-label="Removed part"
    on.keydown.escape={on.close()}
  >
    <p class="notice" role="alert">"Part {number} has been removed, so it can't be reported."</p>
    <button on.click={on.close()}>"Close"</button>
  </section>
}

view CorrectionList(corrections: [CorrectionView]) {
  <ol class="corrections" aria-label="Corrections">
    for i, correction in corrections key i {
      <li>
        "Corrected from {correction.was.label()} to {correction.now.label()}"
        <small><ByWhom act={correction.made}/></small>
      </li>
    }
  </ol>
}

// The other fronts in this one's set.
fn neighbors_of(id: PartId, kitchen: KitchenView) -> List<Text> {
  set = kitchen.sets.first_where(it => it.part_ids.has(id)) else return []
  set.part_ids.filter(other => other != id).map(other => front_label(kitchen, other))
}

fn piece_of(shown: PartView) -> Piece {
  Piece { part_id: shown.id, times_recut: shown.times_recut }
}

// The page tries for 30 seconds. If a try may have arrived, it would then wait for the whole
// outage.
const patience = 32s

view ReportForm(shown: PartView, full_label: Str, on.sent) {
  live decision = calls.deciding_on(piece_of(shown))

  // The decision stops a report if its part is recut while the form is open. After a reload or
  // Back it starts over, so the key keeps what was typed from going back in for a newer piece.
  var begun_on = piece_of(shown)

  // Returns none if the server couldn't be reached.
  fn send(cause: Cause, note: Note) -> Receipt? {
    receipt = await calls.with_timeout(
      patience,
      () => await Server.reports.add(@decision.seen, cause, note),
    ) catch error {
      if error.kind is not :unreachable | :uncertain { fail error }
      unsent.warn_of(full_label)
      return none
    }

    unsent.stop_warning_of(full_label)
    receipt
  }

  <form
    key={@begun_on}
    on.submit={
      receipt = await send(form) else return
      form.reset()
      toasts.show(confirmation(receipt), kind: :success)
      on.sent()  // With `await`, a late answer would close the panel of the next part.
    }
  >
    <fieldset class="causes">
      <legend>"What happened?"</legend>
      for cause in Cause.all {
        <label><input type="radio" name="cause" value={cause.name} required/>{cause.label}</label>
      }
    </fieldset>
    <div>
      <label>
        "Note"
        <textarea name="note" rows="2" placeholder="Anything the sawyer should know"></textarea>
      </label>
    </div>
    <button class="primary">"Report it spoiled"</button>
  </form>
}

fn confirmation(receipt: Receipt) -> Text {
  if receipt.was_owed {
    return "Added to entry {receipt.number}. It was already on the saw's list."
  }

  if receipt.part_count == 1 {
    return "Reported. It's on the saw's list as entry {receipt.number}."
  }

  "Reported. All {receipt.part_count} fronts of its set are on the saw's list as entry {receipt.number}."
}
