// The panel for the part that was tapped, and what's known about that part.
import icons { Icon }
import locale
import ../../share/parts { PartId }
import ../../src/entry_view { EntryView }
import ../../src/kitchens { CabinetPlate, CorrectionView, KitchenView, PartView }
import ./entry_card { ByWhom, ReportList }
import ./panel_messages { PanelMessages }
import ./part_forms { CorrectionDialog, PartTools }
import ./part_labels { front_label, full_label }
import ./parts_key { ConditionBadge }
import ./report_form { ReportForm }

// `entries` are the cabinet's, with the newest first.
pub view PartPanel(
  shown: PartView,
  plate: CabinetPlate,
  entries: [EntryView],
  may_change: Bool,
  on.close,
) {
  var is_correcting = false
  live corrections = plate.corrections.filter(it => it.number == shown.id.number)

  <section
    class="part-panel with-messages card"
    tabindex="-1"
    autofocus
    aria-label={shown.part.name}
    on.keydown.escape={on.close()}
  >
    <div class="panel-body stack">
      <div class="heading">
        <span class="balloon-number">"{shown.id.number}"</span>
        <hgroup>
          <h2>{shown.part.name} " " <ConditionBadge condition={shown.condition}/></h2>
          <p>"{shown.part.size.label()} · {shown.part.stock.label()}"</p>
        </hgroup>
        <button class="ghost icon" aria-label="Close" on.click={on.close()}>
          <Icon name={icons.x}/>
        </button>
      </div>
      if may_change {
        <PartTools shown={shown} on.correct={@is_correcting = true}/>
      }
      if not @corrections.is_empty() { <CorrectionList corrections={@corrections}/> }
      <BeforeReporting id={shown.id} kitchen={plate.kitchen} entries={entries}/>
      <ReportForm shown={shown} full_label={full_label(plate, shown)} on.sent={on.close()}/>
    </div>
    <PanelMessages/>
  </section>

  // This is outside the panel, so that Escape closes just the dialog.
  if @is_correcting {
    <CorrectionDialog
      shown={shown}
      times_corrected={@corrections.size}
      on.close={@is_correcting = false}
    />
  }
}

view CorrectionList(corrections: [CorrectionView]) {
  <ol class="corrections" aria-label="Corrections">
    for i, correction in corrections key i {
      <li>
        "Corrected from {correction.was.label()} to {correction.now.label()}"
        <small><ByWhom act={correction.made}/></small>
      </li>
    }
  </ol>
}

// What someone should know first: that the part is owed or has been recut, or is grain-matched.
view BeforeReporting(id: PartId, kitchen: KitchenView, entries: [EntryView]) {
  live own = entries.filter(entry => entry.parts.any(part => part.id == id))
  live neighbors = neighbors_of(id, kitchen)

  if @own.first_where(entry => entry.status is :owed) is some(owed) {
    <p class="notice">
      "The saw already owes this part, in entry {owed.number}. Another report won't get it cut twice."
      " If it's the new piece from the saw that's spoiled, have the sawyer mark entry {owed.number} recut first, and then report it."
    </p>
    <ReportList entry={owed}/>
  } else {
    if @own.filter_map(entry => entry.recut).first() is some(recut) {
      <p class="notice">
        "Recut by " <ByWhom act={recut}/> ". Only report it if the replacement is spoiled too."
      </p>
    }
    if not @neighbors.is_empty() {
      <p class="notice matched">
        <b>"Grain-matched."</b> " Reporting it also calls back {locale.list(@neighbors)}."
      </p>
    }
  }
}

// The other fronts in this one's set.
fn neighbors_of(id: PartId, kitchen: KitchenView) -> List<Text> {
  set = kitchen.sets.first_where(it => it.part_ids.has(id)) else return []
  set.part_ids.filter(other => other != id).map(other => front_label(kitchen, other))
}

// Takes the place of an extra's panel once it's removed, since someone may have been reporting it.
pub view RemovedNotice(number: Int, on.close) {
  <section
    class="part-panel card stack"
    tabindex="-1"
    autofocus
    aria-label="Removed part"
    on.keydown.escape={on.close()}
  >
    <p class="notice" role="alert">"Part {number} has been removed, so it can't be reported."</p>
    <button on.click={on.close()}>"Close"</button>
  </section>
}
