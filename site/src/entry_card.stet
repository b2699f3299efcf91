// An entry of the log, with its parts and its reports.
import widgets/dialog
import widgets/relative_time { RelativeTime }
import widgets/toasts
import ../../share/parts { Cut, EntryPart }
import ../../src/entry { Status }
import ../../src/entry_view { Act, EntryView, ReportView }
import ../../src/reports

pub fn cut_of(entry: EntryView, part: EntryPart) -> Cut {
  Cut { size: part.size, stock: entry.stock }
}

pub view CorrectedFrom(part: EntryPart) {
  if part.corrected_from is some(cut) { <p class="corrected">"Corrected from {cut.label()}"</p> }
}

pub view EntryCard(entry: EntryView) {
  <article class="entry card stack" aria-label="Entry {entry.number}">
    <div class="row">
      <h3>"Entry {entry.number}"</h3>
      <StatusBadge status={entry.status}/>
      if entry.recut is some(recut) { <small class="muted"><ByWhom act={recut}/></small> }
    </div>
    <ul class="entry-parts">
      for part in entry.parts {
        <li>
          <div>
            <a href="/cabinets/{part.id.cabinet_id}?part={part.id.number}">{part.label()}</a>
            <p class="cut muted">{cut_of(entry, part).label()}</p>
          </div>
          if entry.status is not :released {
            if part.is_spoiled {
              <small class="danger">"spoiled"</small>
            } else {
              <small class="warning">"called back"</small>
            }
          }
        </li>
      }
    </ul>
    <ReportList entry={entry}/>
  </article>
}

table tone(status: Status) -> Literal {
  :owed     => "danger"
  :recut    => "success"
  :released => "muted"
}

pub view StatusBadge(status: Status) { <span class="badge {tone(status)}">{status.label}</span> }

pub view ByWhom(act: Act) {
  "{act.by}, "
  <RelativeTime at={act.at} is_past={true}/>
}

pub view ReportList(entry: EntryView) {
  <ul class="reports" tabindex="-1">
    for report in entry.reports { <ReportRow entry={entry} report={report}/> }
  </ul>
}

view ReportRow(entry: EntryView, report: ReportView) {
  fn withdraw() {
    (number, position, count) = (entry.number, report.position, entry.parts.size)
    detail = "{report.part_label}: {report.cause.label.lower_ascii()}. Its parts are released unless another report needs them."
    if not await dialog.confirm(
      "Withdraw this report?",
      detail,
      accept: "Withdraw it",
      decline: "Keep it",
    ) {
      return
    }

    if await Server.reports.withdraw(number, position) {
      toasts.show(
        "Withdrawn. {count.with_noun("part is", "parts are")} off the saw's list.",
        kind: :success,
      )
    } else {
      toasts.show(
        "Withdrawn. Another report still needs {if count == 1 { "that part" } else { "those parts" }} recut."
      )
    }
  }

  <li class.withdrawn={report.withdrawn is not none}>
    <div>
      <p class="what">
        <b>{report.cause.label}</b>
        if entry.is_set { " · {report.part_label}" }
      </p>
      if not report.note.is_blank() { <p>"“{report.note}”"</p> }
      <small><ByWhom act={report.made}/></small>
      if report.withdrawn is some(withdrawal) {
        <small>"Withdrawn by " <ByWhom act={withdrawal}/></small>
      }
    </div>
    if report.may_withdraw {
      <button
        class="small"
        aria-label="Withdraw {report.made.by}'s report on {report.part_label}"
        on.click={await withdraw()}
      >
        "Withdraw"
      </button>
    }
  </li>
}
