// What the sawyer is asked before parts are marked recut. The log can't tell whether a later report
// is about the old piece or the new one, so the sawyer reads each and decides.
import widgets/dialog
import ../../src/entry_view { EntryView, ReportView }
import ../../src/saw { Mark }
import ./entry_card { ByWhom, label_of }

fn later_reports(entry: EntryView) -> List<ReportView> {
  entry.reports.filter(report => report.position > 0 and report.withdrawn is none)
}

// Tells the server which of this entry's reports the question listed.
pub fn mark_for(entry: EntryView) -> Mark {
  Mark { number: entry.number, shown: later_reports(entry).map(report => report.position) }
}

pub view RecutQuestion(title: Str, entries: [EntryView], on.answer: Bool) {
  live has_reports = entries.any(entry => not later_reports(entry).is_empty())

  <dialog.AlertDialog
    class="recut-question"
    aria-label={title}
    aria-describedby="recut-detail"
    on.close={on.answer(false)}
  >
    // A long list opens at its top, so each report is passed on the way to the buttons.
    <h2 tabindex="-1" autofocus={@has_reports}>{title}</h2>
    <div id="recut-detail" class="stack">
      <p class="muted">
        {entries.map(entry => "{entry.kitchen}: {entry.parts.map(label_of).join(", ")}.").join(" ")}
      </p>
      if @has_reports {
        <ul class="reports">
          for entry in entries {
            for report in later_reports(entry) {
              <li>
                <div>
                  <p>"Entry {entry.number} · {report.part_label}"</p>
                  <p><b>{report.cause.label}</b></p>
                  if not report.note.is_blank() { <p>"“{report.note}”"</p> }
                  <small><ByWhom act={report.made}/></small>
                </div>
              </li>
            }
          }
        </ul>
        <p class="alert warning">
          "If one of these is about a piece you've just cut, cut it again before you mark it."
        </p>
      }
    </div>
    <footer>
      <button autofocus={not @has_reports} on.click={on.answer(false)}>"Cancel"</button>
      <button class="primary" on.click={on.answer(true)}>"Yes, recut"</button>
    </footer>
  </dialog.AlertDialog>
}
