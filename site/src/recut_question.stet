// What the sawyer is asked before parts are marked recut. The log can't tell whether a later report
// is about the old piece or the new one, so the sawyer reads each and decides.
import widgets/dialog
import ../../src/entry_view { EntryView, ReportView }
import ../../src/saw { Mark }
import ./entry_card { ByWhom, CorrectedFrom, cut_of }

fn later_reports(entry: EntryView) -> List<ReportView> {
  entry.reports.filter(report => report.position > 0 and report.withdrawn is none)
}

// Tells the server which of this entry's reports the question listed, and which sizes and sheet.
pub fn mark_for(entry: EntryView) -> Mark {
  Mark {
    number: entry.number,
    shown: later_reports(entry).map(report => report.position),
    cuts: entry.parts.map(part => cut_of(entry, part)),
  }
}

pub view RecutQuestion(title: Str, entries: [EntryView], on.answer: Bool) {
  live has_reports = entries.any(entry => not later_reports(entry).is_empty())
  live is_long = @has_reports or entries.sum(entry => entry.parts.size) > 1

  <dialog.AlertDialog
    class="recut-question"
    aria-label={title}
    aria-describedby="recut-detail"
    on.close={on.answer(false)}
  >
    // A long list opens at its top, so each part and report is passed on the way to the buttons.
    <h2 tabindex="-1" autofocus={@is_long}>{title}</h2>
    <div id="recut-detail" class="stack">
      <ul class="asked-parts">
        for entry in entries {
          for part in entry.parts {
            <li>
              <p class="muted">"{entry.kitchen}: {part.label()}"</p>
              <p><b>{cut_of(entry, part).label()}</b></p>
              <CorrectedFrom part={part}/>
            </li>
          }
        }
      </ul>
      if @has_reports {
        <ul class="reports">
          for entry in entries {
            for report in later_reports(entry) {
              <li>
                <div>
                  <p>"Entry {entry.number} · {report.part_label}"</p>
                  <p><b>{report.cause.label}</b></p>
                  if not report.note.is_blank() { <p>"“{report.note}”"</p> }
                  <small><ByWhom act={report.made}/></small>
                </div>
              </li>
            }
          }
        </ul>
        <p class="alert warning">
          "If one of these is about a piece you've just cut, cut it again before you mark it."
        </p>
      }
    </div>
    <footer>
      <button autofocus={not @is_long} on.click={on.answer(false)}>"Cancel"</button>
      <button class="primary" on.click={on.answer(true)}>"Yes, recut"</button>
    </footer>
  </dialog.AlertDialog>
}
