// Reading the log.
import fields
import text_search
import extra/data_table { Query, ServerPage }
import server/backend { Now, User }
import ../share/causes { Cause }
import ./access
import ./entry { Status }
import ./entry_view { EntryView }
import ./sound
import ./state { State }

pub data LogRow {
  number: Int,
  kitchen: Text,
  parts: Text,
  causes: Text,
  authors: Text,
  opened_at: Moment,
  status: Status,
}

pub LogRow is fields.Fields

// Only the entries on the page are looked up in full, unless there's a search.
export query page(user: User, db: State, query: Query) -> ServerPage<LogRow> {
  (words, statuses) = (query.search_words(), query.filter_values("status"))
  var numbers = List<Int>()
  for (number, saved) in db.entries.all().to_list() {
    if not statuses.is_empty() and not statuses.has(saved.status().name) { continue }
    if words.is_empty() or mentions(shown(db, user, number), words) { numbers.push(number) }
  }

  if query.order("-number").is_descending { numbers.reverse() }
  found = query.page_of(numbers)
  rows = found.rows.map(number => row_of(shown(db, user, number)))
  ServerPage { rows, total: found.total, query: found.query }
}

fn shown(db: State, user: User, number: Int) -> EntryView {
  entry_view.shown(db, user, number, access.entry(db, number))
}

fn row_of(entry: EntryView) -> LogRow {
  // A withdrawn report is only named if it's all that there was.
  reports = entry.reports.filter(report => report.withdrawn is none or entry.status is :released)
  called_back = entry.parts.size - Set.of(reports.map(report => report.part_label)).size
  spoiled = listed(reports.map(report => report.part_label))
  LogRow {
    number: entry.number,
    kitchen: entry.kitchen,
    parts: if called_back == 0 { spoiled } else { "{spoiled}, and {called_back} more in its set" },
    causes: listed(reports.map(report => Text(report.cause.label))),
    authors: listed(reports.map(report => report.made.by)),
    opened_at: entry.opened_at,
    status: entry.status,
  }
}

fn listed(texts: [Text]) -> Text { Set.of(texts).keys().join(", ") }

// A search covers what the entry's row says, and the parts and reports that the row leaves out.
fn mentions(entry: EntryView, words: [Text]) -> Bool {
  row = row_of(entry)
  cells =
    "Entry {row.number} {row.status.label} {row.kitchen} {row.parts} {row.causes} {row.authors}"
  labels = entry.parts.map(part => part.label())
  reports = entry.reports.map(report => "{report.cause.label} {report.note} {report.made.by}")
  text = "{cells} {labels.join(" ")} {reports.join(" ")}"
  words.all(word => text_search.contains(text, word))
}

export query one(user: User, db: State, number: Int) -> EntryView {
  claim if succeeds and sound.is_sound(db) {
    result.number == number and entry_view.is_faithful(db, result)
  }

  shown(db, user, number)
}

// Every entry that has one of this cabinet's parts, with the newest first.
export query for_cabinet(user: User, db: State, id: Text) -> List<EntryView> {
  claim if succeeds and sound.is_sound(db) {
    every entry in result { entry_view.is_faithful(db, entry) }
  }

  db.entries
    .all_with_key(it => it.cabinet, id)
    .reversed()
    .keys()
    .map(number => shown(db, user, number))
}

pub data CauseCount { key cause: Cause, count: Int }

const recent = 720h  // 30 days

// What has been spoiling parts lately, with the commonest cause first. Withdrawn reports don't
// count, and a cause counts once for each part, however many people saw it.
export query recent_causes(_user: User, now: Now, db: State) -> List<CauseCount> {
  var counts = Map<Cause, Int>()
  for saved in db.entries.all().values() {
    reports = saved.reports.filter(report => report.stands() and report.made.at >= now - recent)
    for (_, cause) in Set.of(reports.map(report => (report.part_id, report.cause))) {
      counts.get_or_insert(cause, 0) += 1
    }
  }

  counts
    .map((cause, count) => CauseCount { cause, count })
    .sorted_by(it => (-it.count, Int(it.cause)))
}
