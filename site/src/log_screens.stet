// The whole log, and one entry of it.
import locale
import extra/data_table { DataTable, FilterOption, Query }
import ../../src/entry { Status }
import ../../src/log { CauseCount }
import ./entry_card { EntryCard, StatusBadge }
import ./layout { Shell }

view LogScreen(
  edit search: Text = "",
  edit filter: Text = "",
  edit sort: Text = "",
  edit page: Int = 1,
  edit page_size: Int = 25,
) at "/log" in Shell {
  live query = Query {
    search: @search,
    filter: @filter,
    sort: @sort,
    page: @page,
    page_size: @page_size,
  }

  live found = await Server.log.page(Query {
    search: @search,
    filter: @filter,
    sort: @sort,
    page: @page,
    page_size: @page_size,
  })

  live causes = await Server.log.recent_causes()
  live columns = log_columns()
  live table = data_table.table(
    @found.rows,
    row => "{row.number}",
    @columns,
    @query,
    default_sort: "-number",
    server_total: @found.total,
    is_loading: @found.query != @query,
    on.query: (@search, @filter, @sort, @page, @page_size) = value.parts(),
  )

  <title>"Log"</title>
  <header><hgroup><h1>"Log"</h1><p>"Every remake, kept for good."</p></hgroup></header>
  if not @causes.is_empty() { <RecentCauses counts={@causes}/> }
  <DataTable table={@table} label="Entries" empty="Nothing has been reported yet.">
    view cell(row, field) {
      match field {
        "number" => <a class="row-link" href="/log/{row.number}">"Entry {row.number}"</a>
        "opened_at" => "{locale.moment_date(row.opened_at)}"
        "status" => <StatusBadge status={row.status}/>
        else => "{@table.cell_text(row, field)}"
      }
    }
  </DataTable>
}

fn log_columns() -> List<data_table.Column> {
  statuses = Status.all.map(status => FilterOption { value: status.name, label: status.label })
  [
    data_table.Column { ..data_table.column("number", "Entry"), numeric: false },
    data_table.column(
      "status",
      "Status",
      sortable: false,
      options: statuses,
      cell_class: "card-top",
    ),
    data_table.column("kitchen", "Kitchen", sortable: false, cell_class: "wrap"),
    data_table.column("parts", "Parts", sortable: false, cell_class: "wrap"),
    data_table.column("causes", "What happened", sortable: false, cell_class: "wrap"),
    data_table.column("authors", "Reported by", sortable: false, cell_class: "wrap"),
    data_table.column("opened_at", "Date", sortable: false),
  ]
}

view RecentCauses(counts: [CauseCount]) {
  live most = counts.map(it => it.count).max() else 1

  <div class="recent-causes">
    <h2>"What spoiled parts in the last 30 days"</h2>
    <ol>
      for it in counts {
        <li>
          <span>{it.cause.label}</span> " "
          <b>"{it.count}"</b>
          <span class="bar" style.width="{it.count * 100 / @most}%"></span>
        </li>
      }
    </ol>
  </div>
}

view EntryScreen(number: Int) at "/log/{number}" in Shell {
  live entry = await Server.log.one(number)

  <title>"Entry {number}"</title>
  <header>
    <hgroup>
      <p><a href="/log">"Log"</a></p>
      <h1>"Entry {number} · {@entry.kitchen}"</h1>
      <p>"{@entry.stock.label()} · First reported {locale.date_time(@entry.opened_at)}"</p>
    </hgroup>
  </header>
  <div class="one-entry"><EntryCard entry={@entry}/></div>
}
