// The recut summary: everything that's owed, by material and thickness, and the cabinets that wait.
import icons { Icon }
import widgets/relative_time { RelativeTime }
import widgets/toasts
import ../../src/entry_view { EntryView }
import ../../src/saw
import ../../src/summary { StockGroup, WaitingCabinet }
import ./entry_card { ByWhom, CorrectedFrom }
import ./layout { Empty, Shell }
import ./recut_question { RecutQuestion, mark_for }

view SawScreen() at "/saw" in Shell {
  live summary = await Server.saw.recut_summary()
  live part_count = @summary.groups.sum(group => count_parts(group.entries))

  // A copy, so that the question stays as it was asked, whatever comes in while it's open.
  var asked: List<EntryView>? = none
  var is_confirmed = false

  fn mark_recut(take entries: List<EntryView>) {
    @asked = entries
    await until @asked is none
    if @is_confirmed {
      await Server.saw.mark_recut(entries.map(mark_for))
      toasts.show("{parts_in(entries)} marked recut.", kind: :success)
    }
  }

  <title>"Recut summary"</title>
  <header>
    <hgroup>
      <h1>"Recut summary"</h1>
      if @part_count > 0 {
        <p class="totals">
          "{@part_count.with_noun("part", "parts")} to cut from {@summary.groups.size.with_noun("kind", "kinds")} of sheet. Sizes are in mm, along the grain first."
        </p>
      }
    </hgroup>
    if @part_count > 0 {
      <button class="screen-only wide-only" on.click={Window.print()}>
        <Icon name={icons.printer}/>"Print"
      </button>
    }
  </header>
  if @part_count == 0 {
    <Empty title="Nothing to recut">
      <p>"A spoiled part shows up here as soon as it's reported."</p>
    </Empty>
  } else {
    <div class="saw">
      <div class="stocks" tabindex="-1">
        for group in @summary.groups {
          <StockCard group={group} may_mark={@summary.may_mark} on.mark={await mark_recut(value)}/>
        }
      </div>
      <WaitingList cabinets={@summary.waiting}/>
    </div>
  }
  if @asked is some(asked) {
    <RecutQuestion
      title="Mark {parts_in(asked)} recut?"
      entries={asked}
      on.answer={
        @is_confirmed = value
        @asked = none
      }
    />
  }
}

fn count_parts(entries: [EntryView]) -> Int { entries.sum(entry => entry.parts.size) }

fn parts_in(entries: [EntryView]) -> Text { count_parts(entries).with_noun("part", "parts") }

fn square_meters(entries: [EntryView]) -> Text {
  area = entries.sum(entry => entry.parts.sum(part => part.size.length * part.size.width))
  "{(F64(area) / 1_000_000.0).to_fixed(2)} m²"
}

view StockCard(group: StockGroup, may_mark: Bool, on.mark: List<EntryView>) {
  <article class="stock">
    <div class="running-head">
      <div class="row stock-heading">
        <span class="swatch piece {group.stock.material.name}"></span>
        <h2>{group.stock.label()}</h2>
        <span class="muted amount">
          "{parts_in(group.entries)} · {square_meters(group.entries)}"
        </span>
        if may_mark and group.entries.size > 1 {
          <button
            class="small end screen-only"
            aria-label="Mark all {group.stock.label()} recut"
            on.click={await on.mark(group.entries)}
          >
            "Mark all recut"
          </button>
        }
      </div>
    </div>
    for entry in group.entries {
      <Ticket entry={entry} may_mark={may_mark} on.mark={await on.mark([entry])}/>
    }
  </article>
}

view Ticket(entry: EntryView, may_mark: Bool, on.mark) {
  <div class="ticket">
    <div>
      <p class="job">
        <b>{entry.kitchen}</b>
        " · Entry {entry.number}"
        <b class="paper-only">" · {entry.stock.label()}"</b>
      </p>
      <ol class="cuts" class.set={entry.is_set}>
        for part in entry.parts {
          <li>
            <span class="size">{part.size.label()}</span> " " <span>{part.label()}</span>
            <CorrectedFrom part={part}/>
          </li>
        }
      </ol>
      if entry.is_set {
        <p class="in-sequence">"Grain-matched: cut in this order from one sheet."</p>
      }
    </div>
    <ul class="why">
      for report in entry.reports if report.withdrawn is none {
        <li>
          <span>
            {report.cause.label}
            if entry.is_set { " · {report.part_label}" }
            if not report.note.is_blank() { ": “{report.note}”" }
          </span>
          <small><ByWhom act={report.made}/></small>
        </li>
      }
    </ul>
    if may_mark {
      <button
        class="primary screen-only"
        aria-label="Mark entry {entry.number} recut"
        on.click={await on.mark()}
      >
        <Icon name={icons.check}/>
        "Mark recut"
      </button>
    }
  </div>
}

view WaitingList(cabinets: [WaitingCabinet]) {
  <aside class="waiting-cabinets">
    <h2>"{cabinets.size.with_noun("cabinet", "cabinets")} waiting"</h2>
    <ul class="list">
      for cabinet in cabinets {
        <li>
          <div>
            <a href="/cabinets/{cabinet.id}">"{cabinet.kitchen} {cabinet.code}"</a>
            <small>"Reported " <RelativeTime at={cabinet.since} is_past={true}/></small>
          </div>
          <span class="badge">{cabinet.part_count.with_noun("part", "parts")}</span>
        </li>
      }
    </ul>
  </aside>
}
