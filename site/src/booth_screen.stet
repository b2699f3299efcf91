// The finisher's screen: the fronts not to spray, those to check first, and those that are cleared.
import locale
import widgets/relative_time { RelativeTime }
import ../../share/parts { EntryPart }
import ../../src/booth { Check, Hold }
import ../../src/entry_view { EntryView }
import ../../src/kitchens { SetView }
import ./drawing/elevation { Elevation }
import ./entry_card { ReportList }
import ./layout { Empty, Shell }

view BoothScreen() at "/booth" in Shell {
  live list = await Server.booth.spray_list()
  live fronts = @list.holds.flat_map(hold => hold.entry.parts)

  <title>"Spray booth"</title>
  <header>
    <hgroup>
      <h1>"Spray booth"</h1><p class="dont-spray" role="status">{headline(@fronts)}</p>
    </hgroup>
  </header>
  if @fronts.is_empty() and @list.to_check.is_empty() {
    <Empty title="Spray away">
      <p>"No door, drawer front or sprayed extra is waiting to be recut."</p>
    </Empty>
  }
  <div class="holds">
    for hold in @list.holds key hold.entry.number { <HoldCard hold={hold}/> }
  </div>
  if not @list.to_check.is_empty() {
    <section class="to-check">
      <h2>"Check before spraying"</h2>
      <ul class="list">
        for check in @list.to_check key check.entry.number { <CheckRow check={check}/> }
      </ul>
    </section>
  }
  if not @list.cleared.is_empty() {
    <section class="cleared">
      <h2>"Cleared to spray in the last week"</h2>
      <ul class="list">
        for entry in @list.cleared { <ClearedRow entry={entry}/> }
      </ul>
    </section>
  }
}

fn headline(fronts: [EntryPart]) -> Text {
  if fronts.is_empty() { return "" }
  good = fronts.count(part => not part.is_spoiled)
  start = "Don't spray {fronts.size.with_noun("front", "fronts")}."
  match good {
    0 => start
    1 => "{start} 1 of them looks fine, but is being recut with its set."
    else => "{start} {good} of them look fine, but are being recut with their sets."
  }
}

view HoldCard(hold: Hold) {
  live entry = hold.entry
  live sets = if @entry.is_set {
    [SetView { id: "", part_ids: @entry.parts.map(part => part.id) }]
  } else {
    List<SetView>()
  }

  <article class="hold card">
    <figure class="plate light">
      <Elevation
        label="Where entry {@entry.number} goes"
        cabinets={hold.cabinets}
        sets={@sets}
        finish={hold.finish}
      />
    </figure>
    <div>
      <h2>
        {@entry.kitchen} " " <small>"{@entry.stock.label()} · Entry {@entry.number}"</small>
      </h2>
      <ul class="held-fronts">
        for part in @entry.parts {
          <li class={if part.is_spoiled { "spoiled" } else { "called_back" }}>
            <b>{part.label()}</b>
            <small>
              "{part.size.label()} · {if part.is_spoiled { "Spoiled" } else { "Looks fine, but don't spray" }}"
            </small>
          </li>
        }
      </ul>
    </div>
    <ReportList entry={@entry}/>
  </article>
}

view CheckRow(check: Check) {
  <li>
    <div>
      for front in check.fronts {
        <div class="changed-front">
          <b>"{check.entry.kitchen}: {front.label}"</b>
          <dl>
            <dt>
              if front.was_recut { "Recut at" } else { "Reported at" }
            </dt>
            <dd>{front.was.label()}</dd>
            <dt>"Now"</dt>
            <dd>{front.now.label()}</dd>
          </dl>
        </div>
      }
      <HowItClosed entry={check.entry}/>
    </div>
  </li>
}

view ClearedRow(entry: EntryView) {
  <li>
    <div>
      "{entry.kitchen}: {locale.list(entry.parts.map(part => part.label()))}"
      <HowItClosed entry={entry}/>
    </div>
    if entry.status is :recut {
      <span class="badge success">"New from the saw"</span>
    } else {
      <span class="badge">"Spray after all"</span>
    }
  </li>
}

view HowItClosed(entry: EntryView) {
  <small>
    if entry.status is :recut { "Recut " } else { "Report withdrawn " }
    if entry.closed_at is some(at) { <RelativeTime at={at} is_past={true}/> }
  </small>
  if entry.status is :recut and entry.is_set {
    <p class="scrap">"Scrap the old fronts, even those that look fine."</p>
  }
}
