// The diagram's frame: the calendar along the top, the names down the side and the chart itself.
import browser
import icons { Icon }
import time
import ../drawing/layout { Band, PalletRows, band_height, names_width, row_height }
import ../rules/records { Day }
import ../rules/words
import ../state/asking
import ../state/book
import ../state/days
import ../state/dragging
import ../state/selecting
import ../state/tracing
import ../state/viewing
import ./chart { Chart }
import ./preview { Caption }

fn watch_width(element: HTMLElement) {
  ResizeObserver(_ => viewing.fit_to(F64(element.client_width) - names_width)).observe(element)
}

pub view Diagram() {
  task scroll_with_drag {
    run while dragging.pull != 0.0

    loop {
      _ = await Window.next_frame()
      if document.get_element_by_id("diagram") is some(frame) { frame.scroll_top += dragging.pull }
    }
  }

  <div id="diagram" class="diagram" on.mount={watch_width(element)}>
    <div class="sheet" style.width="{viewing.scale.width + names_width}px">
      <CalendarStrip/>
      <div class="names" style.height="{viewing.placed.height}px">
        for band in viewing.placed.bands { <YardNames band={band}/> }
      </div>
      <div class="plot"><Chart/><Caption/></div>
    </div>
    if viewing.placed.bands.is_empty() { <Nothing/> }
  </div>
}

view CalendarStrip() {
  scale = viewing.scale

  <div class="calendar">
    <div class="corner">"{words.year(scale.calendar.first)}"</div>
    <svg width={scale.width} height="32" role="img" aria-label="Calendar">
      for day in scale.month_starts() {
        <text class="month" x={scale.x(day) + 4.0} y="13">{words.month(day)}</text>
        <line x1={scale.x(day)} x2={scale.x(day)} y1="3" y2="16"/>
      }
      for day in scale.mondays() {
        <text class="monday" x={scale.x(day)} y="27">"{time.Date.from_day_number(day).day}"</text>
      }
      if days.flagged is some(day) { <DayFlag day={day} class="flag selected"/> }
      if dragging.day is some(day) { <DayFlag day={day} class="flag"/> }
    </svg>
  </div>
}

view DayFlag(day: Day, ...g) {
  <g transform="translate({viewing.scale.x(day).clamp(22.0, viewing.scale.width - 22.0)} 24)" ...>
    <rect x="-22" y="-8" width="44" height="16" rx="4"/>
    <text y="4">{words.day_and_month(day)}</text>
  </g>
}

view YardNames(band: Band) {
  lit_count = tracing.lit.lanes.count((colony, _) => book.records.yard_of(colony) == band.yard)

  <div class="yard" style.height="{band.bottom - band.top}px">
    <button
      class="plain heading"
      style.height="{band_height}px"
      aria-expanded={not band.is_folded}
      on.click={viewing.toggle_fold(band.yard)}
    >
      <Icon name={if band.is_folded { icons.chevron_right } else { icons.chevron_down }}/>
      <strong>{book.records.yards[band.yard].name}</strong>
      <span class="muted">"{book.current.living_in(band.yard)} alive"</span>
      if lit_count > 0 { <span class="lit-count">"{lit_count} traced"</span> }
    </button>
    for block in band.pallets { <PalletNames block={block}/> }
  </div>
}

view PalletNames(block: PalletRows) {
  <div class="pallet" style.height="{block.height()}px">
    <button
      class="plain pallet-name"
      on.click={viewing.go_to(book.records.stands_on(block.pallet), event.shift)}
    >
      {words.pallet(block.pallet)}
    </button>
    <div class="tags">
      for row in block.rows {
        <button
          id="hive-{row.stand}"
          class="plain tag tone-{tracing.lit.tone_of(book.current.latest_on(row.stand)).name}"
          style.height="{row_height}px"
          aria-pressed={selecting.stands.has(row.stand)}
          on.click={viewing.go_to([row.stand], event.shift)}
        >
          {book.records.tag(row.stand)}
        </button>
      }
    </div>
  </div>
}

view Nothing() {
  <div class="empty">
    if book.records.yards.is_empty() {
      <p>"This season has no hives yet."</p>
      <button class="primary" on.click={asking.open(:pallets)}>"Add the first yard"</button>
    } else {
      <p>"No hive, pallet or yard matches “{viewing.query}”."</p>
      <button on.click={viewing.search_for("")}>"Clear the search"</button>
    }
  </div>
}
