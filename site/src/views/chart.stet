// The chart: a lane for each stand, and an arc for each link.
import ../drawing/layout { Band, Row, band_height, row_height }
import ../drawing/lighting { Glow, Tone }
import ../drawing/shapes { Arc }
import ../rules/cards { Card }
import ../rules/records { Entry }
import ../rules/words
import ../state/book
import ../state/days
import ../state/dragging
import ../state/selecting
import ../state/tracing
import ../state/viewing
import ./preview { Ghosts }
import ./symbols { Parting, Symbol, Takeover }

pub view Chart() {
  live arcs = shapes.arcs(book.records, book.records.entries, viewing.placed, viewing.scale)
  live tinted = @arcs.map(arc => (arc, tracing.lit.links.get(arc.entry) else Tone.unlit))

  <svg
    class="chart"
    class.tracing={tracing.is_lit}
    width={viewing.scale.width}
    height={viewing.placed.height}
    role="img"
    aria-label="Colonies and their links"
    on.pointerdown={dragging.begin(event)}
    on.pointermove={dragging.move(event)}
    on.pointerup={dragging.finish(event)}
    on.pointercancel={dragging.cancel()}
    on.pointerleave={dragging.leave()}
    // A tap's click would land on whichever button of the editor has just opened under the finger.
    on.touchend={event.prevent_default()}
  >
    for band in viewing.placed.bands { <Backdrop band={band}/> }
    <Selected/>
    <Crosshair/>
    for day in viewing.scale.month_starts() {
      <path class="month-line" d="M{viewing.scale.x(day)} 0V{viewing.placed.height}"/>
    }
    for band in viewing.placed.bands {
      if band.is_folded { <Summary band={band}/> }
      for block in band.pallets {
        for row in block.rows { <Lane row={row}/> }
      }
    }
    // The lit links are drawn last, so that they lie on top.
    for (arc, tone) in @tinted.sorted_by(it => it.1 != :unlit) key arc.entry {
      <Link arc={arc} tone={tone}/>
    }
    <Ghosts/>
  </svg>
}

view Backdrop(band: Band) {
  <rect class="band" y={band.top} width="100%" height={band_height - 1}/>
  for block in band.pallets {
    <rect class="pallet-line" y={block.top + block.height() - 1} width="100%" height="1"/>
  }
}

view Selected() {
  for stand in selecting.stands {
    middle = viewing.placed.anchors.get(stand) else continue
    <rect class="selected-row" y={middle - row_height / 2} width="100%" height={row_height}/>
  }
  if days.flagged is some(day) {
    <path class="selected-day" d="M{viewing.scale.x(day)} 0V{viewing.placed.height}"/>
  }
}

view Crosshair() {
  if dragging.spot is some(:stand(stand)) and viewing.placed.anchors.get(stand) is some(middle) {
    <rect class="hovered" y={middle - row_height / 2} width="100%" height={row_height}/>
  }
  if dragging.day is some(day) {
    <path class="hovered-day" d="M{viewing.scale.x(day)} 0V{viewing.placed.height}"/>
  }
}

view Lane(row: Row) {
  if not book.records.is_stand(row.stand) { return }

  cards = book.current.colonies_on(row.stand).map(colony => book.current.cards[colony])

  <g class="lane" data-hive={book.records.tag(row.stand)} transform="translate(0 {row.middle})">
    for card in cards key card.colony { <Life card={card}/> }
    for card in cards key card.colony {
      if card.restocked is some(next) { <Restocking card={card} x={viewing.scale.x(next.day)}/> }
      for entry in card.entries key entry {
        if entry.event is not :stocked | :link(_, _) { <Mark entry={entry}/> }
      }
    }
  </g>
}

view Life(card: Card) {
  if shapes.life(card, viewing.scale) is some(life) {
    <path class="comb" d="M{life.left} 0H{life.right}"/>
    <path class="queen" d="M{life.left} 0H{life.right}"/>
    for at, glow in tracing.lit.lanes.get(card.colony) else [] key at { <Light glow={glow}/> }
  } else {
    <text class="vacant" x="12" y="3">"empty stand"</text>
  }
}

// What lies between this colony and the next, which begins at `x`.
view Restocking(card: Card, x: F64) {
  <Parting x={x}/>
  if card.takeover() is some(takeover) and card.died_on() is some(died) {
    tone = tracing.lit.links.get(takeover) else Tone.unlit
    <g class="arc takeover tone-{tone.name}" data-tip={words.dated_entry(book.current, takeover)}>
      <Takeover from={viewing.scale.x(died)} to={x}/>
    </g>
  }
}

// A folded yard keeps its traces and its warnings, laid over one another on its heading.
view Summary(band: Band) {
  <g class="summary" transform="translate(0 {band.top + band_height / 2})">
    for at, glow in tracing.lit.glows_in(book.records, band.yard) key at { <Light glow={glow}/> }
    for mark in shapes.warnings_in(book.records, band.yard) key mark { <Mark entry={mark}/> }
  </g>
}

view Light(glow: Glow) {
  <path
    class="glow tone-{glow.tone.name}"
    d="M{viewing.scale.x(glow.from)} 0H{viewing.scale.x(glow.to)}"
  />
}

view Mark(entry: Entry) {
  <g
    class="mark"
    on.pointerdown={dragging.touch(entry)}
    transform="translate({viewing.scale.x(entry.day)} 0)"
    data-tip={words.dated_entry(book.current, entry)}
  >
    <circle class="grip" class.selected={selecting.entries.has(entry)} r="9"/>
    <Symbol of={entry.event}/>
  </g>
}

view Link(arc: Arc, tone: Tone) {
  <g
    class="arc kind-{arc.kind.name} reach-{arc.reach.name} tone-{tone.name}"
    on.pointerdown={dragging.touch(arc.entry)}
    data-tip={words.dated_entry(book.current, arc.entry)}
  >
    <path class="grip" class.selected={selecting.entries.has(arc.entry)} d={arc.path()}/>
    <path class="line" d={arc.path()}/>
    if arc.reach != :incoming { <circle cx={arc.x} cy={arc.from_y} r="2.5"/> }
    if arc.reach != :outgoing { <path d={arc.arrowhead()}/> }
  </g>
}
