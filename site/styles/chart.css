/* Lanes, links and the signs on them. */
.chart { display: block; max-width: none }
.band { fill: var(--band) }
.pallet-line { fill: var(--rule) }
.month-line { stroke: var(--rule) }

path.comb { stroke: var(--wax); stroke-width: 8; stroke-linecap: round }
path.queen { stroke: var(--queen); stroke-opacity: 0.45 }
.parting { fill: var(--foreground); stroke: var(--paper); stroke-width: 2 }
.vacant { font-size: 9px; font-style: italic; fill: var(--muted-foreground) }

.died { stroke: var(--foreground); stroke-width: 1.8; stroke-linecap: round }
.destroyed { fill: var(--paper); stroke: var(--foreground); stroke-width: 1.3; stroke-linecap: round }
.bought { fill: var(--paper); stroke: var(--queen); stroke-width: 1.5 }
.superseded { fill: var(--queen) }
.foulbrood { fill: var(--disease); stroke: var(--paper); stroke-width: 1.5 }
.temper { fill: var(--temper); stroke: var(--paper); stroke-width: 1.5 }
.clean { fill: var(--clean); stroke: var(--paper) }
.inlay { fill: none; stroke: var(--paper); stroke-width: 1.8; stroke-linecap: round; stroke-linejoin: round }

.arc { --weight: 1.2px; color: var(--comb); fill: currentColor }
.arc .line { fill: none; stroke: currentColor; stroke-width: var(--weight) }
.arc.kind-merge { --weight: 2.8px }
.arc.takeover { --weight: 2px }
.arc.takeover .line { stroke-dasharray: 2 1.5 }
.arc.kind-brood .line { stroke-dasharray: 4 2.5 }
.arc.kind-daughter { color: var(--queen) }
.arc.reach-far .line { stroke-opacity: 0.3 }

/* A trace colors what it reaches, and the rest steps back. */
.tone-infected, .tone-exposed { --tone: var(--disease) }
.tone-source { --tone: var(--source) }
.tone-cleared { --tone: var(--clean) }
.tone-hot, .tone-kin { --tone: var(--temper) }
.tone-queen { --tone: var(--queen) }
.tone-comb { --tone: var(--comb) }

.glow { stroke: color-mix(in srgb, var(--tone) 42%, var(--paper)); stroke-width: 8; stroke-linecap: round }
.glow.tone-queen { stroke: var(--tone); stroke-width: 3 }
.glow:is(.tone-infected, .tone-hot) { stroke: color-mix(in srgb, var(--tone) 80%, var(--paper)) }

.tracing path.comb { stroke-opacity: 0.55 }
.tracing path.queen { stroke-opacity: 0.22 }
.tracing .arc.tone-unlit { fill-opacity: 0.4; stroke-opacity: 0.35 }
.tracing .arc.tone-unlit.reach-far .line { stroke-opacity: 0.08 }
.tracing .arc:not(.tone-unlit) { color: var(--tone) }
.tracing .arc:not(.tone-unlit) .line { stroke-width: calc(var(--weight) + 0.6px); stroke-opacity: 1 }
.tracing .arc:not(.tone-unlit) circle { stroke: var(--paper); paint-order: stroke; stroke-width: 2 }

.sign { flex: none; width: 22px; height: 16px; vertical-align: -3px }

/* The pointer, and the link that it's dragging. */
.plot { position: relative; cursor: crosshair }
.hovered { fill: var(--foreground); opacity: 0.06 }
.hovered-day { stroke: var(--foreground); opacity: 0.18 }
.flag rect { fill: var(--band) }
.flag text { font-size: 10px; font-weight: 700; text-anchor: middle; fill: var(--foreground) }

.ghosts { color: var(--foreground); fill: currentColor; pointer-events: none }
.ghosts .line { fill: none; stroke: currentColor; stroke-width: 2 }
.ghosts.refused { color: var(--disease); stroke-dasharray: 2 3 }

/* A long caption only rises so far, or the top of the diagram would cut off its first lines. */
.drag-caption {
  --rise: max(-50%, -56px);
  position: absolute;
  z-index: 3;
  width: max-content;
  max-width: 340px;
  padding: 3px 8px;
  border-radius: var(--radius);
  font-weight: 600;
  color: var(--paper);
  background: var(--foreground);
  translate: 24px var(--rise);
  pointer-events: none;
}

.drag-caption.flipped { translate: calc(-100% - 24px) var(--rise) }
.drag-caption.refused { background: var(--disease) }

/* The selection. A grip is the unseen margin that makes a thin line easy to click. */
.selected-row { fill: var(--comb); opacity: 0.22 }
.selected-day { stroke: var(--foreground); opacity: 0.6 }
.flag.selected rect { fill: var(--foreground) }
.flag.selected text { fill: var(--paper) }

.chart :is(.mark, .arc) { cursor: pointer }
.mark .grip { fill: transparent }
.mark .grip.selected { fill: var(--foreground); opacity: 0.35 }
.arc .grip { fill: none; stroke: transparent; stroke-width: 7; stroke-linecap: round }
.arc .grip.selected { stroke: currentColor; stroke-opacity: 0.3 }
.chart .arc:is(:hover, :has(.selected)) .line { stroke-opacity: 1 !important }

/* A faint line that's only passing through a yard mustn't take the clicks meant for its lanes. */
.arc.reach-far.tone-unlit :is(.grip, .line) { pointer-events: none }
