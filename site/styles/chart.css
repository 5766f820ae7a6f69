/* Lanes, links and the signs on them. */
.chart { display: block; max-width: none }
.band { fill: var(--band) }
.pallet-line { fill: var(--rule) }
.month-line { stroke: var(--rule) }

path.comb { stroke: var(--wax); stroke-width: 8; stroke-linecap: round }
path.queen { stroke: var(--queen); stroke-opacity: 0.45 }
.vacant { font-size: 9px; font-style: italic; fill: var(--muted-foreground) }

.died { stroke: var(--foreground); stroke-width: 1.8; stroke-linecap: round }
.bought { fill: var(--paper); stroke: var(--queen); stroke-width: 1.5 }
.superseded { fill: var(--queen) }
.foulbrood { fill: var(--disease); stroke: var(--paper); stroke-width: 1.5 }
.temper { fill: var(--temper); stroke: var(--paper); stroke-width: 1.5 }
.clean { fill: var(--clean); stroke: var(--paper) }
.inlay { fill: none; stroke: var(--paper); stroke-width: 1.8; stroke-linecap: round; stroke-linejoin: round }

.arc { --weight: 1.2px; color: var(--comb); fill: currentColor }
.arc .line { fill: none; stroke: currentColor; stroke-width: var(--weight) }
.arc.kind-merge { --weight: 2.8px }
.arc.kind-brood .line { stroke-dasharray: 4 2.5 }
.arc.kind-daughter { color: var(--queen) }
.arc.reach-far .line { stroke-opacity: 0.3 }
