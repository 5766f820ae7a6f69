/* The frame around the chart. The calendar and the names stay in view as it scrolls. */
.diagram { flex: 1; min-height: 0; overflow: auto scroll; scroll-padding: 56px 0 8px; user-select: none; isolation: isolate }
.diagram .sheet { display: grid; grid-template-columns: 84px auto }

.calendar {
  position: sticky;
  top: 0;
  z-index: 2;
  grid-column: 1 / -1;
  display: flex;
  height: 32px;
  background: var(--paper);
  box-shadow: 0 1px var(--border);
}

.calendar svg { flex: none }
.calendar line { stroke: var(--muted-foreground) }
.calendar .month { font-size: 11px; font-weight: 700; fill: var(--foreground) }
.calendar .monday { font-size: 9px; text-anchor: middle; fill: var(--muted-foreground) }

.corner {
  position: sticky;
  left: 0;
  flex: 0 0 84px;
  padding: 6px 12px;
  font: 700 15px var(--font-heading);
  background: var(--paper);
}

.names { position: sticky; left: 0; z-index: 1; background: var(--panel) }

.yard .heading {
  position: sticky;
  top: 32px;
  z-index: 1;
  display: flex;
  align-items: center;
  gap: 6px;
  width: max-content;
  min-width: 100%;
  padding: 0 8px 0 4px;
  border-radius: 0;
  box-shadow: inset 0 -1px var(--paper);
  font-size: 12px;
  white-space: nowrap;
  background: color-mix(in srgb, var(--band) 88%, transparent);
}

.pallet { display: flex; box-shadow: inset 0 -1px var(--rule) }
.pallet-name { flex: 0 0 34px; font-size: 10px; text-align: center; color: var(--muted-foreground) }
.tags { flex: 1; min-width: 0; padding-top: 2px }

.tags .tag {
  display: block;
  width: 100%;
  padding: 0 6px;
  overflow: hidden;
  border-radius: 3px;
  font-size: 11px;
  line-height: 14px;
  text-align: right;
  text-overflow: ellipsis;
  white-space: nowrap;
}

.tag:not(.tone-unlit) { font-weight: 700; color: var(--tone) }
.lit-count { padding: 0 6px; border-radius: 8px; font-size: 10px; font-weight: 700; background: var(--paper) }
.tag[aria-pressed="true"] { background: color-mix(in srgb, var(--comb) 28%, transparent) }
.pallet button { min-height: 0 }
.pallet button:hover { background: var(--band) }
