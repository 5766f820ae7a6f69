/* The strip below the diagram. */
.dock {
  position: relative;
  display: grid;
  flex: none;
  gap: 6px;
  max-height: 45%;
  padding: 8px 12px;
  overflow-y: auto;
  outline: none;
  background: var(--panel);
  border-top: 1px solid var(--border);
}

.dock :is(p, ul, ol, h2) { margin: 0; padding: 0; list-style: none }
.dock h2 { font-size: 17px }
.dock .close { position: absolute; top: 4px; right: 8px }
.dock :is(header, .actions, .key) { display: flex; flex-flow: row wrap; align-items: center; gap: 4px 6px; max-width: none }
.dock header { gap: 4px 10px; padding-right: 32px }
.dock label { display: flex; align-items: center; gap: 6px; margin-right: 6px; white-space: nowrap }
.dock :is(input, select) { width: auto }
.actions button:has(.sign) { gap: 0; padding-left: 2px }
.actions [aria-pressed="true"] { font-weight: 600; background: var(--wax); box-shadow: inset 0 0 0 1px var(--comb) }
.dock .key { column-gap: 12px; font-size: 11px; color: var(--muted-foreground) }

.history { columns: 240px; font-size: 12px }
.history li { break-inside: avoid }
.history small { display: inline-block; min-width: 40px; text-align: right; color: var(--muted-foreground) }
.history .sign { margin-right: 4px }
.history button:hover { text-decoration: underline }
