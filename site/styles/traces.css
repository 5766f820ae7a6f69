/* The panels beside the diagram. */
.traces { display: flex; flex-direction: column; height: 100%; background: var(--panel) }
.traces .panel { flex: 1; min-height: 0; margin: 0; padding: 10px 12px 24px; overflow-y: auto }
.traces :is(ul, ol) { margin: 0; padding: 0; list-style: none }
.traces header { display: flex; align-items: center; gap: 2px; margin: 12px 0 6px }
.traces hgroup { flex: 1 }
.traces h2 { margin: 0; font-size: 17px }
.traces h3 { margin: 16px 0 4px; font-size: 14px }
.traces small { color: var(--muted-foreground) }
.tally { margin: 0; color: var(--muted-foreground) }

.marks li { display: flex; align-items: center; gap: 10px; min-height: 24px }
.marks label { flex: 1; font-weight: 600 }
.marks .off label { font-weight: 400 }

.traces .swatches { display: flex; flex-wrap: wrap; gap: 0 14px; margin-top: 6px; font-size: 11px }
.swatches i { display: inline-block; width: 16px; height: 4px; margin: 0 5px 2px 0; border-radius: 2px; background: var(--tone) }

.hive-chip {
  display: inline-block;
  padding: 0 5px;
  border-radius: 4px;
  font-weight: 700;
  color: var(--tone, var(--foreground));
  background: color-mix(in srgb, var(--tone, var(--comb)) 12%, transparent);
}

.hive-chip .ending { font-size: 10px; font-weight: 400; white-space: normal }

/* The date stays in view above the ticks as the list scrolls. */
.traces .panel:has(.inspected-on) { scroll-padding-top: 44px }

.inspected-on {
  position: sticky;
  top: -10px;
  z-index: 1;
  display: flex;
  align-items: center;
  gap: 8px;
  padding: 4px 0;
  white-space: nowrap;
  background: var(--panel);
}

.inspected-on input { width: auto }

.by-yard { isolation: isolate }
.by-yard table { font-size: 11.5px }
.by-yard :is(td, th) { height: auto; padding: 3px 6px }
.by-yard td.wrap { min-width: 0 }
.by-yard button { min-height: 0; height: auto; padding-block: 0 }
.by-yard button[aria-expanded] svg { opacity: 1 }

.cleared li { display: flex; justify-content: space-between; padding: 1px 0; font-size: 11.5px }

.swatches .tone-kin i { opacity: 0.45 }
.traces [role="tablist"] { flex: none; margin: 0; padding: 6px 8px 0 }
.traces [role="tab"] { gap: 1px }

.lineage li { position: relative; margin-left: 4px; padding: 2px 0 6px 14px; border-left: 2px solid var(--tone) }
.lineage li::before { content: ""; position: absolute; top: 7px; left: -6px; width: 10px; height: 10px; border-radius: 50%; background: var(--tone) }
.lineage small { display: block }
.totals li { display: flex; align-items: center; gap: 6px; padding: 2px 0 }
.totals strong { margin-left: auto }
