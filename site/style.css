@import "stet/look";
@import "./styles/diagram.css";
@import "./styles/chart.css";
@import "./styles/dock.css";
@import "./styles/traces.css";

@palette { color: #b9770e; gray: warm; buttons: ink }

:root {
  --spacing: 3.25px;
  --font-size: 13px;
  --radius: 6px;
  --font-heading: "Iowan Old Style", Palatino, Georgia, "Liberation Serif", serif;

  --paper: light-dark(#fffdf7, #191612);
  --panel: light-dark(#faf5e8, #211d17);
  --band: light-dark(#efe4c8, #352d20);
  --rule: light-dark(#ece4d0, #2e281f);

  /* Comb is always the color of wax, and queens are violet. The other colors belong to traces. */
  --wax: light-dark(#f5dc9a, #57451d);
  --comb: light-dark(#8f5d10, #dfa94a);
  --queen: light-dark(#6b4bb8, #b29bf0);
  --disease: light-dark(#cc2418, #ff6e61);
  --source: light-dark(#1368bd, #66b0f7);
  --clean: light-dark(#1c7d48, #56c98a);
  --temper: light-dark(#bb1a85, #f870c6);
}

.app { display: flex; flex-direction: column; height: 100dvh; background: var(--paper) }
.app > main { flex: 1; min-height: 0 }

.masthead {
  display: flex;
  align-items: center;
  gap: 6px;
  padding: 6px 12px;
  background: var(--panel);
  border-bottom: 1px solid var(--border);
}

h1 { margin: 0 12px 0 0; font-size: 19px; white-space: nowrap }
h1 span { color: var(--comb); font-style: italic }

.search { flex: 0 1 300px; min-width: 0 }

.unreadable { display: flex; flex-wrap: wrap; align-items: center; gap: 4px 8px; margin: 0; padding: 6px 12px; border-radius: 0 }

.desk { display: flex; flex-direction: column; height: 100% }

.toolbar {
  display: flex;
  flex-wrap: wrap;
  align-items: center;
  gap: 4px 14px;
  padding: 4px 8px 4px 12px;
  border-bottom: 1px solid var(--border);
}

.cluster { display: flex; align-items: center; gap: 4px }
.cluster.end { margin-left: auto }

.pair { display: grid; grid-template-columns: 1fr 1fr; gap: 12px }
.verdict { min-height: 3em; margin: 0 }

.printout { display: none }

@media print {
  .app:has(.printout) { height: auto; background: none }
  .app:has(.printout) > * { display: none }
  .app > .printout.printout { display: block }
  .printout h2 { margin: 1.2em 0 0.3em; border-bottom: 1px solid; break-after: avoid }
  .printout li { padding: 0.3em 0; list-style: none }
  .printout li.due { list-style: "☐  " }
}

dialog.help { width: 680px; max-width: calc(100vw - 24px) }
.help p { margin: 6px 0; color: inherit }
.help dl.shortcuts { display: block; margin: 14px 0; columns: 260px; column-gap: 32px }

@media (max-width: 1000px) {
  /* The buttons keep their words for screen readers. */
  .roomy { position: absolute; width: 1px; height: 1px; overflow: hidden; clip-path: inset(50%) }
}

@media (max-width: 760px) {
  .masthead { flex-wrap: wrap; gap: 2px 6px }
  .masthead h1 { margin: 0; font-size: 17px }
  .masthead .cluster { flex: 1 0 100%; justify-content: space-between }
  .search { flex: 1 1 120px }
  .toolbar { flex-wrap: nowrap; flex: none; overflow-x: auto; white-space: nowrap }
  .toolbar > * { flex: none; max-width: none }
  .dock .key { display: none }
}
