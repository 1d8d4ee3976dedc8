.compare-picker {
  display: flex;
  align-items: center;
  flex: none;
  gap: 0.4rem;
  margin-left: 0.4rem;
  font-size: 0.85rem;
  white-space: nowrap;
}

.compare-picker select {
  width: auto;
  max-width: 8rem;
  min-height: 1.9rem;
  padding-block: 0;
  font-size: 0.85rem;
  text-overflow: ellipsis;
}

.comparison { display: flex; flex-direction: column; grid-area: comparison; overflow: hidden }

.comparison > header {
  display: flex;
  flex-wrap: wrap;
  align-items: center;
  gap: 0 1rem;
  padding: 0.35rem 0.4rem 0 0.85rem;
  overflow-wrap: anywhere;
}

.comparison > header p { margin: 0; font-size: 0.85rem }
.comparison > header button { margin-left: auto }

.figure-tables {
  display: grid;
  flex: 1;
  grid-template: minmax(0, 1fr) / minmax(0, 8fr) minmax(0, 12fr) minmax(0, 7fr);
  min-height: 0;
}

.figure-tables > div {
  --row-background: var(--card);
  min-height: 0;
  margin: 0;
  padding: 0;
  border: 0;
  border-radius: 0;
}

.figure-tables > div + div { border-left: 1px solid var(--border) }

.comparison table { width: 100%; min-width: 0; table-layout: fixed }

.comparison :is(th, td) {
  height: auto;
  padding: 0.3rem 0.4rem;
  font-size: 0.85rem;
  font-variant-numeric: tabular-nums;
  vertical-align: top;
}

.comparison :is(td, th:first-child, th:first-child *) { overflow-wrap: anywhere; white-space: normal }

/* The header stays in view, so a version's long name mustn't make it tall. */
.comparison :is(th + th, th + th *) { overflow: hidden; text-overflow: ellipsis; white-space: nowrap }
.comparison th { background: var(--card); font-size: 0.78rem }
.comparison :is(th, td):first-child { padding-left: 0.85rem }
.figure-tables > :last-child th:first-child { width: 50% }
.comparison td:first-child { color: var(--muted-foreground) }

@media (width < 900px) {
  .figure-tables { grid-template: auto / minmax(0, 1fr); gap: 0.5rem }
  .figure-tables > div + div { border-left: 0 }
}
