#compare-with {
  width: auto;
  min-width: 0;
  max-width: 11rem;
  min-height: 1.9rem;
  padding-block: 0;
  font-size: 0.85rem;
  text-overflow: ellipsis;
}

.comparison { display: flex; flex-direction: column; grid-area: comparison; overflow: hidden }

.comparison > header {
  display: flex;
  flex-wrap: wrap;
  align-items: center;
  gap: 0 1rem;
  padding: 0.35rem 0.4rem 0 0.85rem;
  overflow-wrap: anywhere;
}

.comparison > header p { margin: 0; font-size: 0.85rem }
.comparison > header button { margin-left: auto }

.figure-tables {
  display: grid;
  flex: 1;
  grid-template: minmax(0, 1fr) / minmax(0, 4fr) minmax(0, 7fr) minmax(0, 4fr);
  min-height: 0;
}

.figure-tables > div { --row-background: var(--card); min-height: 0; border: 0; border-radius: 0 }
.figure-tables > div + div { border-left: 1px solid var(--border) }

.comparison :is(th, td) {
  height: auto;
  padding: 0.3rem 0.4rem;
  font-size: 0.85rem;
  font-variant-numeric: tabular-nums;
  vertical-align: top;
  white-space: normal;
}

.comparison th { background: var(--card); font-size: 0.78rem }
.comparison :is(th, td):first-child { padding-left: 0.85rem }
.comparison td:first-child { color: var(--muted-foreground) }

@media (width < 900px) {
  .figure-tables { grid-template: auto / minmax(0, 1fr); gap: 0.5rem }
  .figure-tables > div + div { border-left: 0 }
}
