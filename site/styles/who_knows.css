.who-knows { display: flex; flex-direction: column; overflow: hidden }

.who-knows header {
  display: flex;
  flex-wrap: wrap;
  align-items: center;
  justify-content: space-between;
  gap: 0.2rem 1rem;
  padding: 0.7rem 0.85rem 0.2rem;
}

.who-knows h2 { font-variant-numeric: tabular-nums }
.who-knows table:has(.fact-name) { height: 100% }

.who-knows > div {
  --row-background: var(--card);
  flex: 1;
  min-height: 0;
  border: 0;
  border-radius: 0;
}

.who-knows :is(th, td) { height: auto; padding: 0.3rem 0.4rem; text-align: center }
.who-knows th { background: var(--card); font-size: 0.78rem }

.who-knows :is(th, td):first-child {
  min-width: 8rem;
  max-width: 14rem;
  padding-left: 0.85rem;
  white-space: normal;
  text-align: left;
}

.verdict {
  position: relative;
  display: inline-grid;
  place-items: center;
  width: 1.45rem;
  height: 1.45rem;
  border-radius: 50%;
  background: radial-gradient(circle, var(--input) 1.5px, transparent 2.5px);
  font-size: 0.8rem;
  vertical-align: middle;
}

.verdict.known { background: var(--fact); color: #17130f }
.verdict.behind { border: 1px dashed var(--fact); background: none; color: var(--fact) }
.legend .verdict { width: 1.05rem; height: 1.05rem; font-size: 0.6rem }
.who-knows .fact-name { display: block; min-height: 0; text-align: left }
.who-knows .fact-name[aria-pressed="true"] { color: var(--fact); font-weight: 600 }
