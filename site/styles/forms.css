dialog[aria-label$="moment"] { width: 36rem; max-width: calc(100vw - 2rem) }
dialog h2 small { font-weight: 400 }
dialog footer .apart { margin-right: auto }

.field { display: grid; align-content: start; gap: 0.4rem; font-weight: 500 }
.field small, .field .multi-select { font-weight: 400 }
.field-row { display: flex; flex-wrap: wrap; gap: 0.75rem }
.field-row > label { flex: 1 1 8rem; min-width: 0 }
.field-row > .wide { flex: 3 1 14rem }

:is(.cast-sheet, .help) > header {
  display: flex;
  align-items: center;
  justify-content: space-between;
}

/* Messages go beside the sheet, since their usual corner is where its last field is. */
@media (width >= 760px) {
  :root:has(.cast-sheet) .toasts { --toasts-inset: auto auto 1rem 1rem }
}

.cast-sheet :is(h2, h3) { margin-bottom: 0 }
.cast-sheet ul { display: grid; gap: 0.5rem; margin-block: 0.5rem; padding: 0; list-style: none }

.cast-sheet .entry {
  display: flex;
  flex-direction: row;
  align-items: center;
  gap: 0.4rem;
  margin-top: 0;
}

.cast-sheet .entry input { flex: 1; min-width: 0 }

.fact-entry {
  display: grid;
  gap: 0.3rem;
  margin-bottom: 0.4rem;
  padding-left: 0.7rem;
  border-left: 3px solid var(--fact);
}

.fact-entry .field { gap: 0.15rem }

dialog.help { width: 48rem; max-width: calc(100vw - 2rem) }
.help-columns { display: flex; flex-wrap: wrap; align-items: start; gap: 1rem 2.5rem }
.help-columns > div { display: grid; flex: 3 1 18rem; gap: 0.8rem }
.help-columns > dl { flex: 2 1 15rem }
.help :is(p, h2) { margin: 0 }
.help ul { display: grid; gap: 0.5rem; margin: 0; padding: 0; list-style: none }
.help li { display: flex; gap: 0.6rem }
.help li svg { flex: none; margin-top: 0.2rem; color: var(--primary-text) }
