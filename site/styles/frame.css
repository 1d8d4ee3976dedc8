.suite {
  display: flex;
  flex-direction: column;
  height: 100dvh;
  min-height: 40rem;
  padding: 0 0.75rem 0.75rem;
}

.top-bar { display: flex; align-items: center; gap: 0.25rem; min-height: 3.25rem }

.top-bar h1 {
  display: flex;
  align-items: center;
  gap: 0.5rem;
  margin: 0 0.75rem 0 0.25rem;
  font: 600 1.2rem var(--font-story);
}

.film-title {
  min-width: 0;
  margin: 0;
  padding-left: 0.9rem;
  overflow: hidden;
  border-left: 1px solid var(--input);
  color: var(--muted-foreground);
  font: italic 1.1rem var(--font-story);
  text-overflow: ellipsis;
  white-space: nowrap;
}

.hint {
  flex: 1;
  min-width: 0;
  margin: 0 0.5rem;
  overflow: hidden;
  color: var(--primary-text);
  font-size: 0.88rem;
  text-align: center;
  text-overflow: ellipsis;
  white-space: nowrap;
}

.top-bar button { flex: none }
.top-bar h1 svg { color: var(--primary-text) }

.suite > .set-aside {
  display: flex;
  flex-wrap: wrap;
  align-items: center;
  gap: 0.4rem;
  margin-bottom: 0.65rem;
}

.set-aside p { flex: 1 1 20rem; margin: 0 }

.suite > main {
  display: grid;
  flex: 1;
  grid-template:
    "monitor who-knows side" clamp(14rem, 29dvh, 21rem)
    "timeline timeline side" minmax(0, 1fr)
    / minmax(0, 5fr) minmax(0, 6fr) clamp(19rem, 24vw, 25rem);
  gap: 0.65rem;
  min-height: 0;
}

.suite:has(.comparison) { min-height: 48rem }

.suite > main:has(.comparison) {
  grid-template-areas: "monitor who-knows side" "timeline timeline side" "comparison comparison side";
  grid-auto-rows: fit-content(24dvh);
}

.monitor { grid-area: monitor }
.who-knows { grid-area: who-knows }
.timeline { grid-area: timeline }

/* Without room for the side panels, the page scrolls and they go below the timeline. */
@media (width < 1150px) {
  .suite { height: auto }
  .hint { display: none }

  .suite > main {
    grid-template: "monitor who-knows" 16.5rem "timeline timeline" "side side" / minmax(0, 5fr) minmax(0, 6fr);
  }

  .suite > main:has(.comparison) {
    grid-template-areas: "monitor who-knows" "timeline timeline" "comparison comparison" "side side";
    grid-auto-rows: auto;
  }

  .suite .side-panels { grid-template: auto / repeat(auto-fit, minmax(min(19rem, 100%), 1fr)) }
}

@media (width < 760px) {
  .suite { padding-inline: 0.4rem }
  .suite > main { grid-template: "monitor" 14.5rem "timeline" "who-knows" "side" / minmax(0, 1fr) }
  .suite > main:has(.comparison) { grid-template-areas: "monitor" "timeline" "comparison" "who-knows" "side" }
  .suite .timeline { --names: 5.2rem }
  .top-bar { gap: 0 }
  .top-bar h1 { flex: 1 1 0; margin-right: 0; font-size: 0.95rem; line-height: 1.05 }
  .top-bar button { padding-inline: 0.5rem }
  .film-title, .row-name small { display: none }
  .fact-picker { order: 1; width: 100% }
  .roomy { position: absolute; width: 1px; height: 1px; overflow: hidden; clip-path: inset(50%) }
}
