.side-panels {
  display: grid;
  grid-area: side;
  grid-template-rows: minmax(0, 1fr) clamp(17rem, 42dvh, 24rem);
  gap: 0.65rem;
  min-height: 0;
}

/* A comparison has more notes to show. */
@media (width >= 1150px) {
  .comparison ~ .side-panels { grid-template-rows: minmax(0, 1fr) 17rem }
}

.side-panels .panel { padding: 0.75rem 0.85rem; overflow-y: auto; overflow-wrap: anywhere }
.side-panels ul { display: grid; gap: 0.5rem; margin: 0.6rem 0 0; padding: 0; list-style: none }
.side-panels p { margin: 0 }

.side-panels h3 {
  margin: 0;
  font-size: 0.7rem;
  font-weight: 700;
  letter-spacing: 0.06em;
  text-transform: uppercase;
}

.note {
  display: grid;
  gap: 0.35rem;
  padding: 0.55rem 0.7rem 0.65rem;
  border-radius: var(--radius);
  background: var(--muted);
}

.note header {
  display: flex;
  flex-wrap: wrap;
  align-items: baseline;
  justify-content: space-between;
  gap: 0 0.6rem;
}

.note h3 { color: var(--destructive) }
.note header .badge { margin-right: auto }
.note .link { color: var(--muted-foreground); font-size: 0.8rem; text-align: left }
.note p { font-size: 0.92rem; line-height: 1.4 }
.note b { color: var(--fact); font-weight: 600 }
.note footer { display: flex; flex-wrap: wrap; gap: 0.35rem }
.note footer:not(:has(button)) { display: none }
.note footer button { height: auto; white-space: normal; text-align: left }

.other-notes { margin-top: 0.9rem; padding-top: 0.7rem; border-top: 1px solid var(--border) }
.other-notes .note { border: 1px dashed var(--input); background: none }
.other-notes .note h3 { color: var(--muted-foreground) }

.side-panels .all-clear {
  display: flex;
  gap: 0.6rem;
  margin-top: 0.7rem;
  color: var(--muted-foreground);
}

.all-clear svg { flex: none; color: var(--success); font-size: 1.2rem }

.scene-panel { display: grid; align-content: start; gap: 0.55rem }

.scene-panel > header {
  display: flex;
  align-items: start;
  justify-content: space-between;
  gap: 0.5rem;
}

.scene-panel hgroup h2 { font: 600 1.25rem / 1.2 var(--font-story) }
.scene-panel hgroup p { font-size: 0.85rem }
.scene-panel .segmented, .scene-actions { display: flex; width: 100% }
.scene-panel :is(.segmented, .scene-actions) button { flex: 1 1 auto }
.scene-actions { flex-wrap: wrap; gap: 0.35rem }
.scene-panel .scene-actions .whole-row { flex-basis: 100% }
.side-panels .scene-panel ul { gap: 0; margin: 0 }

.moment {
  display: flex;
  align-items: center;
  gap: 0.6rem;
  padding-block: 0.4rem;
  border-top: 1px solid var(--border);
}

.moment > svg { flex: none; color: var(--fact) }

.moment .plain {
  display: block;
  flex: 1;
  min-width: 0;
  line-height: 1.3;
  text-align: left;
  white-space: normal;
}

.moment small { display: block; color: var(--muted-foreground) }
.moment b { font-weight: 500 }
