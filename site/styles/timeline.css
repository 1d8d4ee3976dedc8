.timeline { --names: 6.25rem; display: flex; flex-direction: column; overflow: hidden }
#scroller { flex: 1; overflow: auto }
#scroller > div { padding-block: 0.7rem 0.3rem }

.rows {
  position: relative;
  display: grid;
  grid-template-columns: var(--names) minmax(0, 1fr);
  padding-right: 1rem;
}

.row-name {
  position: sticky;
  left: 0;
  z-index: 5;
  display: flex;
  flex-direction: column;
  justify-content: center;
  padding-inline: 0.85rem 0.4rem;
  overflow: hidden;
  background: var(--card);
  font-weight: 600;
  line-height: 1.2;
}

.row-name small { color: var(--muted-foreground); font-size: 0.7rem; font-weight: 400 }

/* A clip's width is its share of the track, so the rows around the clips may add nothing to it. */
.track { container-type: inline-size }
.track .sortable { display: flex; flex-wrap: nowrap; gap: 0; min-height: 3.1rem }

.track .sortable-row {
  position: relative;
  flex: none;
  gap: 0;
  min-width: 0;
  padding: 0;
  border: 0;
  background: none;
}

/* A handle keeps to the right half of its clip. Under 1.7rem, where the title goes, it has no width
   at all, so only the keys reach it. A fixed padding would push it over the clip before. */
.track .sortable-handle {
  --width: clamp(0px, (100% - 1.7rem) * 1000, min(1.5rem, 50% - 3px));
  position: absolute;
  right: 2px;
  bottom: 1px;
  z-index: 1;
  width: var(--width);
  min-width: 0;
  height: 1.5rem;
  min-height: 0;
  margin: 0;
  padding: 3px max(0px, var(--width) / 2 - 6px);
  overflow: hidden;
  opacity: 0;
}

.track .sortable-row:hover .sortable-handle, .track .sortable-handle:focus { opacity: 0.8 }
@media (hover: none) { .track .sortable-handle { opacity: 0.5 } }

.clip {
  --tone: #8d867c;
  display: flex;
  flex-direction: column;
  align-items: stretch;
  justify-content: space-between;
  gap: 0;
  height: 3.1rem;
  min-height: 0;
  overflow: hidden;
  border-radius: 5px;
  background: color-mix(in oklab, var(--tone) 26%, var(--card));
  box-shadow: inset -1px 0 var(--card), inset 1px 0 var(--card), inset 0 2px var(--tone);
  font-size: clamp(0.66rem, 1.25cqw, 0.78rem);
  line-height: 1.12;
  text-align: left;
  container-type: inline-size;
}

@container (width < 1.7rem) { .clip > span { opacity: 0 } }

.clip > span { margin-inline: 0.25rem 0 }
.clip-title { max-height: 2.24em; margin-top: 0.35rem; overflow: hidden; font-weight: 600 }

.clip-detail {
  margin-bottom: 0.25rem;
  color: var(--muted-foreground);
  font-size: 0.86em;
  white-space: nowrap;
}

.clip-detail svg { margin-right: 0.2em }
.clip.flashback { --tone: var(--flashback) }
.clip.flash_forward { --tone: var(--flash-forward) }
.clip:is(.flashback, .flash_forward) .clip-detail { color: var(--tone) }
.story-track .clip { background: color-mix(in oklab, var(--tone) 13%, var(--card)) }

.story-track .clip.cut {
  background: repeating-linear-gradient(135deg, #ffffff0d 0 3px, transparent 3px 8px);
  box-shadow: none;
  color: var(--muted-foreground);
}

.track .clip.open { outline: 1.5px solid var(--foreground); outline-offset: -1.5px }

.ribbons { width: 100%; height: 2.5rem }

.ribbons path {
  fill: #ffffff0c;
  stroke: var(--card);
  stroke-width: 2;
  vector-effect: non-scaling-stroke;
}

.ribbons .open { fill: #ffffff2b }
.ribbons .flashback { fill: var(--flashback); fill-opacity: 0.42; stroke: none }
.ribbons .flash_forward { fill: var(--flash-forward); fill-opacity: 0.42; stroke: none }

.toolbar {
  display: flex;
  flex-wrap: wrap;
  align-items: center;
  gap: 0.4rem;
  padding: 0.5rem 0.75rem;
  border-bottom: 1px solid var(--border);
}

.toolbar-end { display: flex; align-items: center; gap: 0.15rem; margin-left: auto }
.timeline .empty { margin: 1rem }
.transport { display: flex; align-items: center; gap: 0.15rem }
.transport .primary { border-radius: 50% }

.clock {
  margin: 0 0.5rem;
  color: var(--muted-foreground);
  font-variant-numeric: tabular-nums;
  white-space: nowrap;
}

.clock b { color: var(--foreground); font-size: 1.15rem }

/* The slider is invisible, and the needle is drawn in place of its thumb. */
.ruler {
  position: relative;
  height: 1.5rem;
  margin-top: 0.2rem;
  overflow: hidden;
  border-radius: 3px;
  background: var(--muted);
}

.ruler span {
  position: absolute;
  padding-left: 0.25rem;
  border-left: 1px solid var(--input);
  color: var(--muted-foreground);
  font-size: 0.68rem;
  line-height: 1.5rem;
}

.ruler input {
  position: absolute;
  inset: 0;
  width: 100%;
  height: 100%;
  min-height: 0;
  margin: 0;
  padding: 0;
  appearance: none;
  opacity: 0;
  cursor: ew-resize;
}

.ruler input::-webkit-slider-thumb { width: 1px; height: 1.5rem; border: 0; appearance: none }
.ruler input::-moz-range-thumb { width: 1px; height: 1.5rem; border: 0 }
.ruler:has(:focus-visible) { outline: 2px solid var(--ring) }

.with-needle { position: relative }
.over-rows { position: absolute; inset: 0 1rem 0 var(--names); pointer-events: none }

.needle {
  position: absolute;
  inset-block: 0;
  z-index: 2;
  width: 2px;
  margin-left: -1px;
  background: var(--primary);
  pointer-events: none;
  will-change: transform;
}

.needle.in-story { opacity: 0.7 }

#needle::before {
  content: "";
  position: absolute;
  top: 3.3rem;
  left: -6px;
  width: 14px;
  height: 1.3rem;
  background: inherit;
  clip-path: polygon(0 0, 100% 0, 100% 60%, 50% 100%, 0 60%);
}

.moments { position: relative; height: 2.3rem }

.marker {
  position: absolute;
  top: 0.45rem;
  z-index: 3;
  display: grid;
  place-items: center;
  width: 1.4rem;
  height: 1.4rem;
  min-height: 0;
  margin-left: -0.7rem;
  padding: 0;
  border: 1.5px solid var(--fact);
  border-radius: 50%;
  background: var(--fact);
  color: #17130f;
  font-size: 0.75rem;
}

/* It stands for all the moments of one second, so it has no fact's color. */
.marker.several { --fact: #f3f0e8; z-index: 4; font-weight: 700; line-height: 1 }
.marker.hollow { background: var(--card); color: var(--fact) }
.marker:hover, .marker:focus-visible { z-index: 6; scale: 1.15 }
.marker.faded { opacity: 0.25 }

.marker.flagged::after {
  content: "!";
  position: absolute;
  top: -0.45rem;
  right: -0.45rem;
  width: 0.85rem;
  border-radius: 50%;
  background: #e5372f;
  color: #fff;
  font: 700 0.65rem / 0.85rem var(--font-sans);
  text-align: center;
}

.crowded .marker {
  width: 4px;
  min-width: 0;
  margin-left: -2px;
  border-width: 1px;
  border-radius: 2px;
}

/* It's wide enough for its number, and low enough to leave the markers beside it in sight. */
.crowded .marker.several {
  top: 0.75rem;
  width: auto;
  height: 0.8rem;
  margin: 0;
  padding-inline: 1px;
  font-size: 0.65rem;
  translate: -50%;
}

.crowded .marker svg { display: none }
.crowded .marker.flagged::after { content: ""; right: -1px; width: 4px; height: 4px }
