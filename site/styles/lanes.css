.fact-picker { display: flex; flex-wrap: wrap; align-items: center; gap: 0.3rem 0.8rem }

.fact-picker select {
  width: auto;
  max-width: 12rem;
  min-height: 1.9rem;
  padding-block: 0;
  font-size: 0.85rem;
}

.lane, .lane-name { border-top: 1px solid var(--border) }
.lane-name { font-weight: 500 }

.lane {
  display: flex;
  flex-direction: column;
  justify-content: center;
  gap: 1px;
  min-height: 1.9rem;
  padding-block: 2px;
  cursor: ew-resize;
  user-select: none;
}

/* The stripes grow to use a tall window. */
.stripe { position: relative; height: clamp(0.86rem, 4.6dvh - 1.55rem, 1.4rem) }
.stripe:not(:has(.band)) { display: none }
.stripe.followed { height: clamp(2rem, 12dvh - 4rem, 3.6rem) }

.band {
  position: absolute;
  inset-block: 0;
  display: flex;
  align-items: center;
  min-width: 1px;
  overflow: hidden;
  border-radius: 3px;
  container-type: inline-size;
}

.band span {
  padding-left: 0.35rem;
  overflow: hidden;
  color: #fff;
  font-size: 0.7rem;
  line-height: 0.86rem;
  text-overflow: ellipsis;
  white-space: nowrap;
}

@container (width < 5.5rem) { .band span { opacity: 0 } }
.followed .band { inset-block: 0.15rem 0.55rem }
.followed .band.known { inset-block: auto 0.1rem; height: 0.25rem }

.swatch { width: 1.3rem; height: 0.65rem; border-radius: 2px }
.swatch.known { height: 0.2rem }

:is(.band, .swatch).suspense {
  background: color-mix(in oklab, var(--fact) 48%, var(--card));
  box-shadow: inset 2px 0 var(--fact);
}

:is(.band, .swatch).known { background: var(--fact) }

:is(.band, .swatch).mystery {
  background: repeating-linear-gradient(135deg, var(--fact) 0 1px, transparent 1px 5px);
  opacity: 0.75;
}
