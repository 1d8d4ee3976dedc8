@import "stet/look";
@import "./styles/timeline.css";

@palette { color: #f0b24a; gray: warm }

:root {
  --font-size: 14px;
  --radius: 8px;
  --font-story: "Iowan Old Style", Palatino, Georgia, "Liberation Serif", serif;
  --flashback: #c9a06a;
  --flash-forward: #7fb6d9;
}

body { background: var(--sidebar) }

.panel {
  min-width: 0;
  border: 1px solid var(--border);
  border-radius: 12px;
  background: var(--card);
}

.suite { display: flex; flex-direction: column; min-height: 100dvh; padding: 0 0.75rem 0.75rem }

.top-bar { display: flex; align-items: center; gap: 0.25rem; min-height: 3.25rem }
.top-bar h1 { display: flex; align-items: center; gap: 0.5rem; margin: 0 0.75rem 0 0.25rem; font: 600 1.2rem var(--font-story) }
.top-bar h1 svg { color: var(--primary-text) }
