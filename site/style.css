@import "stet/look";
@import "./styles/forms.css";
@import "./styles/lanes.css";
@import "./styles/monitor.css";
@import "./styles/side.css";
@import "./styles/timeline.css";
@import "./styles/who_knows.css";

@palette { color: #f0b24a; gray: warm }

:root {
  --font-size: 14px;
  --radius: 8px;
  --font-story: "Iowan Old Style", Palatino, Georgia, "Liberation Serif", serif;
  --flashback: #c9a06a;
  --flash-forward: #7fb6d9;
}

.fact-0 { --fact: #f58fae }
.fact-1 { --fact: #7db8f7 }
.fact-2 { --fact: #93d37f }
.fact-3 { --fact: #c3a2f7 }
.fact-4 { --fact: #f7a76c }
.fact-5 { --fact: #63d6c9 }
.fact-6 { --fact: #e4dc72 }
.fact-7 { --fact: #c4c9d4 }

body { background: var(--sidebar) }

.panel {
  min-width: 0;
  border: 1px solid var(--border);
  border-radius: 12px;
  background: var(--card);
}

.suite { display: flex; flex-direction: column; height: 100dvh; min-height: 40rem; padding: 0 0.75rem 0.75rem }

.top-bar { display: flex; align-items: center; gap: 0.25rem; min-height: 3.25rem }
.top-bar h1 { display: flex; align-items: center; gap: 0.5rem; margin: 0 0.75rem 0 0.25rem; font: 600 1.2rem var(--font-story) }
.film-title { min-width: 0; margin: 0; padding-left: 0.9rem; overflow: hidden; border-left: 1px solid var(--input); color: var(--muted-foreground); font: italic 1.1rem var(--font-story); text-overflow: ellipsis; white-space: nowrap }
.hint { flex: 1; min-width: 0; margin: 0 0.5rem; overflow: hidden; color: var(--primary-text); font-size: 0.88rem; text-align: center; text-overflow: ellipsis; white-space: nowrap }
.top-bar button { flex: none }
.top-bar h1 svg { color: var(--primary-text) }

.suite > main {
  display: grid;
  flex: 1;
  grid-template:
    "monitor who-knows side" clamp(14rem, 29dvh, 21rem)
    "timeline timeline side" minmax(0, 1fr)
    / minmax(0, 5fr) minmax(0, 6fr) clamp(19rem, 24vw, 25rem);
  gap: 0.65rem;
  min-height: 0;
}

.monitor { grid-area: monitor }
.who-knows { grid-area: who-knows }
.timeline { grid-area: timeline }

.panel h2 { margin: 0; font-size: 0.95rem; font-weight: 600 }

.fact-name::before {
  content: "";
  display: inline-block;
  width: 0.65em;
  height: 0.65em;
  margin-right: 0.5em;
  border-radius: 50%;
  background: var(--fact);
}

.legend { --fact: #cfc8bd; display: flex; flex-wrap: wrap; gap: 0.1rem 0.9rem; margin: 0; color: var(--muted-foreground); font-size: 0.76rem }
.legend > span { display: inline-flex; align-items: center; gap: 0.35rem }
.suite > .alert { margin-bottom: 0.65rem }
