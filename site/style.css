@import "stet/look";
@import "./styles/comparison.css";
@import "./styles/forms.css";
@import "./styles/frame.css";
@import "./styles/lanes.css";
@import "./styles/monitor.css";
@import "./styles/side.css";
@import "./styles/timeline.css";
@import "./styles/versions.css";
@import "./styles/who_knows.css";

@palette { color: #f0b24a; gray: warm }

:root {
  --font-size: 14px;
  --radius: 8px;
  --font-story: "Iowan Old Style", Palatino, Georgia, "Liberation Serif", serif;
  --flashback: #c9a06a;
  --flash-forward: #7fb6d9;
}

.fact-0 { --fact: #f58fae }
.fact-1 { --fact: #7db8f7 }
.fact-2 { --fact: #93d37f }
.fact-3 { --fact: #c3a2f7 }
.fact-4 { --fact: #f7a76c }
.fact-5 { --fact: #63d6c9 }
.fact-6 { --fact: #e4dc72 }
.fact-7 { --fact: #c4c9d4 }

body { background: var(--sidebar) }

.panel {
  min-width: 0;
  border: 1px solid var(--border);
  border-radius: 12px;
  background: var(--card);
}

.panel h2 { margin: 0; font-size: 0.95rem; font-weight: 600 }

.fact-name::before {
  content: "";
  display: inline-block;
  width: 0.65em;
  height: 0.65em;
  margin-right: 0.5em;
  border-radius: 50%;
  background: var(--fact);
}

.legend {
  --fact: #cfc8bd;
  display: flex;
  flex-wrap: wrap;
  gap: 0.1rem 0.9rem;
  margin: 0;
  color: var(--muted-foreground);
  font-size: 0.76rem;
}

.legend > span { display: inline-flex; align-items: center; gap: 0.35rem }
