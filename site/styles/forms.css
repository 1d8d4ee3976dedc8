dialog[aria-label$="moment"] { width: 36rem; max-width: calc(100vw - 2rem) }
dialog h2 small { font-weight: 400 }
dialog footer .apart { margin-right: auto }

.field { display: grid; align-content: start; gap: 0.4rem; font-weight: 500 }
.field small, .field .multi-select { font-weight: 400 }
.field-row { display: flex; flex-wrap: wrap; gap: 0.75rem }
.field-row > label { flex: 1 1 8rem; min-width: 0 }
.field-row > .wide { flex: 3 1 14rem }
