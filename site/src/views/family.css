.notebook { width: min(980px, 100vw - 16px); max-width: none; background: var(--sheet) }

header {
  display: grid;
  grid-template-columns: minmax(0, 1fr) auto;
  align-items: start;
  gap: 0 12px;
}

header button { grid-area: 1 / 2 / 3 }
h2 { font-size: 1.8rem; font-style: italic }
.origin, .whereabouts { color: var(--faint-ink) }

.findings { display: block; margin: 0 }

.findings div {
  display: flex;
  align-items: start;
  gap: 10px;
  padding: 8px 0;
  border-top: 1px solid var(--rule);
}

dt {
  display: flex;
  flex: 0 0 230px;
  flex-wrap: wrap;
  align-items: center;
  color: var(--ink);
  font-weight: 600;
}

.title { display: flex; flex: 0 0 100px; align-items: center; gap: 8px }

dd { margin: 0 }

footer {
  display: flex;
  flex-wrap: wrap;
  align-items: center;
  justify-content: space-between;
  gap: 10px;
  margin: 0;
  padding-top: 12px;
  border-top: 1px solid var(--rule);
}

.whereabouts { flex: 1 1 260px }
form { position: relative; display: flex; flex-direction: row; gap: 6px; margin: 0 }

/* It floats over the box, so that no button moves to make room for it. */
.clash {
  position: absolute;
  inset: auto 0 calc(100% + 6px);
  padding: 6px 10px;
  border-radius: 8px;
  background: var(--tram-red);
  color: var(--sheet);
  line-height: 1.25;
  box-shadow: var(--lift);
}

@media (max-width: 700px) {
  .notebook { padding: 14px }
  dt { flex-basis: 120px }
}

@media (forced-colors: active) {
  .clash { border: 2px solid }
}
