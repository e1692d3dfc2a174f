.inspector {
  display: flex;
  flex: 100 1 330px;
  flex-direction: column;
  gap: 7px;
  min-width: 0;
  min-height: 200px;
  padding: 12px 16px;
  border-radius: 16px;
  outline: none;
  background: var(--sheet);
  box-shadow: var(--lift);
}

header { display: flex; flex-wrap: wrap; align-items: baseline; gap: 0 12px }
h2 { font-size: 1.4rem; font-style: italic }
.origin, .leaves p, .nothing { color: var(--faint-ink); font-size: 0.875rem }
.nothing { margin: auto }

.leaves { display: grid; flex: 1; align-content: start; gap: 6px }
ul { display: grid; gap: 4px; margin: 0; padding: 0; list-style: none }

li {
  display: flex;
  align-items: center;
  gap: 8px;
  margin: 0;
  padding: 4px 6px 4px 10px;
  border-radius: 8px;
  background: var(--tint);
  font-size: 0.875rem;
}

.grown { margin-right: auto; font-weight: 600 }
.shown { text-align: right }

.strip {
  display: grid;
  grid-template-columns: repeat(5, minmax(0, 1fr));
  gap: 4px;
  color: var(--faint-ink);
  font-size: 0.72rem;
  line-height: 1.4;
  text-align: center;
  --planting-height: 68px;
  --badge: 13px;
}

.actions { display: flex; flex-wrap: wrap; gap: 6px }
.end { margin-left: auto }
.partner { margin-right: auto }
.at-best { flex: none; color: var(--pencil); font: italic 600 0.95rem var(--font-heading) }

@media (min-width: 1360px) {
  .strip { --planting-height: 88px; --badge: 16px }
}

/* On a narrow screen the buttons come first, to be near the bed, and the badges speak for themselves. */
@media (max-width: 1150px) {
  .inspector { padding-inline: 10px }
  header { order: -2 }
  .origin { order: 1; width: 100% }
  .actions { order: -1; gap: 4px }
  .actions :global(button) { padding-inline: 8px }
  .actions :global(svg), .shown { display: none }
  .strip { font-size: 0.64rem; letter-spacing: -0.02em; --badge: 11px }
}

@media (forced-colors: active) {
  .at-best { color: inherit }
}
