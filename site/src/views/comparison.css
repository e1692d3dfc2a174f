.comparison {
  display: grid;
  grid-template-columns: minmax(0, 1fr);
  gap: 8px;
  margin-top: 6px;
  padding: 18px 20px;
  border-radius: 16px;
  background: var(--sheet);
  box-shadow: var(--lift);
}

header {
  display: flex;
  flex-wrap: wrap;
  align-items: center;
  gap: 8px 16px;
}

h2 { margin-right: auto; font-size: 1.5rem }

.legend {
  display: flex;
  flex-wrap: wrap;
  gap: 4px 18px;
  color: var(--faint-ink);
  font-size: 0.875rem;
}

.legend > span { display: inline-flex; align-items: center; gap: 6px }

.comparison :global(:is(tr, th)) { --row-background: var(--sheet); background: var(--sheet) }
.comparison :global(table) { width: 100%; table-layout: fixed }
.comparison :global(:is(td, th)) { padding: 5px 4px; text-align: center; vertical-align: middle }

.comparison :global(th) {
  color: var(--ink);
  font: 700 1rem/1.1 var(--font-heading);
  white-space: normal;
}

.comparison :global(:is(td, th):first-child) { width: 19%; text-align: left }
.comparison :global(:is(td, th):last-child) { width: 100px }

.family {
  display: flex;
  flex-wrap: wrap;
  align-items: center;
  gap: 0 6px;
  white-space: normal;
  overflow-wrap: anywhere;
}

.climate { display: block; padding-top: 2px; font: 0.78rem var(--font-sans) }

.name {
  max-width: 100%;
  height: auto;
  padding: 0;
  color: var(--ink);
  text-align: left;
  text-decoration: underline dotted;
  white-space: normal;
  font: italic 700 1.15rem/1.15 var(--font-heading);
}

small { width: 100%; color: var(--faint-ink); line-height: 1.3 }
.score { font: 700 1.15rem var(--font-heading) }

/* On a phone the five stops still fit side by side, since comparing them is the point. */
@media (max-width: 700px) {
  .comparison { padding: 14px 6px; overflow: clip; --planting-height: 62px; --badge: 10px }
  header, .legend { padding-inline: 8px; --badge: 20px }
  .comparison :global(:is(td, th)) { padding: 4px 1px }
  .comparison :global(th) { font-size: 0.72rem }
  .comparison :global(:is(td, th):first-child) { width: 21% }
  .comparison :global(:is(td, th):last-child), .origin, .climate { display: none }
  .name { font-size: 0.9rem }
}
