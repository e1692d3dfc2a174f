/* It's always the same size, so that choosing a family moves nothing that's above the choice. */
.planner {
  align-content: start;
  width: min(980px, 100vw - 16px);
  max-width: none;
  height: 100%;
  padding: 0 var(--margin) var(--margin);
  background: var(--sheet);
  scroll-padding-top: 64px;
  --margin: 24px;
}

header {
  position: sticky;
  top: 0;
  z-index: 3;
  display: flex;
  align-items: center;
  justify-content: space-between;
  padding: 12px 0 8px;
  border-bottom: 1px solid var(--rule);
  background: var(--sheet);
}

h2 { font-size: 1.8rem; font-style: italic }

.parents { display: grid; grid-template-columns: repeat(2, minmax(0, 1fr)); gap: 12px 28px }
label { grid-template-columns: minmax(0, 1fr); gap: 2px }
select { width: 100%; font: italic 700 1.15rem var(--font-heading); text-overflow: ellipsis }
.origin, .prompt { color: var(--faint-ink) }
.origin { margin-top: 4px; font-size: 0.875rem }
.prompt { padding: 32px 0; text-align: center; font: italic 1.1rem var(--font-heading) }

.parent :global(.gallery) {
  gap: 3px;
  margin: 6px 0 8px;
  font-size: 0.72rem;
  --planting-height: 72px;
  --badge: 11px;
}

.parent :global(.gallery small) { display: none }

dl { display: grid; grid-template-columns: repeat(2, minmax(0, 1fr)); gap: 4px 8px; margin: 0 }
dl div { display: flex; flex-wrap: wrap; align-items: center }
dt { display: flex; flex: 0 0 88px; align-items: center; gap: 6px; color: var(--ink); --badge: 20px }
dd { margin: 0 }

.make { margin-top: 6px }
.missing { color: var(--tram-red); font-size: 0.875rem; line-height: 1.3 }

@media (max-width: 900px) {
  dd { width: 100%; padding-left: 26px }
}

@media (max-width: 700px) {
  .planner { --margin: 10px }
  .parents { grid-template-columns: minmax(0, 1fr) }
  h2 { font-size: 1.5rem }
}

@media (forced-colors: active) {
  .make { forced-color-adjust: none; background: Highlight; color: HighlightText }
  .make[aria-disabled="true"] { background: none; color: GrayText }
}
