.outlook {
  display: grid;
  grid-template-columns: minmax(0, 1fr) 270px;
  gap: 4px 28px;
  padding-top: 10px;
  border-top: 1px solid var(--rule);
}

h3 { grid-column: 1 / -1; font-size: 1.25rem }
.heading { display: flex; align-items: center; gap: 6px; font-weight: 600; --badge: 20px }

.mark {
  display: inline-flex;
  align-items: center;
  gap: 3px;
  color: var(--pencil);
  font: italic 0.95rem/1.1 var(--font-heading);
  vertical-align: middle;
}

.is-sure { font-weight: 700 }
.is-unknown { color: var(--faint-ink) }
.is-ruled_out { color: var(--tram-red) }

.key {
  display: grid;
  grid-template-columns: repeat(auto-fit, minmax(290px, 1fr));
  gap: 2px 8px;
  margin: 8px 0 0;
  padding: 0;
  color: var(--faint-ink);
  font-size: 0.8rem;
  list-style: none;
}

.key li { display: flex; align-items: center; margin: 0 }
.key .mark { flex: 0 0 94px }

.summary { display: grid; align-content: start; gap: 4px }
.at-best { color: var(--pencil); font: italic 700 1.6rem/1.1 var(--font-heading) }
.hint { color: var(--faint-ink); font-size: 0.8rem; line-height: 1.3 }

.chances { display: block; margin: 0 }

.chances div {
  display: flex;
  align-items: center;
  justify-content: space-between;
  padding: 3px 0;
  border-bottom: 1px dotted var(--rule);
}

dt { display: flex; align-items: center; gap: 6px; color: var(--ink); font-weight: 600 }
dd { margin: 0; color: var(--pencil); font: italic 600 1.1rem var(--font-heading) }

@media (max-width: 900px) {
  .outlook { grid-template-columns: minmax(0, 1fr); row-gap: 10px }
}

@media (max-width: 700px) {
  .heading { flex-direction: column; align-items: start; gap: 0; font-size: 0.75rem; --badge: 16px }
  .marks :global(td) .mark { flex-direction: column; gap: 0; font-size: 0.72rem }
  .mark :global(svg) { width: 16px; height: 16px }
}
