.page {
  position: relative;
  display: grid;
  grid-template-columns: minmax(0, 1fr);
  gap: 10px;
  max-width: 1360px;
  margin: 0 auto;
  padding: 12px 20px 48px;
}

.masthead { display: flex; flex-wrap: wrap; align-items: center; gap: 6px 10px }
h1 { margin-right: auto; font-size: 1.75rem }
.wait { background: var(--ink); color: var(--paper) }
.wait:hover { background: #3a5747 }

.day {
  margin: 0 4px 0 10px;
  font: 700 1.25rem var(--font-heading);
  font-variant-numeric: tabular-nums;
  text-align: right;
}

/* The date has room for three digits from the start, so that nothing moves as it gains one. */
.day::after { content: "Day 000"; display: block; height: 0; overflow: hidden; visibility: hidden }

.board { display: grid; grid-template-columns: minmax(270px, 29%) minmax(0, 1fr); gap: 14px }

.work {
  display: flex;
  flex-direction: column;
  gap: 12px;
  min-width: 0;
  margin: 0;
  padding: 0;
  border: 0;
  /* For notices.css. */
  anchor-name: --work;
}

.bench { display: flex; flex: 1; flex-wrap: wrap-reverse; gap: 12px }

@media (max-width: 900px) {
  .masthead { column-gap: 4px }
  .masthead .ghost { padding-inline: 8px }
  .board { grid-template-columns: minmax(0, 1fr); gap: 8px }
}

@media (max-width: 700px) {
  .page { padding-inline: 10px }
  h1 { width: 100%; font-size: 1.55rem }
  .masthead { gap: 4px 0 }
  .masthead .ghost { padding-inline: 0 8px }
  .day { margin: 0 8px 0 auto; font-size: 1.05rem }
}
