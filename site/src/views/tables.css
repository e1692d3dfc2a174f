.stops :global(table) { width: 100%; table-layout: fixed }
.stops :global(:is(tr, th)) { --row-background: var(--sheet); background: var(--sheet) }

.stops :global(:is(td, th)) {
  height: auto;
  padding: 6px 2px;
  text-align: center;
  vertical-align: middle;
  white-space: normal;
}

.stops :global(th) { color: var(--ink); font: 700 0.9rem/1.1 var(--font-heading) }
.stops :global(:is(td, th):first-child) { width: 18%; text-align: left }

@media (max-width: 700px) {
  .stops :global(:is(td, th)) { padding: 4px 1px }
  .stops :global(th) { font-size: 0.72rem }
}
