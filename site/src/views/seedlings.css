.seedlings {
  display: grid;
  grid-template-columns: minmax(0, 1fr);
  gap: 4px;
  padding-top: 10px;
  border-top: 1px solid var(--rule);
  --planting-height: 80px;
  --badge: 15px;
}

h3 { font-size: 1.25rem }
p, small { color: var(--faint-ink) }
strong, small { display: block; line-height: 1.2; overflow-wrap: anywhere }
strong { font: italic 700 1.05rem/1.15 var(--font-heading) }

@media (max-width: 700px) {
  .seedlings { --planting-height: 62px; --badge: 10px }
  strong { font-size: 0.85rem }
  .origin { font-size: 0.65rem }
}
