.gallery {
  display: grid;
  width: 100%;
  grid-template-columns: repeat(5, minmax(0, 1fr));
  gap: 8px;
  margin: 14px 0;
  padding: 0;
  list-style: none;
  text-align: center;
  --planting-height: 160px;
}

.gallery li { display: grid; align-content: start; margin: 0; line-height: 1.25 }
.gallery strong { margin-top: 5px; font-family: var(--font-heading); font-size: 1.05em }
small { color: var(--faint-ink) }

@media (max-width: 700px) {
  .gallery { gap: 3px; font-size: 0.72rem; --planting-height: 72px; --badge: 11px }
}
