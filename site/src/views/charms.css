.charms { display: inline-flex; gap: calc(var(--badge, 22px) / 8) }

.charm {
  display: inline-grid;
  flex: none;
  place-content: center;
  width: var(--badge, 22px);
  height: var(--badge, 22px);
  border-radius: 50%;
  color: #fff;
  font-size: calc(var(--badge, 22px) * 0.6);
}

.charm :global(svg) { width: 1em; height: 1em }

.is-cushion { background: #3f7d3c }
.is-silver { background: #55798d }
.is-frill { background: #7d55a3 }
.is-bloom { background: #c9426f }
.unlit { background: #24392e14; color: #24392e40 }

/* What's deduced is in pencil, to tell it from what's been seen. */
.genes { color: var(--pencil); font: italic 600 1rem/1.3 var(--font-heading); white-space: nowrap }

/* High contrast would drop the discs, which are all that tells a lit badge from an unlit one. */
@media (forced-colors: active) {
  .charm { forced-color-adjust: none; box-shadow: inset 0 0 0 1px CanvasText }
  .unlit { background: none; color: CanvasText; opacity: 0.3; box-shadow: none }
}
