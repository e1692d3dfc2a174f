.planting {
  position: relative;
  display: grid;
  place-content: center stretch;
  justify-items: center;
  gap: 2px;
  width: 100%;
  height: var(--planting-height, 104px);
  padding: 3px 0 4px;
  border: 2px solid #0000;
  border-radius: 10px;
  background: var(--tint);
}

svg {
  display: block;
  width: 100%;
  height: calc(var(--planting-height, 104px) - var(--badge, 22px) - 13px);
}

.lovely { border-color: var(--gold) }
.heart { position: absolute; top: 1px; right: 5px; color: #c9426f; font: 1.05em/1.1 serif }

.untried {
  border: 2px dashed var(--rule);
  background: none;
  color: #8a8064;
  font: italic 1.4rem var(--font-heading);
}

/* High contrast would show the clear border that only a lovely planting should have. */
@media (forced-colors: active) {
  .planting { border-width: 1px }
  .lovely { border: 3px solid Highlight }
}
