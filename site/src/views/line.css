.line {
  position: relative;
  align-self: start;
  overflow: hidden;
  border-radius: 16px;
  background: linear-gradient(#4f80cb, #cfe5f5 45%);
  box-shadow: var(--lift);
}

svg { display: block; width: 100% }

.halt {
  position: absolute;
  display: grid;
  justify-items: center;
  gap: 3px;
  width: max-content;
  margin-top: 5px;
  padding: 4px 11px 6px;
  translate: -50% 0;
  border: 2px solid var(--ink);
  border-radius: 8px;
  background: var(--sheet);
  color: var(--ink);
  font: 700 1rem/1.15 var(--font-heading);
  box-shadow: 0 2px 5px #0004;
  cursor: pointer;
}

.halt:hover { background: #ffe9ab }
.halt[aria-current] { background: var(--ink); color: var(--paper) }

.tufts { display: flex; align-items: end; gap: 3px; height: 9px }
.tufts i { width: 11px; height: 3px; border-radius: 6px 6px 1px 1px; background: #a58e72 }
.tufts .planted { height: 9px; background: #55a043 }
.tufts .silver { background: #cfe0e2; box-shadow: inset 0 0 0 1px #6f9198 }

@media (prefers-reduced-motion: no-preference) {
  .little-tram { transition: translate 650ms ease-in-out }
}

/* A phone has no room for the mountain, so the stops are in a row, from the valley up. */
@media (max-width: 900px) {
  .line {
    display: flex;
    flex-direction: row-reverse;
    gap: 4px;
    overflow: visible;
    background: none;
    box-shadow: none;
  }

  svg { display: none }

  .halt {
    position: static;
    flex: 1;
    align-content: space-between;
    width: 0;
    margin: 0;
    padding: 6px 2px;
    translate: none;
    border-width: 1px;
    background: var(--tint);
    font-size: 0.9rem;
    text-align: center;
    white-space: normal;
    box-shadow: none;
  }

  .tufts i { width: 8px }
}

@media (forced-colors: active) {
  /* The picture keeps its sky, and the buttons take the player's colors. */
  .line { forced-color-adjust: none }
  .halt:not([aria-current]) { forced-color-adjust: auto }
  .halt[aria-current] { border-color: CanvasText; background: CanvasText; color: Canvas }

  /* The tufts keep their colors, with an edge, on a ground of their own. */
  .tufts { forced-color-adjust: none; border-radius: 2px; outline: 2px solid Canvas; background: Canvas }
  .tufts i { box-shadow: inset 0 0 0 1px CanvasText }
  .tufts .silver { box-shadow: inset 0 0 0 2px CanvasText }
}
