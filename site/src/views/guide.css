.guide { display: flex; align-items: center; gap: 6px 14px; min-height: 48px }

.aim { flex: 0 0 max(270px, 29%) }
.aim strong { font: 700 1.08rem/1.2 var(--font-heading) }
.aim p { color: var(--faint-ink); font-size: 0.85rem }
.hearts { margin-right: 8px; color: #d3c6a4; font: 1.05rem/1 serif; letter-spacing: 2px }
.won { color: #c9426f }

/* The advice is on a tram ticket, with a notch punched in each end. */
.advice {
  display: flex;
  flex: 1;
  align-items: center;
  align-self: stretch;
  padding: 5px 22px;
  border-radius: 6px;
  background:
    radial-gradient(circle at left, var(--paper) 8px, #0000 8.5px),
    radial-gradient(circle at right, var(--paper) 8px, #0000 8.5px),
    #fbdf94;
  font: italic 1.1rem/1.2 var(--font-heading);
}

.instructions { width: min(620px, 100vw - 16px); max-width: none; background: var(--sheet) }
.instructions header { display: flex; align-items: center; justify-content: space-between }
.instructions h2 { font-size: 1.6rem }
.instructions p { margin-top: 10px }

.charm-list { display: grid; gap: 5px; margin: 10px 0 0; padding: 0; list-style: none }
.charm-list li { display: flex; align-items: center; gap: 8px; margin: 0 }

@media (max-width: 900px) {
  .guide { flex-direction: column; align-items: stretch }
  .aim { flex: none }
  .advice { flex: none; min-height: 66px; font-size: 0.98rem }
}

@media (forced-colors: active) {
  .hearts { forced-color-adjust: none; color: Canvas; -webkit-text-stroke: 0.5px CanvasText }
  .won { color: CanvasText }
  .advice { outline: 1px solid }
}
