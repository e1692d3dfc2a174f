.stop {
  position: relative;
  display: flex;
  flex-direction: column;
  min-height: 410px;
  overflow: hidden;
  border-radius: 16px;
  background: linear-gradient(var(--sky), var(--horizon) 200px);
  box-shadow: var(--lift);
}

/* The sign is in enamel, as a station's would be. */
.sign {
  position: relative;
  align-self: start;
  margin: 14px;
  padding: 9px 16px 10px;
  border-radius: 9px;
  outline: 1.5px solid var(--paper);
  outline-offset: -5px;
  background: var(--ink);
  color: var(--paper);
  box-shadow: var(--lift);
}

h2 { font-size: 1.5rem; color: inherit }
h2 small { margin-left: 10px; font-size: 0.95rem; font-weight: 400; color: #d5dcc4 }

.weather { display: flex; flex-wrap: wrap; gap: 2px 14px; font-size: 0.8rem }
.gauge, .pips { display: inline-flex; align-items: center; gap: 4px }
.pips { gap: 2px }
.pips i { width: 7px; height: 7px; border-radius: 50%; background: #54685b }
.pips .lit { background: var(--gold) }

.bed {
  position: relative;
  outline: none;
  display: flex;
  flex-wrap: wrap;
  margin: auto 0 0;
  padding: 0;
  list-style: none;
}

/* Each plot paints its own length of soil and wall, so the bed can wrap into terraces. */
.plot {
  flex: 1 0 20%;
  min-width: 0;
  margin: 0 -0.5px;
  background:
    linear-gradient(#0000 calc(100% - 1.5px), #0002 0) bottom / 100% 22px,
    linear-gradient(90deg, #0002 1.5px, #0000 0) 0 calc(100% - 22px) / 25% 22px repeat-x,
    linear-gradient(90deg, #0000 48%, #0002 0 52%, #0000 0) 0 100% / 25% 22px repeat-x,
    linear-gradient(#b9ad98, #998d7b) bottom / 100% 44px no-repeat,
    linear-gradient(#6a4a33, #43301f) bottom / 100% 70px no-repeat;
  background-repeat: no-repeat, repeat-x, repeat-x, no-repeat, no-repeat;
}

.plot button {
  position: relative;
  display: block;
  width: 100%;
  padding: 0;
  border-radius: 12px;
  opacity: 1;
  cursor: pointer;
  --marker-inset: auto auto 33px calc(50% - 10px);
}

.plot button:hover { background: none }
.plot button:focus-visible { outline-offset: -3px }
.plot svg { display: block; width: 100%; height: 130px; overflow: visible; pointer-events: none }

.plot [aria-pressed="true"] { background: radial-gradient(closest-side, #fff8, #fff0) }
.plot [aria-pressed="true"]:hover { background: radial-gradient(closest-side, #fffa, #fff0) }
.plot [aria-pressed="true"] .tag { background: #ffd766; outline: 2px solid var(--ink) }
.plot button:hover .tag { background: #ffe9ab }

.hole { fill: #2c1e12; opacity: 0.6 }
.plus { fill: #fff5; stroke: #fff; stroke-width: 2.5; stroke-linecap: round }
.vacant .tag { background: #4b3a29; color: var(--paper); font-style: normal }
.plot .vacant:hover .tag { background: var(--ink) }
.vacant:not(.inviting) :is(.plus, .tag) { visibility: hidden }

.tag {
  display: block;
  width: fit-content;
  max-width: 94%;
  margin: 16px auto 6px;
  padding: 2px 9px;
  overflow: hidden;
  border-radius: 4px;
  background: var(--sheet);
  font: italic 600 0.95rem/20px var(--font-heading);
  text-overflow: ellipsis;
  white-space: nowrap;
  box-shadow: 0 1px 2px #0005;
}

/*
  A gravel path runs below the wall, and keeps its button clear of the plots and the notices. That's
  on the left, away from the yes of its question, which a double press might otherwise hit.
*/
.path {
  position: relative;
  display: flex;
  padding: 20px 14px 8px;
  background:
    linear-gradient(#0003, #0000 7px),
    radial-gradient(#0002 1px, #0000 1.6px) 0 0 / 17px 13px,
    radial-gradient(#fff8 1px, #0000 1.6px) 5px 4px / 23px 11px,
    var(--rule);
}

.weed { border: 1.5px solid var(--ink); background: var(--sheet); color: var(--ink) }
.weed:enabled:hover { background: #ffe9ab }

@media (max-width: 700px) {
  .stop { min-height: 444px }
  .path { padding-inline: 8px }
  .sign { margin: 8px; padding: 6px 12px 8px }
  h2 { font-size: 1.2rem }
  .plot { flex-basis: 33% }
  .plot svg { height: 76px }
  .tag { font-size: 0.85rem }
}

@media (forced-colors: active) {
  /* The picture keeps its sky, and what's in front of it takes the player's colors. */
  .stop { forced-color-adjust: none }
  .sign, .bed, .path { forced-color-adjust: auto }

  .pips i { width: 9px; height: 9px; border: 1px solid }
  .pips .lit { background: CanvasText }

  /* Highlight may be see-through, and the scenery is behind it. */
  .plot button[aria-pressed="true"] .tag {
    outline-color: CanvasText;
    background: linear-gradient(Highlight, Highlight) Canvas;
    color: HighlightText;
  }
}
