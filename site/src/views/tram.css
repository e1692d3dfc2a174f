.tram {
  display: flex;
  flex: 1 1 clamp(240px, 23vw, 320px);
  flex-direction: column;
  justify-content: center;
  max-width: 420px;
  margin: 0 auto;
  padding-top: 24px;
}

.car {
  position: relative;
  padding: 16px 12px 0;
  border-radius: 16px 16px 10px 10px;
  background: linear-gradient(#bd4034, #962b22);
  box-shadow: var(--lift);
}

/* These are the roof, and the pickup on top of it. */
.car::before {
  content: "";
  position: absolute;
  inset: -6px -4px auto;
  z-index: 1;
  height: 14px;
  border: 1.5px solid #c9b98f;
  border-radius: 14px 14px 4px 4px;
  background: var(--sheet);
}

.car::after {
  content: "";
  position: absolute;
  top: -20px;
  left: calc(50% - 12px);
  width: 24px;
  height: 24px;
  border: 2.5px solid #3d3a38;
  rotate: 45deg;
}

ul {
  display: grid;
  grid-template-columns: repeat(3, minmax(0, 1fr));
  gap: 8px;
  margin: 0;
  padding: 0;
  list-style: none;
}

.window {
  position: relative;
  margin: 0;
  overflow: hidden;
  border: 2px solid var(--gold);
  border-radius: 22px 22px 5px 5px;
  background: #f3ead0;
  --marker-inset: 5px auto auto 5px;
}

.window button {
  display: block;
  width: 100%;
  padding: 0;
  border-radius: 0;
  opacity: 1;
  cursor: pointer;
}

.window button:focus-visible { outline-offset: -4px }
.window:has([aria-pressed="true"]) { border-color: var(--ink); background: #ffe08a }

svg { display: block; width: 100%; height: 100px }
.spare { opacity: 0.25 }

.name, .spare-label {
  display: grid;
  place-content: center;
  height: 36px;
  padding: 0 2px;
  overflow: hidden;
  font: italic 600 0.88rem/1.05 var(--font-heading);
  text-align: center;
  overflow-wrap: anywhere;
  white-space: normal;
}

.spare-label { color: var(--faint-ink); font-weight: 400 }

h2 {
  padding: 9px 0 11px;
  color: #ffe9ab;
  font-size: 0.85rem;
  letter-spacing: 0.12em;
  text-align: center;
  text-transform: uppercase;
}

.wheels {
  display: flex;
  gap: 6px;
  height: 22px;
  padding: 0 26px;
  overflow: hidden;
  border-bottom: 3px solid #3d3a38;
  align-items: end;
}

.wheels i {
  width: 32px;
  height: 32px;
  border: 4px solid #3d3a38;
  border-radius: 50%;
  background: repeating-conic-gradient(#3d3a38 0 12deg, #0000 0 45deg);
}

.wheels i:nth-child(3) { margin-left: auto }

@media (max-width: 700px) {
  .tram { padding-top: 6px }
  .car::after { display: none }
  svg { height: 58px }
  .name, .spare-label { height: 24px; font-size: 0.8rem }
  h2 { padding: 3px 0 4px; font-size: 0.75rem }
  .wheels { height: 14px }
}

@media (prefers-reduced-motion: no-preference) {
  .moving .car { animation: rattle 0.22s ease-in-out infinite alternate }
  .moving .wheels i { animation: roll 0.9s linear infinite }
}

@keyframes rattle { to { translate: 0 2px } }
@keyframes roll { to { rotate: 360deg } }
