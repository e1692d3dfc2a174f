/* It's in the same enamel as the station's sign, so it reads the same in any weather. */
.marker {
  position: absolute;
  inset: var(--marker-inset);
  display: grid;
  place-content: center;
  width: 20px;
  height: 20px;
  border: 1.5px solid var(--paper);
  border-radius: 50%;
  background: var(--ink);
  color: var(--paper);
  font: 700 13px/1 var(--font-sans);
  box-shadow: 0 1px 2px #0005;
}
