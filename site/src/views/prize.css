.prize {
  width: min(980px, 100vw - 16px);
  max-width: none;
  border: 3px double var(--gold);
  background: var(--sheet);
  text-align: center;
}

.prize > :global(*) { justify-self: center; margin-inline: auto }

h2 { font-size: clamp(1.4rem, 4vw, 2.1rem) }
.pedigree { color: var(--faint-ink) }
button { margin-top: 14px }
