@import "stet/look";

@palette { color: #a8342a; gray: warm }

/* The page is a printed timetable: cream paper, green ink and a red tram. */
:root {
  --font-heading: "Iowan Old Style", "Palatino Linotype", Palatino, Georgia, "Liberation Serif", serif;
  --radius: 10px;
  --paper: #f6efdd;
  --sheet: #fffcf3;
  --ink: #24392e;
  --faint-ink: #5d6657;
  --rule: #ddd2b6;
  --tram-red: #a8342a;
  --gold: #e9b43c;
  --lift: 0 1px 2px rgb(60 45 10 / 0.12), 0 6px 18px rgb(60 45 10 / 0.1);
}

:root, .light {
  --background: var(--paper);
  --foreground: var(--ink);
  --muted-foreground: var(--faint-ink);
}

h1, h2, h3, p { margin: 0 }
h1, h2, h3 { font-family: var(--font-heading) }

/* A family's name may be one long word. */
h2, p, .toast, [role="menuitem"] { overflow-wrap: anywhere }
[role="menuitem"] { white-space: normal }

/* Each station's colors, for its sky and for whatever else stands for it. */
.at-orchard { --sky: #fbd9a0; --horizon: #fdf1cf; --tint: #f7ecc2 }
.at-ferns { --sky: #b9d0c5; --horizon: #e0ebdf; --tint: #d8e7d2 }
.at-meadow { --sky: #93c8ec; --horizon: #e6f3f2; --tint: #e7eec4 }
.at-clouds { --sky: #bcc4cd; --horizon: #e4e7ea; --tint: #e4e2ea }
.at-summit { --sky: #3f6fc0; --horizon: #c5def5; --tint: #cddcf6 }

/* Notices go in the sky, or on a phone over the advice, to keep clear of the buttons. */
.toasts { --toasts-inset: 8rem max(2rem, 50vw - 650px) auto auto }

@media (max-width: 900px) {
  .toasts { --toasts-inset: 6.5rem 0.5rem auto auto }
}

/* The day's news has a line for each planting. */
.toast { white-space: pre-line }
