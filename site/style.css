@import "stet/look";
@import "./notices.css";

@palette { color: #a8342a; gray: warm }

/* The page is a printed timetable: cream paper, green ink and a red tram. */
:root {
  --font-heading: "Iowan Old Style", "Palatino Linotype", Palatino, Georgia, "Liberation Serif", serif;
  --radius: 10px;
  --paper: #f6efdd;
  --sheet: #fffcf3;
  --ink: #24392e;
  --faint-ink: #5d6657;
  --pencil: #3c4f7a;
  --rule: #ddd2b6;
  --tram-red: #a8342a;
  --gold: #e9b43c;
  --lift: 0 1px 2px rgb(60 45 10 / 0.12), 0 6px 18px rgb(60 45 10 / 0.1);
}

:root, .light {
  --background: var(--paper);
  --foreground: var(--ink);
  --muted-foreground: var(--faint-ink);
}

/* The scroll bar is always there. If it came as a day lengthened the page, it would shift it all. */
html { min-height: calc(100% + 1px) }

h1, h2, h3, p { margin: 0 }
h1, h2, h3 { font-family: var(--font-heading) }

/* A family's name may be one long word. */
h2, p, .toast, [role="menuitem"] { overflow-wrap: anywhere }
[role="menuitem"] { white-space: normal }

/* Each station's colors, for its sky and for whatever else stands for it. */
.at-orchard { --sky: #fbd9a0; --horizon: #fdf1cf; --tint: #f7ecc2 }
.at-ferns { --sky: #b9d0c5; --horizon: #e0ebdf; --tint: #d8e7d2 }
.at-meadow { --sky: #93c8ec; --horizon: #e6f3f2; --tint: #e7eec4 }
.at-clouds { --sky: #bcc4cd; --horizon: #e4e7ea; --tint: #e4e2ea }
.at-summit { --sky: #3f6fc0; --horizon: #c5def5; --tint: #cddcf6 }
