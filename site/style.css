@import "stet/look";

@palette { color: #a8342a; gray: warm }

/* The page is a printed timetable: cream paper, green ink and a red tram. */
:root {
  --font-heading: "Iowan Old Style", "Palatino Linotype", Palatino, Georgia, "Liberation Serif", serif;
  --radius: 10px;
  --paper: #f6efdd;
  --sheet: #fffcf3;
  --ink: #24392e;
  --faint-ink: #5d6657;
  --rule: #ddd2b6;
  --tram-red: #a8342a;
  --gold: #e9b43c;
  --lift: 0 1px 2px rgb(60 45 10 / 0.12), 0 6px 18px rgb(60 45 10 / 0.1);
}

body { background: var(--paper); color: var(--ink) }
h1, h2, h3, p { margin: 0 }
