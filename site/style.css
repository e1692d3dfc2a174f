@import "stet/look";

@palette { color: #a8342a; gray: warm }

/* The page is a printed timetable: cream paper, green ink and a red tram. */
:root {
  --font-heading: "Iowan Old Style", "Palatino Linotype", Palatino, Georgia, "Liberation Serif", serif;
  --radius: 10px;
  --paper: #f6efdd;
  --sheet: #fffcf3;
  --ink: #24392e;
  --faint-ink: #5d6657;
  --pencil: #3c4f7a;
  --rule: #ddd2b6;
  --tram-red: #a8342a;
  --gold: #e9b43c;
  --lift: 0 1px 2px rgb(60 45 10 / 0.12), 0 6px 18px rgb(60 45 10 / 0.1);
}

:root, .light {
  --background: var(--paper);
  --foreground: var(--ink);
  --muted-foreground: var(--faint-ink);
}

/* The scroll bar is always there. If it came as a day lengthened the page, it would shift it all. */
html { min-height: calc(100% + 1px) }

h1, h2, h3, p { margin: 0 }
h1, h2, h3 { font-family: var(--font-heading) }

/* A family's name may be one long word. */
h2, p, .toast, [role="menuitem"] { overflow-wrap: anywhere }
[role="menuitem"] { white-space: normal }

/* Each station's colors, for its sky and for whatever else stands for it. */
.at-orchard { --sky: #fbd9a0; --horizon: #fdf1cf; --tint: #f7ecc2 }
.at-ferns { --sky: #b9d0c5; --horizon: #e0ebdf; --tint: #d8e7d2 }
.at-meadow { --sky: #93c8ec; --horizon: #e6f3f2; --tint: #e7eec4 }
.at-clouds { --sky: #bcc4cd; --horizon: #e4e7ea; --tint: #e4e2ea }
.at-summit { --sky: #3f6fc0; --horizon: #c5def5; --tint: #cddcf6 }

/*
  Notices hang from --hook (see app.css), which is clear of the ticket and the stops however those
  are laid out. A browser that has no anchors leaves them at the window's foot.
*/
@supports (anchor-name: --hook) {
  .toasts {
    position: absolute !important;
    position-anchor: --hook;
    max-width: anchor-size(width);
    --toasts-inset: anchor(top) anchor(right) auto auto;
  }

  /* Stet says here that a save has failed. It stays at the foot, unless the stops may be there. */
  #notices { left: anchor(--hook left) }

  @media (max-height: 520px) {
    #notices {
      position: absolute;
      position-anchor: --hook;
      inset: calc(anchor(top) + 8px) auto auto anchor(left);
      max-width: max(15rem, anchor-size(width) - 22rem);
    }
  }
}

/* A phone has little sky, so they're packed closer, to keep off the bed. */
@media (max-width: 700px) {
  .toast { padding-block: 5px; line-height: 1.25 }
}

/* The day's news has a line for each planting. */
.toast { white-space: pre-line }

/*
  Stet moves the notices into whichever dialog is open. There they have a strip of their own at the
  top of the window, and scroll if they outgrow it. Every dialog leaves the strip free, so that no
  button moves when one comes.
*/
dialog {
  --strip: clamp(3rem, 14dvh, 7rem);
  inset-block: var(--strip) 8px;
  max-height: calc(100dvh - var(--strip) - 8px);
  margin-block: auto;
}

dialog :is(.toasts, #notices) {
  position: fixed !important;
  position-anchor: auto;
  inset: 4px 8px auto !important;
  width: fit-content;
  max-width: calc(100vw - 16px);
  max-height: calc(var(--strip) - 8px) !important;
  margin: 0 auto;
  overflow-y: auto;
}

dialog .toast { width: min(34rem, 100vw - 16px); padding-block: 5px; line-height: 1.25 }
dialog .toast:last-of-type { order: -1 }

@media (max-width: 700px) {
  dialog :is(.toast, #notices) { gap: 2px; padding-inline: 8px 4px; font-size: 0.72rem }
}

/* If a save has failed too, the two share the strip. */
dialog:has(.toast):has(#notices > *) :is(.toasts, #notices) { width: calc(50vw - 12px) }
dialog:has(.toast):has(#notices > *) .toast { width: auto }
dialog:has(.toast) #notices { margin-left: 0 }
dialog:has(#notices > *) .toasts { margin-right: 0 }
