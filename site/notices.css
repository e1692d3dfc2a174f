/*
  Where notices go. .toasts is the list of the game's own, and #notices is where Stet says that a
  save has failed.

  Stet gives .toasts its position, inset and max-height in a style attribute, which only !important
  can override.
*/

/*
  --hook marks the top of the stop's picture, which is the top of --work in src/app.css. Once that
  has scrolled away it slides down this rail, to stay at the top of the window.
*/
.notice-rail {
  position: absolute;
  inset: anchor(--work top) anchor(--work right) 0 anchor(--work left);
  pointer-events: none;
}

.notice-rail::before {
  content: "";
  position: sticky;
  top: 0;
  display: block;
  height: 1px;
  margin-inline: 6px;
  anchor-name: --hook;
  /* Else Chromium paints the notices as if this had never slid, which only a picture shows. */
  will-change: transform;
}

/*
  Notices hang from --hook, which is clear of the ticket and the stops however those are laid out.
  A browser that has no anchors leaves them at the window's foot.
*/
@supports (anchor-name: --hook) {
  .toasts {
    /* Stet's is fixed, and these have to scroll with the sky. */
    position: absolute !important;
    position-anchor: --hook;
    max-width: anchor-size(width);
    --toasts-inset: anchor(top) anchor(right) auto auto;
  }

  /* This stays at the foot, unless the stops may be there. */
  #notices { left: anchor(--hook left) }

  @media (max-height: 520px) {
    #notices {
      position: absolute;
      position-anchor: --hook;
      inset: calc(anchor(top) + 8px) auto auto anchor(left);
      max-width: max(15rem, anchor-size(width) - 22rem);
    }
  }
}

/* A phone has little sky, so they're packed closer, to keep off the bed. */
@media (max-width: 700px) {
  .toast { padding-block: 5px; line-height: 1.25 }
}

/* The day's news has a line for each planting. */
.toast { white-space: pre-line }

/*
  Stet moves the notices into whichever dialog is open. There they have a strip of their own at the
  top of the window, and scroll if they outgrow it. Every dialog leaves the strip free, so that no
  button moves when one comes.
*/
dialog {
  --strip: clamp(3rem, 14dvh, 7rem);
  inset-block: var(--strip) 8px;
  max-height: calc(100dvh - var(--strip) - 8px);
  margin-block: auto;
}

dialog :is(.toasts, #notices) {
  /* This has to outrank the !important above. */
  position: fixed !important;
  position-anchor: auto;
  /* Stet's inset and height would put the list over the dialog. */
  inset: 4px 8px auto !important;
  max-height: calc(var(--strip) - 8px) !important;
  width: fit-content;
  max-width: calc(100vw - 16px);
  margin: 0 auto;
  overflow-y: auto;
}

dialog .toast { width: min(34rem, 100vw - 16px); padding-block: 5px; line-height: 1.25 }
dialog .toast:last-of-type { order: -1 }

@media (max-width: 700px) {
  dialog :is(.toast, #notices) { gap: 2px; padding-inline: 8px 4px; font-size: 0.72rem }
}

/* If a save has failed too, the two share the strip. */
dialog:has(.toast):has(#notices > *) :is(.toasts, #notices) { width: calc(50vw - 12px) }
dialog:has(.toast):has(#notices > *) .toast { width: auto }
dialog:has(.toast) #notices { margin-left: 0 }
dialog:has(#notices > *) .toasts { margin-right: 0 }
