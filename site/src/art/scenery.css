.scenery { position: absolute; inset: 0; width: 100%; height: 350px }

@media (max-width: 700px) {
  /* The ground runs on below the view, behind the bed's second row. */
  .scenery { height: 270px; overflow: visible }
}
