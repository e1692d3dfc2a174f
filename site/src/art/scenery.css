.scenery { position: absolute; inset: 0; width: 100%; height: 350px }

@media (max-width: 700px) {
  .scenery { height: 270px }
}
