ul {
  position: absolute;
  inset: 0;
  z-index: 2;
  container-type: size;
  margin: 0;
  padding: 0;
  list-style: none;
  pointer-events: none;
}

li {
  position: absolute;
  margin: 0;
  translate: -50% -50%;
  font: 700 max(0.875rem, 2.7cqw) / 1 var(--font-sans);
}

/* The least width keeps a small circle's halo clear of its figure. */
.halos li {
  min-width: 2em;
  aspect-ratio: 1;
  border: 2px solid #fffdf7;
  border-radius: 50%;
  box-shadow: 0 0 0.6em 0.15em rgb(255 246 200 / 0.8), inset 0 0 0.4em rgb(255 246 200 / 0.7);
}

.shares li {
  padding: 0.2em 0.4em;
  border: 1px solid var(--cream);
  border-radius: 1em;
  background: #101a2a;
  color: #fff;
}

.units li {
  color: #2a1400;
  -webkit-text-stroke: 0.22em #ffe9a8;
  paint-order: stroke;
}

/* A high-contrast theme draws an outline in the figure's own ink, and drops a halo's glow. It leaves
   the broth dark, so a halo needs both the theme's ink and its paper. */
@media (forced-colors: active) {
  .units li { padding: 0 0.1em; border-radius: 0.3em; background: Canvas; -webkit-text-stroke: 0 }
  .halos li { forced-color-adjust: none; border-color: CanvasText; box-shadow: 0 0 0 2px Canvas }
}
