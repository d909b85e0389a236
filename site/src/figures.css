ul {
  position: absolute;
  inset: 0;
  z-index: 2;
  container-type: size;
  margin: 0;
  padding: 0;
  list-style: none;
  pointer-events: none;
}

li {
  position: absolute;
  margin: 0;
  translate: -50% -50%;
  font: 700 max(0.875rem, 2.7cqw) / 1 var(--font-sans);
}

.units li {
  color: #2a1400;
  -webkit-text-stroke: 0.22em #ffe9a8;
  paint-order: stroke;
}
