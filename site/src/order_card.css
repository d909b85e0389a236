.order-card { display: grid; gap: 0.7rem; padding: 0.9rem }

h2 { margin: 0; font: italic 1.3rem var(--font-heading); color: #9c241b }

.score { display: flex; flex-wrap: wrap; align-items: baseline; justify-content: space-between; gap: 0 0.6rem; margin: 0; white-space: nowrap }
.score b { font: 1.15rem var(--font-heading); font-variant-numeric: lining-nums }
.score span { color: #65563f }

.wanted { display: flex; gap: 0.3rem; margin: 0; padding: 0; list-style: none }

li {
  position: relative;
  display: grid;
  flex: none;
  place-items: center;
  width: 2.5rem;
  height: 2.5rem;
  margin: 0;
  border: 2px dashed #8d7b59;
  border-radius: 50%;
  font-weight: 600;
}

.ticked { border: 2px solid #b8860f; background: var(--gold) }

.tick {
  position: absolute;
  inset: -0.4rem -0.3rem auto auto;
  display: grid;
  padding: 0.1rem;
  border-radius: 50%;
  background: #b32d22;
  color: #fff;
  font-size: 0.7rem;
}

.order-card button { padding-inline: 0.5rem; border-color: #8d7b59; background: none; color: inherit }
.order-card .next { border-color: #9c241b; background: #b32d22; color: #fff }

@media (width < 64rem) or (orientation: portrait) {
  .order-card { grid-template-columns: auto 1fr auto; align-items: center; gap: 0.5rem; padding: 0.5rem 0.7rem 0.6rem }
  h2 { font-size: 1.1rem }
  .score { grid-column: span 2; justify-content: end }
  .wanted { grid-column: span 2 }
  .score b { font-size: 1rem }
  li { width: 2.25rem; height: 2.25rem }
  .next { grid-column: 1 / -1 }
}
