h2 { margin: 0 0 0.6rem; font: italic 1.3rem var(--font-heading); color: #9c241b }
ul { margin: 0; padding: 0; list-style: none }

li {
  display: flex;
  align-items: center;
  justify-content: space-between;
  gap: 0.25rem;
  margin: 0;
  padding: 0.5rem 0;
  border-top: 1px dotted #a8987a;
}

b { display: block; font: 1.05rem/1.2 var(--font-heading) }
small, .so-far { font-size: 0.72rem; color: #65563f }
.so-far { font-variant-numeric: tabular-nums }

.stamp {
  display: grid;
  flex: none;
  place-items: center;
  width: 2rem;
  height: 2rem;
  border: 4px double #b32d22;
  border-radius: 50%;
  color: #b32d22;
  rotate: -12deg;
}

@media (prefers-reduced-motion: no-preference) {
  .stamp { animation: stamp 0.3s ease-in }
}

@keyframes stamp {
  from { opacity: 0; scale: 3 }
}

@media (height < 44rem) {
  li { padding: 0.2rem 0 }
}
