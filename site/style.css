@import "stet/look";

@palette { color: #f0b429; gray: warm }

:root {
  --font-heading: "Iowan Old Style", "Palatino Linotype", Palatino, Georgia, "Liberation Serif", serif;
  --gold: #f7c64f;
  --cream: #f4efe3;
  --faint: #aeb8c8;
  --rule: rgb(244 239 227 / 0.16);
  background: #101a2a;
}

/* The bowl stands on an indigo cloth. Where things go on it is under Layouts, at the end. */
.counter {
  min-height: 100dvh;
  overflow: clip;
  color: var(--cream);
  background:
    repeating-linear-gradient(0deg, rgb(255 255 255 / 0.018) 0 1px, transparent 1px 4px),
    repeating-linear-gradient(90deg, rgb(0 0 0 / 0.09) 0 1px, transparent 1px 3px),
    radial-gradient(ellipse at 38% 20%, #263d5e, #101a2a 80%);
}

/* A layout hides the title by making it absolute, since only then is it clipped. A screen reader
   still finds it. */
.counter > header { grid-area: title; position: var(--title-position); clip: rect(0 0 0 0) }
.counter > header p { margin: 0.6rem 0 0; color: var(--faint) }
.counter > aside { grid-area: aside; position: relative; display: flex; flex-direction: column; gap: 1.5rem }

h1 { margin: 0; font-size: 2.6rem; font-weight: 400; line-height: 1; color: var(--gold) }
h1 span { white-space: nowrap }
h1 em { font-size: 0.6em; color: var(--cream) }

.bowl {
  grid-area: bowl;
  position: relative;
  align-self: center;
  border-radius: 50%;
  user-select: none;
  -webkit-user-select: none;
  box-shadow: 1.2rem 1.8rem 3rem rgb(0 0 0 / 0.6), 0.2rem 0.4rem 0.6rem rgb(0 0 0 / 0.5);
}

.bowl canvas {
  display: block;
  width: 100%;
  aspect-ratio: 1;
  cursor: none;
  touch-action: none;
  -webkit-tap-highlight-color: transparent;
}

.bowl canvas:focus-visible { outline: none }
.bowl:has(:focus-visible) { outline: 2px solid var(--gold); outline-offset: 4px }

.steam { position: absolute; inset: 0; pointer-events: none }

.steam i {
  position: absolute;
  width: 45%;
  height: 55%;
  background:
    radial-gradient(22% 48% at 35% 50%, rgb(255 245 230 / 0.13), transparent),
    radial-gradient(30% 32% at 62% 34%, rgb(255 245 230 / 0.1), transparent);
  opacity: 0;
}

.steam i:nth-child(1) { inset: 30% auto auto 10% }
.steam i:nth-child(2) { inset: 38% auto auto 42%; --delay: -4s; --curl: -35deg }
.steam i:nth-child(3) { inset: 12% auto auto 32%; --delay: -7.5s }

@media (prefers-reduced-motion: no-preference) {
  .steam i { animation: steam 11s linear var(--delay, 0s) infinite }
}

@keyframes steam {
  35% { opacity: 1 }
  to { transform: translate(10%, -40%) rotate(var(--curl, 40deg)) scale(1.5) }
}

.utensils { position: absolute; inset: 0; z-index: 1; width: 100%; height: 100%; overflow: visible; pointer-events: none }
.aim { stroke: #fffdf7; stroke-width: 1.5px; stroke-linecap: round; vector-effect: non-scaling-stroke; filter: drop-shadow(0 0 2px #2a1400) }
.utensil { filter: drop-shadow(12px 22px 5px rgb(0 0 0 / 0.35)) }
.utensil.dipped { filter: drop-shadow(2px 6px 2px rgb(0 0 0 / 0.5)) }
.utensil .hollow { fill: #ddd3bf }
.utensil.dipped .hollow { fill: #b9752a }

.toolbox { grid-area: tools; position: relative }

/* The six tools are in one row or two, and in one they're closer and have smaller names. */
.tools { display: grid; grid-template-columns: repeat(calc(6 / var(--tool-rows)), 1fr); gap: calc(0.1rem + 0.15rem * var(--tool-rows)) }
.tools button { flex-direction: column; gap: 0.3rem; height: auto; min-width: 0; padding: 0.65rem 0 0.55rem; font-size: calc(0.56rem + 0.12rem * var(--tool-rows)) }
.tools svg { width: 2rem; height: 2rem }
.hint { margin: 0.9rem 0 0; font: italic 1.15rem/1.35 var(--font-heading) }

.counter button { border: 1px solid var(--rule); background: rgb(8 14 26 / 0.35); color: var(--cream) }
.counter button:enabled:hover { border-color: var(--faint) }
.counter button[aria-pressed="true"]:enabled { border-color: var(--gold); background: rgb(247 198 79 / 0.14); color: var(--gold) }

/* A high-contrast theme leaves a pressed button's colors to us, so it's the theme's own, reversed. */
@media (forced-colors: active) {
  .counter button[aria-pressed="true"]:enabled {
    forced-color-adjust: none;
    border-color: ButtonText;
    outline-color: Highlight;
    background: ButtonText;
    color: ButtonFace;
  }
}

.tally { display: block; margin: 0 }
.tally div { display: flex; align-items: baseline; justify-content: space-between; border-bottom: 1px solid var(--rule) }
.tally dt { color: var(--faint) }
.tally dd { margin: 0; font: 1.9rem/1.5 var(--font-heading); font-variant-numeric: lining-nums tabular-nums; color: var(--gold) }

/* A paper slip, as the kitchen would hand it over. */
.specials, .order-card {
  padding: 0.9rem 0.9rem 0.4rem;
  border-top: 5px solid #b32d22;
  border-radius: 2px;
  background: #efe5cf;
  box-shadow: 0.3rem 0.5rem 1rem rgb(0 0 0 / 0.45);
  color: #2f2419;
}

.actions { display: grid; grid-template-columns: auto auto; gap: 0.5rem; margin-top: auto }
.actions button { padding-inline: 0.5rem }
.whole-row { grid-column: 1 / -1 }

.toasts { --toasts-inset: auto auto 1rem 1rem }

.help, .orders, .toast { border-color: var(--rule); background: #1b2b45 }
.help h2, .orders h2 { outline: none; font: 1.9rem var(--font-heading); color: var(--gold) }
.help p, .orders p { color: var(--cream) }

.orders { width: min(41rem, 100% - 1rem); max-width: none; font-variant-numeric: lining-nums }
.orders :is(th, td) { padding: 0.3rem 0.5rem; border-color: var(--rule); background: none; color: var(--cream) }
.orders th { color: var(--faint) }
.orders :is(th, td):first-child { padding-inline-start: 0 }
.orders td button { justify-content: start; width: 100%; font: 1.05rem var(--font-heading) }

/* On a phone, the menu's five columns need smaller type to fit. */
@media (width < 34rem) {
  .orders { padding-inline: 0.75rem }
  .orders :is(th, td) { min-width: 0; padding-inline: 0.25rem; font-size: 0.8rem; white-space: normal }
  .orders td button { height: auto; padding: 0.3rem 0.4rem; font-size: 0.95rem; text-align: start; white-space: normal }
}

/* Layouts

   There are three: a wide window has three columns, a narrower one has two, and an upright or very
   narrow one has one. `.ordering` is the counter during an order. */

/* Three columns, from 64rem wide. The controls are on either side of the bowl. */
.counter {
  /* No layout makes the bowl narrower than this. The controls give way, or are scrolled to. */
  --least-bowl: 200px;
  --title-position: static;
  --tool-rows: 2;
  display: grid;
  grid-template:
    "title bowl aside" auto
    "tools bowl aside" 1fr
    / clamp(14rem, 18vw, 19rem) minmax(0, max(100dvh - 3rem, var(--least-bowl))) clamp(13rem, 16vw, 19rem);
  justify-content: center;
  gap: 1.25rem 1.75rem;
  padding: 1.5rem 1.75rem;
}

/* The controls are taller than a short window, so a bowl that's centered on them would be cut off. */
@media (width >= 64rem) and (height < 35rem) {
  .bowl { position: sticky; top: 1.5rem; align-self: start }
}

/* What the other two share. order_card.css makes its card smaller for the same windows. */
@media (width < 64rem) or (orientation: portrait) {
  h1 { font-size: 2rem }
  .counter > header p { display: none }
  .counter > aside { gap: 1rem }
  .hint { min-height: 2.7em; font-size: 1rem }
  .tally { display: grid; grid-template-columns: repeat(3, 1fr) }
  .tally div { flex-direction: column-reverse; align-items: center; border: 0 }
  .tally dd { line-height: 1.1 }
  .actions { grid-template-columns: repeat(auto-fit, minmax(7.5rem, 1fr)); margin-top: 0 }
  .whole-row { grid-column: auto }
  .specials { order: 1 }

  /* An order's card comes straight after the tools, so that it's in view with the bowl. */
  .ordering { --title-position: absolute; --tool-rows: 1 }
  .ordering > :is(.toolbox, aside) { display: contents }
  .ordering :is(.tools, .order-card, .hint, .actions, .tally) { position: relative }
  .ordering .tools { grid-area: tools }
  .ordering .order-card { grid-area: card }
  .ordering .hint { grid-area: hint; margin: 0 }
  .ordering .actions { grid-area: actions }
  .ordering .tally { grid-area: tally; align-self: start }
}

/* Two columns. The bowl is on the left, and everything else scrolls past it. That takes 35.5rem, or
   568 pixels: 12.5 for the least bowl, 20 for the controls, and 3 for the gap and the padding. */
@media (35.5rem <= width < 64rem) and (orientation: landscape) {
  .counter {
    grid-template:
      "bowl title" auto
      "bowl tools" auto
      "bowl aside" 1fr
      / minmax(0, calc(100dvh - 1.5rem)) min(21rem, 100% - 1.5rem - var(--least-bowl));
    gap: 0.75rem 1.5rem;
    padding: 0.75rem;
  }

  .bowl { position: sticky; top: 0.75rem; align-self: start }

  .ordering {
    grid-template-areas: "bowl tools" "bowl card" "bowl hint" "bowl actions" "bowl tally";
    grid-template-rows: repeat(4, auto) 1fr;
  }
}

/* One column, with the tools under the thumb. */
@media (width < 35.5rem) or (orientation: portrait) {
  .counter {
    --tool-rows: 1;
    grid-template: "title" auto "bowl" auto "tools" auto "aside" 1fr / minmax(0, max(68dvh, 20rem));
    gap: 0.9rem;
    padding: 1rem 0.6rem;
  }

  .bowl { justify-self: center; width: clamp(var(--least-bowl), 68dvh, 100%) }
  .counter > header, .hint { text-align: center }
  .toasts { --toasts-inset: 0.5rem 1rem auto auto }

  /* There's no room for the title above the bowl. */
  @media (orientation: landscape) {
    .counter { --title-position: absolute; grid-template-areas: "bowl" "tools" "aside"; grid-template-rows: auto auto 1fr }
  }

  .ordering {
    grid-template-areas: "bowl" "tools" "card" "hint" "actions" "tally";
    grid-template-rows: repeat(5, auto) 1fr;
  }

  /* The bowl leaves 17rem of the height free. The padding, the tools and the card take about 13,
     and the card grows by a button once the order is served. */
  .ordering .bowl { width: clamp(var(--least-bowl), 100dvh - 17rem, 100%) }
}

/* In any layout, a short window packs the figures closer, as specials.css does the card's lines. */
@media (height < 44rem) {
  .counter > aside { gap: 0.75rem }
  .tally dd { line-height: 1.15 }
}
