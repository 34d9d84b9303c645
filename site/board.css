/* The map. Its lengths are in the drawing's own units, in which a square is 60 wide. */

:root {
  --meadow: light-dark(#e6ecc8, #2f3a27);
  --woods: light-dark(#bcd6a0, #24452c);
  --rock: light-dark(#d3c9ba, #48433d);
  --water: light-dark(#1479c4, #55b4f5);
  --breakaway: light-dark(#c2410c, #ff9257);
  --paper: light-dark(#fffdf6, #171a15);
  --ink: light-dark(#27271f, #f1f0e4);
}

.village-0 { --village: #c0392b }
.village-1 { --village: #7445b8 }
.village-2 { --village: #0c7a70 }
.village-3 { --village: #a86400 }
.village-4 { --village: #bf2f7c }
.village-5 { --village: #3b50b8 }
.village-6 { --village: #557a14 }
.village-7 { --village: #6b4f3f }

.board { display: block; width: 100%; overflow: visible; user-select: none }
.board text { fill: var(--ink); text-anchor: middle; dominant-baseline: central }
.board .edge { fill: var(--muted-foreground); font-size: 13px }
.board .meadow { fill: var(--meadow) }
.board .woods { fill: var(--woods) }
.board .rock { fill: var(--rock) }
.board .grid-lines { fill: none; stroke: var(--paper); stroke-width: 1.5; opacity: .55 }
.board .trees { fill: light-dark(#7fac6c, #3d7048) }
.board .peaks { fill: light-dark(#a89c8a, #6d665c) }

.pipes { --pipe: var(--water); fill: none; stroke-linecap: round; pointer-events: none }
.pipes .casing { stroke: var(--paper); stroke-width: 15 }
.pipes .main { stroke: var(--pipe); stroke-width: 10 }
.pipes .flow { stroke: var(--paper); stroke-width: 3.5; stroke-dasharray: 1 19; opacity: .8 }

.pipes.built { --pipe: light-dark(var(--village), color-mix(in srgb, var(--village), white 35%)) }
.pipes.thin .casing { stroke-width: 7 }
.pipes.thin .main { stroke-width: 5 }
.pipes.thin .flow { stroke-width: 2 }
.pipes.breakaway { --pipe: var(--breakaway) }
.pipes.faint { opacity: .4 }
.village.faint { --village: light-dark(#a9a595, #5b5b52) }
.village.faint .name { fill: var(--muted-foreground) }
.pipes.faint .flow { display: none }
figcaption .breakaway { color: var(--breakaway); font-weight: 600 }

@media (prefers-reduced-motion: no-preference) {
  .table .pipes .flow { animation: flow 1.2s linear 4 }
}
@keyframes flow { to { stroke-dashoffset: -20 } }

.spring circle { fill: var(--water); stroke: var(--paper); stroke-width: 3 }
.spring path { fill: var(--paper) }
.village .house { fill: var(--village); stroke: var(--paper); stroke-width: 3; stroke-linejoin: round }
.board .village .initial { fill: white; font-size: 19px; font-weight: 700 }
.board .name {
  font-size: 16px; font-weight: 650;
  stroke: var(--paper); stroke-width: 4.5; stroke-linejoin: round; paint-order: stroke;
}
.board .name.from-start { text-anchor: start }
.board .name.from-end { text-anchor: end }
/* A few characters are far wider or taller than the rest. */
.board .clipped { overflow: hidden }
.tag { pointer-events: none }
.tag rect { fill: var(--paper); stroke: var(--village); stroke-width: 2.5 }
.tag text { font-size: 16px; font-weight: 700 }
.deal-map .village { cursor: pointer }
.tile .name, .tile .edge { display: none }

.square { fill: transparent; stroke-width: 3; cursor: pointer; outline: none }
.square:hover { fill: color-mix(in srgb, var(--ink) 12%, transparent) }
.square:focus-visible { stroke: var(--ink) }
.square.held { stroke: var(--breakaway); stroke-dasharray: 8 4 }
.tools { justify-self: start }
.tools .swatch { margin: 0 }
.hint { display: grid; align-items: center; min-height: 2.25rem; color: var(--muted-foreground) }
.hint form { max-width: none }
.hint form > div { min-width: 8rem }
.hint form p { align-self: center }

.emblem {
  display: inline-grid; place-items: end center; flex: none; width: 1.5rem; height: 1.6rem;
  background: var(--village); color: white; font-size: .8rem; font-weight: 700; line-height: 1.2rem;
  clip-path: polygon(0 100%, 0 42%, 50% 0, 100% 42%, 100% 100%);
}
.emblem::before { content: attr(data-initial) }

.legend {
  display: flex; flex-wrap: wrap; gap: .25rem 1rem; margin: 0; padding: 0; list-style: none;
  color: var(--muted-foreground); font-size: .875rem;
}
.swatch {
  display: inline-block; width: .9em; height: .9em; margin-inline-end: .4em; vertical-align: -.1em;
  border: 1px solid var(--border); border-radius: 3px;
}
.swatch.meadow { background: var(--meadow) }
.swatch.woods { background: var(--woods) }
.swatch.rock { background: var(--rock) }

/* map_layout.stet leaves room for these sizes. */
@media (max-width: 40rem) {
  .board .name { font-size: 22px }
  .board .edge { font-size: 18px }
  .tag text { font-size: 22px }
}
