/* A class: its tables, their comparison, and the card that sets one beside the others. */

.players {
  display: grid; grid-template-columns: repeat(auto-fill, minmax(9rem, 1fr)); gap: .35rem .75rem;
  margin: 0; padding: .35rem 0; list-style: none;
}
.players li { margin: 0; line-height: 1.2; overflow-wrap: anywhere }
.players small { display: block; margin: 0 }
.class-tables td:has(.players) { width: 100% }

.game.comparison { grid-template-columns: minmax(0, 1fr); max-width: none }
.comparison tr:has(.yours) { --row-background: color-mix(in srgb, var(--primary) 10%, var(--background)) }
.comparison .yours { margin-inline: .25em 0 }
.comparison .lost { color: var(--muted-foreground); white-space: normal }

@media (max-width: 40rem) {
  .comparison tr:has(.yours) { box-shadow: -.5rem 0 var(--row-background), .5rem 0 var(--row-background) }
  .comparison .spreads :is(th, td) { padding-inline: .35rem }
  .comparison .named { white-space: normal; overflow-wrap: anywhere }
}

/* For a projector, the lettering grows with the screen, and the headings stay in view. */
@media screen and (min-width: 48rem) {
  .comparison :is(th, td) { height: auto; padding: .2em .4em; font-size: clamp(1rem, 1.35vw, 1.5rem); line-height: 1.25 }
  .comparison th, .comparison th * { color: inherit; white-space: normal; vertical-align: bottom }
  .comparison th { font-size: clamp(.875rem, 1.15vw, 1.25rem); font-weight: 600 }
  .comparison .results { max-height: max(100dvh - 9rem, 22rem) }
  .comparison .results :is(th, td):nth-last-child(4) { padding-inline-start: 1.5vw }
  .comparison .lost { font-size: .8em }
  /* Eight long names only fit if they may break. */
  .long-names :is(th, td:has(.lost)):nth-last-child(n+5) { max-width: min(5.5em, 6.25vw); overflow-wrap: break-word }
  .comparison .results th:last-child { width: 11em }
  .comparison .spreads { max-width: 56rem }
}

@media (min-width: 60rem) {
  .shell:has(.game.comparison) > header { padding-inline: 1.75rem }
}

/* ## Beside the other tables */

.beside { margin-top: 1rem }
.beside :is(th, td) { padding-inline: .35rem }
.beside th, .beside th * { white-space: normal; vertical-align: bottom }
.beside th { padding-bottom: .35rem; line-height: 1.2 }
.beside td:first-child { width: 45% }
.beside .named { white-space: normal; overflow-wrap: anywhere }
.beside tr:has(.yours) { --row-background: color-mix(in srgb, var(--primary) 10%, var(--card)) }

/* On a phone, a village's name gets a line of its own, over its five figures. */
@media (max-width: 30rem) {
  .beside tr { display: grid; grid-template-columns: repeat(5, minmax(0, 1fr)) }
  .beside tr:has(.yours) { box-shadow: -.625rem 0 var(--row-background), .625rem 0 var(--row-background) }
  .beside :is(th, td) { height: auto; padding: .2rem .15rem }
  .beside td:first-child { grid-column: 1 / -1; width: auto; padding-block: .35rem 0; border: 0 }
  .beside th:first-child { position: absolute; clip-path: inset(50%) }
}
