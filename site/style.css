@import "stet/look";
@import "./board.css";
@import "./bargaining.css";
@import "./classes.css";

/* The build works out the page's colors from this one, which is the water's. */
@palette { color: #14679e; gray: warm }

:root { --font-heading: "Iowan Old Style", "Palatino Linotype", Palatino, Georgia, serif }

.account { display: flex; align-items: center; gap: .5rem; color: inherit; text-decoration: none }
.account .wide-only { max-width: 30vw; overflow: hidden; text-overflow: ellipsis; white-space: nowrap }

.welcome {
  display: grid; grid-template-columns: repeat(auto-fit, minmax(min(22rem, 100%), 1fr));
  align-items: center; gap: 3rem; max-width: 68rem; min-height: 100dvh; margin: auto; padding: 2rem 1rem;
}
.welcome .brand { display: flex; align-items: center; gap: .5rem; font: 600 1.25rem var(--font-heading); text-decoration: none }
.headline { font: 600 2.25rem/1.15 var(--font-heading) }

.sign-in { width: 100%; max-width: 24rem; margin-inline: auto }
.signed-out { visibility: hidden }
.sign-in-again { width: 26rem; border: 0; background: none; box-shadow: none }
.sign-in-again[open] { display: grid; gap: 1rem }
.sign-in-again > .row { order: -1 }
.sign-in-again::backdrop { background: var(--background) }
fieldset[name=code] { display: contents }

/* ## Cards for games and maps */

.games, .maps {
  display: grid; grid-template-columns: repeat(auto-fill, minmax(14rem, 1fr)); gap: 1rem;
  margin: 0; padding: 0; border: 0; list-style: none;
}
.tile {
  display: grid; align-content: start; gap: .5rem; height: 100%; padding: .75rem;
  color: inherit; text-decoration: none; cursor: pointer; overflow-wrap: anywhere;
}
.tile:hover, .tile:has(:checked) { border-color: var(--primary) }
.tile:has(:checked) { box-shadow: 0 0 0 2px var(--primary) }
.tile:has(:focus-visible) { outline: 2px solid var(--ring); outline-offset: 3px }
.tile h3 { margin: 0 }
.tile .muted { font-weight: 400 }
.hosting { max-width: none }
.hosting input[name=title] { max-width: 28rem }
.hosting input[name=table_count] { max-width: 6rem }
.maps { grid-template-columns: repeat(auto-fit, minmax(min(11rem, 45%), 1fr)) }
.for-class .maps { grid-template-columns: repeat(auto-fill, minmax(min(11rem, 45%), 1fr)) }
.maps legend { margin-bottom: .5rem }

/* ## A game's screen. The map stays in view while the panel beside it scrolls. */

.game { display: grid; gap: 1rem; width: 100%; max-width: 80rem; margin-inline: auto; padding: 1rem }
.game > header { display: flex; flex-wrap: wrap; align-items: center; gap: .25rem .75rem }
.game > header :is(h1, .muted) { overflow-wrap: anywhere }
.game > header h1 { margin: 0; font-size: 1.6rem }
.game > header h2 { margin: 0; font-size: 1.25rem }
.game > header select { width: auto }
.table { display: grid; grid-template-columns: minmax(0, 1fr); gap: 1rem 1.75rem; align-items: start }
.table figure { display: grid; gap: .5rem; margin: 0 }
.table figcaption { display: grid; gap: .35rem; color: inherit; font-size: inherit; overflow-wrap: anywhere }
.panel { display: grid; grid-template-columns: minmax(0, 1fr); gap: 1rem }

.panel :is(h2, h3) { margin: 0; font-size: 1.15rem }
.game p { margin: 0 }
.panel .card {
  display: grid; grid-template-columns: minmax(0, 1fr); gap: .75rem; padding: 1rem;
  border: 1px solid var(--border);
}
.seats li { align-items: center; gap: .6rem }
.code { font: 600 1.5rem/1.2 ui-monospace, monospace; letter-spacing: .06em; user-select: all }

.deal-map { scroll-margin-top: 4.5rem }

/* A phone only has room to keep the map in view while an objection is drawn on it. */
@media (max-width: 30rem) and (min-height: 40rem) {
  .table:has(.objection[aria-pressed=true]) .deal-map {
    position: sticky; top: 3.25rem; z-index: 1; margin-inline: -1rem; padding: 0 1rem .5rem;
    background: var(--background); box-shadow: 0 1px var(--border);
  }
}

@media (min-width: 60rem) {
  .game { padding-inline: 1.75rem }
  .shell:has(.game) > header { padding-inline: max(1.75rem, 50% - 38.25rem) }
  .table { grid-template-columns: minmax(0, min(56%, 96vh)) minmax(24rem, 1fr) }
  .table figure { position: sticky; top: 4.5rem }
}

/* ## How to play */

.steps {
  display: grid; grid-template-columns: repeat(auto-fit, minmax(15rem, 1fr)); gap: 1rem 2rem;
  margin: 0 0 .5rem; padding: 0 0 1.25rem; border-bottom: 1px solid var(--border);
  list-style: none; counter-reset: step;
}
.steps li { margin: 0; color: var(--muted-foreground); counter-increment: step }
.steps strong { display: block; color: var(--foreground) }
.steps strong::before { content: counter(step) ". "; color: var(--primary-text) }
