/* The panel beside the map: splits, proposals and objections. */

.shares { display: grid; grid-template-columns: minmax(0, 1fr); margin: 0; padding: 0; list-style: none }
.shares li {
  display: flex; align-items: center; gap: .6rem; min-height: 2.6rem; margin: 0;
  border-bottom: 1px solid var(--border);
}
.shares label { display: flex; flex: 1; align-items: center; gap: .6rem; min-width: 0; cursor: pointer }
.shares label input { margin: 0 }
.shares small { margin-inline-start: .5rem; color: var(--muted-foreground); font-weight: 400; white-space: nowrap }
.shares .amount { flex: none; width: 5.25rem }
.shares .amount input { text-align: end; font-weight: 600 }
.gain { font-size: .875rem; white-space: nowrap }
.gain:not(.success, .danger) { color: var(--muted-foreground) }

.total { display: flex; flex-wrap: wrap; justify-content: space-between; align-items: baseline; gap: .25rem 1rem }
.total [role=status]:not(.danger) { color: var(--muted-foreground) }
.total strong { font-size: 1.25rem }
.methods { --gap: .4rem }

.verdict { display: flex; align-items: center; gap: .4rem; color: var(--breakaway); font-weight: 600 }
.verdict.stable { color: light-dark(#1a7240, #6fd39a) }
.objections {
  display: grid; gap: .35rem; padding: .6rem; border-radius: var(--radius);
  background: color-mix(in srgb, var(--breakaway) 7%, transparent);
}
.objections ul { display: grid; gap: 2px; max-height: 20rem; margin: 0; padding: 0; overflow-y: auto; list-style: none }
.objections li { margin: 0 }
.objections .link { justify-self: start; margin-inline-start: .5rem }
.objection {
  display: flex; align-items: center; gap: .6rem; width: 100%; padding: .3rem .5rem;
  border-radius: var(--radius); text-align: start;
}
.objection:hover, .objection[aria-pressed=true] { background: var(--card) }
.objection[aria-pressed=true] { box-shadow: inset 0 0 0 2px var(--breakaway) }
.objection > :first-child { flex: 1; overflow-wrap: anywhere }
.objection small { display: block; color: var(--muted-foreground) }
.objection svg { flex: none; color: var(--muted-foreground) }
.saving { font-weight: 600; white-space: nowrap }

.situation { display: flex; align-items: center; gap: .5rem; overflow-wrap: anywhere }
/* Where the tabs don't fit, their labels wrap, and in a lettering too large for that, so does the row. */
.panel [role=tablist] { flex-wrap: wrap; column-gap: clamp(.5rem, 3.5vw, 1.25rem) }
.panel [role=tab] {
  flex: 1 1 0; min-width: min-content; max-width: max-content; padding-block: .25rem;
  line-height: 1.2; text-align: center; white-space: normal;
}
.panel [role=tabpanel] { margin: 0; padding: 0 }
.panel > .link { justify-self: start }
.propose p { flex: 1 1 10rem; font-size: .875rem }

.proposal > header { display: flex; align-items: center; gap: .5rem; margin: 0 }
.proposal hgroup { display: flex; flex: 1; flex-wrap: wrap; align-items: baseline; gap: 0 .5rem }
.proposal .row { --gap: .4rem }
.proposal.shown { border-color: var(--water); box-shadow: 0 0 0 1px var(--water) }
.proposal .shares li { min-height: 2.1rem }
.proposal .who { flex: 1; min-width: 0; overflow: hidden; text-overflow: ellipsis; white-space: nowrap }
.proposal .mine .who { font-weight: 700 }
.proposal .gain { min-width: 4.25rem; text-align: end }
.pays { min-width: 2.25rem; text-align: end; font-size: 1.1rem; font-variant-numeric: tabular-nums }

.standings .stats { grid-template-columns: repeat(3, 1fr); margin: 0 }
.standings .stats > div { border: 0; padding-top: 0 }
.standings .card button { white-space: normal }
.named { display: flex; align-items: center; gap: .5rem }
.named small { margin-inline-start: .5rem; color: var(--muted-foreground) }

/* The figures take the room that they need, and the names make do with the rest. Up to 48rem, each
   row is a card, whose names have a line of their own. */
.standings .names { overflow: hidden }
@media not all and (max-width: 48rem) {
  .standings :is(th, td) { padding-inline: .375rem }
  .standings td:first-child { width: 100%; max-width: 0; padding-block: .25rem; line-height: 1.25 }
  .standings .names { display: flex; flex-wrap: wrap; align-items: baseline; gap: 0 .5rem }
  .standings .names > span { white-space: normal; overflow-wrap: anywhere }
  .standings .names > small { margin: 0; overflow: hidden; text-overflow: ellipsis; white-space: nowrap }
}

/* A reversed column stays scrolled to its end as remarks are added. */
.remarks { display: flex; flex-direction: column-reverse; max-height: min(26rem, 50dvh); overflow-y: auto }
.remarks > div { display: grid; gap: .75rem }
.remark { display: grid; grid-template-columns: 1.5rem minmax(0, 1fr); gap: .6rem; overflow-wrap: anywhere }
.remark > div { grid-column: 2 }
.remark time { color: var(--muted-foreground) }
.talk form { max-width: none; margin: 0 }
/* A refusal comes after the button, and gets a line of its own. */
.talk form > button ~ * { flex-basis: 100% }

@media (max-width: 40rem) {
  .shares li, .shares label { gap: .4rem }
  .shares label small { display: block; margin: 0 }
  .proposal .who small { display: none }
  .proposal .status { font-size: .8rem }
}
