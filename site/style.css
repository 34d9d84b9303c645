@import "stet/look";

/* The build works out the page's colors from this one, which is the water's. */
@palette { color: #14679e; gray: warm }

:root { --font-heading: "Iowan Old Style", "Palatino Linotype", Palatino, Georgia, serif }

.account { display: flex; align-items: center; gap: .5rem; color: inherit; text-decoration: none }

.welcome {
  display: grid; grid-template-columns: repeat(auto-fit, minmax(min(22rem, 100%), 1fr));
  align-items: center; gap: 3rem; max-width: 68rem; min-height: 100dvh; margin: auto; padding: 2rem 1rem;
}
.headline { font: 600 2.25rem/1.15 var(--font-heading) }

.sign-in { width: 100%; max-width: 24rem; margin-inline: auto }
.signed-out { visibility: hidden }
.sign-in-again { width: 26rem; border: 0; background: none; box-shadow: none }
.sign-in-again[open] { display: grid; gap: 1rem }
.sign-in-again > .row { order: -1 }
.sign-in-again::backdrop { background: var(--background) }
fieldset[name=code] { display: contents }
