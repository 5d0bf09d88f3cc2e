@import "stet/look";

/* Brass and black, like a pan under the lights of the Savannah. */
@palette { color: #e0a106; gray: warm; buttons: ink }

:root {
  --font-heading: "Iowan Old Style", "Palatino Linotype", Palatino, Georgia, serif;
  --gold: light-dark(#d99500, #f5bd2f);
  --gold-wash: light-dark(#fff4d3, #3a2e0e);
  --flag-red: #ce1126;
}

/* The frame */

.shell > header { border-top: 4px solid var(--flag-red) }
.brand { font-family: var(--font-heading) }

.with-aside { display: grid; gap: 1.5rem; align-items: start; grid-template-columns: minmax(0, 1fr) }

@media (min-width: 60rem) {
  .with-aside { grid-template-columns: minmax(0, 1fr) 21rem }
  .with-aside.aside-first { grid-template-columns: 19rem minmax(0, 1fr) }
}

h1, h2, h3 { overflow-wrap: anywhere }
.notes { color: var(--muted-foreground); white-space: pre-line; overflow-wrap: anywhere }

/* The top of a tune's screens */

.tune-links { display: flex; gap: 1.5rem; border-bottom: 1px solid var(--border); overflow-x: auto }
.tune-links a { padding-block: .5rem; color: var(--muted-foreground); font-weight: 500; text-decoration: none; white-space: nowrap }
.tune-links a:hover { color: var(--foreground) }
.tune-links a[aria-current] { color: var(--foreground); box-shadow: inset 0 -3px var(--gold) }

.section-number {
  display: inline-grid; place-items: center; flex: none; width: 1.75rem; height: 1.75rem;
  border-radius: 50%; background: var(--foreground); color: var(--background);
  font-size: .85rem; font-weight: 600;
}

/* Arranging */

.section-card > header { flex-wrap: nowrap }
.add-version { align-self: start; justify-self: start }

/* Signing in */

.sign-in { width: 100%; max-width: 24rem; margin-inline: auto }
.signed-out { visibility: hidden }
.sign-in-again { width: 26rem; border: 0; background: none; box-shadow: none }
.sign-in-again[open] { display: grid; gap: 1rem }
.sign-in-again > .row { order: -1 }
.sign-in-again::backdrop { background: var(--background) }
fieldset[name=code] { display: contents }
