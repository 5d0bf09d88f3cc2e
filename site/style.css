@import "stet/look";

/* Brass and black, like a pan under the lights of the Savannah. */
@palette { color: #e0a106; gray: warm; buttons: ink }

:root {
  --font-heading: "Iowan Old Style", "Palatino Linotype", Palatino, Georgia, serif;
  --gold: light-dark(#d99500, #f5bd2f);
  --gold-wash: light-dark(#fff4d3, #3a2e0e);
  --teal: light-dark(#0b7580, #5fd3dc);
  --teal-wash: light-dark(#dff4f5, #10353a);
  --line: light-dark(#d5cec2, #554d42);
  --flag-red: #ce1126;
}

/* The frame */

.shell > header { border-top: 4px solid var(--flag-red) }
.brand { font-family: var(--font-heading) }

.with-aside { display: grid; gap: 1rem; align-items: start; grid-template-columns: minmax(0, 1fr) }

@media (min-width: 60rem) {
  .with-aside { grid-template-columns: 20rem minmax(0, 1fr) }
}

h1, h2, h3 { overflow-wrap: anywhere }
main > .alert { max-width: none }
.empty .pan { margin-bottom: .75rem }
.notes { color: var(--muted-foreground); white-space: pre-line; overflow-wrap: anywhere }

.pan { width: 6rem; height: 6rem; flex: none }
.pan circle { fill: #1a1511; stroke: var(--gold); stroke-width: 3 }
.pan ellipse { fill: #f5bd2f }
.brand .pan { width: 1.75rem; height: 1.75rem }

/* The list of tunes */

.tunes { display: grid; gap: 1rem; grid-template-columns: repeat(auto-fill, minmax(min(100%, 24rem), 1fr)); padding: 0; list-style: none }
.tunes > li { --gap: .6rem; position: relative; display: flex; flex-direction: column; margin: 0 }
.tunes > li:hover { border-color: var(--gold) }
.tunes h2 { font: 700 1.35rem var(--font-heading) }
.tunes h2 a { color: inherit; text-decoration: none }
.tunes h2 a::after { content: ""; position: absolute; inset: 0 }
.tunes .button { position: relative }
.tunes progress { width: 100% }
.tune-title { display: flex; align-items: baseline; justify-content: space-between; gap: 1rem }
.tune-total { color: var(--primary-text); font: 700 1.6rem/1 var(--font-heading) }
.tune-way { flex: 1; color: var(--muted-foreground); overflow-wrap: anywhere }

/* The top of a tune's screens */

.tune-links { display: flex; gap: 1.5rem; border-bottom: 1px solid var(--border); overflow-x: auto }
.tune-links a { padding-block: .5rem; color: var(--muted-foreground); font-weight: 500; text-decoration: none; white-space: nowrap }
.tune-links a:hover { color: var(--foreground) }
.tune-links a[aria-current] { color: var(--foreground); box-shadow: inset 0 -3px var(--gold) }

/* Scores */

.score { font-weight: 600; font-variant-numeric: tabular-nums; white-space: nowrap }
.score svg { display: inline; margin-inline-end: .2em; vertical-align: -.08em; width: .9em; height: .9em; color: var(--gold); fill: currentColor }
.stars { color: var(--gold); letter-spacing: .1em }
.score.unrated { color: var(--muted-foreground); font-weight: 400 }

/* Lengths */

.length { font-variant-numeric: tabular-nums; white-space: nowrap }
.length svg { display: inline; margin-inline-end: .2em; vertical-align: -.1em; width: .9em; height: .9em; color: var(--muted-foreground) }
.length.untimed { color: var(--muted-foreground) }
.length-field { display: grid; gap: .25rem }
.length-field input { max-width: 7rem }
.length-field small { white-space: normal }
.time-limit h2 { margin: 0 }

/* The best way, shown as on a dark stage */

.stage {
  --gold: #f5bd2f; --muted-foreground: #d9cdb4;
  color: #fdf8ec; display: grid; gap: 1.25rem; padding: 1.5rem; border-radius: 1rem;
  background: radial-gradient(90% 110% at 10% -10%, #5c4008, transparent), #1a1511;
}
.verdict { display: flex; flex-wrap: wrap; align-items: baseline; justify-content: space-between; gap: .25rem 1.5rem }
.verdict h2 { font: 700 1.5rem var(--font-heading) }
.stage p, .stage h2 { margin-block: 0 }
.total strong { color: var(--gold); font: 700 2.4rem/1 var(--font-heading) }
.stage .whole-length { margin-top: -1rem; font-size: 1.1rem }
.whole-length strong { color: var(--gold) }
.limit-line, .starts { color: var(--muted-foreground) }
.starts { display: block; font-size: .85rem; font-variant-numeric: tabular-nums }

/* Each join is the foot of the card that it leaves, so none is left dangling where a row ends. */
.best-way { display: grid; grid-template-columns: repeat(auto-fill, minmax(10rem, 1fr)); gap: .75rem; margin: 0; padding: 0; list-style: none }
.best-way li { display: grid; grid-template-rows: 1fr auto; margin: 0 }
.best-way li, .step { border-radius: .6rem }
.step .notes { display: none }
.step { display: grid; align-content: start; gap: .1rem; min-width: 0; padding: .6rem .85rem; overflow-wrap: anywhere }
.step small { color: var(--muted-foreground) }
.step-join { display: flex; align-items: center; gap: .35rem; padding: .3rem .85rem; color: var(--muted-foreground); font-size: .78rem }
.step-join > svg { margin-inline-start: auto; color: var(--gold) }

@media screen and (min-width: 40.01rem) {
  .best-way li { border: 1px solid #f5bd2f66; background: #ffffff0d }
  .step-join { border-top: 1px solid #f5bd2f33 }
}

@media print, (max-width: 40rem) {
  .stage { padding: 1.1rem }
  .best-way { grid-template-columns: minmax(0, 1fr); gap: 0 }
  .step { grid-template-columns: 1fr auto; align-items: center; border: 1px solid #f5bd2f66; background: #ffffff0d }
  .step .score { grid-area: 1 / 2; justify-self: end }
  .step-time { grid-area: 2 / 2; text-align: end }
  .step-join { margin-inline-start: 1.25rem; padding-inline: .7rem; border-inline-start: 2px solid var(--gold) }
  .step-join > svg { display: none }
}

/* The stronger way that runs over. Its frame and its words still set it apart with no colour. */

.overrun { display: grid; gap: .4rem; padding: 1rem 1.25rem; border: 2px dashed var(--flag-red); border-radius: 1rem; break-inside: avoid }
.overrun > * { margin: 0 }
.overrun h2 { font-size: 1rem }
.overrun ol { display: flex; flex-wrap: wrap; gap: .2rem 1.5rem; padding: 0; list-style: none; overflow-wrap: anywhere }
.overrun li { margin: 0 }
.overrun small { color: var(--muted-foreground) }

/* On paper it's a running order for the panyard wall, with what each version plays. */
@media print {
  .stage { --gold: #000; --muted-foreground: #333; padding: 0; color: #000; background: none }
  .step { border-color: #000; break-inside: avoid }
  .step strong { font-size: 1.3rem }
  .step .notes { display: block; grid-column: 1 }
  .overrun { margin-top: 2rem; font-size: .85rem }
  .shell > header, .stage ~ .with-aside, .tune-links, .tune-header button { display: none }
}

/* Joins to try */

.joins-to-try { --gap: .5rem }
.join-name { display: grid; gap: 0; text-align: start; overflow-wrap: anywhere }
.join-name:hover strong { text-decoration: underline }
.join-name + .join-name { margin-top: .35rem }
.show-all { align-self: start; justify-self: start }
.needs { margin-top: .25rem; color: var(--teal); font-weight: 500 }

/* The map */

.map-heading { display: flex; flex-wrap: wrap; align-items: baseline; justify-content: space-between; gap: .25rem 1rem }
.legend { display: flex; flex-wrap: wrap; gap: .1rem 1rem; margin: 0; padding: 0; list-style: none; color: var(--muted-foreground); font-size: .85rem }
.legend li { display: flex; align-items: center; gap: .4rem; margin: 0 }
.legend li::before { content: ""; width: 1.4rem; border-top: 3px solid var(--line) }
.legend .best::before { border-color: var(--gold) }
.legend .promising::before { border-top: 2px dashed var(--teal) }

.map-scroller { overflow-x: auto; padding-block: .25rem }
.map { display: grid; grid-template-columns: 6.5rem minmax(min-content, 1fr); align-items: center }
.map > h3 { grid-column: 1; margin: 0; color: var(--muted-foreground); font-size: .85rem }
.map-row { display: grid; align-self: stretch; grid-auto-flow: column; grid-auto-columns: minmax(4.25rem, 1fr); justify-items: center }
.map-version {
  display: grid; align-content: center; justify-items: center; gap: .1rem; width: min(12rem, 100% - .5rem); padding: .5rem .25rem;
  border: 1px solid var(--line); border-radius: .6rem; background: var(--card); text-align: center; overflow-wrap: anywhere; hyphens: auto;
}
.map-version:hover { background: var(--muted) }
.map-version.best { border-color: var(--gold); background: var(--gold-wash); box-shadow: 0 0 0 1px var(--gold) }

.map-joins { position: relative; grid-column: 2; height: 4.5rem }
.map-joins > svg { position: absolute; inset: 0; width: 100%; height: 100% }
.map-joins > svg path { fill: none; stroke: var(--line); vector-effect: non-scaling-stroke }
.map-joins > svg .best { stroke: var(--gold); stroke-width: 6 }
.map-joins > svg .promising { stroke: var(--teal); stroke-dasharray: 5 5 }
.map-label { position: absolute; top: 50%; translate: -50% -50%; padding: 0 .45rem; border: 2px solid var(--gold); border-radius: 1rem; background: var(--card); font-size: .8rem }

@media (max-width: 40rem) {
  .map { grid-template-columns: 1.4rem minmax(min-content, 1fr); font-size: .8rem }
  .map > h3 { max-height: 5rem; overflow: hidden; font-size: .7rem; text-overflow: ellipsis; white-space: nowrap; writing-mode: vertical-rl; rotate: 180deg }
  .map-version { width: min(12rem, 100% - .2rem); padding-inline: .1rem; font-size: .72rem }
}

.version-sheet { width: min(32rem, 100vw); max-width: 100vw }
.sheet-heading { display: flex; align-items: start; justify-content: space-between; gap: 1rem }
.standing { padding: .6rem .85rem; border-radius: .6rem; background: var(--muted) }
.version-sheet h4 { margin-block: 1rem 0; color: var(--muted-foreground); font-size: .75rem; letter-spacing: .05em; text-transform: uppercase }

/* Rating */

.section-tabs { max-width: 100%; overflow-x: auto; flex-wrap: nowrap; gap: .4rem; border: 0; box-shadow: none }
.section-tabs [role=tab] { flex: none; min-height: 2.25rem; margin: 0; padding-inline: .9rem; border: 0; border-radius: 2rem; box-shadow: none; background: var(--muted) }
.section-tabs [role=tab][aria-selected=true] { background: var(--foreground); color: var(--background) }
.rehearsal { display: grid; gap: 1.5rem; align-items: start; grid-template-columns: repeat(auto-fit, minmax(min(100%, 28rem), 1fr)) }

.tallies { margin: 0; padding: 0; list-style: none }
.tally { display: grid; grid-template-columns: minmax(0, 1fr) auto; gap: .25rem .75rem; margin: 0; padding-block: .75rem }
.tally + .tally { border-top: 1px solid var(--border) }
.tally :is(p, h3) { margin: 0 }
.tally-title { display: flex; flex-wrap: wrap; align-content: start; align-items: center; gap: .2rem .5rem }
.tally-title > p { width: 100% }
.own-remark, .opinion { grid-column: 1 / -1; color: var(--muted-foreground); overflow-wrap: anywhere }
.own-remark form { flex: 1 }
.own-remark .link { color: inherit; font-size: .85rem }
q { color: var(--foreground); font-style: italic }

.star-picker { display: grid; grid-template-columns: repeat(5, auto); align-content: start }
.star-picker button { display: grid; place-items: center; width: 2.25rem; height: 2.25rem; border-radius: 50%; color: var(--muted-foreground) }
.star-picker button:hover { background: var(--gold-wash) }
.star-picker svg { width: 1.5rem; height: 1.5rem; stroke-width: 1.5 }
.star-picker .lit svg { color: var(--gold); fill: currentColor }
.star-picker small { grid-column: 1 / -1; text-align: center }

.badge.best { background: var(--gold-wash); color: var(--primary-text) }
.badge.promising { background: var(--teal-wash); color: var(--teal) }

@media (max-width: 40rem) {
  .tally { grid-template-columns: minmax(0, 1fr) }
  .star-picker { grid-template-columns: repeat(5, auto) 1fr; align-items: center; margin-inline-start: -.5rem }
  .star-picker button { width: 2.75rem; height: 2.75rem }
  .star-picker svg { width: 1.8rem; height: 1.8rem }
  .star-picker small { grid-column: auto; text-align: end }
}

/* Rating a run-through. Only the list scrolls, so the stars and Save stay under the thumb. */

.run-through { width: min(28rem, 100vw); max-width: 100vw }
.run-through form { display: flex; flex-direction: column; gap: .75rem; height: 100%; max-width: none }
.run-through form > * { margin: 0 }
.run-through ol { flex: 1; min-height: 4rem; padding: 0; border-block: 1px solid var(--border); overflow-y: auto; list-style: none }
.run-through li { display: grid; grid-template-columns: minmax(0, 1fr) auto; align-items: center; column-gap: .75rem; margin: 0; padding-block: .4rem; overflow-wrap: anywhere }
.run-through li.join { margin-inline-start: .4rem; padding-inline-start: .7rem; border-inline-start: 2px solid var(--gold) }
.run-through li:not(.join) .played { font-weight: 600 }
.own-stars { grid-area: 1 / 2; color: var(--muted-foreground) }
.run-through .star-picker { grid-template-columns: repeat(5, 1fr); justify-items: center; margin: 0 }
.run-through .star-picker button { width: 3rem; height: 3rem }
.run-through .star-picker svg { width: 2.1rem; height: 2.1rem }
.run-through .star-picker small { grid-column: 1 / -1 }
.run-through footer button { flex: 1; min-height: 2.75rem }

@media (max-width: 40rem) {
  .open-run-through { min-height: 2.75rem }
}

/* Arranging */

.section-cards { counter-reset: section }
.section-card { --gap: .25rem }
.section-card > header { flex-wrap: nowrap; gap: .6rem; margin: 0 }
.section-card > header::before {
  counter-increment: section; content: counter(section);
  display: grid; place-items: center; flex: none; width: 1.75rem; height: 1.75rem;
  border-radius: 50%; background: var(--gold-wash); font-weight: 600;
}
.section-card > * { margin-block: 0 }
.section-card .list > li { flex-wrap: wrap; row-gap: .25rem }
.section-card .list > li > div { flex: 1 1 0 }
.section-card .notes { flex: 0 0 100%; max-width: none; margin: 0 }
.add-version { align-self: start; justify-self: start }

/* People */

.waiting, .ended { --gap: .25rem; border-color: var(--gold) }
:is(.waiting, .ended) li { flex-wrap: wrap }
:is(.waiting, .ended) li > div { min-width: min(100%, 20rem) }
:is(.waiting, .ended) li :is(div, small), td.whole { white-space: normal; overflow-wrap: anywhere }
td.whole { min-width: 8rem }
.invite { max-width: none }
.invite .columns { --column-width: 14rem; --gap: 1rem }
.account { align-items: start }

/* Signing in */

.welcome { display: grid; gap: 1.5rem; align-items: center; grid-template-columns: repeat(auto-fit, minmax(min(100%, 22rem), 1fr)); min-height: 100dvh; padding: 1rem }
.welcome .stage { align-self: stretch; place-content: center; justify-items: center; text-align: center; font-size: 1.1rem }
.welcome .stage p { max-width: 28rem }
.welcome .pan { width: min(18rem, 28vw); height: auto }
.welcome-title { font: 700 clamp(1.6rem, 4vw, 2.6rem) var(--font-heading) }
.sign-in { width: 100%; max-width: 24rem; margin-inline: auto }
.signed-out { visibility: hidden }
.sign-in-again { width: 26rem; border: 0; background: none; box-shadow: none }
.sign-in-again[open] { display: grid; gap: 1rem }
.sign-in-again > .row { order: -1 }
.sign-in-again::backdrop { background: var(--background) }
fieldset[name=code] { display: contents }
