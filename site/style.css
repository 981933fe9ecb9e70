@import "stet/look";

/* The page is meant to feel like a field notebook: warm paper, rust ink and a bookish serif. */
@palette { color: #b4451f; gray: warm }

:root {
  --font-heading: "Iowan Old Style", "Palatino Linotype", Palatino, Charter, Georgia, serif;
  --font-size: 15px;
  --paper: light-dark(#faf6ee, #171412);
}

html, body, .shell { background: var(--paper) }
main { overflow-wrap: anywhere }
h1 { font-size: 2rem }
h2 { font: 600 1.4rem/1.25 var(--font-heading) }
h3 { font: 600 1.2rem/1.25 var(--font-heading) }

.brand { font: 600 1.15rem var(--font-heading) }

/* Signing in */
.lobby > .brand { display: grid; justify-items: center; gap: .5rem; margin-top: 6vh; font-size: 1.9rem; color: inherit; text-decoration: none }
.lobby > .brand svg { width: 3.5rem; height: 3.5rem; color: var(--primary-text) }
.lobby h1 { font-size: 1.4rem }
.lobby > .pitch { text-align: center; margin-inline: auto }
.sign-in { width: 100%; max-width: 24rem; margin-inline: auto }
.signed-out { visibility: hidden }
.sign-in-again { width: 26rem; border: 0; background: none; box-shadow: none }
.sign-in-again[open] { display: grid; gap: 1rem }
.sign-in-again > .row { order: -1 }
.sign-in-again::backdrop { background: var(--paper) }
fieldset[name=code] { display: contents }

/* Forms */
.sheet { width: 100%; max-width: 48rem }
.tight { --gap: .35rem }
.entry { display: grid; grid-template-columns: minmax(0, 1fr) auto; gap: .5rem; align-items: start }
.entry input { width: 100% }
.field-row { display: grid; grid-template-columns: repeat(auto-fit, minmax(13.5rem, 1fr)); gap: 1rem }
#sources ~ .field-error { flex-basis: 100% }  /* It's drawn inside the box, where it would squeeze the text. */

/* Grids of hunts, clues and teams */
.tiles { display: grid; grid-template-columns: repeat(auto-fill, minmax(min(var(--tile, 14rem), 100%), 1fr)); gap: .9rem; padding: 0; list-style: none }
.tiles.roomy { --tile: 20rem }
.tiles > li { margin: 0 }
.tile { display: flex; flex-direction: column; gap: .5rem; height: 100%; color: inherit; text-decoration: none }
.tile > * { margin: 0 }
a.tile:hover { border-color: var(--primary) }
.tile > .tile-foot { margin-top: auto }
.excerpt { display: -webkit-box; -webkit-box-orient: vertical; -webkit-line-clamp: 3; overflow: hidden; color: var(--muted-foreground) }

/* A hunt's frame */
.hunt-head { display: grid; gap: .75rem }
.sections { display: flex; gap: .25rem; overflow-x: auto; box-shadow: inset 0 -1px var(--border) }
.sections a { display: flex; align-items: center; gap: .4rem; padding: .6rem .8rem; color: var(--muted-foreground); font-weight: 500; text-decoration: none; white-space: nowrap }
.sections a:hover { color: var(--foreground) }
.sections a[aria-current] { color: var(--primary-text); box-shadow: inset 0 -2px var(--primary-text) }

.with-aside { display: grid; grid-template-columns: minmax(0, 1fr) 21rem; gap: 1.5rem; align-items: start }
.with-aside > aside > .button { width: 100% }
.prose { max-width: none; font: 1.2rem/1.6 var(--font-heading); white-space: pre-wrap }
.facts { display: grid; grid-template-columns: 1fr; gap: .6rem }
.facts > div { display: flex; justify-content: space-between; align-items: baseline; gap: 1rem }
.how { display: grid; gap: .3rem }

@media (width < 52rem) {
  h1 { font-size: 1.6rem }
  .with-aside { grid-template-columns: minmax(0, 1fr) }
  .sections { flex-wrap: wrap; gap: 0; font-size: .85rem }
  .sections a { flex: auto; justify-content: center; padding-inline: .25rem }
  .stats.card { grid-template-columns: repeat(4, auto); gap: .5rem }
  .stats.card dd { font-size: 1.4rem }
  .sections svg { display: none }
  .with-aside > aside:has(.inviting) { order: -1 }
  .countdown { width: 100% }
}

/* An answer or a guess */
.phrase { padding: .1rem .45rem; border-radius: .3rem; background: var(--secondary); font: 500 .9rem/1.5 ui-monospace, Menlo, Consolas, monospace }

/* The organizer's list of clues */
.trail-row { display: grid; flex: 1; grid-template-columns: repeat(auto-fit, minmax(min(15rem, 100%), 1fr)); gap: .4rem 1.5rem; align-items: center; min-width: 0; padding-block: .55rem }
.trail-row h3 { margin: 0 }
.trail-row h3 a { text-decoration: none }
.reach { display: flex; align-items: center; gap: .6rem }
.reach progress { width: 7rem }
.answers { --gap: .35rem }

/* Teams */
.inviting { border-color: var(--primary) }
.or { display: flex; align-items: center; gap: .75rem }
.or::before, .or::after { content: ""; flex: 1; border-top: 1px solid var(--border) }
.players { display: grid; gap: .5rem; padding: 0; list-style: none }

/* A team's clues */
.stats.card { margin-bottom: 1.5rem }
.stats.card > div { padding-top: 0; border: 0 }
.clue { border-top: 3px solid var(--primary) }
.card.solved { border-color: color-mix(in srgb, var(--success-mark) 40%, transparent); background: var(--success-soft) }
.riddle { padding: clamp(1.25rem, 4vw, 2.5rem) }
.riddle h2 { font-size: 1.7rem }
.riddle > * { margin-block: 0 }
.picture { overflow: hidden; border-radius: var(--radius) }
.picture img { min-height: 4rem; object-fit: contain }
.outcome { display: contents }
.guess input, .guess button { height: 2.9rem; font-size: 1.1rem }

/* Help requests */
.exchange p { margin: 0; max-width: none; white-space: pre-wrap }
.exchange + .exchange { padding-top: 1rem; border-top: 1px solid var(--border) }
.reply { padding-inline-start: .75rem; border-inline-start: 3px solid var(--primary) }
.case h4 { margin: 0 }
.case > aside { --gap: .5rem }
.case .answers { margin-bottom: .75rem }

/* Tables */
@media screen { .ledger { max-height: 75vh } }
tr:has(.mine) { --row-background: var(--warning-soft) }
.standings tbody tr { padding-inline: .6rem }  /* This only affects the cards that rows become on a phone. */
.standings tr > :first-child { text-align: start }
.standings th:first-child button { flex-direction: row }
.rank { margin-inline-end: .75rem; display: inline-grid; place-items: center; min-width: 1.8rem; height: 1.8rem; border-radius: 1rem; font-weight: 600 }
.rank-1, .rank-2, .rank-3 { color: #2b2113 }
.rank-1 { background: #f2c94c }
.rank-2 { background: #d5d7db }
.rank-3 { background: #e5b08a }
.tally { display: inline-grid; grid-template-columns: clamp(4rem, 16vw, 14rem) 4.2rem; gap: .5rem; align-items: center }
.tally progress { width: 100% }
@media (width < 64rem) { .ledger .wrap { min-width: 5.5rem } }  /* so that Accept stays in view on a tablet */
.ledger .answers .phrase { background: var(--success-soft) }
.verdicts { display: flex; justify-content: end; gap: .25rem }
.accepting { width: 36rem }

/* News */
.news { display: grid; gap: .9rem; padding: 0; list-style: none }
.news li { display: grid; grid-template-columns: auto minmax(0, 1fr) auto; gap: .6rem; align-items: start; margin: 0 }
.news li > svg { margin-top: .2rem }
.news p { margin: 0 }
.card > ul:not(:has(li)) { display: none }
