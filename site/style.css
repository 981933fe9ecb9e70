@import "stet/look";

/* The page is meant to feel like a field notebook: warm paper, rust ink and a bookish serif. */
@palette { color: #b4451f; gray: warm }

:root {
  --font-heading: "Iowan Old Style", "Palatino Linotype", Palatino, Charter, Georgia, serif;
  --font-size: 15px;
  --paper: light-dark(#faf6ee, #171412);
}

body, .shell { background: var(--paper) }
main { overflow-wrap: anywhere }
h1 { font-size: 2rem }
h2 { font-size: 1.3rem }

.brand { font: 600 1.15rem var(--font-heading) }
.brand svg { color: var(--primary-text) }

/* Signing in */
.lobby > .brand { display: grid; justify-items: center; gap: .5rem; margin-top: 6vh; font-size: 1.9rem; color: inherit; text-decoration: none }
.lobby > .brand svg { width: 3.5rem; height: 3.5rem }
.lobby > .pitch { text-align: center; margin-inline: auto }
.sign-in { width: 100%; max-width: 24rem; margin-inline: auto }
.signed-out { visibility: hidden }
.sign-in-again { width: 26rem; border: 0; background: none; box-shadow: none }
.sign-in-again[open] { display: grid; gap: 1rem }
.sign-in-again > .row { order: -1 }
.sign-in-again::backdrop { background: var(--paper) }
fieldset[name=code] { display: contents }

/* Forms */
.sheet { width: 100%; max-width: 48rem }
.field-row { display: grid; grid-template-columns: repeat(auto-fit, minmax(13.5rem, 1fr)); gap: 1rem }

/* Grids of hunts, clues and teams */
.tiles { display: grid; grid-template-columns: repeat(auto-fill, minmax(min(var(--tile, 14rem), 100%), 1fr)); gap: .9rem; padding: 0; list-style: none }
.tiles.roomy { --tile: 20rem }
.tiles > li { margin: 0 }
.tile { display: flex; flex-direction: column; gap: .5rem; height: 100%; color: inherit; text-decoration: none }
.tile > * { margin: 0 }
a.tile:hover { border-color: var(--primary) }
.tile > .tile-foot { margin-top: auto }
.excerpt { display: -webkit-box; -webkit-box-orient: vertical; -webkit-line-clamp: 3; overflow: hidden; color: var(--muted-foreground) }
