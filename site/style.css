@import "stet/look";

@palette { color: #2f6b3c; gray: warm }

:root {
  --font-heading: "Iowan Old Style", "Palatino Linotype", Palatino, Georgia, serif;
  --font-size: 15px;
  --canopy: #16341f;
  --on-canopy: #eef5e4;
  --sunlight: #e9b949;
  --pale-leaf: color-mix(in srgb, var(--primary) 40%, var(--card));
}

/* The frame */

.brand { font-family: var(--font-heading); font-size: 1.1rem }
.me { display: flex; align-items: center; gap: .5rem; color: inherit; text-decoration: none }
.me .wide-only { max-width: 10rem; overflow: hidden; text-overflow: ellipsis; white-space: nowrap }
main { overflow-wrap: anywhere }
main > .alert, main > form { max-width: none }
main section { border-top: 1px solid var(--border) }
main section h2 { font-family: var(--font-heading); font-size: 1.25rem }
.columns { --column-width: 21rem }
.columns > .wide { flex: 2 1 28rem }
input[readonly] { background: var(--muted) }
h1 .badge { font-family: var(--font-sans); letter-spacing: 0; vertical-align: middle }
.field-row { display: grid; gap: 1rem; grid-template-columns: repeat(auto-fit, minmax(9rem, 1fr)) }

/* The board */

.totals {
  display: grid; grid-template-columns: repeat(4, minmax(0, 10rem)); gap: 1rem;
  padding: 1.5rem; border-radius: calc(var(--radius) * 1.5); color: var(--on-canopy);
  background: url(./canopy.svg) right bottom / auto 7rem no-repeat, linear-gradient(100deg, var(--canopy) 30%, #2c5a30);
}
.totals dt { font-size: .85rem; color: inherit }
.totals dd { margin: 0; font: 600 2.4rem/1.15 var(--font-heading); color: var(--sunlight) }

/* Climbs */

/* A tag is drawn as the aluminum one that's nailed to the trunk. */
.tag {
  display: inline-block; padding: .05em .55em .05em 1.15em; border: 1px solid light-dark(#b4b9b4, #626862);
  border-radius: 1em .3em .3em 1em; color: var(--foreground); vertical-align: .08em;
  font: 600 .82em/1.5 ui-monospace, monospace; letter-spacing: 0;
  background:
    radial-gradient(circle at .62em 50%, #7d847d .14em, transparent .18em),
    linear-gradient(light-dark(#f6f7f5, #414641), light-dark(#dfe2de, #303430));
}
.tile { color: inherit; text-decoration: none; padding: .85rem 1rem }
.tile:hover { border-color: var(--primary) }
.about { display: grid; gap: .2rem; flex: 1; min-width: 0 }
.about strong { font-size: 1.05rem; font-weight: 600 }
.about a { color: inherit; text-decoration: none }
.about a:hover { text-decoration: underline }
.about small, .free-minutes small { color: var(--muted-foreground) }
.fit { color: var(--primary-text); font-weight: 600 }
.days { display: grid; gap: .5rem }
.days h3 { font: 600 .8rem var(--font-sans); color: var(--muted-foreground) }
.days h3:not(:first-child) { margin-top: .75rem }
.climb { display: flex; align-items: center; gap: .85rem }
.free-minutes { display: grid; gap: .3rem; width: 8.5rem; text-align: end }
.free-minutes b { font-size: 1.05rem; color: var(--foreground) }
.rope { display: flex; height: .4rem; border-radius: 1rem; overflow: hidden; background: var(--border) }
.rope .promised { background: var(--sunlight) }
.gauge { display: grid; gap: .6rem }
.gauge p { display: flex; flex-wrap: wrap; align-items: baseline; gap: 0 .4rem }
.gauge b { font: 600 2rem/1 var(--font-heading) }
.gauge .rope { height: .9rem }
.gauge .rope span { border-inline-end: 2px solid var(--card) }
.rope .collected { background: var(--pale-leaf) }
.rope .received { background: var(--primary) }
.rope .rejected { background: var(--muted-foreground) }

/* Wants */

.cards { display: grid; gap: .5rem; margin: 0; padding: 0; list-style: none }
.want-cards { display: grid; gap: .5rem; grid-template-columns: repeat(auto-fill, minmax(min(20rem, 100%), 1fr)) }
.want-cards .want { align-content: space-between }
.search { flex: 0 1 18rem }
.want { display: grid; gap: .65rem; padding: 1rem }
.top { display: flex; align-items: start; gap: .75rem }
.top > :not(.about) { flex: none }
.progress { display: flex; flex-wrap: wrap; align-items: center; gap: .3rem .7rem }
.progress small { color: var(--muted-foreground) }
.progress .rope { flex-basis: 100% }
.leaves { display: flex; flex-wrap: wrap; gap: .2rem }
.leaf { width: .95rem; height: .95rem; border: 1.5px solid var(--input); border-radius: 75% 0 }
.gauge .leaf { width: 1.6rem; height: 1.6rem }
.leaf.received { border-color: var(--primary); background: var(--primary) }
.leaf.collected { border-color: var(--primary); background: var(--pale-leaf) }
.leaf.promised { border-color: #b5851a; background: linear-gradient(135deg, transparent 45%, var(--sunlight) 45%) }
.instructions {
  padding-inline-start: .7rem; border-inline-start: 2px solid var(--border);
  color: var(--muted-foreground); white-space: pre-line;
}

/* Promises */

.promise-promised { border-inline-start: 4px solid var(--sunlight) }
.promise-collected { border-inline-start: 4px solid var(--pale-leaf) }
.promise-received { border-inline-start: 4px solid var(--primary) }
.promise-missed, .promise-rejected { border-inline-start-width: 4px }
.promise-button { background: color-mix(in srgb, var(--primary) 16%, var(--card)); font-weight: 600 }
.promise-button:hover { background: color-mix(in srgb, var(--primary) 26%, var(--card)) }
.verdict { margin: 0; white-space: pre-line }
form.check-in p { margin: 0 }

/* Signing in */

.welcome {
  display: flex; flex-wrap: wrap; place-content: center; align-items: center; gap: 2rem 5rem;
  min-height: 100dvh; padding: 1.5rem;
  background:
    url(./canopy.svg) center bottom / auto 9rem repeat-x,
    radial-gradient(70rem 40rem at 15% 0, #4b7f3a, transparent), var(--canopy);
}
.pitch { display: grid; gap: 1rem; max-width: 26rem; color: var(--on-canopy) }
.pitch > * { margin: 0 }
.pitch svg { width: 4rem; height: 4rem; color: var(--sunlight); stroke-width: 1.25 }
.pitch h1 { font-size: clamp(2rem, 6vw, 3.25rem); line-height: 1.1 }
.pitch p { font-size: 1.1rem }
.sign-in { width: 100%; max-width: 24rem }
.signed-out { visibility: hidden }
.sign-in-again { width: 26rem; border: 0; background: none; box-shadow: none }
.sign-in-again[open] { display: grid; gap: 1rem }
.sign-in-again > .row { order: -1 }
.sign-in-again::backdrop { background: var(--background) }

@media (width < 36rem) {
  .totals { grid-template-columns: 1fr 1fr; gap: .6rem; padding: 1rem; background-size: auto 4rem, auto }
  .totals dd { font-size: 1.75rem }
  .climb { flex-wrap: wrap; row-gap: .5rem }
  .free-minutes { width: 100%; grid-template-columns: auto 1fr; align-items: center; gap: .75rem }
  .check-in button { min-height: 44px }
  .check-in button:not(.ghost) { flex: 1 }
}

/* On paper, a climb is a list of promises to take up the tree. */

@media print {
  #offers, .actions { display: none }
  .want { break-inside: avoid }
}
