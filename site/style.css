@import "stet/look";

@palette { color: #2f6b3c; gray: warm }

:root {
  --font-heading: "Iowan Old Style", "Palatino Linotype", Palatino, Georgia, serif;
  --canopy: #16341f;
  --on-canopy: #eef5e4;
  --sunlight: #e9b949;
}

/* The frame */

.brand { font-family: var(--font-heading); font-size: 1.1rem }
.me { display: flex; align-items: center; gap: .5rem; color: inherit; text-decoration: none }
.me .wide-only { max-width: 10rem; overflow: hidden; text-overflow: ellipsis; white-space: nowrap }
main { overflow-wrap: anywhere }
.field-row { display: grid; gap: 1rem; grid-template-columns: repeat(auto-fit, minmax(9rem, 1fr)) }

/* Signing in */

.welcome {
  display: flex; flex-wrap: wrap; place-content: center; align-items: center; gap: 2rem 5rem;
  min-height: 100dvh; padding: 1.5rem;
  background: radial-gradient(70rem 40rem at 15% 0, #4b7f3a, transparent), var(--canopy);
}
.pitch { display: grid; gap: 1rem; max-width: 26rem; color: var(--on-canopy) }
.pitch svg { width: 4rem; height: 4rem; color: var(--sunlight); stroke-width: 1.25 }
.pitch h1 { font-size: clamp(2rem, 6vw, 3.25rem); line-height: 1.1 }
.pitch p { font-size: 1.1rem }
.sign-in { width: 100%; max-width: 24rem }
.signed-out { visibility: hidden }
.sign-in-again { width: 26rem; border: 0; background: none; box-shadow: none }
.sign-in-again[open] { display: grid; gap: 1rem }
.sign-in-again > .row { order: -1 }
.sign-in-again::backdrop { background: var(--background) }
fieldset[name=code] { display: contents }
