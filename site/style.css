@import "stet/look";

/* Saddle leather on warm paper. */
@palette { color: #8a3f1d; gray: warm }

:root {
  --font-heading: "Iowan Old Style", "Palatino Linotype", Palatino, Charter, Georgia, serif;
  --font-size: 16px;
  --radius: 8px;
  --paper: light-dark(#faf6ef, #171310);
}

body, .shell, .shell > main { background: var(--paper) }
h1 { font-size: 2rem }
h2 { font-size: 1.3rem }
.short { max-width: 32rem }

/* The frame */
.brand { font-family: var(--font-heading); font-size: 1.15rem }
.bull-mark { width: 2rem; height: auto; fill: var(--primary-text) }
.account { display: flex; align-items: center; gap: .5rem; margin-inline-start: auto; color: inherit; text-decoration: none }

/* Signing in */
.welcome { display: grid; grid-template-columns: repeat(auto-fit, minmax(min(20rem, 100%), 1fr)); gap: 2rem 4rem; align-items: center; align-content: center; max-width: 62rem; min-height: 100dvh; margin-inline: auto; padding: 1.5rem }
.pitch { display: grid; gap: 1rem }
.pitch .bull-mark { width: 6rem }
.pitch h1 { font-size: clamp(2rem, 5vw, 3rem); line-height: 1.1 }
.pitch > p { font-size: 1.15rem; color: var(--muted-foreground) }
.pitch ol { display: grid; gap: .6rem; padding-inline-start: 1.25rem }
.sign-in { width: 100%; max-width: 24rem; margin-inline: auto }
.signed-out { visibility: hidden }
.sign-in-again { width: 26rem; border: 0; background: none; box-shadow: none }
.sign-in-again[open] { display: grid; gap: 1rem }
.sign-in-again > .row { order: -1 }
.sign-in-again::backdrop { background: var(--background) }
fieldset[name=code] { display: contents }

/* Forms */
.long { max-width: 44rem }
.field-grid { display: grid; grid-template-columns: repeat(auto-fit, minmax(min(15rem, 100%), 1fr)); gap: 1rem }
legend { font-family: var(--font-heading); font-size: 1.1rem; font-weight: 600 }
.father > .row { --gap: .5rem 1.5rem }
