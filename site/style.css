@import "stet/look";

/* Saddle leather on warm paper. */
@palette { color: #8a3f1d; gray: warm }

:root {
  --font-heading: "Iowan Old Style", "Palatino Linotype", Palatino, Charter, Georgia, serif;
  --font-size: 16px;
  --radius: 8px;
  --background: light-dark(#faf6ef, #171310);
}

h1 { font-size: 2rem }
h2 { font-size: 1.4rem }
h2, h3 { font-family: var(--font-heading) }
article.card > *, .card :is(p, ul, h3), .message p, .history p { margin-block: 0 }
main.flow > section { border-top: 1px solid var(--border); padding-top: 1.25rem }
.short { max-width: 32rem }

/* The frame */
.brand { font-family: var(--font-heading); font-size: 1.15rem }
.bull-mark { flex: none; width: 2rem; height: auto; fill: var(--primary-text) }
.account { display: flex; align-items: center; gap: .5rem; margin-inline-start: auto; color: inherit; text-decoration: none }

/* Signing in */
.welcome { display: grid; grid-template-columns: repeat(auto-fit, minmax(min(20rem, 100%), 1fr)); gap: 2rem 4rem; align-items: center; align-content: center; max-width: 62rem; min-height: 100dvh; margin-inline: auto; padding: 1.5rem }
.pitch { display: grid; gap: 1rem }
.pitch > * { margin: 0 }
.pitch .bull-mark { width: 6rem }
.pitch h1 { font-size: clamp(2rem, 5vw, 3rem); line-height: 1.1 }
.pitch > p { font-size: 1.15rem; color: var(--muted-foreground) }
.pitch ol { display: grid; gap: .6rem; padding-inline-start: 1.25rem }
.sign-in { width: 100%; max-width: 24rem; margin-inline: auto }
.signed-out { visibility: hidden }
.sign-in-again { width: 26rem; border: 0; background: none; box-shadow: none }
.sign-in-again[open] { display: grid; gap: 1rem }
.sign-in-again > .row { order: -1 }
.sign-in-again::backdrop { background: var(--background) }
fieldset[name=code] { display: contents }

/* Forms */
.long { max-width: 44rem }
.field-grid { display: grid; grid-template-columns: repeat(auto-fit, minmax(min(15rem, 100%), 1fr)); gap: 1rem }
legend { font-family: var(--font-heading); font-size: 1.1rem; font-weight: 600 }
.father > .row { --gap: .5rem 1.5rem }
form [role=combobox] { width: 100% }
form > .link { justify-self: start }

/* Bulls */
.bull-heading { display: grid; gap: .1rem; min-width: 0; align-content: start; overflow-wrap: anywhere }
.bull-heading h3 { font-size: 1.25rem }
.bull-heading p, .father-line { font-size: .875rem }
.father-line { display: flex; align-items: center; gap: .3rem }
.tiles { display: grid; grid-template-columns: repeat(auto-fill, minmax(min(19rem, 100%), 1fr)); gap: 1rem }
.tile { display: flex; flex-direction: column; gap: .9rem }
.tile-top { display: flex; align-items: start; justify-content: space-between; gap: .5rem }
.timing { display: flex; gap: .5rem; padding: .6rem .75rem; border-radius: var(--radius); background: var(--muted); font-size: .9rem }
.timing svg { flex: none; margin-top: .15rem }
.due .timing { background: color-mix(in srgb, var(--overlap) 13%, transparent); font-weight: 600 }
.due .timing svg { color: var(--overlap) }

/* The chart of a herd's sires */
:root { --served: light-dark(#6b5846, #b39c84); --daughters: #d9a441; --overlap: light-dark(#c2331f, #f0705a) }
.chart ul { margin: 0; padding: 0; list-style: none }
.chart-row { display: grid; grid-template-columns: 14rem 1fr 2.25rem; column-gap: 1rem; align-items: center }
li.chart-row { border-top: 1px solid var(--border) }
.sire { padding-block: .5rem; overflow-wrap: anywhere }
.track { display: grid; grid-column: 2; grid-template-columns: repeat(var(--years), minmax(0, 1fr)); align-items: center; align-self: stretch; min-height: 2rem }
.track::before { content: ""; grid-area: 1 / calc(var(--now) + 1); align-self: stretch; background: var(--muted) }
.track > * { grid-row: 1 }
.axis span { justify-self: center; font-size: .8rem; color: var(--muted-foreground) }
.axis .now { color: var(--foreground); font-weight: 700 }
.served { height: 1rem; border-radius: 4px; background: var(--served) }
.overlap { height: 1rem; border-radius: 0 4px 4px 0; background: repeating-linear-gradient(135deg, var(--overlap) 0 5px, color-mix(in srgb, var(--overlap) 70%, white) 5px 8px) }
.daughters { height: 4px; border-radius: 2px; background: var(--daughters) }
.legend { max-width: none; --gap: .25rem 1.5rem; padding-top: .75rem; border-top: 1px solid var(--border); font-size: .85rem; color: var(--muted-foreground) }
.legend span { display: flex; align-items: center; gap: .4rem }
.legend i { width: 1.5rem }

/* Why a bull does or doesn't suit a herd */
.findings { display: grid; gap: .4rem; margin: 0; padding: 0; list-style: none; font-size: .9rem }
.findings li { display: flex; gap: .5rem }
.findings svg { flex: none; margin-top: .15rem }
.findings .bar { font-weight: 600 }

/* A bull's page */
.two-columns { display: grid; grid-template-columns: repeat(auto-fit, minmax(min(22rem, 100%), 1fr)); gap: 2rem; align-items: start }
.bull-columns { margin-top: 2rem }
.two-columns h2:not(:first-child) { margin-top: 1rem }
.notes { max-width: 44rem; white-space: pre-line; overflow-wrap: anywhere }
.family { display: grid; gap: 0; margin: 0 }
.family > div { display: grid; grid-template-columns: 6.5rem 1fr; gap: .75rem; align-items: start }
.family dt { padding-top: .6rem; font-size: .8rem; color: var(--muted-foreground) }
.family dd { position: relative; display: flex; flex-wrap: wrap; align-items: start; gap: .5rem; margin: 0 }
.family > div:not(:last-child) dd { padding-bottom: 1.5rem }
.family > div:not(:last-child) dd::before { content: ""; position: absolute; inset-block: 1rem 0; inset-inline-start: 1.5rem; border-inline-start: 2px solid var(--served) }
.node { position: relative; display: flex; align-items: baseline; gap: .5rem; padding: .45rem .8rem; border: 1px solid var(--served); border-radius: var(--radius); background: var(--card); color: inherit; font-weight: 600; text-decoration: none }
a.node:hover { background: var(--muted) }
.node small { color: inherit; font-weight: 400; opacity: .8 }
.node.himself { border-color: var(--primary); background: var(--primary); color: var(--primary-foreground) }
.brothers { display: flex; flex: 1 1 12rem; flex-wrap: wrap; gap: .5rem; margin-inline-start: 2.25rem }
.node.unknown { border: 2px dashed var(--daughters); font-weight: 400 }
.bull-heading h3 a, .sire > p:first-child a { color: inherit; font-weight: 600; text-decoration: none }
.bull-heading h3 a:hover, .sire a:hover { text-decoration: underline }

/* Health papers */
.papers { display: grid; gap: .4rem; font-size: .9rem }
.papers p { display: flex; gap: .5rem }
.papers svg { flex: none; margin-top: .15rem }
.tests p { margin-block: 0 }
.tests div { overflow-wrap: anywhere }

/* Matches */
.tile > .tile-buttons { margin-top: auto }
.chooser [aria-current] { background: var(--foreground); color: var(--background) }
.toolbar { justify-content: space-between }
.toolbar input { width: min(18rem, 100%) }
.match { display: grid; gap: 1rem }
.match-side { display: flex; flex-wrap: wrap; align-items: start; justify-content: space-between; gap: .75rem }
.match-top { display: grid; grid-template-columns: repeat(auto-fit, minmax(min(18rem, 100%), 1fr)); gap: .75rem 2rem; align-items: start }
.match-ranch { display: grid; overflow-wrap: anywhere }
.directions { display: grid; grid-template-columns: repeat(auto-fit, minmax(min(18rem, 100%), 1fr)); gap: 1rem 2rem; padding-top: 1rem; border-top: 1px solid var(--border) }
.card .directions h4 { display: flex; flex-wrap: wrap; align-items: center; gap: .35rem; margin-bottom: .5rem; font-family: var(--font-sans); font-size: .85rem; color: var(--muted-foreground) }
.caveat { max-width: none; font-size: .85rem }

/* Trades */
.count { min-width: 1.25rem; padding-inline: .3rem; border-radius: 1rem; background: var(--primary); color: var(--primary-foreground); font-size: .75rem; line-height: 1.25rem; text-align: center }
.trade-list { display: grid; gap: .6rem }
.trade-row { display: grid; grid-template-columns: minmax(0, 1fr) auto; align-items: center; gap: 1rem; padding-block: .9rem; color: inherit; text-decoration: none }
.trade-row:hover { border-color: var(--primary) }
.trade-row h3 { font-size: 1.15rem }
.trade-row .directions { grid-column: 1 / -1 }
.ending { white-space: pre-line; overflow-wrap: anywhere }
.deal { display: grid; gap: 1.25rem }
.pair { display: grid; grid-template-columns: 1fr 2rem 1fr; align-items: start }
.swap-mark { display: grid; place-items: center; align-self: center; justify-self: end; width: 2.75rem; height: 2.75rem; margin-inline-end: 2rem; border-radius: 50%; background: var(--muted); color: var(--primary-text) }
.eyebrow { font-size: .75rem; font-weight: 600; letter-spacing: .06em; text-transform: uppercase; color: var(--muted-foreground) }
.answers { padding-top: 1rem; border-top: 1px solid var(--border) }
.answers p { flex: 1 1 16rem; max-width: none }
.conversation > *, .conversation form { max-width: 44rem }
.conversation form { display: grid; grid-template-columns: 1fr auto; gap: .5rem; align-items: end }
.message { width: fit-content; padding: .6rem .9rem; border: 1px solid var(--border); border-radius: var(--radius); background: var(--card) }
.message.mine { margin-inline-start: 2.5rem; background: color-mix(in srgb, var(--primary) 9%, var(--card)) }
.message p { white-space: pre-line; overflow-wrap: anywhere }

/* Disputes */
.docket { grid-template-columns: repeat(auto-fill, minmax(min(26rem, 100%), 1fr)); gap: 1rem }
.dispute blockquote { margin: 0; padding-inline-start: .9rem; border-inline-start: 3px solid var(--daughters); color: inherit }
.complaint, .ruling { white-space: pre-line; overflow-wrap: anywhere }

/* Requests */
.asking, .own-requests div { overflow-wrap: anywhere }
.own-requests p { margin-block: 0 }

/* The herd book */
.row-link { font-weight: 600 }

/* A tablet's bar only has room for the links. */
@media (48rem < width < 78rem) {
  .brand span, .account .wide-only { display: none }
}

@media (48rem < width < 60rem) {
  .shell > header nav svg { display: none }
}

/* Phones */
@media (max-width: 40rem) {
  .chart-row { grid-template-columns: 1fr 2.25rem }
  .track { grid-area: 2 / 1 / auto / -1 }
  .pair { grid-template-columns: 1fr 1fr; gap: 1rem }
  .swap-mark { display: none }
  .family > div { grid-template-columns: 5rem 1fr }
}

/* Here the look has moved the links to the foot of the window, each under its icon. */
@media (max-width: 48rem) {
  nav > a:has(.count) { position: relative }
  .count { position: absolute; top: .1rem; inset-inline-start: calc(50% + .5rem) }
}
