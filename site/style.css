@import "stet/look";

/* Violet ink on warm paper. Red is kept for stories that need rescuing. */
@palette { color: #4f3d8a; gray: warm }

:root {
  --font-serif: "Iowan Old Style", "Palatino Linotype", Palatino, Charter, Georgia, serif;
  --font-heading: var(--font-serif);
  --font-size: 15px;
  --background: light-dark(#fbf8f1, #17141a);
  --card: light-dark(#fffefb, #211d25);
  --parchment: light-dark(#f6eedb, #2b2530);
}

main, .toast { overflow-wrap: anywhere }
.brand { font-family: var(--font-serif); font-size: 1.15rem }
.shell > header .wide-only { max-width: 20vw; overflow: hidden; text-overflow: ellipsis }
h1 { font-size: clamp(1.6rem, 4vw, 2.1rem) }
h2 { font-family: var(--font-serif); font-size: 1.35rem }
h3 { font-family: var(--font-serif); font-size: 1.2rem }

/* Signing in */
.welcome { display: grid; grid-template-columns: repeat(auto-fit, minmax(min(20rem, 100%), 1fr)); align-items: center; align-content: center; gap: 2rem 4rem; min-height: 100dvh; max-width: 60rem; margin-inline: auto; padding: 1.5rem }
.welcome h1 { font-size: clamp(1.8rem, 4vw, 2.6rem); line-height: 1.15 }
.welcome .envelope { width: clamp(7rem, 18vw, 12rem) }
.sign-in { width: 100%; max-width: 24rem; margin-inline: auto }
.signed-out { visibility: hidden }
.sign-in-again { width: 26rem; border: 0; background: none; box-shadow: none }
.sign-in-again[open] { display: grid; gap: 1rem }
.sign-in-again > .row { order: -1 }
.sign-in-again::backdrop { background: var(--background) }
fieldset[name=code] { display: contents }

/* Parts that several screens use */
.envelope { flex: none; width: 9rem; rotate: -4deg; filter: drop-shadow(0 4px 6px #0002) }
.badges { display: flex; flex-wrap: wrap; gap: .35rem }
.badge.topic { background: var(--parchment); color: var(--foreground); font-family: var(--font-sans) }
.hinted { display: grid; gap: .35rem }
.hinted > small { color: var(--muted-foreground) }
.tiles { display: grid; grid-template-columns: repeat(auto-fill, minmax(min(26rem, 100%), 1fr)); gap: 1rem; padding: 0; list-style: none }
.tiles > li > a { display: flex; flex-direction: column; gap: .6rem; height: 100%; color: inherit; text-decoration: none }
.tiles p, .hinted p, .coverage dl { margin-block: 0 }
.shell > main > :is(.stack, .row) { margin-top: 2rem }
.tiles > li > a:hover { border-color: var(--primary) }

/* Exchanges */
.exchange-card { border-inline-start: .5rem solid var(--primary) }
.exchange-card.opened { border-inline-start-color: #c9b286 }
.exchange-card .status { margin-top: auto; padding-top: .4rem }
.sections { display: flex; flex-wrap: wrap; gap: 0 clamp(.75rem, 3vw, 1.5rem); border-bottom: 1px solid var(--border) }
.sections a { padding-block: .5rem; border-bottom: 2px solid transparent; color: var(--muted-foreground); font-weight: 500; text-decoration: none; white-space: nowrap }
.sections a:hover, .sections a[aria-current] { color: var(--foreground) }
.sections a[aria-current] { border-color: var(--primary) }
.guidelines { max-width: 46rem; font-family: var(--font-serif); font-size: 1.1rem; white-space: pre-line }
.setup { max-width: 42rem }

/* A member's part */
.banner { display: flex; flex-wrap: wrap; align-items: center; gap: 1rem 2rem; padding: 1.5rem clamp(1rem, 3vw, 2rem); border-radius: var(--radius); background: var(--parchment) }
.banner > .stack { flex: 1 1 16rem; --gap: .75rem }
.banner .button { align-self: start; justify-self: start }
.banner .badge.topic { background: var(--card) }
.wishes { margin: 0; padding-inline-start: .9rem; border-inline-start: 2px solid #c9b286; color: var(--foreground); font: italic 1.1rem/1.45 var(--font-serif); white-space: pre-line }
.ticks { display: flex; flex-wrap: wrap; gap: .5rem }
.ticks label { padding: .45rem .8rem; border: 1px solid var(--border); border-radius: 2rem; cursor: pointer }
.ticks label:has(:checked) { border-color: var(--primary); background: color-mix(in srgb, var(--primary) 10%, transparent) }
.notice { display: flex; flex-direction: column; gap: .75rem }
.notice .answer { margin-top: auto }

/* Reading */
.story { width: 100%; max-width: 46rem; margin-inline: auto; padding: clamp(1.25rem, 6vw, 4rem); border: 1px solid var(--border); border-radius: 3px; background: var(--card); box-shadow: 0 8px 30px #0000000f }
.story hgroup { text-align: center }
.story hgroup::after { content: "❦"; display: block; margin-block: 1.25rem; color: var(--primary-text); font-size: 1.4rem }
.story .byline { font: italic 1.15rem var(--font-serif) }
.story-text { font: 1.2rem/1.65 var(--font-serif); white-space: pre-wrap; tab-size: 4 }
.send-back { width: 100%; max-width: 46rem; margin-inline: auto }

/* Writing */
.writing { display: flex; flex-wrap: wrap; align-items: start; gap: 1.25rem }
.brief { flex: 1 1 17rem; padding: 1.25rem; border-radius: var(--radius); background: var(--parchment) }
.brief :is(.badge.topic, button) { background: var(--card) }
.brief .lines { white-space: pre-line }
.manuscript { flex: 3 1 28rem; min-width: 0 }
.manuscript textarea { min-height: 18rem; max-height: 60vh; font: 1.1rem/1.55 var(--font-serif) }

/* The desk. A book on the shelf is an empty outline while its request is uncovered. */
.coverage { display: flex; flex-wrap: wrap; align-items: end; justify-content: space-between; gap: 1rem 3rem; padding: 1.25rem clamp(1rem, 3vw, 1.5rem); border-radius: var(--radius); background: var(--parchment); --edge: dashed var(--destructive); --fill: transparent }
.coverage .delivered { --fill: light-dark(#37795a, #5fb088); --edge: solid var(--fill) }
.coverage .in-hand { --fill: light-dark(#cfc6ec, #4a3f73); --edge: solid var(--primary-text) }
.coverage dl { display: flex; flex-wrap: wrap; gap: .5rem clamp(1rem, 4vw, 3rem) }
.coverage dt { color: var(--muted-foreground); font-size: .875rem }
.coverage dt::before { content: ""; display: inline-block; width: .6rem; height: .8rem; margin-inline-end: .4rem; border: 1.5px var(--edge); background: var(--fill) }
.coverage dd { margin: 0; font: 600 1.9rem var(--font-serif) }
.shelf { display: flex; flex-wrap: wrap; align-items: end; gap: 3px; padding-inline: .6rem; border-bottom: 4px solid #a98f5f }
.shelf span { width: 1.15rem; height: 3.4rem; border: 1.5px var(--edge); border-radius: 2px 2px 0 0 }
.shelf :is(.delivered, .in-hand) { background: linear-gradient(#0000 15%, #fff6 0 20%, #0000 0 80%, #fff6 0 85%, #0000 0) var(--fill) }
.shelf span:nth-child(2n) { height: 3rem }
.shelf span:nth-child(3n) { height: 3.7rem }
.cases { display: grid; gap: 1rem; padding: 0; list-style: none }
.case { display: flex; flex-wrap: wrap; align-items: start; gap: 1rem 3rem }
.case > .stack { flex: 3 1 20rem; --gap: .75rem }
.case :is(.call, .topic) { max-width: 100%; white-space: normal }
.more-time { height: auto; max-width: 100%; padding-block: .2rem; white-space: normal; text-align: start }
.shortlist { flex: 2 1 19rem }
.shortlist h4 { color: var(--muted-foreground); font-size: .8rem; font-weight: 500 }
.shortlist ol { display: grid; gap: .5rem; margin-block: .6rem; padding: 0 }
.shortlist li, .candidates label { display: flex; align-items: center; gap: .6rem; margin: 0 }
.badge.reserve { margin-inline-start: .25rem }
@media (width < 30rem) { td .topic { max-width: 100%; white-space: normal } }
td dialog { text-align: start; white-space: normal }
.writer { display: grid; flex: 1; line-height: 1.3 }
.writer small { color: var(--muted-foreground); font-weight: 400 }
.candidates { display: grid; gap: .15rem; max-height: 17rem; overflow-y: auto }
.candidates label { width: 100%; padding: .4rem .6rem; border-radius: var(--radius); cursor: pointer }
.candidates label:has(:checked) { background: var(--parchment) }
.pairs { max-height: 17rem; overflow-y: auto }
.pairs .topic { max-width: 45%; white-space: normal }

/* Some names can't wrap at all, such as a chain of joined emoji. They're cut off, and what holds them may shrink. */
.name { display: inline-block; max-width: 100% }
.name, hgroup p, .case :is(h3, .history), .writer > *, dialog :is(h2, p), .field-error, .toast > * { min-width: 0; overflow-x: clip }
hgroup, .hinted > *, .case, .case > *, .shortlist li, .writer, dialog :is(form, form > *, label), tr > :has(> .name) { min-width: 0 }
