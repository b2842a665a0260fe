@import "stet/look";

/* The red of a concert hall's seats, on the paper of a printed program. */
@palette { color: #8c1d35; gray: warm }

:root {
  --font-heading: "Iowan Old Style", "Palatino Linotype", Palatino, Georgia, serif;
  --blank: light-dark(#8a5a00, #f0bf5e);
  --blank-fill: light-dark(#fdf3dc, #3a2e14);
}

.brand { font-family: var(--font-heading); font-size: 1.1rem }
.me { display: flex; align-items: center; gap: .5rem; color: inherit; text-decoration: none }

p.alert { max-width: none }
.columns.top { align-items: start }
.with-aside { display: grid; gap: 2rem 3rem; grid-template-columns: minmax(0, 1fr); align-items: start }
@media (width > 56rem) { .with-aside { grid-template-columns: minmax(0, 1fr) 22rem } }
.list > li { align-items: center }
.list.compact > li { min-height: 2.4rem; padding-block: .1rem }
.actions { display: inline-flex; align-items: center; gap: .25rem; flex: none }

/* Each family of sections has one color, in lists and on the stage plot. */
.family-woodwind { --family: light-dark(#2f7d5b, #6cc59c) }
.family-brass { --family: light-dark(#b4531a, #f0a070) }
.family-percussion { --family: light-dark(#35659f, #82aee6) }
.family-keyboards { --family: light-dark(#7a4fa3, #bb98e0) }
.family-soloists { --family: light-dark(#4a4440, #c9c1ba) }
.family-strings { --family: light-dark(#a8324a, #ec8a9d) }
.families { display: grid; gap: 1.5rem; grid-template-columns: minmax(0, 1fr) }
h2.family { margin-bottom: .35rem; color: var(--muted-foreground); font: 600 .75rem/1.5 var(--font-sans); letter-spacing: .07em; text-transform: uppercase }
h2.family::before { content: ""; display: inline-block; width: .6rem; height: .6rem; margin-inline-end: .5rem; border-radius: 50%; background: var(--family) }

/* Entries. Amber and a dashed edge always mean that something is still to be filled in. */
.players { display: inline-grid; place-items: center; flex: none; width: 2.9rem; height: 2.1rem; border-radius: var(--radius); background: var(--muted); font-weight: 600; font-variant-numeric: tabular-nums }
.players.is-tacet { background: none; color: var(--muted-foreground); font: italic .95rem var(--font-heading) }
.players.is-blank { border: 1.5px dashed var(--blank); background: var(--blank-fill); color: var(--blank) }
.lines .needs, .lines q { display: block; font-size: .9em }
.lines q { color: var(--muted-foreground); font-style: italic }
.sections > li > div { min-width: 9rem }
.mark-rest { margin-top: .4rem }
.work { color: inherit; font: 600 1.1rem/1.3 var(--font-heading); text-decoration: none }
.work:hover { text-decoration: underline }
input.search { flex: 0 1 16rem; width: 16rem }
nav .badge { background: var(--blank-fill); color: var(--blank); font-weight: 700 }
.totals { display: grid; grid-template-columns: 1fr; gap: 0 }
.totals > div { display: flex; justify-content: space-between; gap: 1rem; padding-block: .35rem; border-top: 1px solid var(--border) }
.totals dt { color: inherit; font-size: inherit }
.totals dd { margin: 0; font-weight: 600; font-variant-numeric: tabular-nums }

/* Programs */
.bills { display: grid; gap: 1.25rem; grid-template-columns: repeat(auto-fill, minmax(min(19rem, 100%), 1fr)); padding: 0; list-style: none }
.bill { position: relative; display: flex; flex-direction: column; align-items: center; gap: 1.1rem; padding: 1.6rem 1.4rem 1.4rem; border-top: 4px solid var(--primary); text-align: center; overflow-wrap: anywhere }
.bill:hover { box-shadow: 0 4px 18px #0002 }
.past .bill { border-top-color: var(--border) }
.bill h2 { font: 600 1.4rem/1.25 var(--font-heading) }
.bill h2 a { color: inherit; text-decoration: none }
.bill h2 a::after { content: ""; position: absolute; inset: 0 }
.bill ol { flex: 1; display: grid; align-content: start; gap: .6rem; width: 100%; margin: 0; padding: 1.1rem 0 0; border-top: 1px solid var(--border); list-style: none; font: 1.05rem/1.3 var(--font-heading) }
.composer { display: block; color: var(--primary-text); font: 600 .7rem/1.5 var(--font-sans); letter-spacing: .1em; text-transform: uppercase }
.intermission { color: var(--muted-foreground); font: italic 1rem var(--font-heading) }
.running-order { --gap: .6rem }
.loan { display: inline-block }
.slot { flex: 1; display: grid; min-width: 0; overflow-wrap: anywhere }

/* The cues hang from a line that runs through the concert. */
.cues { margin: 0; padding: 0; list-style: none }
.cues > li { position: relative; display: grid; grid-template-columns: 2rem minmax(0, 1fr); gap: 1rem; margin: 0; padding-bottom: 1.4rem; break-inside: avoid }
.cues > li:not(:last-child)::before { content: ""; position: absolute; inset-block: 0; inset-inline-start: calc(1rem - 1px); border-inline-start: 2px solid var(--border) }
.cues .stack { --gap: .5rem; align-content: start; min-width: 0; overflow-wrap: anywhere }
.marker { position: relative; display: grid; place-items: center; width: 2rem; height: 2rem; border: 2px solid var(--border); border-radius: 50%; background: var(--background); color: var(--muted-foreground) }
.cue .marker { margin-top: 1.3rem; border-color: var(--primary); background: var(--primary); color: var(--primary-foreground); font-weight: 600; print-color-adjust: exact }
.cue .card { display: flex; flex-wrap: wrap; align-items: start; gap: 1rem 1.25rem }
.cue .card > .stack { flex: 1 1 13rem }
.cue .plot { flex: 1 1 21rem; min-width: 0 }
.cue h3 { font: 600 1.3rem/1.25 var(--font-heading) }
.cue h3 a { color: inherit; text-decoration: none }
.cue h3 a:hover { text-decoration: underline }
.on-stage { color: var(--muted-foreground) }
.on-stage strong { color: var(--foreground) }
.on-stage span { white-space: nowrap }
.crew-note { padding-inline-start: .6rem; border-inline-start: 2px solid var(--primary) }
.change h3 { font-size: 1rem; line-height: 2rem }
.is-provisional .marker { border: 2px dashed var(--blank); background: var(--blank-fill); color: var(--blank) }
.provisional { color: var(--blank); font-weight: 500 }
.carry { display: grid; grid-template-columns: 5.2rem minmax(0, 1fr); align-items: baseline }
.carry.off { --tone: light-dark(#a12a2a, #f29b9b) }
.carry.on { --tone: light-dark(#1f6b45, #7fd3a5) }
.carry.reseating { --tone: var(--muted-foreground) }
.carry h4 { color: var(--tone); font-size: .7rem; letter-spacing: .06em; text-transform: uppercase }
.carry ul { display: flex; flex-wrap: wrap; gap: .3rem; margin: 0; padding: 0; list-style: none }
.carry li { margin: 0; padding: .15rem .6rem; border: 1px solid transparent; border-radius: 1rem; background: color-mix(in srgb, var(--tone) 11%, transparent); color: var(--tone); font-weight: 600 }
.is-provisional .carry li { border: 1px dashed; background: none }
.cues .carry.reseating li { padding: 0; margin-inline-end: .6rem; border: 0; background: none; font-size: .9em; font-weight: 400; line-height: 1.2 }

/* The stage plot */
.plot { width: 100%; max-width: 40rem; height: auto; margin-inline: auto; print-color-adjust: exact }
.plot path { fill: color-mix(in srgb, var(--family) 13%, var(--card)); stroke: var(--card); stroke-width: 3 }
.plot circle, .plot text { fill: var(--family) }
.plot text { text-anchor: middle; dominant-baseline: central }
.plot .is-tacet path { fill: color-mix(in srgb, var(--muted) 55%, var(--card)) }
.plot .is-tacet text { fill: var(--muted-foreground); opacity: .6; font-style: italic }
.plot .is-blank path { fill: var(--blank-fill); stroke: var(--blank); stroke-width: 1.5; stroke-dasharray: 5 4; transform-box: fill-box; transform-origin: center; scale: .92 }
.plot .is-blank text { fill: var(--blank) }
.plot .unknown { font-size: 24px; font-weight: 700 }

/* This comes and goes at each change, so it mustn't move the next tick from under a finger. */
@media screen {
  p.out-of-date { position: fixed; z-index: 50; inset: .1rem .25rem auto; width: fit-content; margin: 0 auto; padding-block: .3rem; box-shadow: 0 4px 18px #0003 }
  main:has(.out-of-date) :is(.stats, .matrix span, .cues) { opacity: .65 }
}
@media screen and (width >= 36rem) { p.out-of-date { top: 3.4rem } }

/* Tables with a column for each piece */
.explanation { justify-content: space-between }
@media screen { .continued { display: none } }
.matrix thead th, .matrix thead th * { white-space: normal; vertical-align: bottom }
.to-pack { font-size: 1.15rem; font-weight: 600 }
.needed { color: var(--muted-foreground) }
.needed.is-most { color: var(--primary-text); font-weight: 700 }
.loaded { display: flex; flex-wrap: wrap; width: fit-content; align-items: center; gap: .25rem .5rem }
.packing tbody tr > :has(.mark) { padding-block: .4rem .2rem }
.mark { display: flex; align-items: center; gap: .4rem; width: fit-content; padding-block: .2rem; color: var(--muted-foreground); font-size: .8rem; font-weight: 400 }
.correction { display: grid; gap: .15rem; padding-top: .75rem; border-top: 1px solid var(--border); overflow-wrap: anywhere }
.correction del { color: var(--muted-foreground) }
.correction ins { text-decoration: none }

@media (width < 36rem) {
  main > header:has(> .actions) { flex-wrap: nowrap; align-items: start }
  .stats { display: grid; grid-template-columns: repeat(4, auto); gap: .75rem }
  .stats dt { font-size: .75rem }
  .stats .figure { font-size: 1.4rem; white-space: nowrap }
  .lines .actions { flex-direction: column-reverse; align-items: stretch }
  .carry { grid-template-columns: minmax(0, 1fr); gap: .25rem }

  /* An item, its totals and its tick all fit across a phone. Only the columns after them scroll. */
  .packing table { table-layout: auto; min-width: 0 !important }
  .packing :is(th, td) { width: auto !important; min-width: 2.6rem !important; max-width: none !important; padding-inline: .25rem }
  .packing tr > :first-child { min-width: calc(100vw - 15.5rem) !important; padding-inline-start: 0; overflow-wrap: anywhere }
  .item { display: block; max-width: calc(100vw - 16rem) }
  .mark { max-width: calc(100vw - 15.75rem); min-height: 2rem; gap: .25rem; font-size: .7rem; line-height: 1.1; overflow-wrap: normal }
  .loaded { flex-flow: column; justify-content: center; width: 4.5rem; min-height: 3rem; padding-block: .25rem }
  .loaded input { width: 1.6rem; height: 1.6rem }
  .loaded .badge { height: auto; padding-inline: .3rem; white-space: normal; text-align: center }
}

@media screen and (width < 36rem) {
  /* The columns that scroll would otherwise show in the margin beside the pinned one. */
  .of-tour { margin-inline-start: 0; padding-inline-start: 0 }

  /* A concert's heading may have its date and venue, so it only wraps once it's this wide. */
  .of-tour thead th:not(:first-child) > * { display: block; width: max-content; max-width: 9rem; margin-inline-start: auto }
}

@media print {
  main button, [role=tablist], label.mark:not(:has(:checked)), .mark input, .running-order, .shell > header > .row { display: none }
  .with-aside { display: block }

  /* The columns after that one are in the tables that follow. See src/matrix.stet. */
  .last-on-paper ~ * { display: none }
  .continued { margin-block: 1.5rem; break-inside: avoid }

  /* No heading takes more than its share of what the rows' names and totals leave. */
  .matrix { --names: 9rem; --total: 4.75rem; --padding: .75rem }
  .matrix th.numeric > * { display: block; max-width: calc((100vw - 3rem - var(--names) - var(--totals) * var(--total)) / var(--columns) - var(--padding)); margin-inline-start: auto; overflow-wrap: break-word }
  .matrix tr > :first-child { min-width: var(--names); overflow-wrap: anywhere }
  .loaded .badge { flex: 0 1 auto; width: auto; height: auto; white-space: normal }
  .is-crowded { --names: 7rem; --total: 3.5rem; --padding: .5rem }
  .is-crowded :is(th, td) { width: auto !important; padding-inline: .25rem }
  .is-crowded th { font-size: 8.5pt }
}

/* Forms in dialogs */
.form-dialog { width: 34rem }
.form-dialog hgroup { margin-bottom: 1.25rem }
.field-row { display: grid; gap: 1rem; grid-template-columns: repeat(auto-fit, minmax(5.5rem, 1fr)); align-items: start }
.picker { display: grid; gap: .375rem }
.picker small { white-space: normal }
.picker-frame { position: relative; display: grid; grid-template-columns: minmax(0, 1fr) }
.picker-frame > small { position: absolute; inset: auto .6rem .45rem auto; background: var(--background); pointer-events: none }
.instrument-need > span { padding-inline-start: .7rem; font-weight: 600; flex: 1 }
.instrument-need { min-height: 2rem }
.instrument-need > input { flex: none; width: 4.5rem }
/* It stays in sight, since a question may be anywhere in a form that scrolls. */
.their-changes { position: sticky; z-index: 1; top: -1.25rem; display: block; box-shadow: 0 2px 8px #0002; max-height: 45dvh; overflow-y: auto; overflow-wrap: anywhere }
.form-dialog:has(.their-changes) { scroll-padding-top: 8rem }
.their-changes ul { display: flex; flex-wrap: wrap; gap: 0 1.25rem; margin: 0; padding: 0; list-style: none }
.their-changes li { margin: 0 }
.save-or-cancel .end { margin-inline-start: auto }

/* Signing in */
.foyer { max-width: 28rem; padding-top: 10vh }
.foyer .card { border-top: 4px solid var(--primary) }
.foyer .brand { display: flex; align-items: center; justify-content: center; gap: .6rem; font-size: 1.4rem; color: inherit; text-decoration: none }
.sign-in { width: 100%; max-width: 24rem; margin-inline: auto }
.signed-out { visibility: hidden }
.sign-in-again { width: 26rem; border: 0; background: none; box-shadow: none }
.sign-in-again[open] { display: grid; gap: 1rem }
.sign-in-again > .row { order: -1 }
.sign-in-again::backdrop { background: var(--background) }
