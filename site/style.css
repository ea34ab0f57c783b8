@import "stet/look";

@palette { color: #35594a; gray: warm }

:root {
  --serif: "Iowan Old Style", "Palatino Linotype", Palatino, Georgia, "Liberation Serif", serif;
  --font-heading: var(--serif);
  --radius: 4px;
  --desk: light-dark(#f1ede2, #171815);
  --paper: light-dark(#fffdf7, #21221e);
  --rule: light-dark(#c9d3d6, #3c4344);
  --edge: light-dark(#d9d2c0, #3a3a33);
  --red-ink: light-dark(#a3362a, #f0968a);
  --red-wash: light-dark(#fcf3ec, #2d2421);
  --green-ink: light-dark(#2f6a48, #8ac9a0);
  --amber-ink: light-dark(#8a5a00, #e6b95c);
  --amber-wash: light-dark(#fdf3d7, #352d19);
}

html, body { background: var(--desk) }
main { max-width: 76rem; margin-inline: auto; padding: 1.75rem 1.5rem 4rem }
h1, h2, h3, p { margin: 0 }

/* The masthead */

.masthead { display: flex; flex-wrap: wrap; gap: 1rem 2rem; justify-content: space-between; align-items: end }
.masthead hgroup { flex: 1 1 26rem }
.masthead h1 { font-size: clamp(1.6rem, 4vw, 2.4rem); font-weight: 600; line-height: 1.15 }
.masthead h1 i { font-weight: 400; color: var(--green-ink) }
.masthead p { margin-top: .35rem; color: var(--muted-foreground) }

.tally { display: flex; margin: 0; gap: 0 }
.tally div { display: flex; flex-direction: column-reverse; justify-content: start; padding-inline: .9rem; border-inline-start: 1px solid var(--edge) }
.tally dt { font-size: .78rem; font-weight: 400; color: var(--muted-foreground) }
.tally dd { margin: 0; font: 600 1.9rem/1.1 var(--serif) }
.tally-matched dd { color: var(--green-ink) }
.tally-revisit dd { color: var(--red-ink) }

/* Sheets of the ruled form */

.sheet { margin-top: 1.25rem; padding: 1.25rem 1.5rem 1.5rem; background: var(--paper); border: 1px solid var(--edge); box-shadow: 0 1px 3px #0000000f }
.sheet > * + * { margin-top: 1rem }
.sheet > header { display: flex; flex-wrap: wrap; gap: .25rem .9rem; align-items: baseline }
.legend { margin-inline-start: auto }
.sheet h2 { font: 600 1.5rem/1.2 var(--serif) }

.ruled { margin-inline: 0; padding-inline: 0; border: 0; border-radius: 0; background: none }
.ruled table { width: 100%; table-layout: fixed; border-collapse: collapse; border-bottom: 1px solid var(--rule) }
.ruled tr { --row-background: var(--paper) }
.ruled tr.unresolved { --row-background: var(--red-wash) }
.ruled :is(th, td) { min-width: 0; height: auto; padding: .45rem .6rem; border: 0; vertical-align: baseline }
.ruled thead th { border-bottom: 3px double var(--muted-foreground); background: none; font-size: .72rem; letter-spacing: .06em; text-transform: uppercase; white-space: normal }
.ruled thead th:nth-child(1) { width: 5.5rem }
.ruled thead th:nth-child(3) { width: 4.5rem }
.ruled thead th:nth-child(5) { width: 36% }
.ruled .begins-plot > * { border-top: 1px solid var(--rule) }
.ruled tr > :first-child { border-inline-end: 1px solid var(--red-ink) }
.ruled tr > :is(:nth-child(3), :nth-child(n + 5)) { border-inline-start: 1px solid var(--rule) }
.ruled .plot { font-weight: 600; white-space: normal; overflow-wrap: anywhere }
.ruled :is(td.register, td.inscription) { font: 1.05rem/1.3 var(--serif); overflow-wrap: anywhere }
.ruled .status { align-items: baseline; margin-inline-end: .6rem; white-space: normal }
.ruled small { display: inline-block; color: var(--muted-foreground) }
.ruled .details small { margin-inline-end: .4rem; font: .78rem/1.35 var(--font-sans) }
.shifted { padding: .05rem .45rem; border: 1px solid currentColor; border-radius: 1rem; color: var(--amber-ink) }

/* The steps, and notices */

.steps { display: flex; gap: .5rem 1rem; flex-wrap: wrap; align-items: center; margin-top: 1rem }
.steps [role=tablist] { flex: 1 1 auto }
.steps [role=tab] { font: 600 1.1rem var(--serif) }

.notice { display: flex; flex-wrap: wrap; gap: .4rem 1rem; align-items: center; margin-top: 1rem; padding: .6rem 1rem; border-radius: var(--radius); background: var(--amber-wash) }
.notice button, .steps > button { border: 1px solid var(--edge); background: var(--paper) }
.prompts { display: flex; flex-wrap: wrap; column-gap: 2rem; justify-content: space-between }
.prompts .notice { padding: 0; background: none }
.undecided strong { color: var(--amber-ink) }
.sample p { color: var(--muted-foreground) }
.strays { border-color: var(--red-ink); overflow-wrap: anywhere }
.strays .reason { display: block; color: var(--red-ink) }

/* The two lists */

.lists { display: grid; grid-template-columns: repeat(auto-fit, minmax(min(26rem, 100%), 1fr)); column-gap: 1.25rem; --code-min-height: 22rem; --code-max-height: 22rem }
.guidance { margin-bottom: 0; padding: 0; list-style: none; font-size: .85rem; line-height: 1.7; color: var(--muted-foreground) }
.guidance code { color: var(--foreground); white-space: nowrap }
.titles { font-size: .85rem; overflow-wrap: anywhere }
.list-buttons { margin-top: 1.25rem }
.help { margin-top: 1.25rem; max-width: 50rem }

/* A phone puts each line's result under its two entries. */

@media screen and (max-width: 44rem) {
  main { padding: 1rem .6rem 3rem }
  .sheet { padding: .9rem .7rem }
  .tally div { padding-inline: .55rem }
  .tally div:first-child { border: 0; padding-inline-start: 0 }
  .steps [role=tab] { font-size: .95rem }

  .ruled :is(table, thead, tbody) { display: block; min-width: 0 }
  .ruled tr { display: grid; grid-template-columns: 2.9rem minmax(0, 1fr) 2.3rem minmax(0, 1fr) }
  .ruled :is(th, td) { padding: .35rem }
  .ruled thead th:nth-child(n) { width: auto; letter-spacing: 0 }
  .ruled thead th:nth-child(3) { font-size: 0 }
  .ruled thead th:nth-child(5) { display: none }
  .ruled td.plot { grid-row: span 2 }
  .ruled tr > td.result { grid-column: 2 / -1; padding-top: 0; border: 0 }
  .shifted { padding-inline: .3rem }
}

/* Paper has no buttons, and has room to write. */

@media screen {
  .print-only, .sign-off, .ruled tr > :nth-child(6) { display: none }
}

@page { margin: 12mm }

@media print {
  :root { color-scheme: light; --desk: #fff; --paper: #fff; --rule: #999; font-size: 13px }
  .screen-only, button { display: none }
  main { max-width: none; padding: 0; font-size: .9rem }
  .masthead h1 { font-size: 1.8rem }
  .masthead hgroup { flex-basis: 20rem }
  .sign-off { display: grid; grid-template-columns: 2fr 2fr 1fr; gap: 1.5rem; margin-top: 1.75rem }
  .sign-off span { border-bottom: 1px solid var(--rule) }
  .sheet { padding: 0; border: 0; box-shadow: none }
  .sheet:has(.ruled) + .sheet { break-before: page }
  .ruled table { font-size: .9rem }
  .ruled tr { break-inside: avoid }
  .ruled :is(th, td) { padding: .4rem }
  .ruled thead th:is(:nth-child(1), :nth-child(3)) { width: 3.7rem }
  .ruled thead th:nth-child(5) { width: 28% }
  .ruled thead th:nth-child(6) { width: 18% }
  .ruled small { display: inline; font-size: .8rem }
  .ruled :is(td.register, td.inscription) { font-size: .95rem }
  .ruled .unresolved .status { font-weight: 700 }
}
