ol { margin-bottom: 0; padding: 0; list-style: none; border-top: 3px double var(--muted-foreground) }
li { display: grid; grid-template-columns: var(--label-width, 6rem) 1fr; margin: 0; border-bottom: 1px solid var(--rule); break-inside: avoid; overflow-wrap: anywhere }
li:has(.section) { --label-width: 8.25rem }
li > * { padding: .7rem .8rem }
label { align-items: start; align-content: start; border-inline-end: 1px solid var(--red-ink); font-weight: 600 }
.section { display: block; font-weight: 400 }
strong { color: var(--red-ink) }
.question { margin-bottom: .3rem }
.quote { font: 1.05rem/1.4 var(--serif) }
.quote small { display: inline-block; min-width: 4.25rem; font: .8rem var(--font-sans); color: var(--muted-foreground) }
.ticked :is(p, strong) { color: var(--muted-foreground); text-decoration: line-through 1px }
.writing-room { display: none }

@media print {
  li { grid-template-columns: var(--label-width, 5.5rem) 1fr 30% }
  .writing-room { display: block; border-inline-start: 1px solid var(--rule) }
}
