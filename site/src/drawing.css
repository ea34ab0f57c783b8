.drawing { overflow-x: auto; break-inside: avoid }
svg { display: block; max-width: none }
text { text-anchor: middle; fill: var(--foreground) }
.caption { font: 13px var(--serif) }
.place { font-size: 11px; font-weight: 700 }
.absent { font: italic 13px var(--serif); fill: var(--muted-foreground) }

.turf, .mound { fill: light-dark(#8fa876, #55704a) }
.slab { fill: light-dark(#e4e2da, #40423d); stroke: light-dark(#8e8c82, #7b7d74) }
.matched .slab { fill: light-dark(#dde5d6, #37453a) }
.grave rect { fill: light-dark(#f3ecda, #302d24); stroke: var(--edge) }
.needs-visit rect { fill: var(--red-wash); stroke: color-mix(in srgb, var(--red-ink) 55%, transparent) }

.tie, .arrow { fill: none; stroke-width: 2; stroke-linecap: round; stroke-linejoin: round }
.tie { stroke: var(--red-ink); stroke-dasharray: 1 5 }
.matched .tie { stroke: var(--green-ink); stroke-dasharray: none }
.arrow { stroke: light-dark(#c2861a, #e6b95c) }

@media screen and (prefers-reduced-motion: no-preference) {
  .headstone, .grave { transition: translate .6s ease-in-out }
  .grave rect, .slab { transition: fill .6s, stroke .6s, width .6s ease-in-out }
}

@media print {
  .drawing { overflow: visible }
  svg { max-width: 100%; max-height: 34mm }
}
