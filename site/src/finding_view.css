.finding {
  --ink: var(--muted-foreground);
  display: flex; flex-wrap: wrap; gap: .75rem 1.5rem; align-items: center;
  padding: .85rem 1.1rem;
  border: 1px solid color-mix(in srgb, var(--ink) 40%, transparent);
  border-radius: var(--radius);
  break-inside: avoid;
}
.finding-open { --ink: var(--amber-ink); background: var(--amber-wash) }
.finding-accepted { --ink: var(--green-ink) }
.finding-rejected h3 { color: var(--ink); text-decoration: line-through 1px }

.finding > :first-child { flex: 1 1 24rem }
h3 { font: 600 1.25rem/1.3 var(--serif) }
p { display: flex; flex-wrap: wrap; gap: 0 .6rem; align-items: baseline; margin-top: .2rem }
.preview { flex: 1 1 100%; min-width: 0; background: var(--paper) }

.choices { display: flex; gap: .5rem; align-items: center; margin-inline-start: auto }
.stamp {
  width: 11rem; padding-block: .3rem;
  border: 3px double; border-radius: 4px;
  color: var(--ink); font-family: var(--serif); letter-spacing: .18em;
  text-align: center; text-transform: uppercase;
  rotate: -2deg;
}
