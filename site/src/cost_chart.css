.chart { display: grid; gap: 1rem; margin: 0 }
figcaption { display: flex; flex-wrap: wrap; gap: 0.25rem 1.25rem; font-size: 0.875rem; color: var(--muted-foreground) }
ol { display: grid; grid-template-columns: fit-content(16rem) 1fr auto; gap: 0 1rem; margin: 0; padding: 0; list-style: none }
li { display: grid; grid-column: 1 / -1; grid-template-columns: subgrid; align-items: center; margin: 0; line-height: 1.25 }
.number { text-align: end }

.own { --fill: var(--primary) }
.over { --fill: var(--gold) }
.under { --fill: repeating-linear-gradient(135deg, var(--primary-text) 0 2px, transparent 2px 6px) }
.average { --fill: var(--foreground) }

.track { position: relative; display: flex; align-items: center; height: 3rem }
.track > span { height: 1.25rem; background: var(--fill); print-color-adjust: exact }
.track > .average { position: absolute; width: 2px; height: 100%; margin-left: -1px }

.key::before { content: ""; display: inline-block; width: 0.875rem; height: 0.875rem; margin-inline-end: 0.375rem; vertical-align: -2px; background: var(--fill); print-color-adjust: exact }
.key.average::before { width: 2px }

/* On a phone, each bar goes under its club's name. */
@media (max-width: 40rem) {
  ol { grid-template-columns: 1fr auto; row-gap: 0.625rem }
  .track { grid-area: 2 / 1 / 3 / -1; height: 1.5rem }
  .track > span { height: 0.875rem }
}
