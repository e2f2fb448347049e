.comparisons { display: block; margin: 0; font-size: 0.85rem; font-variant-numeric: tabular-nums }
.comparisons > div { display: grid; grid-template-columns: 5.4rem 1fr auto; gap: 0.1rem 0.5rem; padding: 0.3rem 0 }
.comparisons > div + div { border-top: 1px solid var(--border) }
dt { color: inherit; font-weight: 600 }
dd { margin: 0 }
.readings span { white-space: nowrap }
.difference { font-weight: 600; text-align: end }
.flagged .difference, .caution { color: var(--caution) }
.caution { grid-column: 1 / -1; display: flex; gap: 0.4rem; align-items: center }
