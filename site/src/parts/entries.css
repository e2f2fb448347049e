.gauge { display: grid; grid-template-columns: repeat(4, minmax(0, 1fr)); gap: clamp(0.4rem, 1.5vw, 0.75rem) }
input, select { width: 100%; min-width: 0; height: 2.75rem; font-size: 1rem }
.gauge input { font: 600 1.15rem var(--font-figures) }
.gauge select { font-size: 1.25rem }
.problem { margin: 0.3rem 0 0; color: var(--bad); font-size: 0.85rem }
