.tanks { display: grid; grid-template-columns: repeat(3, minmax(0, 1fr)); gap: clamp(0.4rem, 1.5vw, 0.75rem) }
label { display: grid; grid-template-columns: auto 1fr; gap: 0.1rem 0.4rem; align-content: start; align-items: center; padding: 0.7rem clamp(0.5rem, 1.5vw, 1rem); cursor: pointer }
label:has(:checked) { border-color: var(--primary); box-shadow: 0 0 0 1px var(--primary); background: color-mix(in srgb, var(--amber) 16%, var(--card)) }
input { margin: 0 }
strong { grid-area: 1 / 2; font: 700 clamp(1rem, 3vw, 1.3rem) var(--font-heading) }
small { grid-column: 1 / -1 }
