form { display: block; max-width: none; padding: 0; counter-reset: step }
.step { display: grid; gap: 0.75rem; margin: 0; padding: 1.1rem clamp(0.8rem, 3vw, 1.5rem); counter-increment: step }
.step + .step { border-top: 1px solid var(--border) }
.step > :global(*) { margin: 0 }

hgroup { display: grid; grid-template-columns: auto 1fr; gap: 0 0.75rem; align-items: center }
hgroup::before { content: counter(step); grid-row: span 2; width: 2.1rem; border-radius: 50%; background: var(--night); color: var(--amber); font: 700 1.1rem/2.1rem var(--font-heading); text-align: center }
hgroup h2 { margin: 0; font-size: 1.25rem }
hgroup p { margin: 0; font-size: 0.85rem }

.fields { display: grid; grid-template-columns: repeat(auto-fit, minmax(11rem, 1fr)); gap: 0.75rem; align-items: start }
input.reading { font: 600 1.15rem var(--font-figures) }

.outcome { display: flex; flex-flow: row nowrap; gap: 0.5rem; margin: 0; padding: 0; border: 0 }
.outcome legend { margin-bottom: 0.375rem; padding: 0; font-size: inherit; font-weight: 500 }
.outcome label { flex: 1; align-content: center; align-items: center; height: 2.75rem; padding-inline: 0.6rem; border: 1px solid var(--input); border-radius: var(--radius); cursor: pointer }
.outcome label:has(:checked) { border-color: var(--primary); background: color-mix(in srgb, var(--amber) 16%, transparent) }
.outcome input { margin-block: 0 }

.step > button { justify-self: start }
.caution { color: var(--caution) }
.mismatch { padding: 0.75rem 1rem 1rem; border-inline-start: 4px solid var(--amber); background: color-mix(in srgb, var(--amber) 14%, transparent) }
.mismatch > p { margin: 0 0 0.5rem; color: var(--caution); font-weight: 600 }
