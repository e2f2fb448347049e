.worksheet { margin: 0; padding: 0; border-top: 1px solid var(--rule); list-style: none; counter-reset: line; font-size: 0.9rem }
.worksheet li { display: grid; grid-template-columns: 1rem 11.5rem 1fr auto; gap: 0 0.5rem; align-items: baseline; margin: 0; padding: 0.25rem 0; border-bottom: 1px dotted #b9b09c; counter-increment: line }
.worksheet li::before { content: counter(line); color: var(--rule); font-size: 0.75rem }
.worksheet li:nth-child(3n) { border-bottom: 1px solid var(--rule) }
.worksheet li:last-child { border-bottom: 4px double var(--rule) }
.worksheet li:last-child :is(.step, .figure) { font-size: 1.35rem; font-weight: 700 }
.working { color: var(--rule); font-size: 0.82rem }
.figure { color: var(--pen); font-family: var(--font-figures); font-weight: 600 }
:global(.paper:has(.stamp-void)) .figure { text-decoration: line-through }

.corrected { font-size: 1.1rem }
.corrections { margin: 0; padding: 0; list-style-position: inside; font-size: 0.9rem }
.corrections li { max-width: none; margin: 0.2rem 0 0 }
.corrections b { color: var(--pen); white-space: nowrap }

footer { display: grid; grid-template-columns: 1fr 1fr; gap: 2.2rem 2rem; padding-top: 0.6rem; break-inside: avoid }
.signed-for { grid-column: 1 / -1 }
footer p { margin: 0; padding-top: 0.2rem; border-top: 1px solid var(--rule); font-size: 0.85rem }

@media screen and (width < 44rem) {
  .worksheet li { grid-template-columns: 1rem 1fr auto }
  .working { grid-area: 2 / 2 / 3 / 4 }
}
