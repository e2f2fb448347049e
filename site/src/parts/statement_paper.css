table { width: 100%; margin: 0; border-collapse: collapse; font-size: 0.9rem }
tr { border: 0; background: none; break-inside: avoid }
th, td { height: auto; padding: 0.2rem 0 0.2rem 0.6rem; border: 0; background: none; color: inherit; font-size: inherit; text-align: start; white-space: normal; overflow-wrap: normal }
th:first-child, td:first-child { padding-inline-start: 0 }
thead th { border-bottom: 1px solid var(--rule); color: var(--rule); font-size: 0.72rem; font-weight: 400; vertical-align: bottom }
tbody th { font-weight: 700 }
.figure { text-align: end }
td.figure { color: var(--pen); font-family: var(--font-figures); white-space: nowrap }

.tank { break-after: avoid }
.total > * { border-top: 1px dotted #b9b09c; border-bottom: 1px solid var(--rule); font-weight: 700 }
.stocks tbody tr:nth-child(2n) > * { border-bottom: 1px dotted #b9b09c }
.stocks, .balances { break-inside: avoid }
.lease > * { border-top: 1px solid var(--rule); border-bottom: 4px double var(--rule); font-size: 1.1em; font-weight: 700 }

.revision { font-size: 1.1rem }
footer { display: grid; gap: 0.5rem; break-inside: avoid }

@media screen and (width < 44rem) {
  :global(.paper:has(.sales)) { padding-inline: 0.5rem; overflow-x: auto }
  .parties.parties { grid-template-columns: 1fr }
  table { font-size: 0.72rem }
  .lease > * { font-size: inherit }
  th, td { padding-inline-start: 0.8rem }
}

@media print {
  th, td { padding-block: 0.12rem }
}
