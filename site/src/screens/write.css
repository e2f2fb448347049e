.workspace { display: grid; grid-template-columns: minmax(0, 1fr); gap: 1rem 1.5rem; align-items: start }
footer { display: flex; gap: 1rem; align-items: center; justify-content: space-between; color: var(--bad) }
footer button { flex: none; height: 3rem; padding-inline: 1.5rem; font-size: 1.05rem }

@media (width >= 62rem) {
  .workspace { grid-template: auto 1fr / minmax(0, 1fr) 27rem }
  aside { grid-area: 1 / 2 / 3; position: sticky; top: calc(var(--look-bars) + 1rem) }
}
