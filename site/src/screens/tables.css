.tables { display: grid; grid-template-columns: minmax(0, 1fr); gap: 1rem }
p { max-width: none }
h2 { font-size: 1.25rem }
.feet { display: grid; grid-template-columns: repeat(auto-fill, minmax(2.5rem, 1fr)); gap: 0.2rem }
.feet button { padding-inline: 0 }
.feet button[aria-pressed=true] { background: var(--amber); color: #221e18; font-weight: 700 }

@media (width < 30rem) {
  .card { padding-inline: 0.75rem }
  .tables :global(td), .tables :global(th) { padding-inline: 0.15rem }
}

@media (width >= 62rem) {
  .tables { grid-template-columns: minmax(0, 1fr) 20rem }
}
