.tables { display: grid; grid-template-columns: minmax(0, 1fr); gap: 1rem }
h2 { font-size: 1.25rem }
.feet { display: grid; grid-template-columns: repeat(auto-fill, minmax(2.5rem, 1fr)); gap: 0.2rem }
.feet button { padding-inline: 0 }
.feet button[aria-pressed=true] { background: var(--amber); color: #221e18; font-weight: 700 }

@media (width >= 62rem) {
  .tables { grid-template-columns: minmax(0, 1fr) 20rem }
}
