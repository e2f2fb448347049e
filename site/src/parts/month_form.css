form { display: grid; gap: 0.75rem; max-width: none }
h2 { margin: 0; font-size: 1.25rem }
.tank + h2 { padding-top: 0.75rem; border-top: 1px solid var(--border) }
.tank { display: grid; gap: 0.25rem 1rem }
h3 { margin: 0; font-size: 1rem }

.question { --pen: currentColor; --rule: var(--muted-foreground); width: 38rem }
.question > h2 { margin-bottom: 0.75rem }
.question > p { margin-block: 0.75rem }

@media (width >= 44rem) {
  .tank { grid-template-columns: 5rem minmax(0, 1fr) }
  h3 { padding-top: 2.2rem }
}
