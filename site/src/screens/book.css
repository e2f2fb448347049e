.stats { padding: 1.1rem 1.25rem; border-radius: 10px; background: var(--night); color: #fff }
.stats > div { padding: 0; border: 0 }
.stats dt { color: #b7c4c6 }
.stats > :first-child dd { color: var(--amber) }
.row-link { color: var(--primary-text); font-weight: 700; text-decoration: underline }
