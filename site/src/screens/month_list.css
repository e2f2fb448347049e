.row-link { color: var(--primary-text); font-weight: 700; text-decoration: underline }
form { display: flex; flex-flow: row wrap; gap: 0.75rem; align-items: end; max-width: none }
form > button { align-self: end }
