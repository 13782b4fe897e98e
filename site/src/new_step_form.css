.title-and-cost { display: grid; grid-template-columns: 1fr 8rem; gap: .75rem; align-items: start }
.title { display: grid; gap: calc(var(--spacing) * 1.5) }
.suggestion { display: flex; flex: 1; justify-content: space-between; gap: 1.5rem }
form { max-width: none; margin-top: 1.25rem }
