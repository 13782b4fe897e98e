.title { display: grid; gap: calc(var(--spacing) * 1.5) }
.suggestion { display: flex; flex: 1; justify-content: space-between; gap: 1.5rem }
