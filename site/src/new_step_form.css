.title-and-cost { display: grid; grid-template-columns: 1fr 8rem; gap: .75rem; align-items: start }
form { max-width: none; margin-top: 1.25rem }
