.job-columns { display: grid; grid-template-columns: minmax(0, 7fr) minmax(0, 4fr); gap: 2.5rem; align-items: start }
.problem { max-width: none; padding: .7rem .9rem; border-radius: var(--radius); background: var(--muted) }

@media (max-width: 56rem) {
  .job-columns { grid-template-columns: minmax(0, 1fr) }
}
