.job-columns { display: grid; grid-template-columns: minmax(0, 7fr) minmax(0, 4fr); gap: 2.5rem; align-items: start; margin-top: 2rem }
.problem + h2 { margin-top: 1.5rem }

@media (max-width: 56rem) {
  .job-columns { grid-template-columns: minmax(0, 1fr) }
}
