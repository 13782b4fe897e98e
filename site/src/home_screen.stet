// A customer's own repairs.
import icons { Icon }
import ../../share/money { dollars }
import ../../src/jobs
import ./layout { Shell }

view HomeScreen() at "/" in Shell {
  live mine = await Server.jobs.mine()

  <title>"My repairs"</title>
  <main class="flow">
    <header>
      <h1>"My repairs"</h1>
      <a class="button primary" href="/check-in"><Icon name={icons.plus}/>"Check in a computer"</a>
    </header>
    <ul class="list">
      for job in @mine {
        <li>"{job.computer.model}, up to {dollars(job.plan.ceiling)}"</li>
      }
    </ul>
  </main>
}
