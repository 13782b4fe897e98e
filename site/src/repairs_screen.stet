// A customer's own repairs.
import icons { Icon }
import locale
import ../../share/money { dollars }
import ../../share/plan { billed, cleared, spent }
import ../../src/jobs { ShownJob }
import ./computers { KindIcon }
import ./layout { Shell }
import ./meter { Meter }
import ./phases { PhaseBadge }

view RepairsScreen() at "/repairs" in Shell {
  live mine = await Server.jobs.mine()

  <title>"My repairs"</title>
  <main class="flow">
    <header>
      <h1>"My repairs"</h1>
      <a class="button primary" href="/check-in"><Icon name={icons.plus}/>"Check in a computer"</a>
    </header>
    if @mine.is_empty() {
      <div class="empty">
        <Icon name={icons.laptop}/>
        <h2>"Nothing of yours is in the shop"</h2>
        <p>"Check in a computer, and name your ceiling."</p>
      </div>
    }
    <div class="repairs">
      for job in @mine.sorted_by(it => (it.phase is not :waiting, it.phase is :collected)) {
        <RepairCard job={job}/>
      }
    </div>
  </main>
}

view RepairCard(job: ShownJob) {
  <article class="card repair" class.needs-answer={job.phase is :waiting}>
    <header>
      <span class="kind"><KindIcon kind={job.computer.kind}/></span>
      <div>
        <h2 class="typed"><a href="/jobs/{job.id}">{job.computer.model}</a></h2>
        <small class="muted">"#{job.ticket} · {locale.moment_date(job.checked_in_at)}"</small>
      </div>
      <PhaseBadge phase={job.phase} side={:customer}/>
    </header>
    <Meter plan={job.plan}/>
    <p class="muted summary">{summary(job)}</p>
  </article>
}

fn summary(job: ShownJob) -> Text {
  steps = job.plan.steps
  bill = dollars(billed(steps))
  match job.status {
    :open =>
      "{dollars(spent(steps))} spent · {bill} to walk away · {dollars(cleared(steps))} cleared"
    :ready | :stopped => "{bill} to pay at pickup"
    :collected => "{bill} paid"
  }
}
