// A job's money: what's spent, owed and cleared, and the ceiling over it all.
import ../../share/money { Usd, dollars }
import ../../share/plan { billed, cleared, spent }
import ../../src/jobs { ShownJob }
import ./meter { Legend, Meter }

pub view Figures(job: ShownJob) {
  live steps = job.plan.steps

  <div class="card stack">
    <dl class="figures">
      if job.status is :open {
        <Figure label="Spent" amount={spent(@steps)} hint="Work that's finished"/>
        <Figure
          label="Bill to walk away now"
          amount={billed(@steps)}
          hint="With work that's started"
        />
        <Figure label="Cleared" amount={cleared(@steps)} hint="With work that may start"/>
        <Figure
          label="Ceiling"
          amount={job.plan.ceiling}
          hint="{dollars(job.plan.room())} of room left"
        />
      } else {
        <Figure label="Final bill" amount={billed(@steps)} hint="Work that was started"/>
        <Figure
          label="Ceiling"
          amount={job.plan.ceiling}
          hint="{dollars(job.plan.room())} wasn't used"
        />
      }
    </dl>
    <Meter plan={job.plan}/>
    <Legend plan={job.plan}/>
  </div>
}

view Figure(label: Str, amount: Usd, hint: Str) {
  <div>
    <dt>{label}</dt>
    <dd class="amount">{dollars(amount)}</dd>
    <dd class="muted">{hint}</dd>
  </div>
}
