// A bar that fills toward the ceiling as steps are added. What's waiting sticks out past it.
import ../../share/money { Usd, dollars }
import ../../share/plan { Plan, Stage, planned }

table Band | stage: Stage | label: Str {
  finished | :finished    | "Finished"
  started  | :started     | "Started"
  cleared  | :cleared     | "Cleared to start"
  waiting  | :waiting     | "Waiting"
}

fn total(plan: Plan, band: Band) -> Usd {
  plan.steps.filter(step => step.stage == band.stage).sum(step => Usd(step.cost))
}

// The whole bar stands for the ceiling, or for all the steps if they come to more.
fn percent(plan: Plan, amount: Usd) -> F64 {
  whole = max(Usd(plan.ceiling), planned(plan.steps))
  if whole == 0 {
    100.0
  } else {
    (1000.0 * F64(amount.units) / F64(whole.units)).round() / 10.0
  }
}

pub view Meter(plan: Plan) {
  live ceiling_at = percent(plan, plan.ceiling)

  <div class="meter">
    <div class="track">
      for band in Band.all if total(plan, band) > 0 {
        <span class="band {band.name}" style.width="{percent(plan, total(plan, band))}%"></span>
      }
    </div>
    <div class="ceiling-line" class.near-start={@ceiling_at < 50.0} style.left="{@ceiling_at}%">
      <span>"Ceiling {dollars(plan.ceiling)}"</span>
    </div>
  </div>
}

pub view Legend(plan: Plan) {
  <ul class="legend">
    for band in Band.all if total(plan, band) > 0 {
      <li><i class={band.name}></i>"{band.label} " <b>{dollars(total(plan, band))}</b></li>
    }
  </ul>
}
