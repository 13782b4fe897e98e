// The note that tells a technician what would become of a step or a bundle, before they add it.
import ../../share/money { Usd, dollars }
import ../../share/plan { Plan, billed, too_many_steps }

// Until the `cost` of all `count` steps has been typed, this is none unless they're too many.
pub fn forecast(plan: Plan, count: Size, cost: Usd?, is_done: Bool = false) -> Text? {
  outlook = plan.outlook(count, cost else 0) else return too_many_steps
  total = try cost
  refusal = "so it can't be added as already done."
  match outlook {
    :behind_waiting_step if is_done => "It would be behind a step that's waiting, {refusal}"
    :behind_waiting_step => "It will wait behind the steps that are waiting."
    :over_ceiling(excess) if is_done => "It's {dollars(excess)} over the ceiling, {refusal}"
    :over_ceiling(excess) => "It's {dollars(excess)} over the ceiling, so it will wait."
    :fits(_) if is_done => "The bill will come to {dollars(billed(plan.steps) + total)}."
    :fits(spare) => "It fits, with {dollars(spare)} to spare."
  }
}
