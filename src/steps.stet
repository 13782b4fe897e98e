// What can be done to a job's steps. A step is known by its position, which never changes.
import calls { Seen }
import ../share/money { Amount, Usd, dollars }
import ../share/plan {
  Bundle, BundleName, Outlook, Reason, Step, StepTitle, Terms, cents_owed, cents_started,
  has_step_in_line, is_same_but_for_clearing, item_at, max_bundle_size, min_bundle_size,
  nothing_waits, plan_for, too_many_steps,
}
import ./job { Job }

pub data NewStep { title: StepTitle, cost: Amount, reason: Reason }

pub type BundledSteps = List<NewStep>
  where min_bundle_size <= it.size <= max_bundle_size, "A bundle has 2 to 20 steps."

pub fn total_cost(added: [NewStep]) -> Usd { added.sum(step => Usd(step.cost)) }

pub fn add(edit job: Job, title: StepTitle, reason: Reason, cost: Amount) {
  check_can_add(job, 1, cost)
  var steps = copy job.plan.steps
  steps.push(Step { title, reason, quoted: cost, cost, stage: :waiting })
  job.plan = plan_for(job.plan.ceiling, steps)
}

// Only cleared work may be charged for, so this refuses a step that `add` would leave waiting.
pub fn add_done(edit job: Job, title: StepTitle, reason: Reason, cost: Amount) {
  spec was = old job
  claim if succeeds {
    identical(job, Job { ..was, plan: job.plan })
      and was.status is :open
      and nothing_waits(was.plan.steps)
      and job.plan.ceiling == was.plan.ceiling
      and job.plan.steps
        == was.plan.steps + [Step { title, reason, quoted: cost, cost, stage: :finished }]
  }

  refusal = "so it can't be added as already done. Untick the box to ask the customer."
  match check_can_add(job, 1, cost) {
    :behind_waiting_step =>
      fail calls.invalid("“{title}” would be behind a step that's waiting, {refusal}")
    :over_ceiling(excess) =>
      fail calls.invalid("“{title}” is {dollars(excess)} over the ceiling, {refusal}")
    :fits(_) => {}
  }

  var steps = copy job.plan.steps
  steps.push(Step { title, reason, quoted: cost, cost, stage: :finished })
  proof plan.what_fits_stays_cleared(job.plan.ceiling, steps)
  job.plan = plan_for(job.plan.ceiling, steps)
}

pub fn add_bundle(edit job: Job, name: BundleName, added: BundledSteps) {
  // As with `replace_step`, saying all that this does keeps the proof of the store's rules short.
  spec was = old job
  claim if succeeds {
    identical(job, Job { ..was, plan: job.plan })
      and was.status is :open
      and job.plan.ceiling == was.plan.ceiling
      and job.plan.steps.size == was.plan.steps.size + added.size
      and cents_started(job.plan.steps) == cents_started(was.plan.steps)
  }

  claim if succeeds {
    every i, step in job.plan.steps {
      if i < was.plan.steps.size {
        is_same_but_for_clearing(was.plan.steps[i], step)
      } else {
        step.stage is :waiting | :cleared and step.cost == step.quoted
      }
    }
  }

  check_can_add(job, added.size, total_cost(added))
  var steps = copy job.plan.steps
  bundle = Bundle { name, first: steps.size, end: steps.size + added.size }
  for new in added {
    NewStep { title, cost, reason } = new
    steps.push(Step { title, reason, quoted: cost, cost, stage: :waiting, bundle })
  }

  job.plan = plan_for(job.plan.ceiling, steps)
}

// Fails if the job can't take the work at all, even to wait.
fn check_can_add(job: Job, count: Size, cost: Usd) -> ignorable Outlook {
  job.check_open()
  job.plan.outlook(count, cost) else fail calls.invalid(too_many_steps)
}

pub fn start(edit job: Job, position: Int) {
  job.check_open()
  step = find(job, position)
  if step.stage is not :cleared { fail wrong_stage(step) }
  replace_step(edit job, position, Step { ..step, stage: :started })
}

pub fn finish(edit job: Job, position: Int) {
  step = find(job, position)
  if step.stage is not :started { fail wrong_stage(step) }
  replace_step(edit job, position, Step { ..step, stage: :finished })
}

pub fn withdraw(edit job: Job, position: Int) {
  step = find(job, position)
  if not step.stage.is_in_line() { fail wrong_stage(step) }
  replace_step(edit job, position, Step { ..step, stage: :withdrawn })
}

// Withdraws all the steps in line of the bundle that has the one at `position`.
pub fn withdraw_bundle(edit job: Job, position: Int) {
  bundle = find(job, position).bundle else fail calls.not_found("This job has no such bundle.")
  job.check_open()
  check_in_line(job, position)
  job.plan = job.plan.ending(bundle.first, bundle.end, :withdrawn)
}

// Turns down all the steps in line of the item at `position`, if it's still as the customer saw it.
pub fn turn_down(edit job: Job, position: Int, seen: Seen<List<Terms>>) {
  job.check_open()
  reason = what_changed(find_item(job, position), seen.value)
  seen.check_unchanged(job.plan.terms(position), message: "{reason} Have another look.")
  check_in_line(job, position)
  job.plan = job.plan.once_turned_down(position)
}

// Why a turn-down is refused, if `seen` isn't the item's terms.
fn what_changed(item: [Step], seen: [Terms]) -> Text {
  if seen.size != item.size { return "A bundle can only be turned down whole." }
  for i, step in item {
    if step.terms() == seen[i] { continue }
    news = match step.stage {
      :turned_down => return "“{step.item_name()}” has already been turned down."
      _ if step.terms().standing == seen[i].standing => "lowered to {dollars(step.cost)}"
      :withdrawn => "withdrawn"
      :started | :finished => "started"
      else => "changed"
    }

    return "“{step.title}” has just been {news}, so nothing has been turned down."
  }

  ""
}

// Fails unless some step of the item at `position` is in line.
fn check_in_line(job: Job, position: Int) {
  step = find(job, position)
  if has_step_in_line(item_at(job.plan.steps, position)) { return }
  bundle = step.bundle else fail wrong_stage(step)
  fail calls.invalid("No step of “{bundle.name}” is waiting or cleared any more.")
}

// The steps of the item that has the one at `position`.
pub fn find_item(job: Job, position: Int) -> [Step] {
  _ = find(job, position)
  item_at(job.plan.steps, position)
}

// A higher cost would let a step spend money that it was never cleared for.
pub fn lower_cost(edit job: Job, position: Int, cost: Amount) {
  step = find(job, position)
  if step.stage.is_called_off() { fail wrong_stage(step) }
  if cost > step.cost {
    fail calls.invalid(
      "A cost can't go above its {dollars(step.cost)}. Add the extra as a new step."
    )
  }

  replace_step(edit job, position, Step { ..step, cost })
}

pub fn find(job: Job, position: Int) -> Step {
  job.plan.steps.get(position) else fail calls.not_found("This job has no such step.")
}

fn replace_step(edit job: Job, position: Int, step: Step) {
  proved require 0 <= position < job.plan.steps.size
  proved require step.bundle == job.plan.steps[position].bundle
  proved require bill_with(job.plan.steps, position, step) <= job.plan.ceiling.units
  claim if succeeds {
    cents_started(job.plan.steps) == bill_with(old job.plan.steps, position, step)
  }

  // Saying all that this does keeps the proof of the store's rules short.
  spec was = old job
  claim if succeeds {
    identical(job, Job { ..was, plan: job.plan })
      and job.plan.ceiling == was.plan.ceiling
      and job.plan.steps.size == was.plan.steps.size
      and was.status is not :collected
  }

  claim if succeeds {
    every i in 0..was.plan.steps.size {
      is_same_but_for_clearing(
        if i == position { step } else { was.plan.steps[i] },
        job.plan.steps[i],
      )
    }
  }

  if job.status is :collected { fail job.wrong_status() }
  var steps = copy job.plan.steps
  steps[position] = step
  job.plan = plan_for(job.plan.ceiling, steps)
}

// The bill in cents, if `step` took the place of the one at `position`.
spec fn bill_with(steps: [Step], position: Int, step: Step) -> Int {
  require 0 <= position < steps.size

  cents_started(steps) - cents_owed(steps[position]) + cents_owed(step)
}

// The page only offers what a step's stage allows, so this says how it has changed meanwhile.
fn wrong_stage(step: Step) -> calls.CallError {
  news = match step.stage {
    :waiting => "isn't cleared. It's waiting for the customer to raise the ceiling"
    :cleared => "hasn't been started yet"
    :started => "has already been started"
    :finished => "has already been finished"
    :withdrawn => "has been withdrawn"
    :dropped => "was dropped when the customer stopped the job"
    :turned_down => "has been turned down"
  }

  calls.invalid("“{step.title}” {news}.")
}
