// A job's steps, its ceiling, and the rule that decides which steps are cleared. The server saves
// only what `plan_for` returns, and the page calls it too, to show what a change would do.
import ./money { Amount, Usd }

pub type StepTitle = Text
  where not it.is_blank() and it.char_count() <= 100, "Name the step, in up to 100 characters."

pub type Reason = Text where it.char_count() <= 1_000, "Keep that to 1,000 characters."

// A step is `withdrawn` by the shop, and `dropped` when the customer stops the job.
pub type Stage = waiting | cleared | started | finished | withdrawn | dropped

// A step in line hasn't been started, so the ceiling still decides whether it may be.
pub fn Stage.is_in_line(self) -> Bool { self is :waiting | :cleared }

// `quoted` is what the step cost when it was added. The shop may lower `cost` afterward.
pub data Step { title: StepTitle, reason: Reason, quoted: Amount, cost: Amount, stage: Stage }

// ## Totals
// Each of these includes the one before it.

pub fn spent(steps: [Step]) -> Usd {
  claim result.units == cents_finished(steps)

  // Nobody is told that they've spent more than they'd pay by walking away.
  claim 0 <= result.units <= cents_started(steps)

  steps.sum(step => if step.stage is :finished { Usd(step.cost) } else { 0 })
}

// The work already started, which is the bill for walking away now.
pub fn billed(steps: [Step]) -> Usd {
  claim result.units == cents_started(steps)

  steps.sum(step => if step.stage is :finished | :started { Usd(step.cost) } else { 0 })
}

pub fn cleared(steps: [Step]) -> Usd {
  claim result.units == cents_started(steps) + cents_to_start(steps)

  steps.sum(step => if step.stage is :finished | :started | :cleared { Usd(step.cost) } else { 0 })
}

// The ceiling that would clear every step.
pub fn planned(steps: [Step]) -> Usd {
  claim result.units == cents_started(steps) + cents_in_line(steps)

  steps.sum(step => if step.stage is :withdrawn | :dropped { 0 } else { Usd(step.cost) })
}

// The claims have totals of their own, so that a slip in those above can't hide in a proof.
spec fn cents_finished(steps: [Step]) -> Int {
  steps.sum(step => if step.stage is :finished { step.cost.units } else { 0 })
}

pub spec fn cents_started(steps: [Step]) -> Int { steps.sum(cents_owed) }

pub spec fn cents_owed(step: Step) -> Int {
  if step.stage is :started | :finished { step.cost.units } else { 0 }
}

pub spec fn cents_to_start(steps: [Step]) -> Int {
  steps.sum(step => if step.stage is :cleared { step.cost.units } else { 0 })
}

pub spec fn cents_in_line(steps: [Step]) -> Int {
  steps.sum(step => if step.stage is :waiting | :cleared { step.cost.units } else { 0 })
}

// ## Clearing

pub data Plan { ceiling: Amount, steps: List<Step> }
  // What's cleared never exceeds the ceiling, and so nor does the work that's been started.
  where cleared(steps) <= ceiling,
    billed(steps) <= ceiling,
    is_in_order(steps),
    nothing_waits_needlessly(ceiling, steps)

// NOTES.md's first three rules, worded apart from the `where` above so that it can't be loosened
// unnoticed.
pub proof fn every_plan_is_fair(plan: Plan) {
  spec steps = plan.steps
  spec total = cents_started(steps) + cents_to_start(steps)
  claim total <= plan.ceiling.units
  claim every i, step in steps {
    if step.stage is :cleared { nothing_waits(steps[..i]) }
  }

  claim every i, step in steps {
    if step.stage is :waiting and nothing_waits(steps[..i]) {
      total + step.cost.units > plan.ceiling.units
    }
  }
}

// No step is cleared while an earlier one waits.
fn is_in_order(steps: [Step]) -> Bool {
  every later in 0..steps.size {
    steps[later].stage is not :cleared
      or every earlier in 0..later { steps[earlier].stage is not :waiting }
  }
}

fn first_waiting(steps: [Step]) -> Int? { steps.find_where(step => step.stage is :waiting) }

// A step waits only if it doesn't fit, or an earlier one is waiting.
fn nothing_waits_needlessly(ceiling: Usd, steps: [Step]) -> Bool {
  at = first_waiting(steps) else return true
  steps[at].cost > ceiling - cleared(steps)
}

// Decides afresh which of the steps in line are cleared.
pub fn plan_for(ceiling: Amount, steps: [Step]) -> Plan {
  proved require cents_started(steps) <= ceiling.units

  Plan { ceiling, steps: clear_in_order(ceiling, steps) }
}

// Work that's been started keeps its share of the ceiling. The rest goes to the steps in line, in
// order, until one doesn't fit. That one waits, and so do all those behind it.
fn clear_in_order(ceiling: Amount, steps: [Step]) -> List<Step> {
  proved require cents_started(steps) <= ceiling.units
  claim cents_started(result) + cents_to_start(result) <= ceiling.units
  claim is_in_order(result)
  claim if first_waiting(result) is some(first) {
    cents_started(result) + cents_to_start(result) + result[first].cost.units > ceiling.units
  }

  // A step in line is cleared just when it fits with all that's started or ahead of it.
  claim every i, step in steps {
    (result[i].stage is :cleared)
      == (step.stage is :waiting | :cleared and cents_needed(steps, i) <= ceiling.units)
  }

  // Clearing never loses a step, alters one or changes the bill.
  claim result.size == steps.size
  claim every i in 0..steps.size { is_same_but_for_clearing(steps[i], result[i]) }
  claim cents_started(result) == cents_started(steps)

  var room = ceiling - billed(steps), is_held_up = false, decided = List<Step>()
  for at, step in steps {
    invariant room >= 0
    invariant room.units == ceiling.units - cents_started(steps) - cents_to_start(decided)
    invariant cents_started(decided) == cents_started(steps[..at])
    invariant is_in_order(decided)
    invariant if is_held_up {
      cents_started(steps) + cents_in_line(steps[..at]) > ceiling.units
    } else {
      cents_to_start(decided) == cents_in_line(steps[..at])
    }

    invariant match first_waiting(decided) {
      some(first) => is_held_up and decided[first].cost > room
      none => not is_held_up
    }

    if not step.stage.is_in_line() {
      decided.push(step)
    } else if is_held_up or step.cost > room {
      is_held_up = true
      decided.push(Step { ..step, stage: :waiting })
    } else {
      room -= step.cost
      decided.push(Step { ..step, stage: :cleared })
    }
  }

  decided
}

// The work that's started, with the steps in line up to and including the one at `position`.
spec fn cents_needed(steps: [Step], position: Int) -> Int {
  require 0 <= position < steps.size

  cents_started(steps) + cents_in_line(steps[..position + 1])
}

pub spec fn is_same_but_for_clearing(was: Step, now: Step) -> Bool {
  now == Step { ..was, stage: now.stage }
    and if was.stage is :waiting | :cleared {
      now.stage is :waiting | :cleared
    } else {
      now.stage == was.stage
    }
}

// What the customer is being asked: the steps that wait, and the ceiling that would clear them all.
// It has the one that it `replaces`, so that a late answer can't undo a newer choice.
pub data Request { waiting: List<Step>, ceiling: Usd, replaces: Amount }

// The steps may come to more than any ceiling can be.
pub fn Request.can_be_met(self) -> Bool { Amount.of(@ceiling) is not none }

pub fn Plan.request(self) -> Request? {
  claim (result is none) == nothing_waits(@steps)
  claim if result is some(request) {
    request.waiting == @steps.filter(step => step.stage is :waiting)
  }

  waiting = @steps.filter(step => step.stage is :waiting)
  if waiting.is_empty() {
    none
  } else {
    Request { waiting, ceiling: planned(@steps), replaces: @ceiling }
  }
}

// How much of the ceiling no step has been cleared for.
pub fn Plan.room(self) -> Usd {
  claim result.units == @ceiling.units - cents_started(@steps) - cents_to_start(@steps)
  claim result >= 0

  @ceiling - cleared(@steps)
}

pub fn Plan.has_work_left(self) -> Bool {
  @steps.any(step => step.stage is :waiting | :cleared | :started)
}

// The lowest ceiling that clears the step in line at `position`.
pub fn Plan.ceiling_to_clear(self, position: Int) -> Usd {
  require 0 <= position < @steps.size
  claim result.units == cents_needed(@steps, position)

  planned(@steps[..position + 1]) + billed(@steps[position + 1..])
}

// ## What a customer is asked for

pub spec fn nothing_waits(steps: [Step]) -> Bool {
  every step in steps { step.stage is not :waiting }
}

// "Waiting for a ceiling of $X": that much or more clears the step, and nothing less does.
pub proof fn a_step_needs_what_it_says(plan: Plan, position: Int, tried: Amount) {
  require 0 <= position < plan.steps.size and plan.steps[position].stage is :waiting
  require cents_started(plan.steps) <= tried.units
  claim (plan_for(tried, plan.steps).steps[position].stage is :cleared)
    == (tried >= plan.ceiling_to_clear(position))
}

// "Raise to $X": that much or more clears every waiting step, and nothing less does.
pub proof fn a_request_is_just_enough(plan: Plan, tried: Amount) {
  require cents_started(plan.steps) <= tried.units
  claim if plan.request() is some(request) {
    nothing_waits(plan_for(tried, plan.steps).steps) == (tried >= request.ceiling)
  }
}

// Nobody is asked to "raise" their ceiling to where it already is, or lower.
pub proof fn a_request_is_a_raise(plan: Plan) {
  claim if plan.request() is some(request) { request.ceiling > plan.ceiling }
}
