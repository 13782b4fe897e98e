// A job's steps, its ceiling, and the rule that decides which steps are cleared. The server saves
// only what `plan_for` returns, and the page calls it too, to show what a change would do.
import ./money { Amount, Usd }

// ## Steps

pub type StepTitle = Text
  where not it.is_blank() and it.char_count() <= 100, "Name the step, in up to 100 characters."

pub type BundleName = Text
  where not it.is_blank() and it.char_count() <= 100, "Name the bundle, in up to 100 characters."

pub type Reason = Text where it.char_count() <= 1_000, "Keep that to 1,000 characters."

// A step is `withdrawn` by the shop, `dropped` when the customer stops the job, and `turned_down`
// when they refuse just that step or its bundle.
pub type Stage = waiting | cleared | started | finished | withdrawn | dropped | turned_down

// A step in line hasn't been started, so the ceiling still decides whether it may be.
pub fn Stage.is_in_line(self) -> Bool { self is :waiting | :cleared }

// A step that's called off won't be done, and costs nothing.
pub fn Stage.is_called_off(self) -> Bool { self is :withdrawn | :dropped | :turned_down }

pub const min_bundle_size = 2
pub const max_bundle_size = 20

// Its steps are those at `first..end`, which tells it from another bundle of the same name.
pub data Bundle { name: BundleName, first: Size, end: Size }
  where min_bundle_size <= end - first <= max_bundle_size

// `quoted` is what the step cost when it was added. The shop may lower `cost` afterward.
pub data Step {
  title: StepTitle,
  reason: Reason,
  quoted: Amount,
  cost: Amount,
  stage: Stage,
  bundle: Bundle? = none,
}

// ## Items
// An item is what's cleared as one: a bundle, or a step that's in none.

// Each bundle's steps are just where it says they are.
pub fn bundles_are_whole(steps: [Step]) -> Bool {
  every i, step in steps {
    match step.bundle {
      some(bundle) => bundle.first <= i < bundle.end <= steps.size
        and every other in bundle.first..bundle.end { steps[other].bundle == step.bundle }
      none => true
    }
  }
}

pub fn item_start(steps: [Step], position: Int) -> Int {
  steps[position].bundle?.first else position
}

pub fn item_end(steps: [Step], position: Int) -> Int {
  steps[position].bundle?.end else (position + 1)
}

// The steps of the item that the one at `position` belongs to.
pub fn item_at(steps: [Step], position: Int) -> [Step] {
  steps[item_start(steps, position)..item_end(steps, position)]
}

// Whether the step at `other` is the one at `position`, or in the same bundle.
pub spec fn goes_with(steps: [Step], position: Int, other: Int) -> Bool {
  require 0 <= position < steps.size and 0 <= other < steps.size

  other == position
    or (steps[other].bundle is not none and steps[other].bundle == steps[position].bundle)
}

pub fn Step.item_name(self) -> Text { @bundle?.name else @title }

pub fn has_begun(item: [Step]) -> Bool { item.any(step => step.stage is :started | :finished) }

pub fn has_step_in_line(item: [Step]) -> Bool { item.any(step => step.stage.is_in_line()) }

// ## Totals
// Each of these includes the one before it.

pub fn spent(steps: [Step]) -> Usd {
  claim result.units == cents_finished(steps)

  // Nobody is told that they've spent more than they'd pay by walking away.
  claim 0 <= result.units <= cents_started(steps)

  steps.sum(step => if step.stage is :finished { Usd(step.cost) } else { 0 })
}

// The work already started, which is the bill for walking away now.
pub fn billed(steps: [Step]) -> Usd {
  claim result.units == cents_started(steps)

  steps.sum(step => if step.stage is :finished | :started { Usd(step.cost) } else { 0 })
}

pub fn cleared(steps: [Step]) -> Usd {
  claim result.units == cents_started(steps) + cents_to_start(steps)

  steps.sum(step => if step.stage is :finished | :started | :cleared { Usd(step.cost) } else { 0 })
}

// The ceiling that would clear every step.
pub fn planned(steps: [Step]) -> Usd {
  claim result.units == cents_started(steps) + cents_in_line(steps)

  steps.sum(step => if step.stage.is_called_off() { 0 } else { Usd(step.cost) })
}

// Unlike those above, this leaves out the work that's been started.
pub fn in_line(steps: [Step]) -> Usd {
  claim result.units == cents_in_line(steps)

  steps.sum(step => if step.stage.is_in_line() { Usd(step.cost) } else { 0 })
}

// The claims have totals of their own, so that a slip in those above can't hide in a proof.
spec fn cents_finished(steps: [Step]) -> Int {
  steps.sum(step => if step.stage is :finished { step.cost.units } else { 0 })
}

pub spec fn cents_started(steps: [Step]) -> Int { steps.sum(cents_owed) }

pub spec fn cents_owed(step: Step) -> Int {
  if step.stage is :started | :finished { step.cost.units } else { 0 }
}

pub spec fn cents_to_start(steps: [Step]) -> Int {
  steps.sum(step => if step.stage is :cleared { step.cost.units } else { 0 })
}

pub spec fn cents_in_line(steps: [Step]) -> Int {
  steps.sum(step => if step.stage is :waiting | :cleared { step.cost.units } else { 0 })
}

// The steps in line of the item at `position`. This finds a bundle's steps by what they say they
// belong to, and not by `item_at`.
pub spec fn cents_asked(steps: [Step], position: Int) -> Int {
  require 0 <= position < steps.size

  if steps[position].bundle is none { return cents_in_line(steps[position..position + 1]) }
  cents_in_line(steps.filter(step => step.bundle == steps[position].bundle))
}

// ## Plans
// A plan is a ceiling and the steps under it, with just the right ones cleared.

pub data Plan { ceiling: Amount, steps: List<Step> }
  // What's cleared never exceeds the ceiling, and so nor does the work that's been started.
  where cleared(steps) <= ceiling,
    billed(steps) <= ceiling,
    is_in_order(steps),
    bundles_are_whole(steps),
    bundles_wait_whole(steps),
    nothing_waits_needlessly(ceiling, steps)

// No step is cleared while an earlier one waits.
fn is_in_order(steps: [Step]) -> Bool {
  every later in 0..steps.size {
    steps[later].stage is not :cleared
      or every earlier in 0..later { steps[earlier].stage is not :waiting }
  }
}

// The line is cleared in order, so only the bundle where the waiting begins could be split.
fn bundles_wait_whole(steps: [Step]) -> Bool {
  at = first_waiting(steps) else return true
  every i in item_start(steps, at)..at { steps[i].stage is not :cleared }
}

// An item waits only if it doesn't fit, or an earlier one is waiting.
fn nothing_waits_needlessly(ceiling: Usd, steps: [Step]) -> Bool {
  at = first_waiting(steps) else return true
  in_line(item_at(steps, at)) > ceiling - cleared(steps)
}

// NOTES.md's first three rules, worded apart from the `where` above so that it can't be loosened
// unnoticed.
pub proof fn every_plan_is_fair(plan: Plan) {
  spec steps = plan.steps
  spec total = cents_started(steps) + cents_to_start(steps)
  claim total <= plan.ceiling.units
  claim every i, step in steps {
    if step.stage is :cleared { nothing_waits(steps[..i]) }
  }

  claim every i, step in steps {
    if step.stage is :waiting and nothing_waits(steps[..i]) {
      total + cents_asked(steps, i) > plan.ceiling.units
    }
  }

  claim every one in steps {
    every other in steps {
      if one.bundle is not none and one.bundle == other.bundle {
        not (one.stage is :cleared and other.stage is :waiting)
      }
    }
  }

  if first_waiting(steps) is some(first) { an_item_is_what_is_asked(steps, first) }
}

pub fn first_waiting(steps: [Step]) -> Int? { steps.find_where(step => step.stage is :waiting) }

pub spec fn nothing_waits(steps: [Step]) -> Bool {
  every step in steps { step.stage is not :waiting }
}

pub fn Plan.has_waiting_step(self) -> Bool { @steps.any(step => step.stage is :waiting) }

pub fn Plan.has_work_left(self) -> Bool {
  @steps.any(step => step.stage is :waiting | :cleared | :started)
}

// ## Clearing

// Decides afresh which of the steps in line are cleared.
pub fn plan_for(ceiling: Amount, steps: [Step]) -> Plan {
  proved require cents_started(steps) <= ceiling.units and bundles_are_whole(steps)

  Plan { ceiling, steps: clear_in_order(ceiling, steps) }
}

// Work that's been started keeps its share of the ceiling. The rest goes to the items in line, in
// order, until one doesn't fit. That one waits, and so do all those behind it.
fn clear_in_order(ceiling: Amount, steps: [Step]) -> List<Step> {
  proved require cents_started(steps) <= ceiling.units and bundles_are_whole(steps)
  claim cents_started(result) + cents_to_start(result) <= ceiling.units
  claim is_in_order(result) and bundles_are_whole(result) and bundles_wait_whole(result)
  claim if first_waiting(result) is some(first) {
    cents_started(result) + cents_to_start(result) + cents_in_line(item_at(result, first))
      > ceiling.units
  }

  // A step in line is cleared just when its item fits with all that's started or ahead of it.
  claim every i, step in steps {
    (result[i].stage is :cleared)
      == (step.stage is :waiting | :cleared and cents_needed(steps, i) <= ceiling.units)
  }

  // Clearing never loses a step, alters one or changes the bill.
  claim result.size == steps.size
  claim every i in 0..steps.size { is_same_but_for_clearing(steps[i], result[i]) }
  claim cents_started(result) == cents_started(steps)

  held_from = where_waiting_begins(ceiling, steps)
  decided = clear_before(held_from, steps)
  prove every i in 0..steps.size {
    (i < held_from) == (cents_needed(steps, i) <= ceiling.units)
  } by {
    the_line_splits(ceiling, steps, held_from, i)
  }

  proof if first_waiting(decided) is some(first) {
    end = item_end(steps, held_from)
    prove held_from <= first < end
    prove item_start(decided, first) == held_from and item_end(decided, first) == end
    clearing_keeps_the_line(steps[held_from..end], decided[held_from..end])
    the_line_adds_up(steps, held_from, end)
  }

  decided
}

// The start of the first item that doesn't fit, or the end of the steps if they all do.
fn where_waiting_begins(ceiling: Amount, steps: [Step]) -> Int {
  proved require cents_started(steps) <= ceiling.units and bundles_are_whole(steps)
  claim is_where_waiting_begins(ceiling, steps, result)

  var room = ceiling - billed(steps)
  for at, step in steps {
    invariant room >= 0
    invariant room.units == ceiling.units - cents_started(steps) - cents_in_line(steps[..at])

    if step.stage.is_in_line() { room -= step.cost }
    if room < 0 {
      proof the_line_adds_up(steps, item_start(steps, at), at)
      proof the_line_adds_up(steps, at + 1, item_end(steps, at))
      return item_start(steps, at)
    }
  }

  steps.size
}

// Clears the steps in line before `held_from`, and has the rest wait.
fn clear_before(held_from: Int, steps: [Step]) -> List<Step> {
  proved require 0 <= held_from <= steps.size
  claim result.size == steps.size
  claim every i in 0..steps.size { is_same_but_for_clearing(steps[i], result[i]) }
  claim every i in 0..steps.size { result[i].stage is not :cleared or i < held_from }
  claim every i in 0..steps.size { result[i].stage is not :waiting or i >= held_from }
  claim cents_started(result) == cents_started(steps)
  claim cents_to_start(result) == cents_in_line(steps[..held_from])

  var decided = List<Step>()
  for at, step in steps {
    invariant cents_started(decided) == cents_started(steps[..at])
    invariant cents_to_start(decided) == cents_in_line(steps[..min(at, held_from)])

    if not step.stage.is_in_line() {
      decided.push(step)
    } else if at < held_from {
      decided.push(Step { ..step, stage: :cleared })
    } else {
      decided.push(Step { ..step, stage: :waiting })
    }
  }

  decided
}

// ## Room for new work

// How much of the ceiling no step has been cleared for.
pub fn Plan.room(self) -> Usd {
  claim result.units == @ceiling.units - cents_started(@steps) - cents_to_start(@steps)
  claim result >= 0

  @ceiling - cleared(@steps)
}

// A job's steps are saved and sent together, so there has to be some limit.
const max_steps = 200
pub const too_many_steps: Text = "A job can't have more than {max_steps} steps."

// What would become of new work. Only work that `fits` is cleared, or may be added as already done.
pub type Outlook = behind_waiting_step | over_ceiling(excess: Usd) | fits(spare: Usd)

// For a step or a bundle that has `count` steps and costs `cost` in all. Returns none if that would
// be too many steps. The server's refusals and the forms' notes both come from this, so they agree.
pub fn Plan.outlook(self, count: Size, cost: Usd) -> Outlook? {
  if @steps.size + count > max_steps { return none }
  if @has_waiting_step() { return Outlook.behind_waiting_step }
  room = @room()
  if cost > room { Outlook.over_ceiling(cost - room) } else { Outlook.fits(room - cost) }
}

// ## What a customer is asked for

// What the customer is being asked: the steps that wait, and the ceiling that would clear them all.
// It has the one that it `replaces`, so that a late answer can't undo a newer choice.
pub data Request { waiting: List<Step>, ceiling: Usd, replaces: Amount }

// The steps may come to more than any ceiling can be.
pub fn Request.can_be_met(self) -> Bool { Amount.of(@ceiling) is not none }

pub fn Plan.request(self) -> Request? {
  claim (result is none) == nothing_waits(@steps)
  claim if result is some(request) {
    request.waiting == @steps.filter(step => step.stage is :waiting)
  }

  waiting = @steps.filter(step => step.stage is :waiting)
  if waiting.is_empty() {
    none
  } else {
    Request { waiting, ceiling: planned(@steps), replaces: @ceiling }
  }
}

// "Raise to $X": that much or more clears every waiting step, and nothing less does.
pub proof fn a_request_is_just_enough(plan: Plan, tried: Amount) {
  require cents_started(plan.steps) <= tried.units
  claim if plan.request() is some(request) {
    nothing_waits(plan_for(tried, plan.steps).steps) == (tried >= request.ceiling)
  }

  // The last step in line needs the whole amount.
  if plan.steps.find_last_where(step => step.stage.is_in_line()) is some(last) {
    end = item_end(plan.steps, last)
    prove cents_in_line(plan.steps[end..]) == 0
    the_line_adds_up(plan.steps, end, plan.steps.size)
    prove cents_needed(plan.steps, last) == cents_started(plan.steps) + cents_in_line(plan.steps)
  }
}

// Nobody is asked to "raise" their ceiling to where it already is, or lower.
pub proof fn a_request_is_a_raise(plan: Plan) {
  claim if plan.request() is some(request) { request.ceiling > plan.ceiling }

  if first_waiting(plan.steps) is some(first) {
    (start, end) = (item_start(plan.steps, first), item_end(plan.steps, first))
    prove cents_to_start(plan.steps[start..]) == 0
    prove cents_to_start(plan.steps) == cents_to_start(plan.steps[..start])
    prove cents_to_start(plan.steps[..start]) <= cents_in_line(plan.steps[..start])
    the_line_adds_up(plan.steps, start, end)
    the_line_adds_up(plan.steps, end, plan.steps.size)
  }
}

// The lowest ceiling that clears the step in line at `position`, with the rest of any bundle.
pub fn Plan.ceiling_to_clear(self, position: Int) -> Usd {
  require 0 <= position < @steps.size
  claim result.units == cents_needed(@steps, position)

  end = item_end(@steps, position)
  planned(@steps[..end]) + billed(@steps[end..])
}

// "Waiting for a ceiling of $X": that much or more clears the step, and nothing less does.
pub proof fn a_step_needs_what_it_says(plan: Plan, position: Int, tried: Amount) {
  require 0 <= position < plan.steps.size and plan.steps[position].stage is :waiting
  require cents_started(plan.steps) <= tried.units
  claim (plan_for(tried, plan.steps).steps[position].stage is :cleared)
    == (tried >= plan.ceiling_to_clear(position))
}

// ## Stopping, withdrawing and turning down

// Takes the steps in line at `first..end` out of it, and clears what's left afresh.
pub fn Plan.ending(self, first: Int, end: Int, stage: Stage) -> Plan {
  proved require stage.is_called_off()
  claim result.ceiling == @ceiling and result.steps.size == @steps.size
  claim cents_started(result.steps) == cents_started(@steps)
  claim every i, step in @steps {
    if first <= i < end and step.stage is :waiting | :cleared {
      result.steps[i] == Step { ..step, stage }
    } else {
      is_same_but_for_clearing(step, result.steps[i])
    }
  }

  var left = List<Step>()
  for at, step in @steps {
    invariant cents_started(left) == cents_started(@steps[..at])

    is_ended = first <= at < end and step.stage.is_in_line()
    left.push(if is_ended { Step { ..step, stage } } else { step })
  }

  plan_for(@ceiling, left)
}

pub fn Plan.once_stopped(self) -> Plan { @ending(0, @steps.size, :dropped) }

pub fn Plan.once_turned_down(self, position: Int) -> Plan {
  require 0 <= position < @steps.size
  claim result.ceiling == @ceiling and result.steps.size == @steps.size
  claim cents_started(result.steps) == cents_started(@steps)
  claim every i, step in @steps {
    if goes_with(@steps, position, i) and step.stage is :waiting | :cleared {
      result.steps[i] == Step { ..step, stage: :turned_down }
    } else {
      is_same_but_for_clearing(step, result.steps[i])
    }
  }

  @ending(item_start(@steps, position), item_end(@steps, position), :turned_down)
}

// What a customer goes by when they turn down a step. Whether it's cleared or waiting makes no
// difference, and nor does whether work that has begun is finished.
pub data Terms { cost: Amount, standing: Standing }

pub type Standing = in_line | begun | called_off

pub fn Step.terms(self) -> Terms {
  standing: Standing = match @stage {
    :waiting | :cleared => :in_line
    :started | :finished => :begun
    :withdrawn | :dropped | :turned_down => :called_off
  }

  Terms { cost: @cost, standing }
}

// The terms of each step of the item at `position`.
pub fn Plan.terms(self, position: Int) -> List<Terms> {
  item_at(@steps, position).map(step => step.terms())
}

// ## What the proofs of clearing rest on
// None of this runs.

// The work that's started, with the steps in line up to the end of the item at `position`.
spec fn cents_needed(steps: [Step], position: Int) -> Int {
  require 0 <= position < steps.size and bundles_are_whole(steps)

  cents_started(steps) + cents_in_line(steps[..steps[position].bundle?.end else (position + 1)])
}

spec fn is_where_waiting_begins(ceiling: Amount, steps: [Step], at: Int) -> Bool {
  require bundles_are_whole(steps)

  0 <= at <= steps.size
    and cents_started(steps) + cents_in_line(steps[..at]) <= ceiling.units
    and if at < steps.size {
      item_start(steps, at) == at
        and cents_needed(steps, at) > ceiling.units
        and any i in at..item_end(steps, at) { steps[i].stage is :waiting | :cleared }
    }
}

pub spec fn is_same_but_for_clearing(was: Step, now: Step) -> Bool {
  now == Step { ..was, stage: now.stage }
    and if was.stage is :waiting | :cleared {
      now.stage is :waiting | :cleared
    } else {
      now.stage == was.stage
    }
}

// Every item before where the waiting begins fits, and none does from there on.
proof fn the_line_splits(ceiling: Amount, steps: [Step], held_from: Int, position: Int) {
  require bundles_are_whole(steps) and 0 <= position < steps.size
  require is_where_waiting_begins(ceiling, steps, held_from)
  claim (position < held_from) == (cents_needed(steps, position) <= ceiling.units)

  if position < held_from {
    the_line_adds_up(steps, item_end(steps, position), held_from)
  } else {
    the_line_adds_up(steps, item_end(steps, held_from), item_end(steps, position))
  }
}

proof fn the_line_adds_up(steps: [Step], first: Int, end: Int) {
  require 0 <= first <= end <= steps.size
  claim cents_in_line(steps[..end])
    == cents_in_line(steps[..first]) + cents_in_line(steps[first..end])
  claim cents_in_line(steps[first..end]) >= 0
}

proof fn clearing_keeps_the_line(was: [Step], now: [Step]) {
  require was.size == now.size
    and every i in 0..was.size { is_same_but_for_clearing(was[i], now[i]) }
  claim cents_in_line(now) == cents_in_line(was)

  if was.size > 0 {
    clearing_keeps_the_line(was[..was.size - 1], now[..now.size - 1])
  }
}

// The steps that `item_at` finds are all those that belong to the item.
pub proof fn an_item_is_what_is_asked(steps: [Step], position: Int) {
  require bundles_are_whole(steps) and 0 <= position < steps.size
  claim cents_in_line(item_at(steps, position)) == cents_asked(steps, position)

  if steps[position].bundle is some(bundle) {
    (before, item, after) = (steps[..bundle.first], item_at(steps, position), steps[bundle.end..])
    prove steps == before + item + after
    prove before.filter(step => step.bundle == steps[position].bundle) == []
    prove item.filter(step => step.bundle == steps[position].bundle) == item
    prove after.filter(step => step.bundle == steps[position].bundle) == []
  }
}

// If every step in line is cleared and they still fit, deciding afresh changes nothing.
pub proof fn what_fits_stays_cleared(ceiling: Amount, steps: [Step]) {
  require bundles_are_whole(steps) and nothing_waits(steps)
  require cents_started(steps) + cents_to_start(steps) <= ceiling.units
  claim plan_for(ceiling, steps).steps == steps

  prove cents_in_line(steps) == cents_to_start(steps)
  prove every i in 0..steps.size { cents_needed(steps, i) <= ceiling.units } by {
    the_line_adds_up(steps, item_end(steps, i), steps.size)
  }
}
