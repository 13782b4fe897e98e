// How a saved job may change. `State.rules` holds every mutation to these. They're worded from
// NOTES.md, and don't call the code that makes the changes.
import server/private_rows { Private }
import server/saved_state { Checks, Tx }
import ../share/plan { Stage, Step, billed }
import ./job { Job, Status, first_ticket }
import ./roles { Role }
import ./state { State }

// Each rule takes three statements. The first works out whether it holds. `keeps_rule` then refuses
// the change if it doesn't. `proved require` never runs, and has `stet prove` show that no mutation
// can break the rule. Stet wants that on the very next line, and names that line if a proof fails.
//
// A change is refused under the first rule that it breaks, and state.tests goes by that order.
pub fn enforce(before: State, after: State, edit tx: Tx) {
  // The proof needs one rule here. Only a function with a `proved require` of its own passes on
  // those of the functions that it calls, and the rest would have to hold of any change at all.
  no_strangers = each_change(before, after, tx, change => change.is_by_either_side())
  kept_no_strangers = tx.keeps_rule("only its customer or the shop can change a job", no_strangers)
  proved require kept_no_strangers

  enforce_check_in(before, after, edit tx)
  enforce_sides(before, after, edit tx)
  enforce_steps(before, after, edit tx)
  enforce_disabling(before, after, edit tx)
  enforce_turning_down(before, after, edit tx)
  enforce_status(before, after, edit tx)
}

fn Change.is_by_either_side(self) -> Bool { @is_by_customer or @is_by_shop() }

// ## Checking in

fn enforce_check_in(before: State, after: State, edit tx: Tx) {
  begins_empty = each_new_job(before, after, job => job.plan.steps.is_empty())
  kept_begins_empty = tx.keeps_rule("a job begins with no steps", begins_empty)
  proved require kept_begins_empty

  begins_now =
    each_new_job(before, after, job => job.status is :open and job.checked_in_at == tx.now)
  kept_begins_now = tx.keeps_rule("a job begins open, at the time of its check-in", begins_now)
  proved require kept_begins_now

  // No job is deleted or renumbered, so no two have the same ticket.
  count = before.jobs.size()
  is_next = each_new_job(before, after, job => {
    job.ticket == first_ticket + count and after.jobs.size() == count + 1
  })

  kept_is_next = tx.keeps_rule("a new job gets the next ticket", is_next)
  proved require kept_is_next

  same_check_in = each_change(before, after, tx, change => change.keeps_the_check_in())
  kept_same_check_in = tx.keeps_rule("what was checked in never changes", same_check_in)
  proved require kept_same_check_in
}

fn Change.keeps_the_check_in(self) -> Bool {
  @now.ticket == @was.ticket
    and @now.computer == @was.computer
    and @now.checked_in_at == @was.checked_in_at
}

// ## Who may change what

fn enforce_sides(before: State, after: State, edit tx: Tx) {
  own_ceiling = each_change(before, after, tx, change => change.leaves_ceiling_to_the_customer())
  kept_own_ceiling = tx.keeps_rule("only the customer can change the ceiling", own_ceiling)
  proved require kept_own_ceiling

  // A ceiling can't break this without a step breaking the next rule too, so this one comes first.
  covered = each_change(before, after, tx, change => change.covers_started_work())
  kept_covered = tx.keeps_rule("the ceiling covers the work already started", covered)
  proved require kept_covered

  shop_works = each_change(before, after, tx, change => change.leaves_work_to_the_shop())
  kept_shop_works = tx.keeps_rule("only the shop adds, prices and works on steps", shop_works)
  proved require kept_shop_works

  right_side = each_change(before, after, tx, change => change.moves_status_fairly())
  kept_right_side =
    tx.keeps_rule("only the customer stops a job, and only the shop closes one", right_side)
  proved require kept_right_side
}

fn Change.leaves_ceiling_to_the_customer(self) -> Bool {
  @is_by_customer or @now.plan.ceiling == @was.plan.ceiling
}

fn Change.covers_started_work(self) -> Bool { billed(@was.plan.steps) <= @now.plan.ceiling }

// A customer's ceiling can clear a step or send it back to wait, and they can drop it or turn it
// down.
fn Change.leaves_work_to_the_shop(self) -> Bool {
  if @is_by_shop() { return true }
  @now.plan.steps.size == @was.plan.steps.size and @each_step((was, now) => {
    is_moved_in_line = was.stage is :waiting | :cleared
      and now.stage is :waiting | :cleared | :dropped | :turned_down
    now.cost == was.cost and (now.stage == was.stage or is_moved_in_line)
  })
}

fn Change.moves_status_fairly(self) -> Bool {
  match (@was.status, @now.status) {
    (:open, :stopped) => @is_by_customer
    (:open, :ready) | (:ready, :open) | (:ready | :stopped, :collected) => @is_by_shop()
    (was, now) => was == now
  }
}

// ## Steps

fn enforce_steps(before: State, after: State, edit tx: Tx) {
  as_quoted = each_change(before, after, tx, change => change.keeps_steps_as_quoted())
  kept_as_quoted = tx.keeps_rule("a step is never moved, reworded or made dearer", as_quoted)
  proved require kept_as_quoted

  same_bundle = each_change(before, after, tx, change => change.keeps_bundles())
  kept_same_bundle = tx.keeps_rule("steps are never regrouped", same_bundle)
  proved require kept_same_bundle

  cleared_first = each_change(before, after, tx, change => change.starts_only_cleared_steps())
  kept_cleared_first = tx.keeps_rule("only a cleared step can be started", cleared_first)
  proved require kept_cleared_first

  stays_started = each_change(before, after, tx, change => change.keeps_started_work())
  kept_stays_started = tx.keeps_rule("work that's started stays started", stays_started)
  proved require kept_stays_started

  stays_ended = each_change(before, after, tx, change => change.keeps_ended_steps())
  kept_stays_ended =
    tx.keeps_rule("a step that's finished, withdrawn or dropped stays so", stays_ended)
  proved require kept_stays_ended

  in_turn = each_change(before, after, tx, change => change.adds_done_steps_in_turn())
  kept_in_turn = tx.keeps_rule("a step is only added as done if it would be cleared", in_turn)
  proved require kept_in_turn

  at_quote = each_change(before, after, tx, change => change.adds_steps_as_quoted())
  kept_at_quote = tx.keeps_rule("a new step is in line or finished, at its quoted cost", at_quote)
  proved require kept_at_quote
}

fn Change.keeps_steps_as_quoted(self) -> Bool {
  @each_step((was, now) => {
    (now.title, now.reason, now.quoted) == (was.title, was.reason, was.quoted)
      and now.cost <= was.cost
  })
}

// A bundle says where it ends, so a new step can't join an old one either.
fn Change.keeps_bundles(self) -> Bool { @each_step((was, now) => now.bundle == was.bundle) }

fn Change.starts_only_cleared_steps(self) -> Bool {
  @each_step(
    (was, now) => now.stage is not :started | :finished
      or was.stage is :cleared | :started | :finished
  ) and @each_new_step(step => step.stage is not :started)
}

fn Change.keeps_started_work(self) -> Bool {
  @each_step(
    (was, now) => was.stage is not :started | :finished or now.stage is :started | :finished
  )
}

// A step that came back would be ahead of those that were added since.
fn Change.keeps_ended_steps(self) -> Bool {
  @each_step(
    (was, now) => was.stage is not :finished | :withdrawn | :dropped or now.stage == was.stage
  )
}

// Every plan fits under its ceiling. So if nothing is left waiting, the step has passed none that
// waited, and has taken the room of none that was cleared.
fn Change.adds_done_steps_in_turn(self) -> Bool {
  @each_new_step(step => {
    step.stage is not :finished
      or (step.bundle is none and @now.plan.steps.all(other => other.stage is not :waiting))
  })
}

fn Change.adds_steps_as_quoted(self) -> Bool {
  @each_new_step(step => step.stage is :waiting | :cleared | :finished and step.cost == step.quoted)
}

// ## Disabled customers

fn enforce_disabling(before: State, after: State, edit tx: Tx) {
  is_spared = each_change(before, after, tx, change => change.bills_nothing_while_disabled())
  kept_is_spared = tx.keeps_rule("a disabled customer's bill never goes up", is_spared)
  proved require kept_is_spared

  is_paused = each_change(before, after, tx, change => change.begins_nothing_while_disabled())
  kept_is_paused = tx.keeps_rule("no step is added or started for a disabled customer", is_paused)
  proved require kept_is_paused
}

fn Change.bills_nothing_while_disabled(self) -> Bool {
  not @is_customer_disabled or billed(@now.plan.steps) <= billed(@was.plan.steps)
}

fn Change.begins_nothing_while_disabled(self) -> Bool {
  if not @is_customer_disabled { return true }
  @now.plan.steps.size == @was.plan.steps.size
    and @each_step(
      (was, now) => now.stage is not :started | :finished or was.stage is :started | :finished
    )
}

// ## Turning down

fn enforce_turning_down(before: State, after: State, edit tx: Tx) {
  own_choice =
    each_change(before, after, tx, change => change.leaves_turning_down_to_the_customer())
  kept_own_choice =
    tx.keeps_rule("only the customer turns down a step, in line on an open job", own_choice)
  proved require kept_own_choice

  is_free = each_change(before, after, tx, change => change.turns_down_for_free())
  kept_is_free = tx.keeps_rule("turning down changes neither the bill nor the ceiling", is_free)
  proved require kept_is_free

  all_at_once = each_change(before, after, tx, change => change.turns_down_whole_bundles())
  kept_all_at_once = tx.keeps_rule("a bundle's steps in line are turned down together", all_at_once)
  proved require kept_all_at_once

  for_good = each_change(before, after, tx, change => change.keeps_turned_down_steps())
  kept_for_good = tx.keeps_rule("a step that's turned down never changes", for_good)
  proved require kept_for_good
}

fn Change.leaves_turning_down_to_the_customer(self) -> Bool {
  @each_step((was, now) => {
    not is_newly_turned_down(was, now)
      or (@is_by_customer and @stays_open() and was.stage is :waiting | :cleared)
  })
}

fn Change.turns_down_for_free(self) -> Bool {
  @each_step((was, now) => not is_newly_turned_down(was, now))
    or (billed(@now.plan.steps) == billed(@was.plan.steps)
      and @now.plan.ceiling == @was.plan.ceiling)
}

fn Change.turns_down_whole_bundles(self) -> Bool {
  @each_step((was, now) => {
    if now.bundle is none or not is_newly_turned_down(was, now) { return true }
    @now.plan.steps.all(
      other => other.bundle != now.bundle or other.stage is not :waiting | :cleared
    )
  })
}

fn Change.keeps_turned_down_steps(self) -> Bool {
  @each_step((was, now) => was.stage is not :turned_down or now == was)
}

fn is_newly_turned_down(was: Step, now: Step) -> Bool {
  now.stage is :turned_down and was.stage is not :turned_down
}

// ## A job's status

fn enforce_status(before: State, after: State, edit tx: Tx) {
  bill_holds = each_change(before, after, tx, change => change.bills_only_while_open())
  kept_bill_holds = tx.keeps_rule("only an open job's bill can go up", bill_holds)
  proved require kept_bill_holds

  none_added = each_change(before, after, tx, change => change.adds_only_while_open())
  kept_none_added = tx.keeps_rule("only an open job gains steps", none_added)
  proved require kept_none_added

  by_a_stop = each_change(before, after, tx, change => change.drops_only_by_stopping())
  kept_by_a_stop = tx.keeps_rule("only stopping the job drops a step", by_a_stop)
  proved require kept_by_a_stop

  agrees = each_change(before, after, tx, change => change.keeps_status_in_step())
  kept_agrees = tx.keeps_rule("a job's status agrees with its steps", agrees)
  proved require kept_agrees

  is_final = each_change(before, after, tx, change => change.leaves_a_collected_job_alone())
  kept_is_final = tx.keeps_rule("a job doesn't change once it's collected", is_final)
  proved require kept_is_final
}

fn Change.bills_only_while_open(self) -> Bool {
  @stays_open() or billed(@now.plan.steps) <= billed(@was.plan.steps)
}

fn Change.adds_only_while_open(self) -> Bool {
  @stays_open() or @now.plan.steps.size == @was.plan.steps.size
}

fn Change.drops_only_by_stopping(self) -> Bool {
  is_a_stop = @was.status is :open and @now.status is :stopped
  is_a_stop or @each_step((was, now) => now.stage is not :dropped or was.stage is :dropped)
}

// A proof starts from any rows at all, so this lets off a job that was already wrong.
// `check_statuses` sees to it that there's none.
fn Change.keeps_status_in_step(self) -> Bool {
  not status_suits_steps(@was) or status_suits_steps(@now)
}

fn Change.leaves_a_collected_job_alone(self) -> Bool {
  @was.status is not :collected or @now == @was
}

// A new release also runs this on every saved job, and won't start if one fails.
pub fn check_statuses(before: State, after: State, edit checks: Checks) {
  all_agree = after.jobs.all_changes(before.jobs, (_, _, new_row) => {
    stored = new_row else return true
    status_suits_steps(contents(stored))
  })

  checks.guard_rule("every saved job's status agrees with its steps", all_agree)
}

fn status_suits_steps(job: Job) -> Bool {
  job.plan.steps.all(step => may_have(job.status, step.stage))
}

table may_have(status: Status, stage: Stage) -> Bool {
  _      | :finished or :withdrawn or :turned_down => true
  :ready | _                                       => false
  :open  | :dropped                                => false
  :open  | _                                       => true
  _      | :waiting or :cleared                    => false
  _      | :started or :dropped                    => true
}

// ## What the rules share

fn each_new_job(before: State, after: State, holds: fn(Job) -> Bool) -> Bool {
  after.jobs.all_changes(before.jobs, (_, old_row, new_row) => {
    (none, some(added)) = (old_row, new_row) else return true
    holds(contents(added))
  })
}

// Whether `holds` is true of each job that was edited.
fn each_change(before: State, after: State, tx: Tx, holds: fn(Change) -> Bool) -> Bool {
  after.jobs.all_changes(before.jobs, (_, old_row, new_row) => {
    (some(was), some(now)) = (old_row, new_row) else return true
    holds(Change {
      was: contents(was),
      now: contents(now),
      is_by_customer: was.owner == tx.user_id,
      rank: tx.role,
      is_customer_disabled: tx.members.get(was.owner)?.disabled == true,
    })
  })
}

// The claim in main.stet keeps this from any code but the rules.
pub fn contents<T: Copy>(stored: Private<T>) -> T {
  stored.read(private_rows.read_as(stored.owner)) else panic("a row's owner can read it")
}

// One job, before and after a change, and who made that.
data Change { was: Job, now: Job, is_by_customer: Bool, rank: Int, is_customer_disabled: Bool }

fn Change.is_by_shop(self) -> Bool { not @is_by_customer and @rank >= Role.technician.rank() }

fn Change.stays_open(self) -> Bool { @was.status is :open and @now.status is :open }

// Whether each step that the job had is still in its place, and passes `holds`.
fn Change.each_step(self, holds: fn(Step, Step) -> Bool) -> Bool {
  (before, after) = (@was.plan.steps, @now.plan.steps)
  before.size <= after.size and every i in 0..before.size { holds(before[i], after[i]) }
}

fn Change.each_new_step(self, holds: fn(Step) -> Bool) -> Bool {
  every i in @was.plan.steps.size..@now.plan.steps.size { holds(@now.plan.steps[i]) }
}
