// A plain model of a job, which model.tests compares with the server and the page. It's written
// from the project's rules and shares none of the code's logic, so that one slip can't change both.
import ../share/money { Amount, Usd, dollars }
import ../share/plan { Bundle, Stage, Step, StepTitle }
import ./event { Event }
import ./job { Status }
import ./mailbox { not_ready, ready, waiting }

pub type Action =
  | add(cost: Amount)
  | add_done(cost: Amount)
  | add_bundle(costs: List<Amount>)
  | start(position: Int)
  | finish(position: Int)
  | withdraw(position: Int)
  | withdraw_bundle(position: Int)
  | set_cost(position: Int, cost: Amount)
  | set_ceiling(ceiling: Amount)
  | approve(error: Usd)  // `error` is how far off the amount on their screen was.
  | turn_down(position: Int, error: Usd)
  | stop(error: Usd)
  | mark_ready
  | reopen
  | hand_back(error: Usd)
  | set_disabled(is_disabled: Bool)

pub data PlainJob {
  ceiling: Amount,
  status: Status = :open,
  steps: List<Step> = [],
  log: List<Event>,
  is_customer_disabled: Bool = false,
}

// ## Reading a job

fn PlainJob.total(self, stages: [Stage]) -> Usd {
  @steps.filter(step => stages.has(step.stage)).sum(step => Usd(step.cost))
}

pub fn PlainJob.bill(self) -> Usd { @total([:started, :finished]) }

pub fn PlainJob.needed(self) -> Usd { @total([:started, :finished, :cleared, :waiting]) }

pub fn PlainJob.is_at(self, position: Int, stages: [Stage]) -> Bool {
  @steps.get(position) is some(step) and stages.has(step.stage)
}

pub fn PlainJob.first_waiting(self) -> Int? { @steps.find_where(step => step.stage is :waiting) }

fn PlainJob.bundle_starts(self) -> List<Int> {
  Set.of(@steps.filter_map(step => step.bundle.map(bundle => Int(bundle.first)))).into_list()
}

// The positions of the step at `position` and the others of its bundle, that are at these stages.
pub fn PlainJob.along_with(
  self,
  position: Int,
  stages: [Stage] = [:waiting, :cleared],
) -> List<Int> {
  var found = List<Int>()
  for at, step in @steps {
    is_bundled = step.bundle is not none and step.bundle == @steps.get(position)?.bundle
    if (at == position or is_bundled) and stages.has(step.stage) { found.push(at) }
  }

  found
}

// The name of a step or its bundle, and the cost of what's in line of that.
fn PlainJob.quote(self, position: Int) -> (Text, Usd) {
  step = @steps[position]
  (step.bundle?.name else step.title, @along_with(position).sum(at => Usd(@steps[at].cost)))
}

// ## What's allowed, and what it does

pub fn PlainJob.is_shut_out(self, action: Action) -> Bool {
  @is_customer_disabled and action is :set_ceiling(_) | :approve(_) | :turn_down(_, _) | :stop(_)
}

pub fn PlainJob.allows(self, action: Action) -> Bool {
  if @status is :collected { return action is :set_disabled(_) }
  if @is_shut_out(action) { return false }
  is_open = @status is :open
  match action {
    :add(_) | :add_bundle(_) => is_open and not @is_customer_disabled
    :add_done(cost) => {
      var tried = copy self
      tried.apply(:add(cost))
      @allows(:add(cost)) and tried.is_at(@steps.size, [:cleared])
    }
    :start(at) => @is_at(at, [:cleared]) and not @is_customer_disabled
    :finish(at) => @is_at(at, [:started])
    :withdraw(at) => @is_at(at, [:waiting, :cleared])
    :withdraw_bundle(at) => @steps.get(at)?.bundle is not none and not @along_with(at).is_empty()
    :set_cost(at, cost) =>
      @is_at(at, [:waiting, :cleared, :started, :finished]) and cost <= @steps[at].cost
    :set_ceiling(ceiling) => is_open and ceiling >= @bill()
    :approve(error) =>
      error == 0 and @steps.any(step => step.stage is :waiting) and @needed() <= 100_000
    :turn_down(at, error) => error == 0 and is_open and not @along_with(at).is_empty()
    :stop(error) => error == 0 and is_open
    :mark_ready =>
      is_open and @steps.all(step => step.stage is :finished | :withdrawn | :turned_down)
    :reopen => @status is :ready
    :hand_back(error) => error == 0 and not is_open
    :set_disabled(_) => true
  }
}

pub fn PlainJob.apply(edit self, action: Action) {
  match action {
    :add(cost) => {
      title = @next_title()
      @steps.push(Step { title, reason: "", quoted: cost, cost, stage: :waiting })
      @log.push(:added_step(title, cost))
    }
    :add_done(cost) => {
      title = @next_title()
      @steps.push(Step { title, reason: "", quoted: cost, cost, stage: :finished })
      @log.push(:added_done_step(title, cost))
    }
    :add_bundle(costs) => {
      // Every bundle has the same name.
      bundle = Bundle { name: "Kit", first: @steps.size, end: @steps.size + costs.size }
      for (title, cost) in @next_parts(costs) {
        @steps.push(Step { title, reason: "", quoted: cost, cost, stage: :waiting, bundle })
      }

      @log.push(:added_bundle("Kit", costs.sum(cost => Usd(cost))))
    }
    :start(at) => @move_step(at, :started, :started_step(@steps[at].title))
    :finish(at) => @move_step(at, :finished, :finished_step(@steps[at].title))
    :withdraw(at) => @move_step(at, :withdrawn, :withdrew_step(@steps[at].title))
    :withdraw_bundle(at) => {
      (name, cost) = @quote(at)
      for part in @along_with(at) { @steps[part].stage = :withdrawn }
      @log.push(:withdrew_bundle(name, cost))
    }
    :set_cost(at, cost) => if cost != @steps[at].cost {
      @log.push(:lowered_cost(@steps[at].title, @steps[at].cost, cost))
      @steps[at].cost = cost
    }
    :set_ceiling(ceiling) => @move_ceiling(ceiling)
    :approve(_) => @move_ceiling(@needed())
    :turn_down(at, _) => {
      (name, cost) = @quote(at)
      for part in @along_with(at) { @steps[part].stage = :turned_down }
      @log.push(:turned_down(name, cost))
    }
    :stop(_) => @move_to(:stopped, :stopped(@bill()))
    :mark_ready => @move_to(:ready, :marked_ready)
    :reopen => @move_to(:open, :reopened)
    :hand_back(_) => @move_to(:collected, :handed_back(@bill()))
    :set_disabled(is_disabled) => @is_customer_disabled = is_disabled
  }

  var so_far = @bill()
  for at in 0..@steps.size {
    if not @is_at(at, [:waiting, :cleared]) { continue }
    if @along_with(at)[0] == at { so_far += @quote(at).1 }
    @steps[at].stage = if @status is :stopped {
      :dropped
    } else if so_far <= @ceiling {
      :cleared
    } else {
      :waiting
    }
  }
}

pub fn PlainJob.next_title(self) -> Text { "Step {@steps.size + 1}" }

pub fn PlainJob.next_parts(self, costs: [Amount]) -> List<(StepTitle, Amount)> {
  List.filled_by(costs.size, i => (StepTitle("Step {@steps.size + i + 1}"), costs[i]))
}

fn PlainJob.move_step(edit self, position: Int, stage: Stage, take happened: Event) {
  @steps[position].stage = stage
  @log.push(happened)
}

fn PlainJob.move_ceiling(edit self, ceiling: Amount) {
  if ceiling != @ceiling { @log.push(:moved_ceiling(@ceiling, ceiling)) }
  @ceiling = ceiling
}

fn PlainJob.move_to(edit self, status: Status, take happened: Event) {
  @status = status
  @log.push(happened)
}

pub fn author_of(happened: Event) -> Text {
  if happened is :checked_in(_) | :moved_ceiling(_, _) | :turned_down(_, _) | :stopped(_) {
    "ann"
  } else {
    "tom"
  }
}

// ## What the page shows

// The buttons that the customer or the technician should have, each with an action that it sends.
pub fn PlainJob.buttons(self) -> List<Text> {
  var buttons: List<(Text, Action)> = [
    ("Raise to {dollars(@needed())}", :approve(0)),
    ("Change ceiling", :set_ceiling(@ceiling)),
    ("Stop the job", :stop(0)),
  ]

  for at, step in @steps {
    if step.bundle is none { buttons.push(("Turn down {step.title}", :turn_down(at, 0))) }
  }

  for at in @bundle_starts() { buttons.push(("Turn down Kit", :turn_down(at, 0))) }
  buttons += [
    ("Add a step", :add(0)),
    ("Mark as ready", :mark_ready),
    ("Hand it back", :hand_back(0)),
    ("Reopen", :reopen),
  ]

  for at, step in @steps {
    buttons.push(("Start {step.title}", :start(at)))
    buttons.push(("Finish {step.title}", :finish(at)))
    buttons.push(("More for {step.title}", :set_cost(at, 0)))
  }

  for at in @bundle_starts() { buttons.push(("Withdraw Kit", :withdraw_bundle(at))) }
  buttons.filter(button => @allows(button.1)).map(button => button.0)
}

// What's to pay for each started bundle that the customer's choice would set back.
pub fn PlainJob.half_done(self, choice: Action) -> List<Text> {
  var after = copy self, amounts = List<Text>()
  if @allows(choice) { after.apply(choice) }
  for first in @bundle_starts() {
    begun = @along_with(first, [:started, :finished])
    is_set_back = @along_with(first).any(at => {
      after.is_at(at, [:dropped]) or (after.is_at(at, [:waiting]) and @is_at(at, [:cleared]))
    })

    if is_set_back and not begun.is_empty() {
      amounts.push(dollars(begun.sum(at => Usd(@steps[at].cost))))
    }
  }

  amounts
}

// ## What the customer is emailed

pub type Untold = waiting | ready | reopened

// The email that would be true now, if any.
pub fn PlainJob.email(self, untold: Untold) -> Text? {
  if @is_customer_disabled { return none }
  match untold {
    :waiting => {
      at = try @first_waiting()
      (name, cost) = @quote(at)
      total = @total([:finished, :started, :cleared]) + cost
      unstarted = if @along_with(at, [:started, :finished]).is_empty() {
        "it"
      } else {
        "the rest of it"
      }

      waiting(name, dollars(total), dollars(@ceiling), unstarted: unstarted)
    }
    :ready if @status is :ready => ready(dollars(@bill()))
    :reopened if @status is :open => not_ready(dollars(@bill()), dollars(@ceiling))
    else => none
  }
}
