// The server, beside a plain model that's written from NOTES.md and shares none of its logic. The
// store's rules would let a server refuse everything, or save the wrong amount. This wouldn't.
import calls { Edit, Seen }
import random
import test_tabs { BrowserTab, css }
import server/scenarios { checkpoint, set_peer, wait }
import ../share/money { Amount, Usd, dollars }
import ../share/plan { Bundle, Request, Stage, Step, StepTitle, Terms }
import ./account { signed_in }
import ./customer
import ./event { Event }
import ./history
import ./job { Status }
import ./jobs
import ./mailbox { inbox, not_ready, ready, waiting }
import ./main { play }
import ./scenes { Repair, check_in, new_repair }
import ./shop

type Action =
  | add(cost: Amount)
  | add_done(cost: Amount)
  | add_bundle(costs: List<Amount>)
  | start(position: Int)
  | finish(position: Int)
  | withdraw(position: Int)
  | withdraw_bundle(position: Int)
  | set_cost(position: Int, cost: Amount)
  | set_ceiling(ceiling: Amount)
  | approve(error: Usd)  // `error` is how far off the amount on their screen was.
  | turn_down(position: Int, error: Usd)
  | stop(error: Usd)
  | mark_ready
  | reopen
  | hand_back(error: Usd)
  | set_disabled(is_disabled: Bool)

data PlainJob {
  ceiling: Amount,
  status: Status = :open,
  steps: List<Step> = [],
  log: List<Event>,
  is_customer_disabled: Bool = false,
}

fn PlainJob.total(self, stages: [Stage]) -> Usd {
  @steps.filter(step => stages.has(step.stage)).sum(step => Usd(step.cost))
}

fn PlainJob.bill(self) -> Usd { @total([:started, :finished]) }

fn PlainJob.needed(self) -> Usd { @total([:started, :finished, :cleared, :waiting]) }

fn PlainJob.is_at(self, position: Int, stages: [Stage]) -> Bool {
  @steps.get(position) is some(step) and stages.has(step.stage)
}

// The positions of the step at `position` and the others of its bundle, that are at these stages.
fn PlainJob.along_with(self, position: Int, stages: [Stage] = [:waiting, :cleared]) -> List<Int> {
  var found = List<Int>()
  for at, step in @steps {
    is_bundled = step.bundle is not none and step.bundle == @steps.get(position)?.bundle
    if (at == position or is_bundled) and stages.has(step.stage) { found.push(at) }
  }

  found
}

// The name of a step or its bundle, and the cost of what's in line of that.
fn PlainJob.quote(self, position: Int) -> (Text, Usd) {
  step = @steps[position]
  (step.bundle?.name else step.title, @along_with(position).sum(at => Usd(@steps[at].cost)))
}

fn PlainJob.is_shut_out(self, action: Action) -> Bool {
  @is_customer_disabled and action is :set_ceiling(_) | :approve(_) | :turn_down(_, _) | :stop(_)
}

fn PlainJob.allows(self, action: Action) -> Bool {
  if @status is :collected { return action is :set_disabled(_) }
  if @is_shut_out(action) { return false }
  is_open = @status is :open
  match action {
    :add(_) | :add_bundle(_) => is_open and not @is_customer_disabled
    :add_done(cost) => {
      var tried = copy self
      tried.apply(:add(cost))
      @allows(:add(cost)) and tried.is_at(@steps.size, [:cleared])
    }
    :start(at) => @is_at(at, [:cleared]) and not @is_customer_disabled
    :finish(at) => @is_at(at, [:started])
    :withdraw(at) => @is_at(at, [:waiting, :cleared])
    :withdraw_bundle(at) => @steps.get(at)?.bundle is not none and not @along_with(at).is_empty()
    :set_cost(at, cost) =>
      @is_at(at, [:waiting, :cleared, :started, :finished]) and cost <= @steps[at].cost
    :set_ceiling(ceiling) => is_open and ceiling >= @bill()
    :approve(error) =>
      error == 0 and @steps.any(step => step.stage is :waiting) and @needed() <= 100_000
    :turn_down(at, error) => error == 0 and is_open and not @along_with(at).is_empty()
    :stop(error) => error == 0 and is_open
    :mark_ready =>
      is_open and @steps.all(step => step.stage is :finished | :withdrawn | :turned_down)
    :reopen => @status is :ready
    :hand_back(error) => error == 0 and not is_open
    :set_disabled(_) => true
  }
}

fn PlainJob.apply(edit self, action: Action) {
  match action {
    :add(cost) => {
      title = @next_title()
      @steps.push(Step { title, reason: "", quoted: cost, cost, stage: :waiting })
      @log.push(:added_step(title, cost))
    }
    :add_done(cost) => {
      title = @next_title()
      @steps.push(Step { title, reason: "", quoted: cost, cost, stage: :finished })
      @log.push(:added_done_step(title, cost))
    }
    :add_bundle(costs) => {
      // Every bundle has the same name.
      bundle = Bundle { name: "Kit", first: @steps.size, end: @steps.size + costs.size }
      for (title, cost) in @next_parts(costs) {
        @steps.push(Step { title, reason: "", quoted: cost, cost, stage: :waiting, bundle })
      }

      @log.push(:added_bundle("Kit", costs.sum(cost => Usd(cost))))
    }
    :start(at) => @move_step(at, :started, :started_step(@steps[at].title))
    :finish(at) => @move_step(at, :finished, :finished_step(@steps[at].title))
    :withdraw(at) => @move_step(at, :withdrawn, :withdrew_step(@steps[at].title))
    :withdraw_bundle(at) => {
      (name, cost) = @quote(at)
      for part in @along_with(at) { @steps[part].stage = :withdrawn }
      @log.push(:withdrew_bundle(name, cost))
    }
    :set_cost(at, cost) => if cost != @steps[at].cost {
      @log.push(:lowered_cost(@steps[at].title, @steps[at].cost, cost))
      @steps[at].cost = cost
    }
    :set_ceiling(ceiling) => @move_ceiling(ceiling)
    :approve(_) => @move_ceiling(@needed())
    :turn_down(at, _) => {
      (name, cost) = @quote(at)
      for part in @along_with(at) { @steps[part].stage = :turned_down }
      @log.push(:turned_down(name, cost))
    }
    :stop(_) => @move_to(:stopped, :stopped(@bill()))
    :mark_ready => @move_to(:ready, :marked_ready)
    :reopen => @move_to(:open, :reopened)
    :hand_back(_) => @move_to(:collected, :handed_back(@bill()))
    :set_disabled(is_disabled) => @is_customer_disabled = is_disabled
  }

  var so_far = @bill()
  for at in 0..@steps.size {
    if not @is_at(at, [:waiting, :cleared]) { continue }
    if @along_with(at)[0] == at { so_far += @quote(at).1 }
    @steps[at].stage = if @status is :stopped {
      :dropped
    } else if so_far <= @ceiling {
      :cleared
    } else {
      :waiting
    }
  }
}

fn PlainJob.next_title(self) -> Text { "Step {@steps.size + 1}" }

fn PlainJob.next_parts(self, costs: [Amount]) -> List<(StepTitle, Amount)> {
  List.filled_by(costs.size, i => (StepTitle("Step {@steps.size + i + 1}"), costs[i]))
}

fn PlainJob.move_step(edit self, position: Int, stage: Stage, take happened: Event) {
  @steps[position].stage = stage
  @log.push(happened)
}

fn PlainJob.move_ceiling(edit self, ceiling: Amount) {
  if ceiling != @ceiling { @log.push(:moved_ceiling(@ceiling, ceiling)) }
  @ceiling = ceiling
}

fn PlainJob.move_to(edit self, status: Status, take happened: Event) {
  @status = status
  @log.push(happened)
}

// Sends an action to the server, from a screen that shows `job`.
fn send(repair: Repair, job: PlainJob, action: Action) {
  (id, ann, tom) = (repair.id, repair.customer, repair.technician)
  match action {
    :add(cost) => repair.add(job.next_title(), cost)
    :add_done(cost) => repair.add_done(job.next_title(), cost)
    :add_bundle(costs) => repair.add_bundle("Kit", job.next_parts(costs))
    :start(at) => repair.start(at)
    :finish(at) => repair.finish(at)
    :withdraw(at) => repair.withdraw(at)
    :withdraw_bundle(at) => repair.withdraw_bundle(at)
    :set_cost(at, cost) => {
      change = Edit<Amount>.of(job.steps.get(at)?.cost else 0, cost)
      _ = tom.send(Server.shop.lower_cost(id, at, change))
    }
    :set_ceiling(ceiling) => repair.set_ceiling(ceiling)
    :approve(error) => {
      waiting = job.steps.filter(step => step.stage is :waiting)
      ann.send(Server.customer.approve(id, Seen.of(Request {
        waiting,
        ceiling: job.needed() + error,
        replaces: job.ceiling,
      })))
    }
    :turn_down(at, error) => {
      terms = job.along_with(at, Stage.all).map(part => Terms {
        cost: job.steps[part].cost + if part == at { error } else { 0 },
        standing: if job.is_at(part, [:waiting, :cleared]) {
          :in_line
        } else if job.is_at(part, [:started, :finished]) {
          :begun
        } else {
          :called_off
        },
      })

      ann.send(Server.customer.turn_down(id, at, Seen.of(terms)))
    }
    :stop(error) => repair.stop(job.bill() + error)
    :mark_ready => repair.mark_ready()
    :reopen => repair.reopen()
    :hand_back(error) => repair.hand_back(job.bill() + error)
    :set_disabled(is_disabled) => repair.set_disabled(is_disabled)
  }
}

// Amounts are a few units, so that a step often fits exactly, misses by one, or is free.
fn draw_action(edit rng: random.Rng, job: PlainJob, unit: Usd = 0.01) -> Action {
  // Little can happen while the customer is disabled, so they're soon enabled again.
  if rng.below(if job.is_customer_disabled { 4 } else { 20 }) == 0 {
    return :set_disabled(not job.is_customer_disabled)
  }

  at = rng.below(job.steps.size + 1)
  (cost, error) = (unit * rng.below(5), Usd.units(rng.below(3) - 1))
  match rng.below(32) {
    0..=3 => :add(cost)
    4..=7 => :start(at)
    8..=10 => :finish(at)
    11 => :withdraw(at)
    12..=13 => :set_cost(at, cost)
    14..=16 => :set_ceiling(unit * rng.below(9))
    17..=18 => :approve(error)
    19..=20 => :stop(error)
    21 => :mark_ready
    22 => :reopen
    23..=24 => :add_bundle(List.filled_by(2 + rng.below(2), _ => Amount(unit * rng.below(3))))
    25 => :withdraw_bundle(at)
    26..=27 => :turn_down(at, max(error, 0))
    28..=30 => :add_done(cost)
    else => :hand_back(error)
  }
}

fn try_on_both(edit repair: Repair, edit job: PlainJob, action: Action) {
  if job.allows(action) {
    send(repair, job, action)
    job.apply(action)
    if action is :set_disabled(false) { repair.customer = signed_in("ann") }
  } else if job.is_shut_out(action) {
    expect send(repair, job, action) fails e and e.kind is :signed_out
  } else {
    // A change that only the store's rules stopped would fail in another way.
    expect send(repair, job, action) fails e and e.kind is :invalid | :not_found
  }

  reader = if job.is_customer_disabled { repair.technician } else { repair.customer }
  shown = reader.send(Server.jobs.one(repair.id))
  expect (shown.status, shown.plan.ceiling, shown.plan.steps)
    == (job.status, job.ceiling, job.steps)
  lines = reader.send(Server.history.list(repair.id)).reversed()
  expect lines.map(line => (line.author, line.event)) == job.log.map(it => (author_of(it), it))
  expect lines.all(line => (line.side is :customer) == (line.author == "ann"))
}

fn author_of(happened: Event) -> Text {
  if happened is :checked_in(_) | :moved_ceiling(_, _) | :turned_down(_, _) | :stopped(_) {
    "ann"
  } else {
    "tom"
  }
}

test "the server accepts, saves and records just what a plain model does" (seed: u32)
    with scenarios {
  set_time_limit(3m)
  play(() => {
    var rng = random.new(seed)
    var bystander = new_repair(100)
    untouched = bystander.shown()
    for _ in 0..3 {
      var repair = check_in(bystander.customer, bystander.technician, "iMac", 0.04)
      var job = PlainJob { ceiling: 0.04, log: [:checked_in(0.04)] }
      for _ in 0..50 {
        action = draw_action(edit rng, job)
        try_on_both(edit repair, edit job, action)
      }

      try_on_both(edit repair, edit job, :set_disabled(false))
      bystander.customer = repair.customer
    }

    expect bystander.shown() == untouched
  })
}

// The buttons that the customer or the technician should have, each with an action that it sends.
fn PlainJob.buttons(self) -> List<Text> {
  var buttons: List<(Text, Action)> = [
    ("Raise to {dollars(@needed())}", :approve(0)),
    ("Change ceiling", :set_ceiling(@ceiling)),
    ("Stop the job", :stop(0)),
  ]

  for at, step in @steps {
    if step.bundle is none { buttons.push(("Turn down {step.title}", :turn_down(at, 0))) }
  }

  for at in @bundle_starts() { buttons.push(("Turn down Kit", :turn_down(at, 0))) }
  buttons += [
    ("Add a step", :add(0)),
    ("Mark as ready", :mark_ready),
    ("Hand it back", :hand_back(0)),
    ("Reopen", :reopen),
  ]

  for at, step in @steps {
    buttons.push(("Start {step.title}", :start(at)))
    buttons.push(("Finish {step.title}", :finish(at)))
    buttons.push(("More for {step.title}", :set_cost(at, 0)))
  }

  for at in @bundle_starts() { buttons.push(("Withdraw Kit", :withdraw_bundle(at))) }
  buttons.filter(button => @allows(button.1)).map(button => button.0)
}

fn PlainJob.bundle_starts(self) -> List<Int> {
  Set.of(@steps.filter_map(step => step.bundle.map(bundle => Int(bundle.first)))).into_list()
}

fn shown_buttons(repair: Repair, job: PlainJob) -> List<Text> {
  var tabs: List<BrowserTab> = [repair.technicians_tab()]
  if not job.is_customer_disabled { tabs.insert(0, repair.customers_tab()) }

  var labels = List<Text>()
  for tab in tabs {
    labels.append(tab.texts(css(".prompt button")).filter(label => label != "Print the bill"))
    for title in tab.texts(css(".step strong")) {
      for verb in ["Turn down", "Start", "Finish", "More for"] {
        if tab.is_visible("{verb} {title}") { labels.push("{verb} {title}") }
      }
    }

    for verb in tab.texts(css(".bundle > header button")) { labels.push("{verb} Kit") }
    tab.close()
  }

  labels
}

// With this unit, the steps often come to more than the highest ceiling. Opening tabs is slow, so
// there are only a few seeds.
test "the page offers just the buttons that the server would accept" with scenarios, test_tabs {
  set_time_limit(3m)
  play(() => {
    var rng = random.new(u32(each(0..12)))
    var repair = new_repair(50_000)
    var job = PlainJob { ceiling: 50_000, log: [:checked_in(50_000)] }
    for _ in 0..50 {
      action = draw_action(edit rng, job, unit: 12_500)
      is_allowed = job.allows(action)
      try_on_both(edit repair, edit job, action)
      if is_allowed { expect shown_buttons(repair, job) == job.buttons() }
    }
  })
}

// What's to pay for each started bundle that the customer's choice would set back.
fn PlainJob.half_done(self, choice: Action) -> List<Text> {
  var after = copy self, amounts = List<Text>()
  if @allows(choice) { after.apply(choice) }
  for first in @bundle_starts() {
    begun = @along_with(first, [:started, :finished])
    is_set_back = @along_with(first).any(at => {
      after.is_at(at, [:dropped]) or (after.is_at(at, [:waiting]) and @is_at(at, [:cleared]))
    })

    if is_set_back and not begun.is_empty() {
      amounts.push(dollars(begun.sum(at => Usd(@steps[at].cost))))
    }
  }

  amounts
}

fn shown_half_done(tab: BrowserTab) -> List<Text> {
  words = tab.texts(css("dialog")).join("")
  parts = words.split_text("“Kit” would be left half done, with ").list()
  parts[1..].map(part => Text(part.cut_text(" to pay for it.").0))
}

// An action of the shop's that's allowed, and leaves the job open.
fn draw_work(edit rng: random.Rng, job: PlainJob) -> Action {
  loop {
    action = draw_action(edit rng, job)
    is_work = action is :add_bundle(_)
      | :start(_)
      | :finish(_)
      | :withdraw(_)
      | :withdraw_bundle(_)
      | :set_cost(_, _)
    if is_work and job.allows(action) { return action }
  }
}

test "an open question's warnings follow the job, and a stop is only at the bill that it named"
    with scenarios, test_tabs {
  set_time_limit(3m)
  play(() => {
    var rng = random.new(u32(each(0..12))), repair = new_repair(0.20)
    var job = PlainJob { ceiling: 0.20, log: [:checked_in(0.20)] }
    for _ in 0..rng.below(6) {
      action = draw_work(edit rng, job)
      try_on_both(edit repair, edit job, action)
    }

    (stopping, lowering, named) = (repair.customers_tab(), repair.customers_tab(), job.bill())
    stopping.click("Stop the job")
    lowering.click("Change ceiling")
    lowering.type("Fix it up to", "0.04")
    for _ in 0..=rng.below(15) {
      action = draw_work(edit rng, job)
      try_on_both(edit repair, edit job, action)
      wait(5s)
      expect shown_half_done(stopping) == job.half_done(:stop(0))
      expect shown_half_done(lowering) == job.half_done(:set_ceiling(0.04))
    }

    stopping.click("Stop at {dollars(named)}")
    expect (repair.shown().status is :stopped) == (job.bill() == named)
  })
}

type Untold = waiting | ready | reopened

fn PlainJob.first_waiting(self) -> Int? { @steps.find_where(step => step.stage is :waiting) }

// The email that would be true now, if any.
fn PlainJob.email(self, untold: Untold) -> Text? {
  if @is_customer_disabled { return none }
  match untold {
    :waiting => {
      at = try @first_waiting()
      (name, cost) = @quote(at)
      total = @total([:finished, :started, :cleared]) + cost
      unstarted = if @along_with(at, [:started, :finished]).is_empty() {
        "it"
      } else {
        "the rest of it"
      }

      waiting(name, dollars(total), dollars(@ceiling), unstarted: unstarted)
    }
    :ready if @status is :ready => ready(dollars(@bill()))
    :reopened if @status is :open => not_ready(dollars(@bill()), dollars(@ceiling))
    else => none
  }
}

// An action that's allowed. It's seldom one that ends the job, and often one that sends an email.
fn draw_news(edit rng: random.Rng, job: PlainJob) -> Action {
  loop {
    action: Action = match rng.below(8) {
      0 => :mark_ready
      1 => :reopen
      2 => :withdraw(rng.below(job.steps.size + 1))
      else => draw_action(edit rng, job)
    }

    if job.allows(action) and (action is not :stop(_) | :hand_back(_) or rng.below(4) == 0) {
      return action
    }
  }
}

test "whatever happens in an outage, the customer is then told just what's true, once"
    with scenarios {
  set_time_limit(3m)
  play(() => {
    var rng = random.new(u32(each(0..40))), repair = new_repair(0.02), untold = Set<Untold>()
    var job = PlainJob { ceiling: 0.02, log: [:checked_in(0.02)] }
    for _ in 0..8 {
      since = checkpoint()
      set_peer("smtp", :down, optional: true)
      for _ in 0..=rng.below(6) {
        (action, was_waiting) = (draw_news(edit rng, job), job.first_waiting() is not none)
        try_on_both(edit repair, edit job, action)
        if action is :mark_ready { untold.add(:ready) }
        if action is :reopen { untold.add(:reopened) }
        if action is :add(_) | :add_bundle(_)
            and not was_waiting
            and job.first_waiting() is not none {
          untold.add(:waiting)
        }

        wait(10s)
      }

      set_peer("smtp", :ok)
      wait(30m)
      due = Untold.all.filter(it => untold.has(it) and job.email(it) is not none)
      expect inbox(since) == due.filter_map(it => job.email(it)).sorted()
      for told in due { untold.swap_remove(told) }
    }
  })
}
