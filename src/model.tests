// The server and the page, beside the plain model in plain_job.tests. The store's rules would let a
// server refuse everything, or save the wrong amount. These comparisons wouldn't.
import calls { Edit, Seen }
import random
import test_tabs { BrowserTab, css }
import server/scenarios { checkpoint, set_peer, wait }
import ../share/money { Amount, Usd, dollars }
import ../share/plan { Request, Stage, Terms }
import ./account { signed_in }
import ./customer
import ./history
import ./jobs
import ./mailbox { inbox }
import ./main { play }
import ./plain_job { Action, PlainJob, Untold, author_of }
import ./scenes { Repair, check_in, new_repair }
import ./shop

// ## Drawing actions

// Amounts are a few units, so that a step often fits exactly, misses by one, or is free.
fn draw_action(edit rng: random.Rng, job: PlainJob, unit: Usd = 0.01) -> Action {
  // Little can happen while the customer is disabled, so they're soon enabled again.
  if rng.below(if job.is_customer_disabled { 4 } else { 20 }) == 0 {
    return :set_disabled(not job.is_customer_disabled)
  }

  at = rng.below(job.steps.size + 1)
  (cost, error) = (unit * rng.below(5), Usd.units(rng.below(3) - 1))
  match rng.below(32) {
    0..=3 => :add(cost)
    4..=7 => :start(at)
    8..=10 => :finish(at)
    11 => :withdraw(at)
    12..=13 => :set_cost(at, cost)
    14..=16 => :set_ceiling(unit * rng.below(9))
    17..=18 => :approve(error)
    19..=20 => :stop(error)
    21 => :mark_ready
    22 => :reopen
    23..=24 => :add_bundle(List.filled_by(2 + rng.below(2), _ => Amount(unit * rng.below(3))))
    25 => :withdraw_bundle(at)
    26..=27 => :turn_down(at, max(error, 0))
    28..=30 => :add_done(cost)
    else => :hand_back(error)
  }
}

// An action of the shop's that's allowed, and leaves the job open.
fn draw_work(edit rng: random.Rng, job: PlainJob) -> Action {
  loop {
    action = draw_action(edit rng, job)
    is_work = action is :add_bundle(_)
      | :start(_)
      | :finish(_)
      | :withdraw(_)
      | :withdraw_bundle(_)
      | :set_cost(_, _)
    if is_work and job.allows(action) { return action }
  }
}

// An action that's allowed. It's seldom one that ends the job, and often one that sends an email.
fn draw_news(edit rng: random.Rng, job: PlainJob) -> Action {
  loop {
    action: Action = match rng.below(8) {
      0 => :mark_ready
      1 => :reopen
      2 => :withdraw(rng.below(job.steps.size + 1))
      else => draw_action(edit rng, job)
    }

    if job.allows(action) and (action is not :stop(_) | :hand_back(_) or rng.below(4) == 0) {
      return action
    }
  }
}

// ## Taking an action on both

// Sends an action to the server, from a screen that shows `job`.
fn send(repair: Repair, job: PlainJob, action: Action) {
  (id, ann, tom) = (repair.id, repair.customer, repair.technician)
  match action {
    :add(cost) => repair.add(job.next_title(), cost)
    :add_done(cost) => repair.add_done(job.next_title(), cost)
    :add_bundle(costs) => repair.add_bundle("Kit", job.next_parts(costs))
    :start(at) => repair.start(at)
    :finish(at) => repair.finish(at)
    :withdraw(at) => repair.withdraw(at)
    :withdraw_bundle(at) => repair.withdraw_bundle(at)
    :set_cost(at, cost) => {
      change = Edit<Amount>.of(job.steps.get(at)?.cost else 0, cost)
      _ = tom.send(Server.shop.lower_cost(id, at, change))
    }
    :set_ceiling(ceiling) => repair.set_ceiling(ceiling)
    :approve(error) => {
      waiting = job.steps.filter(step => step.stage is :waiting)
      ann.send(Server.customer.approve(id, Seen.of(Request {
        waiting,
        ceiling: job.needed() + error,
        replaces: job.ceiling,
      })))
    }
    :turn_down(at, error) => {
      terms = job.along_with(at, Stage.all).map(part => Terms {
        cost: job.steps[part].cost + if part == at { error } else { 0 },
        standing: if job.is_at(part, [:waiting, :cleared]) {
          :in_line
        } else if job.is_at(part, [:started, :finished]) {
          :begun
        } else {
          :called_off
        },
      })

      ann.send(Server.customer.turn_down(id, at, Seen.of(terms)))
    }
    :stop(error) => repair.stop(job.bill() + error)
    :mark_ready => repair.mark_ready()
    :reopen => repair.reopen()
    :hand_back(error) => repair.hand_back(job.bill() + error)
    :set_disabled(is_disabled) => repair.set_disabled(is_disabled)
  }
}

fn try_on_both(edit repair: Repair, edit job: PlainJob, action: Action) {
  if job.allows(action) {
    send(repair, job, action)
    job.apply(action)
    if action is :set_disabled(false) { repair.customer = signed_in("ann") }
  } else if job.is_shut_out(action) {
    expect send(repair, job, action) fails e and e.kind is :signed_out
  } else {
    // A change that only the store's rules stopped would fail in another way.
    expect send(repair, job, action) fails e and e.kind is :invalid | :not_found
  }

  reader = if job.is_customer_disabled { repair.technician } else { repair.customer }
  shown = reader.send(Server.jobs.one(repair.id))
  expect (shown.status, shown.plan.ceiling, shown.plan.steps)
    == (job.status, job.ceiling, job.steps)
  lines = reader.send(Server.history.list(repair.id)).reversed()
  expect lines.map(line => (line.author, line.event)) == job.log.map(it => (author_of(it), it))
  expect lines.all(line => (line.side is :customer) == (line.author == "ann"))
}

// ## The comparisons

test "the server accepts, saves and records just what a plain model does" (seed: u32)
    with scenarios {
  set_time_limit(3m)
  play(() => {
    var rng = random.new(seed)
    var bystander = new_repair(100)
    untouched = bystander.shown()
    for _ in 0..3 {
      var repair = check_in(bystander.customer, bystander.technician, "iMac", 0.04)
      var job = PlainJob { ceiling: 0.04, log: [:checked_in(0.04)] }
      for _ in 0..50 {
        action = draw_action(edit rng, job)
        try_on_both(edit repair, edit job, action)
      }

      try_on_both(edit repair, edit job, :set_disabled(false))
      bystander.customer = repair.customer
    }

    expect bystander.shown() == untouched
  })
}

fn shown_buttons(repair: Repair, job: PlainJob) -> List<Text> {
  var tabs: List<BrowserTab> = [repair.technicians_tab()]
  if not job.is_customer_disabled { tabs.insert(0, repair.customers_tab()) }

  var labels = List<Text>()
  for tab in tabs {
    labels.append(tab.texts(css(".prompt button")).filter(label => label != "Print the bill"))
    for title in tab.texts(css(".step strong")) {
      for verb in ["Turn down", "Start", "Finish", "More for"] {
        if tab.is_visible("{verb} {title}") { labels.push("{verb} {title}") }
      }
    }

    for verb in tab.texts(css(".bundle > header button")) { labels.push("{verb} Kit") }
    tab.close()
  }

  labels
}

// With this unit, the steps often come to more than the highest ceiling. Opening tabs is slow, so
// there are only a few seeds.
test "the page offers just the buttons that the server would accept" with scenarios, test_tabs {
  set_time_limit(3m)
  play(() => {
    var rng = random.new(u32(each(0..12)))
    var repair = new_repair(50_000)
    var job = PlainJob { ceiling: 50_000, log: [:checked_in(50_000)] }
    for _ in 0..50 {
      action = draw_action(edit rng, job, unit: 12_500)
      is_allowed = job.allows(action)
      try_on_both(edit repair, edit job, action)
      if is_allowed { expect shown_buttons(repair, job) == job.buttons() }
    }
  })
}

fn shown_half_done(tab: BrowserTab) -> List<Text> {
  words = tab.texts(css("dialog")).join("")
  parts = words.split_text("“Kit” would be left half done, with ").list()
  parts[1..].map(part => Text(part.cut_text(" to pay for it.").0))
}

test "an open question's warnings follow the job, and a stop is only at the bill that it named"
    with scenarios, test_tabs {
  set_time_limit(3m)
  play(() => {
    var rng = random.new(u32(each(0..12))), repair = new_repair(0.20)
    var job = PlainJob { ceiling: 0.20, log: [:checked_in(0.20)] }
    for _ in 0..rng.below(6) {
      action = draw_work(edit rng, job)
      try_on_both(edit repair, edit job, action)
    }

    (stopping, lowering, named) = (repair.customers_tab(), repair.customers_tab(), job.bill())
    stopping.click("Stop the job")
    lowering.click("Change ceiling")
    lowering.type("Fix it up to", "0.04")
    for _ in 0..=rng.below(15) {
      action = draw_work(edit rng, job)
      try_on_both(edit repair, edit job, action)
      wait(5s)
      expect shown_half_done(stopping) == job.half_done(:stop(0))
      expect shown_half_done(lowering) == job.half_done(:set_ceiling(0.04))
    }

    stopping.click("Stop at {dollars(named)}")
    expect (repair.shown().status is :stopped) == (job.bill() == named)
  })
}

test "whatever happens in an outage, the customer is then told just what's true, once"
    with scenarios {
  set_time_limit(3m)
  play(() => {
    var rng = random.new(u32(each(0..40))), repair = new_repair(0.02), untold = Set<Untold>()
    var job = PlainJob { ceiling: 0.02, log: [:checked_in(0.02)] }
    for _ in 0..8 {
      since = checkpoint()
      set_peer("smtp", :down, optional: true)
      for _ in 0..=rng.below(6) {
        (action, was_waiting) = (draw_news(edit rng, job), job.first_waiting() is not none)
        try_on_both(edit repair, edit job, action)
        if action is :mark_ready { untold.add(:ready) }
        if action is :reopen { untold.add(:reopened) }
        if action is :add(_) | :add_bundle(_)
            and not was_waiting
            and job.first_waiting() is not none {
          untold.add(:waiting)
        }

        wait(10s)
      }

      set_peer("smtp", :ok)
      wait(30m)
      due = Untold.all.filter(it => untold.has(it) and job.email(it) is not none)
      expect inbox(since) == due.filter_map(it => job.email(it)).sorted()
      for told in due { untold.swap_remove(told) }
    }
  })
}
