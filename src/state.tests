// These tests break each rule on purpose. The mutations never do, so nothing else would notice if
// a rule were weakened or removed.
import ../share/plan { Stage, Step, bundled, plan_for, step }

// Ann's job has a step that's started, one that's cleared and one that's waiting.
pub fn anns_job() -> Job {
  computer = job.Computer { kind: :laptop, model: "ThinkPad", problem: "It won't start." }
  steps = [step(50, :started), step(100), step(80)]
  Job { ticket: 1001, computer, checked_in_at: Moment.epoch(), plan: plan_for(200, steps) }
}

fn second_job() -> Job { Job { ..anns_job(), ticket: 1002, plan: plan_for(9, []) } }

pub fn line_by(author_id: Str, owner: Str = "ann", at: Moment = Moment.epoch()) -> Private<Entry> {
  Private(owner, Entry { at, author_id, event: :wrote("Hello") })
}

table role_of(user_id: Str) -> Role {
  "tom" => :technician
  "meg" => :manager
  else  => :customer
}

// Returns the name of the rule that this edit breaks, or none if it's allowed. It starts with one
// job, which is Ann's and has one line of history.
fn broken_by_just(
  user_id: Str,
  role: Role? = none,
  was: Job = anns_job(),
  make_edit: fn(edit State),
) -> Text? {
  var before = State {}
  before.jobs.insert("1", Private("ann", was))
  before.history.insert(("1", 0), line_by("ann"))
  var after = copy before
  var tx = saved_state.fake_tx(user_id, Moment.epoch(), (role else role_of(user_id)).rank())
  make_edit(edit after)
  saved_state.run_rules(before, after, edit tx)
  tx.broken_rule.map(rule => "{rule.text()}")
}

// The same, but each job that the edit adds or changes also gets a line of history.
fn broken_by(
  user_id: Str,
  role: Role? = none,
  was: Job = anns_job(),
  make_edit: fn(edit State),
) -> Text? {
  broken_by_just(user_id, role: role, was: was, db => {
    old_jobs = copy db.jobs
    make_edit(edit db)
    for (id, stored) in db.jobs.all().to_list() {
      if old_jobs.get(id) == stored { continue }
      db.history.insert((id, db.history.count_under(id)), line_by(user_id, owner: stored.owner))
    }
  })
}

fn broken_by_steps(user_id: Str, role: Role? = none, make_edit: fn(edit List<Step>)) -> Text? {
  var steps = copy anns_job().plan.steps
  make_edit(edit steps)
  broken_by_saving(user_id, role, Job { ..anns_job(), plan: plan_for(200, steps) })
}

fn broken_by_saving(user_id: Str, role: Role?, edited: Job) -> Text? {
  broken_by(user_id, role: role, db => db.jobs.put("1", Private("ann", edited)))
}

// Ann's job, with a $10 step at each of these stages.
fn job_at(status: job.Status, stages: [Stage]) -> Job {
  Job { ..anns_job(), status, plan: plan_for(200, stages.map(stage => step(10, stage))) }
}

fn broken_between(user_id: Str, was: Job, now: Job) -> Text? {
  broken_by(user_id, was: was, db => db.jobs.put("1", Private("ann", now)))
}

test "only staff can set someone else's name" {
  expect broken_by(each("ann", "tom"), db => db.names.put("ann", "Ann")) is none
  expect broken_by("bo", db => db.names.put("ann", "Ann"))
    == "only staff can set someone else's name"
}

test "a job begins empty, and belongs for good to whoever checked it in" {
  (rule, empty) = ("a job belongs for good to whoever checked it in", second_job())
  expect broken_by("ann", db => db.jobs.put("2", Private("ann", empty))) is none
  expect broken_by(each("bo", "meg"), db => db.jobs.put("2", Private("ann", empty))) == rule
  expect broken_by("meg", db => db.jobs.put("1", Private("meg", anns_job()))) == rule
  expect broken_by("ann", db => db.jobs.remove("1")) == rule
  expect broken_by("ann", db => db.jobs.put("2", Private("ann", anns_job())))
    == "a job begins with no steps"
}

fn broken_by_adding(added: Job) -> Text? {
  broken_by("ann", db => db.jobs.put("2", Private("ann", added)))
}

test "a job begins open, at the time of its check-in" {
  rule = "a job begins open, at the time of its check-in"
  expect broken_by_adding(Job { ..second_job(), status: each(:ready, :stopped, :collected) })
    == rule
  expect broken_by_adding(Job { ..second_job(), checked_in_at: Moment.epoch() + 1s }) == rule
}

test "no two jobs get the same ticket" {
  rule = "a new job gets the next ticket"
  expect broken_by_adding(Job { ..second_job(), ticket: each(1001, 1003) }) == rule
  expect broken_by("ann", db => {
    for id in ["2", "3"] { db.jobs.put(id, Private("ann", second_job())) }
  }) == rule
}

test "what was checked in never changes" {
  var edited = anns_job()
  match each(0..5) {
    0 => edited.ticket = 1002
    1 => edited.computer.kind = :tablet
    2 => edited.computer.model = "iPad"
    3 => edited.computer.problem = "It was dropped."
    else => edited.checked_in_at += 1s
  }

  expect broken_by_saving(each("ann", "tom", "meg"), none, edited)
    == "what was checked in never changes"
}

test "only the shop adds, prices and works on steps" {
  rule = "only the shop adds, prices and works on steps"
  expect broken_by_steps("tom", steps => steps.push(step(5))) is none
  expect broken_by_steps("bo", steps => steps.push(step(5)))
    == "only its customer or the shop can change a job"

  role = each(Role.customer, Role.manager)
  expect broken_by_steps("ann", role, steps => steps.push(step(5))) == rule
  expect broken_by_steps("ann", role, steps => { steps[0].cost = 0 }) == rule
  expect broken_by_steps("ann", role, steps => { steps[1].stage = :started }) == rule
  expect broken_by_steps("ann", role, steps => { steps[1].stage = :withdrawn }) == rule
}

test "a step is never moved, reworded or made dearer" {
  rule = "a step is never moved, reworded or made dearer"
  expect broken_by_steps("tom", steps => { steps[0].cost = 49.99 }) is none
  expect broken_by_steps("tom", steps => { steps[0].cost = 50.01 }) == rule
  expect broken_by_steps("tom", steps => { steps[1].title = "Something else" }) == rule
  expect broken_by_steps("tom", steps => { steps[1].reason = "Just because" }) == rule
  expect broken_by_steps("tom", steps => { steps[1].quoted = 900 }) == rule
  expect broken_by_steps("tom", steps => steps.swap(1, 2)) == rule
  expect broken_by_steps("tom", steps => steps.truncate(2)) == rule
}

fn job_with(steps: [Step]) -> Job { Job { ..anns_job(), plan: plan_for(200, steps) } }

test "steps are never regrouped" {
  loose: List<Step> = [step(10), step(10), step(10)]
  (was, rule) = (job_with(bundled(loose[..2], 0, 2)), "steps are never regrouped")
  expect broken_between("tom", was, job_with(bundled(loose, 0, 2))) is none
  expect broken_between("tom", was, job_with(bundled(loose, each(0, 1), 3))) == rule
  expect broken_between("tom", was, job_with(loose)) == rule
  expect broken_between("tom", job_with(loose[..2]), was) == rule
}

test "only a cleared step can be started, and it then stays started" {
  rule = "only a cleared step can be started"
  expect broken_by_steps("tom", steps => { steps[1].stage = :started }) is none
  expect broken_by_steps("tom", steps => { steps[2].stage = :started }) == rule
  expect broken_by_steps("tom", steps => steps.push(step(5, :started))) == rule
  expect broken_by_steps("tom", steps => { steps[0].stage = :cleared })
    == "work that's started stays started"
}

test "a step that's finished, withdrawn or dropped stays so" {
  rule = "a step that's finished, withdrawn or dropped stays so"
  expect broken_between("tom", job_at(:open, [:started]), job_at(:open, [:finished])) is none
  expect broken_between("tom", job_at(:open, [:finished]), job_at(:open, [:started])) == rule

  both_in_line = job_at(:open, [:cleared, :cleared])
  expect broken_between("tom", both_in_line, job_at(:open, [:withdrawn, :cleared])) is none
  expect broken_between("tom", job_at(:open, [:withdrawn, :cleared]), both_in_line) == rule
  revived = job_at(:stopped, [each(Stage.cleared, Stage.withdrawn)])
  expect broken_between("tom", job_at(:stopped, [:dropped]), revived) == rule
}

test "a step is only added as done if it would be cleared" {
  (was, rule) = (job_with([step(150)]), "a step is only added as done if it would be cleared")
  expect broken_between("tom", was, job_with([step(150), step(50, :finished)])) is none
  expect broken_between("tom", was, job_with([step(150), step(50.01, :finished)])) == rule
  expect broken_by_steps("tom", steps => steps.push(step(each(0, 5), :finished))) == rule
  expect broken_between("tom", job_with([]), bundle_at([:finished, :finished])) == rule
}

test "a new step is in line or finished, at its quoted cost" {
  rule = "a new step is in line or finished, at its quoted cost"
  odd_step = each(step(5, :withdrawn), step(5, :dropped), Step { ..step(5), quoted: 900 })
  expect broken_by_steps("tom", steps => steps.push(odd_step)) == rule
  expect broken_between("tom", job_with([]), job_with([Step { ..step(5, :finished), quoted: 1 }]))
    == rule
}

test "only the customer can change the ceiling" {
  edited = Job { ..anns_job(), plan: plan_for(each(50, 900), anns_job().plan.steps) }
  expect broken_by_saving("ann", none, edited) is none
  expect broken_by_saving(each("tom", "meg"), none, edited)
    == "only the customer can change the ceiling"
}

// No plan can be made with too low a ceiling, so this also sends the started step back to wait.
test "the ceiling covers the work already started" {
  lowered = Job { ..anns_job(), plan: plan_for(49.99, [step(50), step(100), step(80)]) }
  expect broken_by_saving("ann", none, lowered) == "the ceiling covers the work already started"
}

fn broken_by_moving(user_id: Str, from: job.Status, to: job.Status) -> Text? {
  broken_between(user_id, job_at(from, [:finished]), job_at(to, [:finished]))
}

test "only the customer stops a job, and only the shop closes one" {
  rule = "only the customer stops a job, and only the shop closes one"
  fair: List<(Text, job.Status, job.Status)> = [
    ("ann", :open, :stopped), ("tom", :open, :ready), ("tom", :ready, :open),
    ("tom", :ready, :collected), ("tom", :stopped, :collected),
  ]

  (user_id, from, to) = (each("ann", "tom"), each(job.Status.all), each(job.Status.all))
  if from == to or fair.has((user_id, from, to)) {
    expect broken_by_moving(user_id, from, to) is none
  } else {
    expect broken_by_moving(user_id, from, to) == rule
  }
}

test "no work is started on a job that isn't open, or as it's closed" {
  rule = "only an open job's bill can go up"
  expect broken_between("tom", job_at(:open, [:cleared]), job_at(:ready, [:finished])) == rule
  status: job.Status = each(:ready, :stopped, :collected)
  expect broken_between("tom", job_at(status, [:cleared]), job_at(status, [:started])) == rule
}

test "only an open job gains steps" {
  status: job.Status = each(:ready, :stopped, :collected)
  expect broken_between("tom", job_at(status, []), job_at(status, [:cleared]))
    == "only an open job gains steps"
}

// The rule that a manager breaks by moving the steps of a disabled customer's job.
fn broken_while_disabled(was: [Step], now: [Step]) -> Text? {
  var tx = saved_state.fake_tx("meg", Moment.epoch(), Role.manager.rank())
  ann = members.add_account(edit tx, "ann", members.no_password(), database)
  members.disable(edit tx, ann.id, members.allowed_by_app(), database)

  var before = State {}, after = State {}
  before.jobs.insert("1", Private(ann.id, Job { ..anns_job(), plan: plan_for(200, was) }))
  after.jobs.insert("1", Private(ann.id, Job { ..anns_job(), plan: plan_for(200, now) }))
  after.history.insert(("1", 0), line_by("meg", owner: ann.id))
  saved_state.run_rules(before, after, edit tx)
  tx.broken_rule.map(rule => "{rule.text()}")
}

test "a disabled customer's bill never goes up, and not even a free step is added or started" {
  expect broken_while_disabled([step(10, :started)], [step(10, :finished)]) is none
  expect broken_while_disabled([step(10)], [step(10, :withdrawn)]) is none

  begun: Stage = each(:started, :finished)
  expect broken_while_disabled([step(10)], [step(10, begun)])
    == "a disabled customer's bill never goes up"

  rule = "no step is added or started for a disabled customer"
  expect broken_while_disabled([step(0)], [step(0, begun)]) == rule
  expect broken_while_disabled([], [step(0)]) == rule
}

test "a stop drops every step in line, and nothing else drops any" {
  busy = job_at(:open, [:started, :cleared, :cleared])
  expect broken_between("ann", busy, job_at(:stopped, [:started, :dropped, :dropped])) is none
  expect broken_between("ann", busy, job_at(:stopped, [:started, :dropped, :cleared]))
    == "a job's status agrees with its steps"
  expect broken_between(each("ann", "tom"), busy, job_at(:open, [:started, :dropped, :cleared]))
    == "only stopping the job drops a step"
}

test "only the customer turns down a step, in line on an open job" {
  rule = "only the customer turns down a step, in line on an open job"
  (offered, refused) = (job_at(:open, [:cleared]), job_at(:open, [:turned_down]))
  expect broken_between("ann", offered, refused) is none
  expect broken_between(each("tom", "meg"), offered, refused) == rule
  expect broken_between("ann", offered, job_at(:stopped, [:turned_down])) == rule
  expect broken_between("ann", job_at(:open, [each(Stage.started, Stage.withdrawn)]), refused)
    == "only the shop adds, prices and works on steps"
}

// A customer can't change their bill at all, as another rule says.
test "turning down doesn't change the ceiling" {
  refused = Job { ..anns_job(), plan: plan_for(each(0, 900), [step(10, :turned_down)]) }
  expect broken_between("ann", job_at(:open, [:cleared]), refused)
    == "turning down changes neither the bill nor the ceiling"
}

fn bundle_at(stages: [Stage]) -> Job {
  job_with(bundled(stages.map(stage => step(10, stage)), 0, stages.size))
}

test "a bundle's steps in line are turned down together" {
  was = bundle_at([:started, :cleared, :cleared])
  expect broken_between("ann", was, bundle_at([:started, :turned_down, :turned_down])) is none
  expect broken_between("ann", was, bundle_at([:started, :cleared, :turned_down]))
    == "a bundle's steps in line are turned down together"
}

test "a step that's turned down never changes" {
  (was, rule) = (job_at(:open, [:turned_down]), "a step that's turned down never changes")
  expect broken_between("tom", was, job_at(:open, [each(Stage.cleared, Stage.withdrawn)])) == rule
  expect broken_between("tom", was, job_with([Step { ..step(10, :turned_down), cost: 5 }])) == rule
  expect broken_between("tom", was, job_at(:open, [:started]))
    == "only a cleared step can be started"
}

test "a ready job has no work left" {
  stage: Stage = each(:waiting, :cleared, :started, :finished, :withdrawn, :turned_down)
  was = Job {
    ..anns_job(),
    plan: plan_for(if stage is :waiting { 0 } else { 10 }, [step(10, stage)]),
  }

  broken = broken_between("tom", was, Job { ..was, status: :ready })
  if stage is :finished | :withdrawn | :turned_down {
    expect broken is none
  } else {
    expect broken == "a job's status agrees with its steps"
  }
}

test "a job that was saved with the wrong status isn't let off" {
  wrong = job_at(each(:ready, :stopped), [:cleared, :cleared])
  expect broken_between("tom", wrong, job_at(wrong.status, [:withdrawn, :cleared]))
    == "every saved job's status agrees with its steps"
}

test "a job doesn't change once it's collected" {
  expect broken_between("tom", job_at(:stopped, [:started]), job_at(:stopped, [:finished])) is none
  expect broken_between("tom", job_at(:collected, [:started]), job_at(:collected, [:finished]))
    == "a job doesn't change once it's collected"
}

test "only staff set prices" {
  price = Price { title: "Fan", cost: 30 }
  expect broken_by("tom", db => db.prices.put("fan", price)) is none
  expect broken_by("ann", db => db.prices.put("fan", price)) == "only staff set prices"
}

test "every change to a job is in its history, which is never rewritten" {
  raised = Job { ..anns_job(), plan: plan_for(900, anns_job().plan.steps) }
  expect broken_by_just("ann", db => db.jobs.put("1", Private("ann", raised)))
    == "every change to a job is in its history"

  rule = "a job's history is never rewritten"
  expect broken_by("meg", db => db.history.put(("1", 0), line_by("meg"))) == rule
  expect broken_by("meg", db => db.history.remove(("1", 0))) == rule
}

fn broken_by_writing(
  user_id: Str,
  line: Private<Entry>,
  job_id: Str = "1",
  number: Int = 1,
) -> Text? {
  broken_by(user_id, db => db.history.insert((job_id, number), line))
}

test "a stranger can't write in a job's history, even a line of their own" {
  writer = each("ann", "tom")
  expect broken_by_writing(writer, line_by(writer)) is none
  expect broken_by_writing("bo", line_by("bo", owner: each("ann", "bo")))
    == "a stranger can't write in a job's history"
}

test "a job's history belongs to its customer" {
  rule = "a job's history belongs to its customer"
  expect broken_by_writing("tom", line_by("tom", owner: each("tom", "bo"))) == rule
  expect broken_by_writing("ann", line_by("ann", owner: "bo")) == rule
  expect broken_by_writing("tom", line_by("tom"), job_id: "no such job", number: 0) == rule
}

test "a line of history has its real author and time" {
  rule = "a line of history has its real author and time"
  expect broken_by_writing(each("tom", "meg"), line_by("ann")) == rule
  expect broken_by_writing("ann", line_by("tom")) == rule
  expect broken_by_writing("tom", line_by("tom", at: Moment.epoch() + 1s)) == rule
}

test "a new line goes at the end of the history, until the job is collected" {
  expect broken_by_writing("tom", line_by("tom"), number: each(-1, 2))
    == "a new line goes at the end of the history"
  expect broken_by(
    "tom",
    was: job_at(:collected, []),
    db => db.history.insert(("1", 1), line_by("tom")),
  ) == "a job's history ends when it's collected"
}
