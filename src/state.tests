// These tests break each rule on purpose. The mutations never do, so nothing else would notice if
// a rule were weakened or removed.
import ../share/plan { Stage, Step, plan_for, step }

// Ann's job has a step that's started, one that's cleared and one that's waiting.
fn anns_job() -> Job {
  computer = job.Computer { kind: :laptop, model: "ThinkPad", problem: "It won't start." }
  steps = [step(50, :started), step(100), step(80)]
  Job { ticket: 1001, computer, checked_in_at: Moment.epoch(), plan: plan_for(200, steps) }
}

fn second_job() -> Job { Job { ..anns_job(), ticket: 1002, plan: plan_for(9, []) } }

fn entry(happened: Event) -> Private<Entry> {
  Private("ann", Entry { at: Moment.epoch(), author_id: "ann", event: happened })
}

table role_of(user_id: Str) -> Role {
  "tom" => :technician
  "meg" => :manager
  else  => :customer
}

// Returns the name of the rule that this edit breaks, or none if it's allowed. The edit comes with
// a line of history for jobs 1 and 2.
fn broken_by(
  user_id: Str,
  role: Role? = none,
  was: Job = anns_job(),
  make_edit: fn(edit State),
) -> Text? {
  var before = State {}
  before.jobs.insert("1", Private("ann", was))
  before.history.insert(("1", 0), entry(:checked_in(200)))
  var after = copy before
  for key in [("1", 1), ("2", 0)] { after.history.insert(key, entry(:reopened)) }
  var tx = saved_state.fake_tx(user_id, Moment.epoch(), (role else role_of(user_id)).rank())
  make_edit(edit after)
  saved_state.run_rules(before, after, edit tx)
  tx.broken_rule.map(rule => "{rule.text()}")
}

fn broken_by_steps(user_id: Str, role: Role? = none, make_edit: fn(edit List<Step>)) -> Text? {
  var steps = copy anns_job().plan.steps
  make_edit(edit steps)
  broken_by_saving(user_id, role, Job { ..anns_job(), plan: plan_for(200, steps) })
}

fn broken_by_saving(user_id: Str, role: Role?, edited: Job) -> Text? {
  broken_by(user_id, role: role, db => db.jobs.put("1", Private("ann", edited)))
}

// Ann's job, with a $10 step at each of these stages.
fn job_at(status: job.Status, stages: [Stage]) -> Job {
  Job { ..anns_job(), status, plan: plan_for(200, stages.map(stage => step(10, stage))) }
}

fn broken_between(user_id: Str, was: Job, now: Job) -> Text? {
  broken_by(user_id, was: was, db => db.jobs.put("1", Private("ann", now)))
}

test "only staff can set someone else's name" {
  expect broken_by(each("ann", "tom"), db => db.names.put("ann", "Ann")) is none
  expect broken_by("bo", db => db.names.put("ann", "Ann"))
    == "only staff can set someone else's name"
}

test "a job begins empty, and belongs for good to whoever checked it in" {
  (rule, empty) = ("a job belongs for good to whoever checked it in", second_job())
  expect broken_by("ann", db => db.jobs.put("2", Private("ann", empty))) is none
  expect broken_by(each("bo", "meg"), db => db.jobs.put("2", Private("ann", empty))) == rule
  expect broken_by("meg", db => db.jobs.put("1", Private("meg", anns_job()))) == rule
  expect broken_by("ann", db => db.jobs.remove("1")) == rule
  expect broken_by("ann", db => db.jobs.put("2", Private("ann", anns_job())))
    == "a job begins with no steps"
}

fn broken_by_adding(added: Job) -> Text? {
  broken_by("ann", db => db.jobs.put("2", Private("ann", added)))
}

test "a job begins open, at the time of its check-in" {
  rule = "a job begins open, at the time of its check-in"
  expect broken_by_adding(Job { ..second_job(), status: each(:ready, :stopped, :collected) })
    == rule
  expect broken_by_adding(Job { ..second_job(), checked_in_at: Moment.epoch() + 1s }) == rule
}

test "no two jobs get the same ticket" {
  rule = "a new job gets the next ticket"
  expect broken_by_adding(Job { ..second_job(), ticket: each(1001, 1003) }) == rule
  expect broken_by("ann", db => {
    for id in ["2", "3"] { db.jobs.put(id, Private("ann", second_job())) }
    db.history.insert(("3", 0), entry(:checked_in(9)))
  }) == rule
}

test "what was checked in never changes" {
  var edited = anns_job()
  match each(0..5) {
    0 => edited.ticket = 1002
    1 => edited.computer.kind = :tablet
    2 => edited.computer.model = "iPad"
    3 => edited.computer.problem = "It was dropped."
    else => edited.checked_in_at += 1s
  }

  expect broken_by_saving(each("ann", "tom", "meg"), none, edited)
    == "what was checked in never changes"
}

test "only the shop adds, prices and works on steps" {
  rule = "only the shop adds, prices and works on steps"
  expect broken_by_steps("tom", steps => steps.push(step(5))) is none
  expect broken_by_steps("bo", steps => steps.push(step(5)))
    == "only its customer or the shop can change a job"

  role = each(Role.customer, Role.manager)
  expect broken_by_steps("ann", role, steps => steps.push(step(5))) == rule
  expect broken_by_steps("ann", role, steps => { steps[0].cost = 0 }) == rule
  expect broken_by_steps("ann", role, steps => { steps[1].stage = :started }) == rule
  expect broken_by_steps("ann", role, steps => { steps[1].stage = :withdrawn }) == rule
}

test "a step is never moved, reworded or made dearer" {
  rule = "a step is never moved, reworded or made dearer"
  expect broken_by_steps("tom", steps => { steps[0].cost = 49.99 }) is none
  expect broken_by_steps("tom", steps => { steps[0].cost = 50.01 }) == rule
  expect broken_by_steps("tom", steps => { steps[1].title = "Something else" }) == rule
  expect broken_by_steps("tom", steps => steps.swap(1, 2)) == rule
  expect broken_by_steps("tom", steps => steps.truncate(2)) == rule
}

test "only a cleared step can be started, and it then stays started" {
  rule = "only a cleared step can be started"
  expect broken_by_steps("tom", steps => { steps[1].stage = :started }) is none
  expect broken_by_steps("tom", steps => { steps[2].stage = :started }) == rule
  expect broken_by_steps("tom", steps => steps.push(step(5, :finished))) == rule
  expect broken_by_steps("tom", steps => { steps[0].stage = :cleared })
    == "work that's started stays started"
}

test "a step that's finished, withdrawn or dropped stays so" {
  rule = "a step that's finished, withdrawn or dropped stays so"
  expect broken_between("tom", job_at(:open, [:started]), job_at(:open, [:finished])) is none
  expect broken_between("tom", job_at(:open, [:finished]), job_at(:open, [:started])) == rule

  both_in_line = job_at(:open, [:cleared, :cleared])
  expect broken_between("tom", both_in_line, job_at(:open, [:withdrawn, :cleared])) is none
  expect broken_between("tom", job_at(:open, [:withdrawn, :cleared]), both_in_line) == rule
  revived = job_at(:stopped, [each(Stage.cleared, Stage.withdrawn)])
  expect broken_between("tom", job_at(:stopped, [:dropped]), revived) == rule
}

test "a new step joins the line at its quoted cost" {
  odd_step = each(step(5, :withdrawn), step(5, :dropped), Step { ..step(5), quoted: 900 })
  expect broken_by_steps("tom", steps => steps.push(odd_step))
    == "a new step joins the line at its quoted cost"
}

test "only the customer can change the ceiling" {
  edited = Job { ..anns_job(), plan: plan_for(each(50, 900), anns_job().plan.steps) }
  expect broken_by_saving("ann", none, edited) is none
  expect broken_by_saving(each("tom", "meg"), none, edited)
    == "only the customer can change the ceiling"
}

fn broken_by_moving(user_id: Str, from: job.Status, to: job.Status) -> Text? {
  broken_between(user_id, job_at(from, [:finished]), job_at(to, [:finished]))
}

test "only the customer stops a job, and only the shop closes one" {
  rule = "only the customer stops a job, and only the shop closes one"
  expect broken_by_moving("ann", :open, :stopped) is none
  expect broken_by_moving("tom", :stopped, :collected) is none
  expect broken_by_moving("tom", :open, each(:stopped, :collected)) == rule
  expect broken_by_moving("ann", :stopped, :collected) == rule
  expect broken_by_moving(each("ann", "tom"), :stopped, :open) == rule
}

test "no work is started on a job that isn't open, or as it's closed" {
  rule = "only an open job's bill can go up"
  expect broken_between("tom", job_at(:open, [:cleared]), job_at(:ready, [:finished])) == rule
  status: job.Status = each(:ready, :stopped, :collected)
  expect broken_between("tom", job_at(status, [:cleared]), job_at(status, [:started])) == rule
}

test "only an open job gains steps" {
  status: job.Status = each(:ready, :stopped, :collected)
  expect broken_between("tom", job_at(status, []), job_at(status, [:cleared]))
    == "only an open job gains steps"
}

test "a stop drops every step in line, and nothing else drops any" {
  busy = job_at(:open, [:started, :cleared, :cleared])
  expect broken_between("ann", busy, job_at(:stopped, [:started, :dropped, :dropped])) is none
  expect broken_between("ann", busy, job_at(:stopped, [:started, :dropped, :cleared]))
    == "a job's status agrees with its steps"
  expect broken_between(each("ann", "tom"), busy, job_at(:open, [:started, :dropped, :cleared]))
    == "only stopping the job drops a step"
}

test "a ready job has no work left" {
  stage: Stage = each(:waiting, :cleared, :started, :finished, :withdrawn)
  was = Job {
    ..anns_job(),
    plan: plan_for(if stage is :waiting { 0 } else { 10 }, [step(10, stage)]),
  }

  broken = broken_between("tom", was, Job { ..was, status: :ready })
  if stage is :finished | :withdrawn {
    expect broken is none
  } else {
    expect broken == "a job's status agrees with its steps"
  }
}

test "a job doesn't change once it's collected" {
  expect broken_between("tom", job_at(:stopped, [:started]), job_at(:stopped, [:finished])) is none
  expect broken_between("tom", job_at(:collected, [:started]), job_at(:collected, [:finished]))
    == "a job doesn't change once it's collected"
}

test "every change to a job is in its history, which is never rewritten" {
  expect broken_by("ann", db => {
    db.jobs.put("1", Private("ann", Job { ..anns_job(), status: :stopped }))
    db.history.remove(("1", 1))
  }) == "every change to a job is in its history"

  rule = "a job's history is never rewritten"
  expect broken_by("meg", db => db.history.put(("1", 0), entry(:checked_in(900)))) == rule
  expect broken_by("meg", db => db.history.remove(("1", 0))) == rule
}

test "only staff set prices" {
  price = Price { title: "Fan", cost: 30 }
  expect broken_by("tom", db => db.prices.put("fan", price)) is none
  expect broken_by("ann", db => db.prices.put("fan", price)) == "only staff set prices"
}

test "a stranger can't write in a job's history" {
  expect broken_by(each("ann", "tom"), _ => {}) is none
  expect broken_by("bo", _ => {}) == "a stranger can't write in a job's history"
}
