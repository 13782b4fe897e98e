// These tests break each rule in `State.rules` on purpose. The mutations never do, so nothing else
// would notice if a rule were weakened or removed. The same works for a rule that you add.

import ../share/plan { plan_for }

fn sample_job() -> Job {
  computer = job.Computer { kind: :laptop, model: "ThinkPad", problem: "It won't start." }
  Job { ticket: 1001, computer, checked_in_at: Moment.epoch(), plan: plan_for(200, []) }
}

// Returns whether the rules let `user_id` make this edit, starting from a State in which Ann has
// one job.
fn is_allowed(user_id: Str, role: Int = 0, make_edit: fn(edit State)) -> Bool {
  var before = State {}
  before.jobs.insert("1", Private("ann", sample_job()))
  var after = copy before, tx = saved_state.fake_tx(user_id, Moment.epoch(), role)
  make_edit(edit after)
  saved_state.run_rules(before, after, edit tx)
  tx.broken_rule is none  // It's an Error, whose text() is the rule's message, or else its name.
}

test "only staff can set someone else's name" {
  expect is_allowed("ann", current => current.names.put("ann", "Ann"))
  expect not is_allowed("bo", current => current.names.put("ann", "Ann"))
  expect is_allowed("bo", Role.technician.rank(), current => current.names.put("ann", "Ann"))
}

test "a job belongs for good to whoever checked it in" {
  expect is_allowed("ann", db => db.jobs.put("2", Private("ann", sample_job())))
  expect not is_allowed("bo", each(0, 1, 5), db => db.jobs.put("2", Private("ann", sample_job())))
  expect not is_allowed(each("ann", "bo"), db => db.jobs.put("1", Private("bo", sample_job())))
  expect not is_allowed("ann", db => db.jobs.remove("1"))
}
