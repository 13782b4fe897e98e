// What a customer does with their own jobs.
import calls { Edit, Seen }
import server/backend { Tx, User }
import server/private_rows { Private }
import ../share/money { Amount, Usd, dollars }
import ../share/plan { Request, Step, billed, cents_started, plan_for }
import ./access
import ./job { Computer, Job }
import ./state { State }

const first_ticket = 1001

// Returns the new job's id.
export mutation check_in(
  _: User,
  edit db: State,
  edit tx: Tx,
  computer: Computer,
  ceiling: Amount,
) -> Text {
  id = tx.new_id()
  ticket = first_ticket + db.jobs.size()  // No job is ever deleted, so this number is new.
  db.jobs.insert(id, Private(tx.user_id, Job {
    ticket,
    computer,
    checked_in_at: tx.now,
    plan: plan_for(ceiling, []),
  }))

  id
}

export mutation set_ceiling(user: User, edit db: State, id: Text, change: Edit<Amount>) -> Amount {
  var row = access.job_to_decide_on(db, user, id)
  ceiling = change.over(row.job.plan.ceiling)
  move_ceiling(edit row.job, ceiling)
  db.save(row)
  ceiling
}

// Raises the ceiling by just enough to clear the waiting steps that the customer was shown.
export mutation approve(user: User, edit db: State, id: Text, seen: Seen<Request>) {
  var row = access.job_to_decide_on(db, user, id)
  request = row.job.plan.request()
    else fail calls.invalid("Nothing is waiting any more, so your ceiling hasn't been changed.")
  seen.check_unchanged(
    request,
    message: "The steps have changed, so your ceiling hasn't been raised. Have another look.",
  )
  ceiling = Amount.of(request.ceiling) else fail calls.invalid("A ceiling can't be over $100,000.")
  move_ceiling(edit row.job, ceiling)
  db.save(row)
}

// Changes are made one at a time. So if a technician starts a step just as the ceiling is lowered,
// either this sees the started step, or their start sees that it's no longer cleared.
fn move_ceiling(edit job: Job, ceiling: Amount) {
  job.check_open()
  started = billed(job.plan.steps)
  if ceiling < started {
    fail calls.invalid(
      "The shop has already started {dollars(started)} of work, so the ceiling can't go below that."
    )
  }

  job.plan = plan_for(ceiling, job.plan.steps)
}

// `bill` is what the customer was told that walking away would cost.
export mutation stop(user: User, edit db: State, id: Text, bill: Seen<Usd>) {
  var row = access.job_to_decide_on(db, user, id)
  row.job.check_open()
  owed = billed(row.job.plan.steps)
  bill.check_unchanged(
    owed,
    message: "The bill has just changed to {dollars(owed)}, so the job hasn't been stopped.",
  )

  row.job.plan = plan_for(row.job.plan.ceiling, drop_unstarted(row.job.plan.steps))
  row.job.status = :stopped
  db.save(row)
}

fn drop_unstarted(steps: [Step]) -> List<Step> {
  claim cents_started(result) == cents_started(steps)
  claim result.size == steps.size
  claim every i in 0..steps.size {
    result[i] == Step {
      ..steps[i],
      stage: if steps[i].stage is :waiting | :cleared { :dropped } else { steps[i].stage },
    }
  }

  var left = List<Step>()
  for at, step in steps {
    invariant cents_started(left) == cents_started(steps[..at])

    left.push(if step.stage.is_in_line() { Step { ..step, stage: :dropped } } else { step })
  }

  left
}
