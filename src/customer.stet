// What a customer does with their own jobs.
import calls { Edit, Seen }
import server/backend { Tx, User }
import ../share/money { Amount, Usd, dollars }
import ../share/plan { Request, Terms, billed, in_line, plan_for }
import ./access
import ./job { Computer, Job, JobRow, first_ticket }
import ./state { State }
import ./steps

// Returns the new job's id.
export mutation check_in(
  _: User,
  edit db: State,
  edit tx: Tx,
  computer: Computer,
  ceiling: Amount,
) -> Text {
  id = tx.new_id()
  if db.jobs.has(id) { panic("a new id is never in use") }
  ticket = first_ticket + db.jobs.size()  // No job is ever deleted, so this number is new.
  checked_in = Job { ticket, computer, checked_in_at: tx.now, plan: plan_for(ceiling, []) }
  db.save(edit tx, JobRow { id, customer_id: tx.user_id, job: checked_in }, :checked_in(ceiling))
  id
}

export mutation set_ceiling(
  user: User,
  edit db: State,
  edit tx: Tx,
  id: Text,
  change: Edit<Amount>,
) -> Amount {
  row = access.job_to_decide_on(db, user, id)
  ceiling = change.over(row.job.plan.ceiling)
  move_ceiling(edit db, edit tx, row, ceiling)
  ceiling
}

// Raises the ceiling by just enough to clear the waiting steps that the customer was shown.
export mutation approve(user: User, edit db: State, edit tx: Tx, id: Text, seen: Seen<Request>) {
  row = access.job_to_decide_on(db, user, id)
  request = row.job.plan.request()
    else fail calls.invalid("Nothing is waiting any more, so your ceiling hasn't been changed.")
  reason = if seen.value.replaces == request.replaces {
    "The steps have changed, so your ceiling hasn't been raised."
  } else {
    "Your ceiling has just been changed, so it hasn't been raised."
  }

  seen.check_unchanged(request, message: "{reason} Have another look.")
  ceiling = Amount.of(request.ceiling) else fail calls.invalid("A ceiling can't be over $100,000.")
  move_ceiling(edit db, edit tx, row, ceiling)
}

// Changes are made one at a time. So if a technician starts a step just as the ceiling is lowered,
// either this sees the started step, or their start sees that it's no longer cleared.
fn move_ceiling(edit db: State, edit tx: Tx, take row: JobRow, ceiling: Amount) {
  row.job.check_open()
  started = billed(row.job.plan.steps)
  if ceiling < started {
    fail calls.invalid(
      "The shop has already started {dollars(started)} of work, so the ceiling can't go below that."
    )
  }

  was = row.job.plan.ceiling
  if ceiling == was { return }
  row.job.plan = plan_for(ceiling, row.job.plan.steps)
  db.save(edit tx, row, :moved_ceiling(was, ceiling))
}

// `position` is that of a step, or of any step of a bundle. If a technician starts the work just as
// it's turned down, either this sees that its terms have changed, or their start is refused.
export mutation turn_down(
  user: User,
  edit db: State,
  edit tx: Tx,
  id: Text,
  position: Int,
  seen: Seen<List<Terms>>,
) {
  var row = access.job_to_decide_on(db, user, id)
  cost = in_line(steps.find_item(row.job, position))
  steps.turn_down(edit row.job, position, seen)
  db.save(edit tx, row, :turned_down(steps.find(row.job, position).item_name(), cost))
}

// `bill` is what the customer was told that walking away would cost.
export mutation stop(user: User, edit db: State, edit tx: Tx, id: Text, bill: Seen<Usd>) {
  var row = access.job_to_decide_on(db, user, id)
  row.job.check_open()
  owed = billed(row.job.plan.steps)
  bill.check_unchanged(
    owed,
    message: "The bill has just changed to {dollars(owed)}, so the job hasn't been stopped.",
  )

  row.job.plan = row.job.plan.once_stopped()
  row.job.status = :stopped
  db.save(edit tx, row, :stopped(owed))
}
