// What the shop does with a customer's job.
import calls { Edit, Seen }
import server/backend { Staff, Tx }
import ../share/money { Amount, Usd, dollars }
import ../share/plan { BundleName, Reason, StepTitle, billed, in_line }
import ./access
import ./job_mail
import ./prices
import ./state { Price, State }
import ./steps { BundledSteps }

export mutation add_step(
  staff: Staff,
  edit db: State,
  edit tx: Tx,
  id: Text,
  title: StepTitle,
  cost: Amount,
  reason: Reason,
  is_done: Bool = false,
) {
  var row = access.job_to_spend_on(db, staff, tx, id)
  was_waiting = row.job.phase() is :waiting
  if is_done {
    steps.add_done(edit row.job, title, reason, cost)
    db.save(edit tx, row, :added_done_step(title, cost))
  } else {
    steps.add(edit row.job, title, reason, cost)
    db.save(edit tx, row, :added_step(title, cost))
  }

  prices.remember(edit db, Price { title, cost })
  if row.job.phase() is :waiting and not was_waiting { job_mail.notify(edit tx, row, :waiting) }
}

export mutation add_bundle(
  staff: Staff,
  edit db: State,
  edit tx: Tx,
  id: Text,
  name: BundleName,
  added: BundledSteps,
) {
  var row = access.job_to_spend_on(db, staff, tx, id)
  was_waiting = row.job.phase() is :waiting
  steps.add_bundle(edit row.job, name, added)
  db.save(edit tx, row, :added_bundle(name, steps.total_cost(added)))
  for step in added {
    prices.remember(edit db, Price { title: step.title, cost: step.cost })
  }

  if row.job.phase() is :waiting and not was_waiting { job_mail.notify(edit tx, row, :waiting) }
}

export mutation start_step(staff: Staff, edit db: State, edit tx: Tx, id: Text, position: Int) {
  var row = access.job_to_spend_on(db, staff, tx, id)
  steps.start(edit row.job, position)
  db.save(edit tx, row, :started_step(steps.find(row.job, position).title))
}

export mutation finish_step(staff: Staff, edit db: State, edit tx: Tx, id: Text, position: Int) {
  var row = access.job_to_work_on(db, staff, tx, id)
  steps.finish(edit row.job, position)
  db.save(edit tx, row, :finished_step(steps.find(row.job, position).title))
}

export mutation withdraw_step(staff: Staff, edit db: State, edit tx: Tx, id: Text, position: Int) {
  var row = access.job_to_work_on(db, staff, tx, id)
  steps.withdraw(edit row.job, position)
  db.save(edit tx, row, :withdrew_step(steps.find(row.job, position).title))
}

// `position` is that of any of the bundle's steps.
export mutation withdraw_bundle(
  staff: Staff,
  edit db: State,
  edit tx: Tx,
  id: Text,
  position: Int,
) {
  var row = access.job_to_work_on(db, staff, tx, id)
  cost = in_line(steps.find_item(row.job, position))
  steps.withdraw_bundle(edit row.job, position)
  db.save(edit tx, row, :withdrew_bundle(steps.find(row.job, position).item_name(), cost))
}

export mutation lower_cost(
  staff: Staff,
  edit db: State,
  edit tx: Tx,
  id: Text,
  position: Int,
  change: Edit<Amount>,
) -> Amount {
  var row = access.job_to_work_on(db, staff, tx, id)
  step = steps.find(row.job, position)
  cost = change.over(step.cost)
  steps.lower_cost(edit row.job, position, cost)
  if cost != step.cost {
    db.save(edit tx, row, :lowered_cost(step.title, step.cost, cost))
  }

  cost
}

export mutation mark_ready(staff: Staff, edit db: State, edit tx: Tx, id: Text) {
  var row = access.job_to_work_on(db, staff, tx, id)
  row.job.check_open()
  if row.job.plan.has_work_left() { fail calls.invalid("Finish or withdraw every step first.") }
  row.job.status = :ready
  db.save(edit tx, row, :marked_ready)
  job_mail.notify(edit tx, row, :ready)
}

// For a fault that turns up before the computer has left. A stopped job can't be reopened.
export mutation reopen(staff: Staff, edit db: State, edit tx: Tx, id: Text) {
  var row = access.job_to_work_on(db, staff, tx, id)
  if row.job.status is not :ready { fail row.job.wrong_status() }
  row.job.status = :open
  db.save(edit tx, row, :reopened)
  job_mail.notify(edit tx, row, :reopened)
}

// `bill` is what the technician has taken at the counter.
export mutation hand_back(staff: Staff, edit db: State, edit tx: Tx, id: Text, bill: Seen<Usd>) {
  var row = access.job_to_work_on(db, staff, tx, id)
  if row.job.status is :open | :collected { fail row.job.wrong_status() }
  owed = billed(row.job.plan.steps)
  bill.check_unchanged(owed, message: "The bill has just changed to {dollars(owed)}.")
  row.job.status = :collected
  db.save(edit tx, row, :handed_back(owed))
}
