// What the shop does with a customer's job.
import calls { Edit }
import server/backend { Staff, Tx }
import ../share/money { Amount }
import ../share/plan { Reason, StepTitle }
import ./access
import ./state { State }
import ./steps

export mutation add_step(
  staff: Staff,
  edit db: State,
  edit tx: Tx,
  id: Text,
  title: StepTitle,
  cost: Amount,
  reason: Reason,
) {
  var row = access.job_to_work_on(db, staff, tx, id)
  steps.add(edit row.job, title, reason, cost)
  db.save(row)
}

export mutation start_step(staff: Staff, edit db: State, edit tx: Tx, id: Text, position: Int) {
  var row = access.job_to_work_on(db, staff, tx, id)
  steps.start(edit row.job, position)
  db.save(row)
}

export mutation finish_step(staff: Staff, edit db: State, edit tx: Tx, id: Text, position: Int) {
  var row = access.job_to_work_on(db, staff, tx, id)
  steps.finish(edit row.job, position)
  db.save(row)
}

export mutation withdraw_step(staff: Staff, edit db: State, edit tx: Tx, id: Text, position: Int) {
  var row = access.job_to_work_on(db, staff, tx, id)
  steps.withdraw(edit row.job, position)
  db.save(row)
}

export mutation lower_cost(
  staff: Staff,
  edit db: State,
  edit tx: Tx,
  id: Text,
  position: Int,
  change: Edit<Amount>,
) -> Amount {
  var row = access.job_to_work_on(db, staff, tx, id)
  cost = change.over(steps.find(row.job, position).cost)
  steps.lower_cost(edit row.job, position, cost)
  db.save(row)
  cost
}
