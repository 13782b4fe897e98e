// What a customer does with their own jobs.
import server/backend { Tx, User }
import server/private_rows { Private }
import ../share/money { Amount }
import ../share/plan { plan_for }
import ./job { Computer, Job }
import ./state { State }

const first_ticket = 1001

// Returns the new job's id.
export mutation check_in(
  _: User,
  edit db: State,
  edit tx: Tx,
  computer: Computer,
  ceiling: Amount,
) -> Text {
  id = tx.new_id()
  ticket = first_ticket + db.jobs.size()  // No job is ever deleted, so this number is new.
  db.jobs.insert(id, Private(tx.user_id, Job {
    ticket,
    computer,
    checked_in_at: tx.now,
    plan: plan_for(ceiling, []),
  }))

  id
}
