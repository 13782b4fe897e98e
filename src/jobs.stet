// Jobs, as the page shows them.
import server/backend { Request, User }
import ../share/plan { Plan }
import ./access { Side }
import ./account
import ./job { Computer, Job, JobRow, Phase, Status }
import ./state { database, State }

pub data ShownJob {
  key id: Text,
  ticket: Int,
  computer: Computer,
  checked_in_at: Moment,
  plan: Plan,
  status: Status,
  phase: Phase,
  customer_name: Text,
  my_side: Side,
}

fn shown(db: State, user: User, row: JobRow) -> ShownJob {
  Job { ticket, computer, checked_in_at, plan, status } = row.job
  ShownJob {
    id: row.id,
    ticket,
    computer,
    checked_in_at,
    plan,
    status,
    phase: row.job.phase(),
    customer_name: account.name_of(db.names, row.customer_id),
    my_side: access.side(user.id, row),
  }
}

// The user's own jobs, newest first.
export query mine(user: User, db: State) -> List<ShownJob> {
  claim if succeeds {
    every listed in result { db.jobs.row(listed.id)?.owner == user.id }
  }

  access.own_jobs(db, user).map(row => shown(db, user, row))
}

export query one(user: User, db: State, id: Text) -> ShownJob {
  shown(db, user, access.job_to_read(db, user, id))
}

// This isn't part of `one`, since a query that takes `db` can't read the accounts.
export query is_customer_disabled(user: User, request: Request, id: Text) -> Bool {
  customer_id = database.read(request, db => access.job_to_read(db, user, id).customer_id)
  database.members().get(customer_id)?.disabled == true
}
