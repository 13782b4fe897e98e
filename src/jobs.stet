// Jobs, as the page shows them.
import server/backend { User }
import ../share/plan { Plan }
import ./access
import ./job { Computer, Job }
import ./state { State }

pub data ShownJob {
  key id: Text,
  ticket: Int,
  computer: Computer,
  checked_in_at: Moment,
  plan: Plan,
}

fn shown(id: Text, job: Job) -> ShownJob {
  Job { ticket, computer, checked_in_at, plan } = job
  ShownJob { id, ticket, computer, checked_in_at, plan }
}

// The user's own jobs, newest first.
export query mine(user: User, db: State) -> List<ShownJob> {
  access.own_jobs(db, user).map(((id, job)) => shown(id, job))
}
