// Proves that asking for a job tells a customer nothing about someone else's. Nothing calls this.
import server/backend { User }
import server/private_rows { Private }
import ./history
import ./job { Job }
import ./jobs
import ./state { State }

type Outcome<T, E> = replied(T) | refused(E)

fn outcome<T, E>(ask: fn() -> T fails E) -> Outcome<T, E> {
  :replied(ask() catch refusal { return :refused(refusal) })
}

// Whatever another person's job holds, and whether or not it exists, a customer who asks for any
// job or its history gets the same reply or the same refusal.
pub fn anothers_job_changes_no_reply(
  edit db: State,
  user: User,
  asked_id: Text,
  hidden_id: Text,
  other_job: Private<Job>?,
) -> ProofOnly<Bool> fails nothing {
  claim result

  is_own = db.jobs.get(hidden_id)?.owner == user.id or other_job?.owner == user.id
  if user.role >= 1 or is_own { return proof_only(true) }

  job_before = outcome(() => jobs.one(user, db, asked_id))
  history_before = outcome(() => history.list(user, db, asked_id))
  if other_job is some(stored) { db.jobs.put(hidden_id, stored) } else { db.jobs.remove(hidden_id) }
  job_after = outcome(() => jobs.one(user, db, asked_id))
  history_after = outcome(() => history.list(user, db, asked_id))
  proof_only(identical(job_before, job_after) and identical(history_before, history_after))
}
