// Who may see and do what. Queries and mutations get their rows from these functions, and don't
// test the user themselves.
import server/backend { User }
import server/private_rows { Private }
import ./job { Job }
import ./roles
import ./state { State }

// Looks inside a private row. Returns none unless it's the user's own, or they work in the shop.
pub fn open<T>(user: User, stored: Private<T>) -> read T? {
  from stored

  claim if result is not none { stored.owner == user.id or user.role >= 1 }

  if stored.owner != user.id and not roles.is_staff(user.role) { return none }
  stored.read(private_rows.read_as(stored.owner))
}

// The jobs for the user's own computers, with their ids, newest first.
pub fn own_jobs(db: State, user: User) -> List<(Text, Job)> {
  var jobs = List<(Text, Job)>()
  for row in db.jobs.all_with_key(it => it.customer, user.id).reversed() {
    stored = row.value()
    if open(user, stored) is some(job) { jobs.push((row.key(), job)) }
  }

  jobs
}
