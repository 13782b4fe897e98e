// Who may see and do what. Queries and mutations get their rows from these functions, and don't
// test the user themselves.
import calls
import server/backend { Staff, Tx, User }
import server/private_rows { Private }
import ./event { Entry }
import ./job { JobRow }
import ./roles
import ./state { State }

// Looks inside a private row. Returns none unless it's the user's own, or they work in the shop.
pub fn open<T>(user: User, stored: Private<T>) -> read T? {
  from stored

  claim if result is not none { stored.owner == user.id or user.role >= 1 }

  if stored.owner != user.id and not roles.is_staff(user.role) { return none }
  stored.read(private_rows.read_as(stored.owner))
}

// A stranger is told the same whether or not the job exists.
pub fn job_to_read(db: State, user: User, id: Str) -> JobRow {
  if db.jobs.get(id) is some(stored) and open(user, stored) is some(job) {
    return JobRow { id, customer_id: stored.owner, job }
  }

  fail calls.not_found("We can't find that job under your account.")
}

// The ceiling, turning work down and stopping are the customer's alone. Even a manager is refused.
pub fn job_to_decide_on(db: State, user: User, id: Str) -> JobRow {
  row = job_to_read(db, user, id)
  if row.customer_id != user.id {
    fail calls.forbidden(
      "Only the customer can change the ceiling, turn work down or stop the job."
    )
  }

  row
}

// Nobody works on their own job, or they could lower their own bill.
pub fn job_to_work_on(db: State, staff: Staff, tx: Tx, id: Str) -> JobRow {
  row = job_to_read(db, User.of_staff(staff), id)
  if row.customer_id == tx.user_id {
    fail calls.forbidden("This is your own computer, so another technician has to work on it.")
  }

  row
}

// A disabled customer can't sign in to stop their job, so the shop begins nothing on it.
pub fn job_to_spend_on(db: State, staff: Staff, tx: Tx, id: Str) -> JobRow {
  row = job_to_work_on(db, staff, tx, id)
  if tx.members.get(row.customer_id)?.disabled == true {
    fail calls.invalid("This customer is disabled, so no step can be added or started.")
  }

  row
}

// The jobs for the user's own computers, newest first.
pub fn own_jobs(db: State, user: User) -> List<JobRow> {
  ids = db.jobs.all_with_key(it => it.customer, user.id).reversed().keys()
  ids.map(id => job_to_read(db, user, id))
}

// The jobs whose computers haven't been collected. There may be more than fit in a request's
// memory, so this and `every_id` leave the caller to read one at a time.
pub fn ids_in_shop(db: State, _: Staff) -> List<Text> {
  db.jobs.all_by(it => it.ticket_in_shop).keys()
}

pub fn every_id(db: State, _: Staff) -> List<Text> { db.jobs.all().keys() }

// Oldest first.
pub fn history(db: State, user: User, id: Str) -> List<Entry> {
  _ = job_to_read(db, user, id)
  db.history.all().under(id).values().filter_map(stored => copy open(user, stored))
}

pub fn last_message(db: State, user: User, id: Str) -> Entry? {
  for row in db.history.all().under(id).reversed() {
    stored = row.value()
    if open(user, stored) is some(entry) and entry.event is :wrote(_) { return entry }
  }

  none
}

// Whether the customer has turned work down since the shop last changed the job or wrote.
pub fn has_new_turn_down(db: State, user: User, row: JobRow) -> Bool {
  for line in db.history.all().under(row.id).reversed() {
    stored = line.value()
    entry = open(user, stored) else return false
    if side(entry.author_id, row) is :shop { return false }
    if entry.event is :turned_down(_, _) { return true }
  }

  false
}

pub type Side = customer | shop

// Which side of the counter someone is on, for a job that they may read or once could.
pub fn side(user_id: Str, row: JobRow) -> Side {
  if row.customer_id == user_id { :customer } else { :shop }
}
