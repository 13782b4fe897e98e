// The shop's list of jobs.
import fields
import text_search
import extra/data_table { Query, ServerPage }
import server/backend { Staff, User }
import ../share/money { Usd }
import ../share/plan { billed, cleared }
import ./access
import ./account
import ./job { Kind, Phase }
import ./state { State }

// A job can be on several shelves. One that's waiting may still have cleared steps to do.
pub type Shelf = to_do | waiting | pickup | every_job

pub data BenchJob {
  key id: Text,
  ticket: Int,
  kind: Kind,
  model: Text,
  customer: Text,
  customer_id: Text,
  phase: Phase,
  next_step: Text?,
  is_unanswered: Bool,
  has_new_turn_down: Bool,
  bill: Usd,
  cleared: Usd,
  ceiling: Usd,
  checked_in_at: Moment,
}

pub BenchJob is fields.Fields

pub data Counts { to_do: Int, waiting: Int, pickup: Int }

export query counts(staff: Staff, db: State) -> Counts {
  jobs = access.ids_in_shop(db, staff).map(id => listed(db, User.of_staff(staff), id))
  Counts {
    to_do: jobs.count(job => job.is_on(:to_do)),
    waiting: jobs.count(job => job.is_on(:waiting)),
    pickup: jobs.count(job => job.is_on(:pickup)),
  }
}

export query list(staff: Staff, db: State, shelf: Shelf, query: Query) -> ServerPage<BenchJob> {
  ids = if shelf is :every_job { access.every_id(db, staff) } else { access.ids_in_shop(db, staff) }

  words = query.search_words()
  var jobs = ids.map(id => listed(db, User.of_staff(staff), id))
  jobs.retain(job => job.is_on(shelf) and job.has_words(words))

  order = query.order("ticket")
  sort(edit jobs, order.field)
  if order.is_descending { jobs.reverse() }
  query.page_of(jobs)
}

fn listed(db: State, user: User, id: Str) -> BenchJob {
  row = access.job_to_read(db, user, id)
  (job, steps) = (row.job, row.job.plan.steps)
  is_in_shop = job.status is not :collected
  BenchJob {
    id,
    ticket: job.ticket,
    kind: job.computer.kind,
    model: job.computer.model,
    customer: account.name_of(db.names, row.customer_id),
    customer_id: row.customer_id,
    phase: job.phase(),
    next_step: steps.first_where(step => is_in_shop and step.stage is :started | :cleared)?.title,
    is_unanswered: is_in_shop
      and access.last_message(db, user, id) is some(last)
      and access.side(last.author_id, row) is :customer,
    // There's nothing to offer on a stopped job. Most others have nothing turned down, and then the
    // history needn't be read.
    has_new_turn_down: job.status is :open
      and steps.any(step => step.stage is :turned_down)
      and access.has_new_turn_down(db, user, row),
    bill: billed(steps),
    cleared: cleared(steps),
    ceiling: job.plan.ceiling,
    checked_in_at: job.checked_in_at,
  }
}

fn BenchJob.is_on(self, shelf: Shelf) -> Bool {
  match shelf {
    :to_do => @phase is :checked_in | :in_progress
      or @next_step is not none
      or @is_unanswered
      or @has_new_turn_down
    :waiting => @phase is :waiting
    :pickup => @phase is :ready | :stopped
    :every_job => true
  }
}

fn BenchJob.has_words(self, words: [Text]) -> Bool {
  words.all(word => text_search.contains("#{@ticket} {@model} {@customer}", word))
}

fn sort(edit jobs: List<BenchJob>, field: Str) {
  match field {
    "model" => jobs.sort_by(job => text_search.fold(job.model))
    "customer" => jobs.sort_by(job => text_search.fold(job.customer))
    "phase" => jobs.sort_by(job => Int(job.phase))
    "bill" => jobs.sort_by(job => job.bill)
    "cleared" => jobs.sort_by(job => job.cleared)
    "ceiling" => jobs.sort_by(job => job.ceiling)
    else => jobs.sort_by(job => job.ticket)  // That's also the order of checking in.
  }
}
