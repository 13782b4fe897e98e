// What the server saves, and the rules that it follows. Rows are held in memory, and each change is
// synced to a log on disk before the reply is sent.
import server/members
import server/private_rows { Private }
import server/saved_state
import server/store
import ../share/money { Amount }
import ../share/plan { StepTitle }
import ./daily_limit { HistoryIndexes }
import ./event { Entry, Event }
import ./history_rules
import ./job { Job, JobRow }
import ./job_rules
import ./roles { Role }

// A form shows the message that follows each `where`.
pub type UserName = Text
  where not it.is_blank() and it.char_count() <= 100, "Enter a name of up to 100 characters."

pub data JobIndexes { customer: store.Index<Text>, ticket_in_shop: store.Index<Int> }

pub JobIndexes is store.Indexes<Text, Private<Job>> {
  fn add_keys(edit self, _id: Text, stored: Private<Job>) {
    @customer.add(stored.owner)
    Job { ticket, status, .. } = stored.read_for_index(@ticket_in_shop)
    if status is not :collected { @ticket_in_shop.add(ticket) }
  }
}

pub data Price { title: StepTitle, cost: Amount }

// A private row's owner is the job's customer.
pub type State {
  // By user id. Show these to others, and not email addresses.
  pub names: store.Table<Text, UserName> = store.Table(),
  pub jobs: store.Table<Text, Private<Job>, store.InMemory, JobIndexes> = store.Table(),  // by id

  // By job, and then counting from 0.
  pub history: store.Table<(Text, Int), Private<Entry>, store.InMemory, HistoryIndexes> =
    store.Table(),
  pub prices: store.Table<Text, Price> = store.Table(),  // by title, whatever its capitals
}

pub State is store.Tables

pub const database = saved_state.Database<State>.new()

// Users sign in with an email address that they've shown is theirs. Their session is in a cookie.
pub const store_options: saved_state.Options = saved_state.Options {
  members: members.Options {
    token_transport: :cookie,
    names: :confirmed_emails,
    // So that an admin who leaves can be removed by another. Any admin can then demote or disable
    // the rest, so say that in your README.
    top_role: Role.manager.rank(),
  },
}

pub State is saved_state.Stored {
  keeps_members = true
  keeps_jobs = true
  staff_role = Role.technician.rank()  // The lowest rank for an export that takes `Staff`.

  // This runs after every change, whichever mutation, job or sign-up made it. If a rule is broken,
  // nothing is saved.
  fn rules(before: State, after: State, edit tx: saved_state.Tx) {
    // A new table won't compile until it's listed here. Give it a rule, or write `name: _`.
    State { names, jobs, history: _, prices } = after
    is_staff = tx.role >= Role.technician.rank()

    only_own_name = names.all_changes(before.names, (member_id, _, _) => member_id == tx.user_id)
    kept_names = tx.keeps_rule("only staff can set someone else's name", only_own_name or is_staff)
    proved require kept_names

    same_prices = prices.all_changes(before.prices, (_, _, _) => false)
    kept_prices = tx.keeps_rule("only staff set prices", same_prices or is_staff)
    proved require kept_prices

    stays_mine = jobs.all_changes(before.jobs, (_, was, now) => {
      now is some(job) and job.owner == (was?.owner else tx.user_id)
    })

    kept_owners = tx.keeps_rule("a job belongs for good to whoever checked it in", stays_mine)
    proved require kept_owners

    job_rules.enforce(before, after, edit tx)
    history_rules.enforce(before, after, edit tx)
    daily_limit.enforce(before, after, edit tx)
  }

  fn invariants(before: State, after: State, edit checks: saved_state.Checks) {
    job_rules.check_statuses(before, after, edit checks)
  }
}

// Saves a job, along with what was done to it.
pub fn State.save(edit self, edit tx: saved_state.Tx, row: JobRow, happened: Event) {
  @record(edit tx, row, happened)
  @jobs.put(row.id, Private(row.customer_id, row.job))
}

pub fn State.record(edit self, edit tx: saved_state.Tx, row: JobRow, happened: Event) {
  entry = Entry { at: tx.now, author_id: tx.user_id, event: happened }
  @history.insert((row.id, @history.count_under(row.id)), Private(row.customer_id, entry))
}
