// How a job's history may change. `State.rules` holds every mutation to these.
import server/private_rows { Private }
import server/saved_state { Tx }
import ./event { Entry }
import ./job_rules { contents }
import ./roles { Role }
import ./state { State }

pub fn enforce(before: State, after: State, edit tx: Tx) {
  is_recorded = after.jobs.all_changes(before.jobs, (id, _, _) => {
    after.history.count_under(id) > before.history.count_under(id)
  })

  kept_is_recorded = tx.keeps_rule("every change to a job is in its history", is_recorded)
  proved require kept_is_recorded

  is_fixed = after.history.all_old_rows(before.history, _ => false)
  kept_is_fixed = tx.keeps_rule("a job's history is never rewritten", is_fixed)
  proved require kept_is_fixed

  no_strangers = each_new_line(before, after, line => {
    tx.role >= Role.technician.rank() or after.jobs.get(line.job_id)?.owner == tx.user_id
  })

  kept_no_strangers = tx.keeps_rule("a stranger can't write in a job's history", no_strangers)
  proved require kept_no_strangers

  // A line with another owner would be hidden from the customer.
  same_owner =
    each_new_line(before, after, line => after.jobs.get(line.job_id)?.owner == line.entry.owner)
  kept_same_owner = tx.keeps_rule("a job's history belongs to its customer", same_owner)
  proved require kept_same_owner

  is_signed = each_new_line(before, after, line => {
    entry = contents(line.entry)
    entry.author_id == tx.user_id and entry.at == tx.now
  })

  kept_is_signed = tx.keeps_rule("a line of history has its real author and time", is_signed)
  proved require kept_is_signed

  at_end = each_new_line(before, after, line => {
    before.history.count_under(line.job_id) <= line.number < after.history.count_under(line.job_id)
  })

  kept_at_end = tx.keeps_rule("a new line goes at the end of the history", at_end)
  proved require kept_at_end

  in_shop = each_new_line(before, after, line => {
    stored = before.jobs.get(line.job_id) else return true
    contents(stored).status is not :collected
  })

  kept_in_shop = tx.keeps_rule("a job's history ends when it's collected", in_shop)
  proved require kept_in_shop
}

data Line { job_id: Text, number: Int, entry: Private<Entry> }

fn each_new_line(before: State, after: State, holds: fn(Line) -> Bool) -> Bool {
  after.history.all_changes(before.history, ((job_id, number), old_row, new_row) => {
    (none, some(entry)) = (old_row, new_row) else return true
    holds(Line { job_id, number, entry })
  })
}
