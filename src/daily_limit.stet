// Anyone can join and nothing is deleted, so a customer can only add so much in a day. All that
// they do to a job adds a line to its history, so counting those covers any mutation that's added
// later.
import server/private_rows { Private }
import server/saved_state { Tx }
import server/store
import ./event { Entry }
import ./job_rules { contents }
import ./state { State }

// That's enough for a school to bring in 100 laptops, and to write about and approve each.
const max_lines = 500

// Nobody is kept from refusing work. A job can only be stopped once, and a step turned down once.
fn is_counted(entry: Entry, customer_id: Str) -> Bool {
  entry.author_id == customer_id and entry.event is not :stopped(_) | :turned_down(_, _)
}

pub data HistoryIndexes { counted: store.Index<(Text, Moment)> }  // by customer

pub HistoryIndexes is store.Indexes<(Text, Int), Private<Entry>> {
  fn add_keys(edit self, _key: (Text, Int), stored: Private<Entry>) {
    entry = stored.read_for_index(@counted)
    if is_counted(entry, stored.owner) { @counted.add((stored.owner, entry.at)) }
  }
}

pub fn enforce(before: State, after: State, edit tx: Tx) {
  is_within = after.history.all_changes(before.history, (_, _, new_row) => {
    stored = new_row else return true
    if not is_counted(contents(stored), stored.owner) { return true }
    theirs = after.history.all_by(it => it.counted).under(stored.owner)
    theirs.from((stored.owner, tx.now - 24h)).count() <= max_lines
  })

  tx.guard_rule(
    "a customer keeps to their daily limit",
    is_within,
    message: "You've done all that one customer can in a day. You can still stop a job.",
  )
}
