// A line of a job's history, as it's saved.
import ../share/money { Usd }

pub type Message = Text
  where not it.is_blank() and it.char_count() <= 2_000, "Write a message of up to 2,000 characters."

pub type Event =
  | checked_in(ceiling: Usd)
  | moved_ceiling(was: Usd, now: Usd)
  | added_step(title: Text, cost: Usd)
  | started_step(title: Text)
  | finished_step(title: Text)
  | withdrew_step(title: Text)
  | lowered_cost(title: Text, was: Usd, now: Usd)
  | stopped(bill: Usd)
  | marked_ready
  | reopened
  | handed_back(bill: Usd)
  | wrote(message: Message)
  | added_bundle(name: Text, cost: Usd)
  | withdrew_bundle(name: Text, cost: Usd)  // `cost` is of the steps that were still in line.
  | turned_down(name: Text, cost: Usd)      // This is a step or a bundle, and `cost` is as above.
  | added_done_step(title: Text, cost: Usd)

pub data Entry { at: Moment, author_id: Text, event: Event }
