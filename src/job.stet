// A job, as it's saved: one computer's visit to the shop.
import ../share/plan { Plan }

// A form shows the message that follows each `where`.
pub type Model = Text
  where not it.is_blank() and it.char_count() <= 80, "Name the computer, in up to 80 characters."

pub type Problem = Text
  where not it.is_blank() and it.char_count() <= 2_000,
    "Say what's wrong, in up to 2,000 characters."

pub type Kind = laptop | desktop | tablet | other

pub data Computer { kind: Kind, model: Model, problem: Problem }

pub data Job {
  ticket: Int,  // The number that goes on the computer's tag.
  computer: Computer,
  checked_in_at: Moment,
  plan: Plan,
}

// A job, with what it's saved under.
pub data JobRow { id: Text, customer_id: Text, job: Job }
