// A job, as it's saved: one computer's visit to the shop.
import calls
import ../share/plan { Plan }

// A form shows the message that follows each `where`.
pub type Model = Text
  where not it.is_blank() and it.char_count() <= 80, "Name the computer, in up to 80 characters."

pub type Problem = Text
  where not it.is_blank() and it.char_count() <= 2_000,
    "Say what's wrong, in up to 2,000 characters."

pub type Kind = laptop | desktop | tablet | other

pub data Computer { kind: Kind, model: Model, problem: Problem }

// A job ends when the shop marks it `ready`, or when it's `stopped` by the customer. Either way,
// the computer stays in the shop until it's `collected`.
pub type Status = open | ready | stopped | collected

pub const first_ticket = 1001

pub data Job {
  ticket: Int,  // The number that goes on the computer's tag.
  computer: Computer,
  checked_in_at: Moment,
  plan: Plan,
  status: Status = :open,
}

// Where a job has got to, as people are told it.
pub type Phase = checked_in | in_progress | waiting | ready | stopped | collected

pub fn Job.phase(self) -> Phase {
  match @status {
    :open if @plan.steps.is_empty() => :checked_in
    :open if @plan.has_waiting_step() => :waiting
    :open => :in_progress
    :ready => :ready
    :stopped => :stopped
    :collected => :collected
  }
}

pub fn Job.check_open(self) {
  if @status is not :open { fail @wrong_status() }
}

// The refusal for a call that doesn't suit where the job has got to.
pub fn Job.wrong_status(self) -> calls.CallError {
  calls.invalid(match @status {
    :open => "This job is still open."
    :ready => "This job is finished, and the computer is ready for pickup."
    :stopped => "This job has been stopped by its customer."
    :collected => "This computer has already been picked up."
  })
}

// A job, with what it's saved under.
pub data JobRow { id: Text, customer_id: Text, job: Job }
