// The words of each email about a job, as a subject and a text.
import ../share/money { Amount, dollars }
import ./job { Job }
import ./notices { News }

pub fn word_message(job: Job, message: Str, has_written_again: Bool) -> (Text, Text) {
  preface = if has_written_again {
    "We've written again since this message. Our latest is on the job's page.\n\n"
  } else {
    ""
  }

  ("A message about job #{job.ticket}", "{preface}{message}")
}

pub fn word_notice(job: Job, news: News) -> (Text, Text) {
  (ticket, model) = (job.ticket, job.computer.model)
  match news {
    :waiting(name, total, ceiling, is_begun) => {
      unstarted = if is_begun { "the rest of it" } else { "it" }
      choices = if Amount.of(total) is not none {
        "You can raise the ceiling, turn the work down, or stop the job."
      } else {
        "A ceiling can't be that high. You can write to us, turn the work down, or stop the job."
      }

      text = """
        “{name}” would bring the work on your {model} to {dollars(total)}.
        That's over your ceiling of {dollars(ceiling)}, so we haven't started {unstarted}.
        {choices}
        """

      ("Job #{ticket} is waiting for you", text)
    }
    :ready(bill) => (
      "Job #{ticket} is ready for pickup",
      "Your {model} is ready to pick up. There's {dollars(bill)} to pay.",
    )
    :reopened(bill, ceiling) => {
      text = """
        We've reopened the job, so your {model} isn't ready to pick up.
        The bill so far is {dollars(bill)}, and your ceiling is {dollars(ceiling)}.
        Work under the ceiling may go on. You can change the ceiling, or stop the job.
        """

      ("Job #{ticket} isn't ready after all", text)
    }
  }
}
