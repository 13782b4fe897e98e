// Email to a customer, for the few times that their job needs them. Each is queued in the change
// that causes it, so a crash can't lose it.
import error
import json { Json }
import smtp
import server/backend { Tx }
import server/jobs
import server/mail
import ../share/money { dollars }
import ../share/plan { billed, planned }
import ./job { JobRow }
import ./mail_settings { Mailer }
import ./state { database }

data Letter { job_id: Text, customer_id: Text, subject: Text, text: Text }

Letter is Json { is_saved = true }

data Letters {}

Letters is jobs.Queue {
  name = "job_mail"
  Value = Letter
}

pub fn ask_about_step(edit tx: Tx, row: JobRow, title: Str) {
  (ceiling, steps) = (row.job.plan.ceiling, row.job.plan.steps)
  choices = if row.job.plan.request() is some(request) and request.can_be_met() {
    "You can raise the ceiling, or stop the job."
  } else {
    "A ceiling can't be that high. You can write to us, or stop the job."
  }

  text = """
    “{title}” would bring the work on your {row.job.computer.model} to {dollars(planned(steps))}.
    That's over your ceiling of {dollars(ceiling)}, so we haven't started it.
    {choices}
    """

  queue(edit tx, row, "Job #{row.job.ticket} is waiting for you", text)
}

pub fn say_ready(edit tx: Tx, row: JobRow) {
  bill = dollars(billed(row.job.plan.steps))
  text = "Your {row.job.computer.model} is ready to pick up. There's {bill} to pay."
  queue(edit tx, row, "Job #{row.job.ticket} is ready for pickup", text)
}

pub fn pass_on_message(edit tx: Tx, row: JobRow, message: Str) {
  queue(edit tx, row, "A message about job #{row.job.ticket}", message)
}

fn queue(edit tx: Tx, row: JobRow, subject: Str, text: Str) {
  letter = Letter { job_id: row.id, customer_id: row.customer_id, subject, text }
  Letters {}.add(edit tx, row.customer_id, letter)
}

// Sends what's queued until the server stops. If the settings are wrong, account_mail logs that.
pub fn send_queued() {
  (mailer, site_url) = (mail_settings.mailer(), mail_settings.site_url()) catch _ { return }
  Letters {}.run_calls(database, :one_peer, queued => send(mailer, site_url, queued))
}

// If this fails, it's called again later.
fn send(mailer: Mailer, site_url: Href, queued: jobs.Job<Letter>) {
  letter = queued.value
  customer = database.members().get(letter.customer_id) else return
  if customer.disabled { return }

  address = smtp.Address.parse_international(customer.name)
    else fail jobs.give_up(error.other("a customer's address can't be mailed"))
  link: Href = "{site_url}/jobs/{letter.job_id}"
  email = smtp.Mail {
    sender: smtp.Mailbox { name: "Fix It Up To", address: mailer.sender },
    to: [smtp.Mailbox { name: "", address }],
    subject: letter.subject,
    text: "{letter.text}\n\n{link}\n",
  }

  jobs.require_sent(mail.try_send_smtp(mailer.relay, queued.idempotency_key, email))
}
