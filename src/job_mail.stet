// Email to a customer, for the few times that their job needs them. Each is queued in the change
// that causes it, so a crash can't lose it, and is only worded when it's sent.
import error
import json { Json }
import smtp
import server/backend { Tx }
import server/jobs
import server/mail
import server/private_rows
import ../share/money { Amount, dollars }
import ./job { Job, JobRow }
import ./mail_settings { Mailer }
import ./notices { News, Notice }
import ./state { database }

pub type Topic = notice(Notice) | message(Text)

data Letter { job_id: Text, customer_id: Text, topic: Topic }

Letter is Json {
  is_saved = true
  version = 2
  fn upgrade(take old: LetterV1) -> Letter {
    topic: Topic = if old.subject.ends_with("is waiting for you") {
      :notice(:waiting)
    } else if old.subject.ends_with("is ready for pickup") {
      :notice(:ready)
    } else {
      :message(old.text)
    }

    Letter { job_id: old.job_id, customer_id: old.customer_id, topic }
  }
}

data LetterV1 { job_id: Text, customer_id: Text, subject: Text, text: Text }

LetterV1 is Json

data Letters {}

Letters is jobs.Queue {
  name = "job_mail"
  Value = Letter
}

// This takes the place of the same notice, if that hasn't gone yet.
pub fn notify(edit tx: Tx, row: JobRow, notice: Notice) {
  owner: Text = "{row.id} {notice.name}"
  letter = Letter { job_id: row.id, customer_id: row.customer_id, topic: :notice(notice) }
  Letters {}.remove_for(edit tx, owner)
  Letters {}.add(edit tx, owner, letter)
}

pub fn pass_on_message(edit tx: Tx, row: JobRow, message: Str) {
  letter = Letter { job_id: row.id, customer_id: row.customer_id, topic: :message(message) }
  Letters {}.add(edit tx, row.customer_id, letter)
}

// Sends what's queued until the server stops. If the settings are wrong, account_mail logs that.
pub fn send_queued() {
  (mailer, site_url) = (mail_settings.mailer(), mail_settings.site_url()) catch _ { return }
  options = jobs.Options { give_up: :not_ever }
  Letters {}.run_calls(
    database,
    :one_peer,
    queued => send(mailer, site_url, queued),
    options: options,
  )
}

// If this fails, it's called again later.
fn send(mailer: Mailer, site_url: Href, queued: jobs.Job<Letter>) {
  letter = queued.value
  draft = draft_now(queued) else {
    // The customer may yet be enabled, or lower their ceiling so that the step waits again.
    if letter.topic is :notice(_) and job_now(letter).status is not :collected {
      fail jobs.again_in(10m)
    }

    return
  }

  address = smtp.Address.parse_international(draft.to)
    else fail jobs.give_up(error.other("a customer's address can't be mailed"))
  link: Href = "{site_url}/jobs/{letter.job_id}"
  email = smtp.Mail {
    sender: smtp.Mailbox { name: "Fix It Up To", address: mailer.sender },
    to: [smtp.Mailbox { name: "", address }],
    subject: draft.subject,
    text: "{draft.text}\n\n{link}\n",
  }

  // A mailbox hides a second email that has the same key, so a try with other words needs another.
  key: Text = "{queued.idempotency_key} {draft.text}"

  // A relay can be slow to answer, so the letter is judged again just before its last line.
  verdict = mail.try_send_smtp_if(mailer.relay, key, email, () => draft_now(queued) == draft)
  jobs.require_sent(verdict)
}

data Draft { to: Text, subject: Text, text: Text }

// Returns none if the letter mustn't go as things stand.
fn draft_now(queued: jobs.Job<Letter>) -> Draft? {
  letter = queued.value
  customer = try database.members().get(letter.customer_id)
  if customer.disabled { return none }

  job = job_now(letter)
  (subject, text): (Text, Text) = match letter.topic {
    :notice(notice) => wording(try notices.news_for(notice, job), job)
    :message(message) => {
      preface = if has_written_again(letter, message, queued.added_at) {
        "We've written again since this message. Our latest is on the job's page.\n\n"
      } else {
        ""
      }

      ("A message about job #{job.ticket}", "{preface}{message}")
    }
  }

  Draft { to: customer.name, subject, text }
}

// This reads as whoever gets the letter, so it can't tell them of someone else's job.
fn job_now(letter: Letter) -> Job {
  stored = database.state().jobs.get(letter.job_id) else panic("a job is never deleted")
  stored.read(private_rows.read_as(letter.customer_id)) else panic("a job is never given away")
}

// Whether the shop's latest message on the job is another than this one. The time tells apart two
// that have the same words, and the words two that have the same time.
fn has_written_again(letter: Letter, message: Str, written_at: Moment) -> Bool {
  state = database.state()
  for row in state.history.all().under(letter.job_id).reversed() {
    stored = row.value()
    entry = stored.read(private_rows.read_as(letter.customer_id))
      else panic("a job's history belongs to its customer")
    if entry.author_id != letter.customer_id and entry.event is :wrote(latest) {
      return latest != message or entry.at.ms() > written_at.ms()
    }
  }

  panic("a message is only queued with its line of history")
}

// Returns a subject and a text.
fn wording(news: News, job: Job) -> (Text, Text) {
  (ticket, model) = (job.ticket, job.computer.model)
  match news {
    :waiting(name, total, ceiling, is_begun) => {
      unstarted = if is_begun { "the rest of it" } else { "it" }
      choices = if Amount.of(total) is not none {
        "You can raise the ceiling, turn the work down, or stop the job."
      } else {
        "A ceiling can't be that high. You can write to us, turn the work down, or stop the job."
      }

      text = """
        “{name}” would bring the work on your {model} to {dollars(total)}.
        That's over your ceiling of {dollars(ceiling)}, so we haven't started {unstarted}.
        {choices}
        """

      ("Job #{ticket} is waiting for you", text)
    }
    :ready(bill) => (
      "Job #{ticket} is ready for pickup",
      "Your {model} is ready to pick up. There's {dollars(bill)} to pay.",
    )
    :reopened(bill, ceiling) => {
      text = """
        We've reopened the job, so your {model} isn't ready to pick up.
        The bill so far is {dollars(bill)}, and your ceiling is {dollars(ceiling)}.
        Work under the ceiling may go on. You can change the ceiling, or stop the job.
        """

      ("Job #{ticket} isn't ready after all", text)
    }
  }
}
