// Sends the letters that job_mail.stet queues. Each is drafted afresh at every try.
import error
import smtp
import server/jobs { Queue }
import server/mail
import ./job_mail { Letters }
import ./job_mail_draft { draft_now, job_now }
import ./letter { Letter }
import ./mail_settings { Mailer }
import ./state { database }

// Sends what's queued until the server stops. If the settings are wrong, account_mail logs that.
pub fn send_queued() {
  (mailer, site_url) = (mail_settings.mailer(), mail_settings.site_url()) catch _ { return }
  options = jobs.Options { give_up: :not_ever }
  Letters {}.run_calls(
    database,
    :one_peer,
    queued => send(mailer, site_url, queued),
    options: options,
  )
}

// If this fails, it's called again later.
fn send(mailer: Mailer, site_url: Href, queued: jobs.Job<Letter>) {
  letter = queued.value
  draft = draft_now(queued) else {
    // The customer may yet be enabled, or lower their ceiling so that the step waits again.
    if letter.topic is :notice(_) and job_now(letter).job.status is not :collected {
      fail jobs.again_in(10m)
    }

    return
  }

  address = smtp.Address.parse_international(draft.to)
    else fail jobs.give_up(error.other("a customer's address can't be mailed"))
  link: Href = "{site_url}/jobs/{letter.job_id}"
  email = smtp.Mail {
    sender: smtp.Mailbox { name: "Fix It Up To", address: mailer.sender },
    to: [smtp.Mailbox { name: "", address }],
    subject: draft.subject,
    text: "{draft.text}\n\n{link}\n",
  }

  // A mailbox hides a second email that has the same key, so a try with other words needs another.
  key: Text = "{queued.idempotency_key} {draft.text}"

  // A relay can be slow to answer, so the letter is judged again just before its last line.
  verdict = mail.try_send_smtp_if(mailer.relay, key, email, () => draft_now(queued) == draft)
  jobs.require_sent(verdict)
}
