// Queues email to a customer, for the few times that their job needs them. A letter is queued in
// the change that causes it, so a crash can't lose it. job_mail_sender.stet takes it from there.
import server/backend { Tx }
import server/jobs
import ./job { JobRow }
import ./letter { Letter }
import ./notices { Notice }

pub data Letters {}

pub Letters is jobs.Queue {
  name = "job_mail"
  Value = Letter
}

// A notice is filed under its job and its kind, so it takes the place of the same one if that
// hasn't gone yet.
pub fn notify(edit tx: Tx, row: JobRow, notice: Notice) {
  filed_under: Text = "{row.id} {notice.name}"
  letter = Letter { job_id: row.id, customer_id: row.customer_id, topic: :notice(notice) }
  Letters {}.remove_for(edit tx, filed_under)
  Letters {}.add(edit tx, filed_under, letter)
}

// Every message has to go, so none takes another's place. They're filed under their customer, since
// the queue gives each customer a turn, and one's backlog then holds up nobody else's.
pub fn pass_on_message(edit tx: Tx, row: JobRow, message: Str) {
  letter = Letter { job_id: row.id, customer_id: row.customer_id, topic: :message(message) }
  Letters {}.add(edit tx, row.customer_id, letter)
}
