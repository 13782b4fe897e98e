// Judges a queued letter by its job, its history and its customer as they stand now.
import server/jobs
import server/private_rows
import ./access
import ./job { JobRow }
import ./job_mail_wording { word_message, word_notice }
import ./letter { Letter }
import ./notices
import ./state { database }

pub data Draft { to: Text, subject: Text, text: Text }

// Returns none if the letter mustn't go as things stand.
pub fn draft_now(queued: jobs.Job<Letter>) -> Draft? {
  letter = queued.value
  customer = try database.members().get(letter.customer_id)
  if customer.disabled { return none }

  row = job_now(letter)
  (subject, text) = match letter.topic {
    :notice(notice) => word_notice(row.job, try notices.news_for(notice, row.job))
    :message(message) =>
      word_message(row.job, message, has_written_again(row, message, queued.added_at))
  }

  Draft { to: customer.name, subject, text }
}

// This reads as whoever gets the letter, so it can't tell them of someone else's job.
pub fn job_now(letter: Letter) -> JobRow {
  stored = database.state().jobs.get(letter.job_id) else panic("a job is never deleted")
  job = stored.read(private_rows.read_as(letter.customer_id))
    else panic("a job is never given away")
  JobRow { id: letter.job_id, customer_id: letter.customer_id, job }
}

// Whether the shop's latest message on the job is another than this one. The time tells apart two
// that have the same words, and the words two that have the same time.
fn has_written_again(row: JobRow, message: Str, written_at: Moment) -> Bool {
  state = database.state()
  for line in state.history.all().under(row.id).reversed() {
    stored = line.value()
    entry = stored.read(private_rows.read_as(row.customer_id))
      else panic("a job's history belongs to its customer")
    if access.side(entry.author_id, row) is :shop and entry.event is :wrote(latest) {
      return latest != message or entry.at.ms() > written_at.ms()
    }
  }

  panic("a message is only queued with its line of history")
}
