// An email about a job, as it's saved while it waits to be sent.
import json { Json }
import ./notices { Notice }

pub type Topic = notice(Notice) | message(Text)

pub data Letter { job_id: Text, customer_id: Text, topic: Topic }

pub Letter is Json {
  is_saved = true
  version = 2
  fn upgrade(take old: LetterV1) -> Letter {
    topic: Topic = if old.subject.ends_with("is waiting for you") {
      :notice(:waiting)
    } else if old.subject.ends_with("is ready for pickup") {
      :notice(:ready)
    } else {
      :message(old.text)
    }

    Letter { job_id: old.job_id, customer_id: old.customer_id, topic }
  }
}

// Letters were once queued with their words. This stays because a letter is tried for as long as it
// takes, so one of these may still be in a queue or a backup, and couldn't be read without it.
data LetterV1 { job_id: Text, customer_id: Text, subject: Text, text: Text }

pub LetterV1 is Json
