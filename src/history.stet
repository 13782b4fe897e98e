// A job's history, which has the messages between its customer and the shop too.
import server/backend { Tx, User }
import ./access { Side }
import ./account { Names }
import ./event { Entry, Event, Message }
import ./job { JobRow }
import ./job_mail
import ./state { State }

pub data ShownEntry {
  key number: Int,
  at: Moment,
  author: Text,  // People choose their own names, so only `side` says whose line this is.
  side: Side,
  is_mine: Bool,
  event: Event,
}

// Newest first.
export query list(user: User, db: State, id: Text) -> List<ShownEntry> {
  row = access.job_to_read(db, user, id)
  newest_first(access.history(db, user, id), row, db.names, user)
}

// This isn't given the other jobs, so privacy.stet's proof needn't look inside it.
fn newest_first(entries: [Entry], row: JobRow, names: Names, user: User) -> List<ShownEntry> {
  var shown = List<ShownEntry>()
  for number, entry in reverse entries {
    shown.push(ShownEntry {
      number,
      at: entry.at,
      author: account.name_of(names, entry.author_id),
      side: access.side(entry.author_id, row),
      is_mine: entry.author_id == user.id,
      event: entry.event,
    })
  }

  shown
}

export mutation send_message(user: User, edit db: State, edit tx: Tx, id: Text, message: Message) {
  row = access.job_to_read(db, user, id)
  if row.job.status is :collected { fail row.job.wrong_status() }
  db.record(edit tx, row, :wrote(message))
  if access.side(user.id, row) is :shop { job_mail.pass_on_message(edit tx, row, message) }
}
