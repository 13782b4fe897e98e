// However late a message is emailed, it never passes for the shop's latest if it isn't.
import random
import server/scenarios { checkpoint, kill, set_peer, start, wait }
import ./account { signed_in }
import ./event { Message }
import ./history
import ./mailbox { inbox, mail_after_outage, mail_from, take_email, written_again }
import ./main { play }
import ./people { invited }
import ./scenes { check_in, diagnosed_repair }

with scenarios

test "while mail is up, each email begins with its message" {
  play(() => {
    repair = diagnosed_repair()
    expect mail_from(() => repair.write("Come today"))?.first() == "Come today"
    wait(5m)
    expect mail_from(() => repair.write("Don't come today"))?.first() == "Don't come today"
  })
}

test "after an outage, a message that the shop has followed with another says so" {
  play(() => {
    repair = diagnosed_repair()
    other = check_in(repair.customer, repair.technician, "MacBook", 100)
    sent = mail_after_outage(() => {
      repair.write("Come today")
      wait(1m)
      repair.write("Don't come today")
      repair.customer.send(Server.history.send_message(repair.id, "When?"))
      other.write("Your other laptop is fine")
      kill()
      start([])
    })

    expect sent == [
      "A message about job #1001: Don't come today",
      "A message about job #1001: {written_again}  Come today",
      "A message about job #1002: Your other laptop is fine",
    ]
  })
}

test "a message says that the shop has written again, if it does while a slow relay is answering" {
  play(() => {
    repair = diagnosed_repair()
    start(["SMTP=127.0.0.1:2525"])
    scenarios.listen_at("relay", 2525)
    repair.write("Come today")
    wait(20s)
    repair.write("Don't come today")
    expect take_email() is none

    var sent = List<Text>()
    for _ in 0..2 {
      scenarios.listen_at("relay", 2525)
      sent.push(take_email() else panic("an email was broken off"))
    }

    expect sent.count(it => it.contains("written again") and it.contains("Come today")) == 1
    expect sent.count(it => not it.contains("written again") and it.contains("Don't come")) == 1
  })
}

// There are few of these, so the shop often repeats itself, or says just what Ann did.
const messages: List<Message> = ["Come today", "Don't come today"]

data Written { job: Int, message: Message }

// The emails for these messages of the shop's, if they all go after the last was written.
fn emails_for(written: [Written]) -> List<Text> {
  var emails = List<Text>()
  for i, one in written {
    is_latest = written[i + 1..].all(later => later.job != one.job)
    text = if is_latest { "{one.message}" } else { "{written_again}  {one.message}" }
    emails.push("A message about job #{1001 + one.job}: {text}")
  }

  emails.sorted()
}

test "every message is emailed once, and says so just if the shop has written again on that job" {
  set_time_limit(3m)
  play(() => {
    var rng = random.new(u32(each(0..12)))

    // On her own jobs, Ann is the customer even if she works here.
    ann = invited("ann", if rng.below(2) == 0 { :customer } else { :technician }).0
    staff = [invited("tom", :technician).0, signed_in("admin")]
    repairs = [check_in(ann, staff[0], "ThinkPad", 100), check_in(ann, staff[0], "iMac", 100)]
    for _ in 0..5 {
      since = checkpoint()
      var written = List<Written>()
      set_peer("smtp", :down, optional: true)
      for _ in 0..=rng.below(8) {
        (job, message) = (rng.below(2), messages[rng.below(2)])
        request = Server.history.send_message(repairs[job].id, message)
        match rng.below(8) {
          0..=3 => {
            staff[rng.below(2)].send(request)
            written.push(Written { job, message })
          }
          4..=5 => ann.send(request)
          6 => repairs[job].add("Look", 0)
          else => {
            kill()
            start([])
          }
        }

        wait([0s, 10s, 1h][rng.below(3)])
      }

      set_peer("smtp", :ok)
      wait(30m)
      expect inbox(since) == emails_for(written)
    }
  })
}
