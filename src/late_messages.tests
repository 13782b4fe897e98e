// However late a message is emailed, it never passes for the shop's latest if it isn't.
import random
import server/scenarios { checkpoint, kill, set_peer, start, wait }
import ./account { signed_in }
import ./event { Message }
import ./history
import ./mailbox { inbox, written_again }
import ./main { play }
import ./people { invited }
import ./scenes { check_in }

with scenarios

// There are few of these, so the shop often repeats itself, or says just what Ann did.
const messages: List<Message> = ["Come today", "Don't come today"]

data Written { job: Int, message: Message }

// The emails for these messages of the shop's, if they all go after the last was written.
fn emails_for(written: [Written]) -> List<Text> {
  var emails = List<Text>()
  for i, one in written {
    is_latest = written[i + 1..].all(later => later.job != one.job)
    text = if is_latest { "{one.message}" } else { "{written_again}  {one.message}" }
    emails.push("A message about job #{1001 + one.job}: {text}")
  }

  emails.sorted()
}

test "every message is emailed once, and says so just if the shop has written again on that job" {
  set_time_limit(3m)
  play(() => {
    var rng = random.new(u32(each(0..12)))

    // On her own jobs, Ann is the customer even if she works here.
    ann = invited("ann", if rng.below(2) == 0 { :customer } else { :technician }).0
    staff = [invited("tom", :technician).0, signed_in("admin")]
    repairs = [check_in(ann, staff[0], "ThinkPad", 100), check_in(ann, staff[0], "iMac", 100)]
    for _ in 0..5 {
      since = checkpoint()
      var written = List<Written>()
      set_peer("smtp", :down, optional: true)
      for _ in 0..=rng.below(8) {
        (job, message) = (rng.below(2), messages[rng.below(2)])
        request = Server.history.send_message(repairs[job].id, message)
        match rng.below(8) {
          0..=3 => {
            staff[rng.below(2)].send(request)
            written.push(Written { job, message })
          }
          4..=5 => ann.send(request)
          6 => repairs[job].add("Look", 0)
          else => {
            kill()
            start([])
          }
        }

        wait([0s, 10s, 1h][rng.below(3)])
      }

      set_peer("smtp", :ok)
      wait(30m)
      expect inbox(since) == emails_for(written)
    }
  })
}
