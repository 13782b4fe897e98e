// What the scenes share for reading Ann's email about her jobs.
import server/scenarios { Checkpoint, checkpoint, last_as_reply, set_peer, wait }

// ## What she gets

// Each email that Ann has been sent, as its subject and then its text up to the link. They can go
// in any order, so they're sorted.
pub fn inbox(since: Checkpoint) -> List<Text> {
  since.outgoing_calls("MAIL ann@example.com")
    .map(sent => {
      text = sent.body.cut_text("https://").0.trim().lines().join(" ")
      Text("{sent.header("subject")}: {text}")
    })
    .sorted()
}

// The lines of the one email that `act` causes Ann to be sent, or none if it causes none.
pub fn mail_from<E>(act: fn() fails E) -> List<Text>? {
  since = checkpoint()
  act()
  wait(30s)
  sent = since.outgoing_calls("MAIL ann@example.com")
  expect sent.size <= 1
  if sent.is_empty() { none } else { last_as_reply(sent).body.lines().map(line => Text(line)) }
}

// What Ann gets once mail is back, if it was down while `act` ran.
pub fn mail_after_outage<E>(act: fn() fails E) -> List<Text> {
  since = checkpoint()
  set_peer("smtp", :down)
  act()
  wait(1h)
  set_peer("smtp", :ok)
  wait(1h)
  inbox(since)
}

// Plays a relay by hand, since the fake one can't be slow to greet. Returns the email that it's
// given, or none if the server breaks that off before its last line.
pub fn take_email() -> Text? {
  var heard = ""
  for line in ["220 Hello", "250 Hello", "250 Sender", "250 Recipient", "354 Go on"] {
    heard = scenarios.write_bytes("relay", "{line}\r\n", 1m).bytes().utf8_lossy()
  }

  if not heard.ends_with("\r\n.\r\n") { return none }
  _ = scenarios.write("relay", "250 Sent\r\n", 1s)
  heard
}

// ## What each email should say, as `inbox` gives it

pub fn waiting(title: Str, total: Str, ceiling: Str, unstarted: Str = "it") -> Text {
  "Job #1001 is waiting for you: “{title}” would bring the work on your ThinkPad to {total}."
    + " That's over your ceiling of {ceiling}, so we haven't started {unstarted}."
    + " You can raise the ceiling, turn the work down, or stop the job."
}

pub fn ready(bill: Str) -> Text {
  "Job #1001 is ready for pickup: Your ThinkPad is ready to pick up. There's {bill} to pay."
}

pub fn not_ready(bill: Str, ceiling: Str) -> Text {
  "Job #1001 isn't ready after all: We've reopened the job, so your ThinkPad isn't ready to pick up."
    + " The bill so far is {bill}, and your ceiling is {ceiling}."
    + " Work under the ceiling may go on. You can change the ceiling, or stop the job."
}

pub const written_again = "We've written again since this message. Our latest is on the job's page."
