import server/scenarios { Checkpoint, checkpoint, last_as_reply, set_peer, wait }
import ./history
import ./main { play }
import ./scenes { check_in, diagnosed_repair, new_repair }

with scenarios

// The lines of the one email that `act` causes Ann to be sent, or none if it causes none.
fn mail_from<E>(act: fn() fails E) -> List<Text>? {
  since = checkpoint()
  act()
  wait(30s)
  sent = since.outgoing_calls("MAIL ann@example.com")
  expect sent.size <= 1
  if sent.is_empty() { none } else { last_as_reply(sent).body.lines().map(line => Text(line)) }
}

test "a customer is mailed when their job begins to wait, and not about every step" {
  play(() => {
    repair = new_repair(100)
    expect mail_from(() => repair.add("Diagnosis", 40)) is none
    lines = mail_from(() => repair.add("Screen", 120)) else panic("no mail came")
    expect lines[0] == "“Screen” would bring the work on your ThinkPad to $160.00."
    expect lines[1].contains("$100.00") and lines.has("https://app.example/jobs/{repair.id}")
    expect lines[2] == "You can raise the ceiling, turn the work down, or stop the job."
    expect mail_from(() => repair.add("Fan", 30)) is none
  })
}

test "an email doesn't suggest a raise to more than a ceiling can be" {
  play(() => {
    repair = new_repair(100)
    repair.add("Diagnosis", 40)
    lines = mail_from(() => repair.add("Mainframe", 100_000)) else panic("no mail came")
    expect lines[2]
      == "A ceiling can't be that high. You can write to us, turn the work down, or stop the job."
  })
}

test "a customer is mailed the shop's messages, and when the computer is ready" {
  play(() => {
    repair = new_repair(100)
    greeting = Server.history.send_message(repair.id, "Hello")
    expect mail_from(() => repair.customer.send(greeting)) is none
    expect mail_from(() => repair.technician.send(greeting))?.first() == "Hello"

    repair.add("Diagnosis", 40)
    repair.complete(0)
    expect mail_from(() => repair.mark_ready())?.first()
      == "Your ThinkPad is ready to pick up. There's $40.00 to pay."
  })
}

// Each email that Ann has been sent, as its subject and then its text up to the link. They can go
// in any order, so they're sorted.
pub fn inbox(since: Checkpoint) -> List<Text> {
  since.outgoing_calls("MAIL ann@example.com")
    .map(sent => {
      text = sent.body.cut_text("https://").0.trim().lines().join(" ")
      Text("{sent.header("subject")}: {text}")
    })
    .sorted()
}

// What Ann gets once mail is back, if it was down while `act` ran.
fn mail_after_outage<E>(act: fn() fails E) -> List<Text> {
  since = checkpoint()
  set_peer("smtp", :down)
  act()
  wait(1h)
  set_peer("smtp", :ok)
  wait(1h)
  inbox(since)
}

pub fn not_ready(bill: Str, ceiling: Str) -> Text {
  "Job #1001 isn't ready after all: We've reopened the job, so your ThinkPad isn't ready to pick up."
    + " The bill so far is {bill}, and your ceiling is {ceiling}."
    + " Work under the ceiling may go on. You can change the ceiling, or stop the job."
}

pub fn ready(bill: Str) -> Text {
  "Job #1001 is ready for pickup: Your ThinkPad is ready to pick up. There's {bill} to pay."
}

pub fn waiting(title: Str, total: Str, ceiling: Str, unstarted: Str = "it") -> Text {
  "Job #1001 is waiting for you: “{title}” would bring the work on your ThinkPad to {total}."
    + " That's over your ceiling of {ceiling}, so we haven't started {unstarted}."
    + " You can raise the ceiling, turn the work down, or stop the job."
}

test "a customer is told that a reopened job isn't ready after all" {
  play(() => {
    (repair, since) = (diagnosed_repair(), checkpoint())
    repair.mark_ready()
    wait(5s)
    expect inbox(since) == [ready("$40.00")]
    repair.reopen()
    wait(5s)
    expect inbox(since) == [ready("$40.00"), not_ready("$40.00", "$200.00")]
  })
}

test "after an outage, a customer gets the shop's message and how the job then stands" {
  play(() => {
    (repair, is_ready_again) = (diagnosed_repair(), each(false, true))
    sent = mail_after_outage(() => {
      repair.mark_ready()
      repair.reopen()
      repair.add("Fan", 30)
      if is_ready_again { repair.complete(1) } else { repair.start(1) }
      repair.technician.send(Server.history.send_message(repair.id, "The fan rattles"))
      if is_ready_again { repair.mark_ready() }
    })

    news = if is_ready_again { ready("$70.00") } else { not_ready("$70.00", "$200.00") }
    expect sent == ["A message about job #1001: The fan rattles", news]
  })
}

test "after an outage, a customer is asked about the step that's waiting then, if any is" {
  play(() => {
    (repair, meanwhile) = (new_repair(100), each("raise", "discount", "nothing"))
    sent = mail_after_outage(() => {
      repair.add("Screen", 120)
      repair.add("Cleaning", 10)
      if meanwhile == "raise" { repair.set_ceiling(130) }
      if meanwhile == "discount" { repair.set_cost(0, 95) }
    })

    if meanwhile == "raise" { expect sent == [] }
    if meanwhile == "discount" { expect sent == [waiting("Cleaning", "$105.00", "$100.00")] }
    if meanwhile == "nothing" { expect sent == [waiting("Screen", "$120.00", "$100.00")] }
  })
}

test "one email names a waiting bundle, and prices all of it" {
  play(() => {
    (repair, since) = (diagnosed_repair(), checkpoint())
    repair.add_bundle("New screen", [("Order screen", 150), ("Fit screen", 80)])
    repair.add("Cleaning", 10)
    wait(1h)
    expect inbox(since) == [waiting("New screen", "$270.00", "$200.00")]
  })
}

test "an email doesn't say that a half-done bundle hasn't been started" {
  play(() => {
    repair = diagnosed_repair()
    sent = mail_after_outage(() => {
      repair.add_bundle("Recovery", [("Image disk", 100), ("New disk", 90), ("Restore", 60)])
      repair.set_ceiling(290)
      repair.start(2)
      repair.set_ceiling(250)
    })

    expect sent == [waiting("Recovery", "$290.00", "$250.00", unstarted: "the rest of it")]
  })
}

test "a step that waits again before its email has gone is still asked about" {
  play(() => {
    repair = new_repair(100)
    sent = mail_after_outage(() => {
      repair.add("Screen", 120)
      repair.set_ceiling(130)
      wait(1h)
      repair.set_ceiling(110)
    })

    expect sent == [waiting("Screen", "$120.00", "$110.00")]
  })
}

test "a customer who is enabled is told that their job is ready, unless they already were" {
  play(() => {
    (repair, since) = (diagnosed_repair(), checkpoint())
    repair.set_disabled(true)
    repair.technician.send(Server.history.send_message(repair.id, "Please call us"))
    repair.mark_ready()
    wait(1h)
    expect inbox(since) == []
    for is_disabled in [false, true, false] {
      repair.set_disabled(is_disabled)
      wait(11m)
      expect inbox(since) == [ready("$40.00")]
    }
  })
}

// Plays a relay by hand, since the fake one can't be slow to greet. Returns the email that it's
// given, or none if the server breaks that off before its last line.
fn take_email() -> Text? {
  var heard = ""
  for line in ["220 Hello", "250 Hello", "250 Sender", "250 Recipient", "354 Go on"] {
    heard = scenarios.write_bytes("relay", "{line}\r\n", 1m).bytes().utf8_lossy()
  }

  if not heard.ends_with("\r\n.\r\n") { return none }
  _ = scenarios.write("relay", "250 Sent\r\n", 1s)
  heard
}

test "an email that goes stale while a slow relay is answering is sent afresh" {
  play(() => {
    repair = diagnosed_repair()
    scenarios.start(["SMTP=127.0.0.1:2525"])
    scenarios.listen_at("relay", 2525)
    repair.mark_ready()
    wait(20s)
    repair.set_cost(0, 25)
    expect take_email() is none

    scenarios.listen_at("relay", 2525)
    expect take_email() is some(email) and email.contains("There's $25.00 to pay.")
  })
}

test "email still goes out after an outage of a week" {
  play(() => {
    repair = diagnosed_repair()
    sent = mail_after_outage(() => {
      repair.technician.send(Server.history.send_message(repair.id, "It's mended"))
      repair.mark_ready()
      wait(168h)
    })

    expect sent == ["A message about job #1001: It's mended", ready("$40.00")]
  })
}

pub const written_again = "We've written again since this message. Our latest is on the job's page."

test "after an outage, a message that the shop has followed with another says so" {
  play(() => {
    repair = diagnosed_repair()
    other = check_in(repair.customer, repair.technician, "MacBook", 100)
    sent = mail_after_outage(() => {
      repair.write("Come today")
      wait(1m)
      repair.write("Don't come today")
      repair.customer.send(Server.history.send_message(repair.id, "When?"))
      other.write("Your other laptop is fine")
      scenarios.kill()
      scenarios.start([])
    })

    expect sent == [
      "A message about job #1001: Don't come today",
      "A message about job #1001: {written_again}  Come today",
      "A message about job #1002: Your other laptop is fine",
    ]
  })
}

test "while mail is up, each email begins with its message" {
  play(() => {
    repair = diagnosed_repair()
    expect mail_from(() => repair.write("Come today"))?.first() == "Come today"
    wait(5m)
    expect mail_from(() => repair.write("Don't come today"))?.first() == "Don't come today"
  })
}

test "a message says that the shop has written again, if it does while a slow relay is answering" {
  play(() => {
    repair = diagnosed_repair()
    scenarios.start(["SMTP=127.0.0.1:2525"])
    scenarios.listen_at("relay", 2525)
    repair.write("Come today")
    wait(20s)
    repair.write("Don't come today")
    expect take_email() is none

    var sent = List<Text>()
    for _ in 0..2 {
      scenarios.listen_at("relay", 2525)
      sent.push(take_email() else panic("an email was broken off"))
    }

    expect sent.count(it => it.contains("written again") and it.contains("Come today")) == 1
    expect sent.count(it => not it.contains("written again") and it.contains("Don't come")) == 1
  })
}
