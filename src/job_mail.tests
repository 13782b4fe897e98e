import server/scenarios { checkpoint, last_as_reply, wait }
import ./history
import ./main { play }
import ./scenes { new_repair }

with scenarios

// The lines of the one email that `act` causes Ann to be sent, or none if it causes none.
fn mail_from<E>(act: fn() fails E) -> List<Text>? {
  since = checkpoint()
  act()
  wait(30s)
  sent = since.outgoing_calls("MAIL ann@example.com")
  expect sent.size <= 1
  if sent.is_empty() { none } else { last_as_reply(sent).body.lines().map(line => Text(line)) }
}

test "a customer is mailed when their job begins to wait, and not about every step" {
  play(() => {
    repair = new_repair(100)
    expect mail_from(() => repair.add("Diagnosis", 40)) is none
    lines = mail_from(() => repair.add("Screen", 120)) else panic("no mail came")
    expect lines[0] == "“Screen” would bring the work on your ThinkPad to $160.00."
    expect lines[1].contains("$100.00") and lines.has("https://app.example/jobs/{repair.id}")
    expect lines[2] == "You can raise the ceiling, or stop the job."
    expect mail_from(() => repair.add("Fan", 30)) is none
  })
}

test "an email doesn't suggest a raise to more than a ceiling can be" {
  play(() => {
    repair = new_repair(100)
    repair.add("Diagnosis", 40)
    lines = mail_from(() => repair.add("Mainframe", 100_000)) else panic("no mail came")
    expect lines[2] == "A ceiling can't be that high. You can write to us, or stop the job."
  })
}

test "a customer is mailed the shop's messages, and when the computer is ready" {
  play(() => {
    repair = new_repair(100)
    greeting = Server.history.send_message(repair.id, "Hello")
    expect mail_from(() => repair.customer.send(greeting)) is none
    expect mail_from(() => repair.technician.send(greeting))?.first() == "Hello"

    repair.add("Diagnosis", 40)
    repair.complete(0)
    expect mail_from(() => repair.mark_ready())?.first()
      == "Your ThinkPad is ready to pick up. There's $40.00 to pay."
  })
}
