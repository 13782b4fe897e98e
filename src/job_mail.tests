import server/scenarios { checkpoint, wait }
import ./history
import ./mailbox { inbox, mail_after_outage, mail_from, not_ready, ready, take_email, waiting }
import ./main { play }
import ./scenes { diagnosed_repair, new_repair }

with scenarios

test "a customer is mailed when their job begins to wait, and not about every step" {
  play(() => {
    repair = new_repair(100)
    expect mail_from(() => repair.add("Diagnosis", 40)) is none
    lines = mail_from(() => repair.add("Screen", 120)) else panic("no mail came")
    expect lines[0] == "“Screen” would bring the work on your ThinkPad to $160.00."
    expect lines[1].contains("$100.00") and lines.has("https://app.example/jobs/{repair.id}")
    expect lines[2] == "You can raise the ceiling, turn the work down, or stop the job."
    expect mail_from(() => repair.add("Fan", 30)) is none
  })
}

test "an email doesn't suggest a raise to more than a ceiling can be" {
  play(() => {
    repair = new_repair(100)
    repair.add("Diagnosis", 40)
    lines = mail_from(() => repair.add("Mainframe", 100_000)) else panic("no mail came")
    expect lines[2]
      == "A ceiling can't be that high. You can write to us, turn the work down, or stop the job."
  })
}

test "a customer is mailed the shop's messages, and when the computer is ready" {
  play(() => {
    repair = new_repair(100)
    greeting = Server.history.send_message(repair.id, "Hello")
    expect mail_from(() => repair.customer.send(greeting)) is none
    expect mail_from(() => repair.write("Hello"))?.first() == "Hello"

    repair.add("Diagnosis", 40)
    repair.complete(0)
    expect mail_from(() => repair.mark_ready())?.first()
      == "Your ThinkPad is ready to pick up. There's $40.00 to pay."
  })
}

test "a customer is told that a reopened job isn't ready after all" {
  play(() => {
    (repair, since) = (diagnosed_repair(), checkpoint())
    repair.mark_ready()
    wait(5s)
    expect inbox(since) == [ready("$40.00")]
    repair.reopen()
    wait(5s)
    expect inbox(since) == [ready("$40.00"), not_ready("$40.00", "$200.00")]
  })
}

test "after an outage, a customer gets the shop's message and how the job then stands" {
  play(() => {
    (repair, is_ready_again) = (diagnosed_repair(), each(false, true))
    sent = mail_after_outage(() => {
      repair.mark_ready()
      repair.reopen()
      repair.add("Fan", 30)
      if is_ready_again { repair.complete(1) } else { repair.start(1) }
      repair.write("The fan rattles")
      if is_ready_again { repair.mark_ready() }
    })

    news = if is_ready_again { ready("$70.00") } else { not_ready("$70.00", "$200.00") }
    expect sent == ["A message about job #1001: The fan rattles", news]
  })
}

test "after an outage, a customer is asked about the step that's waiting then, if any is" {
  play(() => {
    (repair, meanwhile) = (new_repair(100), each("raise", "discount", "nothing"))
    sent = mail_after_outage(() => {
      repair.add("Screen", 120)
      repair.add("Cleaning", 10)
      if meanwhile == "raise" { repair.set_ceiling(130) }
      if meanwhile == "discount" { repair.set_cost(0, 95) }
    })

    if meanwhile == "raise" { expect sent == [] }
    if meanwhile == "discount" { expect sent == [waiting("Cleaning", "$105.00", "$100.00")] }
    if meanwhile == "nothing" { expect sent == [waiting("Screen", "$120.00", "$100.00")] }
  })
}

test "one email names a waiting bundle, and prices all of it" {
  play(() => {
    (repair, since) = (diagnosed_repair(), checkpoint())
    repair.add_bundle("New screen", [("Order screen", 150), ("Fit screen", 80)])
    repair.add("Cleaning", 10)
    wait(1h)
    expect inbox(since) == [waiting("New screen", "$270.00", "$200.00")]
  })
}

test "an email doesn't say that a half-done bundle hasn't been started" {
  play(() => {
    repair = diagnosed_repair()
    sent = mail_after_outage(() => {
      repair.add_bundle("Recovery", [("Image disk", 100), ("New disk", 90), ("Restore", 60)])
      repair.set_ceiling(290)
      repair.start(2)
      repair.set_ceiling(250)
    })

    expect sent == [waiting("Recovery", "$290.00", "$250.00", unstarted: "the rest of it")]
  })
}

test "a step that waits again before its email has gone is still asked about" {
  play(() => {
    repair = new_repair(100)
    sent = mail_after_outage(() => {
      repair.add("Screen", 120)
      repair.set_ceiling(130)
      wait(1h)
      repair.set_ceiling(110)
    })

    expect sent == [waiting("Screen", "$120.00", "$110.00")]
  })
}

test "a customer who is enabled is told that their job is ready, unless they already were" {
  play(() => {
    (repair, since) = (diagnosed_repair(), checkpoint())
    repair.set_disabled(true)
    repair.write("Please call us")
    repair.mark_ready()
    wait(1h)
    expect inbox(since) == []
    for is_disabled in [false, true, false] {
      repair.set_disabled(is_disabled)
      wait(11m)
      expect inbox(since) == [ready("$40.00")]
    }
  })
}

test "an email that goes stale while a slow relay is answering is sent afresh" {
  play(() => {
    repair = diagnosed_repair()
    scenarios.start(["SMTP=127.0.0.1:2525"])
    scenarios.listen_at("relay", 2525)
    repair.mark_ready()
    wait(20s)
    repair.set_cost(0, 25)
    expect take_email() is none

    scenarios.listen_at("relay", 2525)
    expect take_email() is some(email) and email.contains("There's $25.00 to pay.")
  })
}

test "email still goes out after an outage of a week" {
  play(() => {
    repair = diagnosed_repair()
    sent = mail_after_outage(() => {
      repair.write("It's mended")
      repair.mark_ready()
      wait(168h)
    })

    expect sent == ["A message about job #1001: It's mended", ready("$40.00")]
  })
}
