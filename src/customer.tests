// What a customer does, and the mistakes that they can make.
import test_tabs { css, open_tab }
import server/scenarios
import ./account { join_by_form, joined, signed_in }
import ./main { play }
import ./scenes { busy_repair, new_repair }
import ./jobs

test "a newcomer joins and checks in a computer" with scenarios, test_tabs {
  play(() => {
    tab = open_tab("/")
    join_by_form(tab, "ann")
    tab.click("Check in a computer")
    tab.click("Desktop")
    tab.type("Make and model", "Dell XPS")
    tab.type("What's wrong?", "It beeps three times.")
    tab.type("Fix it up to", "1250.50")
    tab.click("Check it in")
    expect tab.texts(css("h1")) == ["Dell XPS"] and tab.is_visible("It beeps three times.")
    expect tab.has_text(css("hgroup"), "#1001 · Desktop") and tab.is_visible("Ceiling $1,250.50")
    expect joined("bo").send(Server.jobs.mine()).is_empty()
  })
}

test "a ceiling that isn't an amount is refused, and what was typed stays"
    with scenarios, test_tabs {
  play(() => {
    ann = joined("ann")
    tab = ann.open_tab("/check-in")
    tab.type("Make and model", "Dell XPS")
    tab.type("What's wrong?", "It beeps.")
    for typed in ["-5", "100000.01"] {
      tab.type("Fix it up to", typed)
      tab.click("Check it in")
      expect tab.texts(css(".field-error")) == ["Enter an amount from $0 to $100,000."]
    }

    tab.type("Fix it up to", "1.999")
    tab.click("Check it in")
    expect tab.has_text(css(".field-error"), "at most 2 decimal places")
    expect tab.value("Make and model") == "Dell XPS"
    expect ann.send(Server.jobs.mine()).is_empty()
  })
}

test "a higher ceiling clears waiting steps in order, and a lower one sends them back"
    with scenarios {
  play(() => {
    repair = busy_repair()
    repair.set_ceiling(255.49)
    expect repair.stages() == [:finished, :started, :cleared, :waiting, :waiting]
    repair.set_ceiling(255.50)
    expect repair.stages() == [:finished, :started, :cleared, :cleared, :waiting]
    repair.set_ceiling(105.50)
    expect repair.stages() == [:finished, :started, :waiting, :waiting, :waiting]
    expect repair.set_ceiling(105.49) fails e
      and e.message.starts_with("The shop has already started $105.50 of work")
  })
}

test "an approval only covers the steps that the customer saw" with scenarios {
  play(() => {
    repair = busy_repair()
    stale = Server.customer.approve(repair.id, repair.request())
    repair.withdraw(3)
    repair.add("Gold plating", 120)
    expect repair.customer.send(stale) fails e and e.message.starts_with("The steps have changed")
    expect repair.shown().plan.ceiling == 200

    repair.customer.send(Server.customer.approve(repair.id, repair.request()))
    expect repair.shown().plan.ceiling == 265.50 and not repair.stages().has(:waiting)
    expect repair.customer.send(stale) fails e and e.message.starts_with("Nothing is waiting")
  })
}

test "an approval can't take the ceiling past its limit" with scenarios {
  play(() => {
    repair = new_repair(10)
    repair.add("Diagnosis", 1)
    repair.add("Mainframe", 100_000)
    expect repair.customer.send(Server.customer.approve(repair.id, repair.request())) fails e
      and e.message == "A ceiling can't be over $100,000."
  })
}

test "nobody but the customer can change the ceiling or stop the job" with scenarios {
  play(() => {
    repair = busy_repair()
    raise = Server.customer.set_ceiling(repair.id, Edit<Amount>.of(200, 900))
    approval = Server.customer.approve(repair.id, repair.request())
    stopping = Server.customer.stop(repair.id, Seen<Usd>.of(105.50))
    for staff in [copy repair.technician, signed_in("admin")] {
      expect staff.send(raise) fails e and e.message.starts_with("Only the customer")
      expect staff.send(stopping) fails e and e.message.starts_with("Only the customer")
      expect staff.send(approval) fails e and e.message.starts_with("Only the customer")
    }

    expect joined("mal").send(raise) fails e and e.kind is :not_found
  })
}

test "stopping drops what hasn't been started, and can't be undone" with scenarios {
  play(() => {
    repair = busy_repair()
    repair.stop(105.50)
    expect repair.stages() == [:finished, :started, :dropped, :dropped, :dropped]

    stopped = "This job has been stopped by its customer."
    expect repair.set_ceiling(900) fails e and e.message == stopped
    expect repair.add("One more thing", 1) fails e and e.message == stopped
    expect repair.start(2) fails e and e.message == stopped
    expect repair.reopen() fails e and e.message == stopped
  })
}

test "a job isn't stopped at a bill that the customer hasn't seen" with scenarios {
  play(() => {
    repair = busy_repair()
    repair.start(2)
    expect repair.stop(105.50) fails e
      and e.message.starts_with("The bill has just changed to $135.50")
    expect repair.shown().status is :open
  })
}
