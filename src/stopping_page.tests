// Stopping a job through the page, and its question while the job changes behind it.
import test_tabs { css }
import server/scenarios { becomes_true, wait }
import ./main { play }
import ./scenes { busy_repair, diagnosed_repair }
import ./screens { figures, is_asked }

with scenarios, test_tabs

test "a customer stops only at the bill that they were asked about" {
  play(() => {
    repair = busy_repair()
    tab = repair.customers_tab()
    tab.click("Stop the job")
    tab.click("Keep going")
    tab.click("Stop the job")
    repair.start(2)
    wait(15s)
    expect tab.has_text(css("dialog"), "The bill is now $135.50, so you can't stop at $105.50.")
    tab.click("Stop at $105.50")
    expect tab.screen().contains("The bill has just changed to $135.50")

    tab.click("Stop the job")
    tab.click("Stop at $135.50")
    expect tab.is_visible("Come and pick up your computer. There's $135.50 to pay.")
    expect figures(tab) == ["$135.50", "$200.00"] and not tab.is_visible("Change ceiling")
    expect tab.texts(css(".step .stage"))[3] == "Never started, no charge"
  })
}

test "an open question gains a warning when a bundle is started, and loses it when that's withdrawn" {
  play(() => {
    repair = diagnosed_repair()
    repair.add_bundle("New screen", [("Take it apart", 0), ("Fit screen", 80)])
    tab = repair.customers_tab()
    tab.click("Stop the job")
    expect is_asked(tab, "Stop this job?") and not is_asked(tab, "half done")
    repair.start(1)
    wait(15s)
    expect is_asked(tab, "“New screen” would be left half done, with $0.00 to pay for it.")
    repair.withdraw_bundle(1)
    wait(15s)
    expect not is_asked(tab, "half done")
    tab.click("Stop at $40.00")
    expect repair.shown().status is :stopped
    expect tab.is_visible("Come and pick up your computer. There's $40.00 to pay.")
  })
}

test "a stop is refused at a bill that has gone down too, and can be made at the new one" {
  play(() => {
    repair = diagnosed_repair()
    tab = repair.customers_tab()
    tab.click("Stop the job")
    repair.set_cost(0, 25)
    wait(15s)
    expect is_asked(tab, "The bill is now $25.00, so you can't stop at $40.00.")
    tab.click("Stop at $40.00")
    reason = "The bill has just changed to $25.00, so the job hasn't been stopped."
    expect tab.screen().contains(reason) and repair.shown().status is :open

    for button in ["Stop the job", "Stop at $25.00"] { tab.click(button) }
    expect repair.shown().status is :stopped and repair.events()[0] == :stopped(25)
  })
}

test "the questions before a stop and a turn-down begin at the safe answer, which Escape gives" {
  play(() => {
    repair = diagnosed_repair()
    repair.add("Fan", 30)
    tab = repair.customers_tab()
    before = (repair.shown(), repair.events())
    for (button, safe_answer) in [("Stop the job", "Keep going"), ("Turn down Fan", "Keep it")] {
      tab.click(button)
      expect tab.is_focused(safe_answer)
      tab.press("escape")
      expect tab.count(css("dialog")) == 0 and tab.is_focused(button)
    }

    expect (repair.shown(), repair.events()) == before
    for button in ["Turn down Fan", "Turn down $30.00"] { tab.click(button) }
    expect repair.stages() == [:finished, :turned_down]
  })
}

test "a stop that a technician's start overtakes is refused, and can be made at the new bill" {
  play(() => {
    repair = diagnosed_repair()
    repair.add("Fan", 30)
    tab = repair.customers_tab()
    tab.click("Stop the job")
    tab.set_network(:late_request(1s))
    tab.click("Stop at $40.00")
    repair.start(1)
    reason = "The bill has just changed to $70.00, so the job hasn't been stopped."
    expect becomes_true(15s, () => tab.screen().contains(reason))
    expect repair.shown().status is :open

    wait(5s)
    for button in ["Stop the job", "Stop at $70.00"] { tab.click(button) }
    expect tab.is_visible("Come and pick up your computer. There's $70.00 to pay.")
  })
}

test "the question goes when the job is marked ready, and doesn't come back if that's reopened" {
  play(() => {
    repair = diagnosed_repair()
    tab = repair.customers_tab()
    tab.click("Stop the job")
    repair.mark_ready()
    wait(2s)
    expect tab.count(css("dialog")) == 0
    expect tab.screen().contains("changed before you could answer “Stop this job?”")
    repair.reopen()
    wait(15s)
    expect tab.count(css("dialog")) == 0 and tab.is_visible("Stop the job")
  })
}

test "a stop that's on its way isn't asked about again" {
  play(() => {
    repair = diagnosed_repair()
    tab = repair.customers_tab()
    tab.click("Stop the job")
    tab.set_network(:late_request(5s))
    tab.click("Stop at $40.00")
    wait(1s)
    tab.click("Stop the job")
    expect tab.count(css("dialog")) == 0
    wait(15s)
    expect tab.is_visible("You stopped this job")
  })
}
