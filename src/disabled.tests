// What the shop can do with a job while its customer is disabled.
import test_tabs { css }
import server/scenarios { becomes_true, checkpoint, wait }
import ./account { joined, signed_in }
import ./main { play }
import ./people { invited }
import ./scenes { Repair, busy_repair, check_in, new_repair }

with scenarios, test_tabs

const refusal = "This customer is disabled, so no step can be added or started."

// Under a ceiling of $200, this has $40 finished, $65.50 started and $30 cleared.
fn repair_under_way() -> Repair {
  repair = new_repair(200)
  repair.add("Diagnosis", 40)
  repair.add("Battery", 65.50)
  repair.add("Fan", 30)
  repair.complete(0)
  repair.start(1)
  repair
}

test "nobody adds or starts a step for a disabled customer, until they're enabled" {
  play(() => {
    repair = repair_under_way()
    repair.set_disabled(true)
    for technician in [copy repair.technician, signed_in("admin")] {
      theirs = Repair { ..repair, technician }
      expect theirs.start(2) fails e and e.message == refusal
      expect theirs.add("Dusting", 0) fails e and e.message == refusal
    }

    expect repair.totals() == (105.50, 135.50, 200)
    repair.finish(1)
    bobs = check_in(joined("bob"), repair.technician, "iMac", 50)
    bobs.add("Diagnosis", 40)
    bobs.start(0)

    repair.set_disabled(false)
    repair.start(2)
    expect repair.totals() == (135.50, 135.50, 200)
  })
}

test "a disabled technician's own computer is spared too" {
  play(() => {
    ((tom, tom_id), admin) = (invited("tom", :technician), signed_in("admin"))
    repair = check_in(tom, admin, "MacBook", 100)
    repair.add("Fan", 30)
    _ = admin.send(Server.people.set_disabled(tom_id, true))
    expect repair.start(0) fails e and e.message == refusal
    expect repair.add("Dusting", 0) fails e and e.message == refusal
  })
}

test "the shop can wind up a disabled customer's job, and they get no email" {
  play(() => {
    repair = repair_under_way()
    since = checkpoint()
    repair.set_disabled(true)
    repair.finish(1)
    repair.set_cost(1, 50)
    repair.withdraw(2)
    repair.write("Please call us")
    repair.mark_ready()
    repair.reopen()
    wait(1m)
    repair.mark_ready()
    wait(1m)
    repair.hand_back(90)
    wait(1h)
    expect since.outgoing_calls("MAIL").is_empty()
  })
}

test "an open page follows the customer being disabled and enabled" {
  play(() => {
    repair = repair_under_way()
    tab = repair.technicians_tab()
    ways_to_spend = ["Add a step", "Add step", "Add a bundle", "Start Fan"]
    repair.set_disabled(true)
    expect becomes_true(5s, () => tab.is_visible("ann is disabled, and gets no email."))
    expect tab.texts(css(".prompt h2")) == ["No step can be added or started"]
    expect not ways_to_spend.any(button => tab.is_visible(button))
    expect tab.is_visible("Finish Battery") and tab.is_visible("Write to ann")

    repair.set_disabled(false)
    expect becomes_true(5s, () => ways_to_spend.all(button => tab.is_visible(button)))
    expect not tab.screen().contains("disabled")
  })
}

test "the bench marks a disabled customer's jobs, which stay on their shelves" {
  play(() => {
    repair = busy_repair()
    check_in(repair.customer, repair.technician, "Aspire", 60).mark_ready()
    _ = check_in(joined("bob"), repair.technician, "iMac", 50)
    tab = repair.technician.open_tab("/bench")
    customers = css("tbody td:nth-child(3)")
    repair.set_disabled(true)
    expect becomes_true(5s, () => tab.texts(customers) == ["ann Disabled", "bob"])
    for shelf in ["Waiting (1)", "Pickup (1)"] {
      tab.click(shelf)
      expect tab.texts(customers) == ["ann Disabled"]
    }

    repair.set_disabled(false)
    expect becomes_true(5s, () => tab.texts(customers) == ["ann"])
  })
}
