// What the shop can do with a job while its customer is disabled.
import calls { Edit }
import test_tabs { css }
import server/scenarios { becomes_true, checkpoint, wait }
import ../share/money { Amount, Usd }
import ../share/plan { billed, cleared }
import ./account { joined, signed_in }
import ./history
import ./jobs
import ./main { play }
import ./people { invited }
import ./scenes { Repair, busy_repair, check_in, new_repair }
import ./shop

with scenarios, test_tabs

const refusal = "This customer is disabled, so no step can be added or started."

// Under a ceiling of $200, this has $40 finished, $65.50 started and $30 cleared.
fn repair_under_way() -> Repair {
  repair = new_repair(200)
  repair.add("Diagnosis", 40)
  repair.add("Battery", 65.50)
  repair.add("Fan", 30)
  repair.complete(0)
  repair.start(1)
  repair
}

fn bill_and_cleared(repair: Repair) -> (Usd, Usd) {
  shown = repair.technician.send(Server.jobs.one(repair.id))
  (billed(shown.plan.steps), cleared(shown.plan.steps))
}

test "nobody adds or starts a step for a disabled customer, until they're enabled" {
  play(() => {
    repair = repair_under_way()
    repair.set_disabled(true)
    for technician in [copy repair.technician, signed_in("admin")] {
      theirs = Repair { ..repair, technician }
      expect theirs.start(2) fails e and e.message == refusal
      expect theirs.add("Dusting", 0) fails e and e.message == refusal
    }

    expect bill_and_cleared(repair) == (105.50, 135.50)
    repair.technician.send(Server.shop.finish_step(repair.id, 1))
    bobs = check_in(joined("bob"), repair.technician, "iMac", 50)
    bobs.add("Diagnosis", 40)
    bobs.start(0)

    repair.set_disabled(false)
    repair.start(2)
    expect bill_and_cleared(repair) == (135.50, 135.50)
  })
}

test "a disabled technician's own computer is spared too" {
  play(() => {
    ((tom, tom_id), admin) = (invited("tom", :technician), signed_in("admin"))
    repair = check_in(tom, admin, "MacBook", 100)
    repair.add("Fan", 30)
    _ = admin.send(Server.people.set_disabled(tom_id, true))
    expect repair.start(0) fails e and e.message == refusal
    expect repair.add("Dusting", 0) fails e and e.message == refusal
  })
}

test "the shop can wind up a disabled customer's job, and they get no email" {
  play(() => {
    repair = repair_under_way()
    (id, tom, since) = (repair.id, repair.technician, checkpoint())
    repair.set_disabled(true)
    tom.send(Server.shop.finish_step(id, 1))
    _ = tom.send(Server.shop.lower_cost(id, 1, Edit<Amount>.of(65.50, 50)))
    repair.withdraw(2)
    tom.send(Server.history.send_message(id, "Please call us"))
    repair.mark_ready()
    tom.send(Server.shop.reopen(id))
    wait(1m)
    repair.mark_ready()
    wait(1m)
    repair.hand_back(90)
    wait(1h)
    expect since.outgoing_calls("MAIL").is_empty()
  })
}

test "an open page follows the customer being disabled and enabled" {
  play(() => {
    repair = repair_under_way()
    tab = repair.technicians_tab()
    ways_to_spend = ["Add a step", "Add step", "Add a bundle", "Start Fan"]
    repair.set_disabled(true)
    expect becomes_true(5s, () => tab.is_visible("ann is disabled, and gets no email."))
    expect tab.texts(css(".prompt h2")) == ["No step can be added or started"]
    expect not ways_to_spend.any(button => tab.is_visible(button))
    expect tab.is_visible("Finish Battery") and tab.is_visible("Write to ann")

    repair.set_disabled(false)
    expect becomes_true(5s, () => ways_to_spend.all(button => tab.is_visible(button)))
    expect not tab.screen().contains("disabled")
  })
}

test "the bench marks a disabled customer's jobs, which stay on their shelves" {
  play(() => {
    repair = busy_repair()
    check_in(repair.customer, repair.technician, "Aspire", 60).mark_ready()
    _ = check_in(joined("bob"), repair.technician, "iMac", 50)
    tab = repair.technician.open_tab("/bench")
    customers = css("tbody td:nth-child(3)")
    repair.set_disabled(true)
    expect becomes_true(5s, () => tab.texts(customers) == ["ann Disabled", "bob"])
    for shelf in ["Waiting (1)", "Pickup (1)"] {
      tab.click(shelf)
      expect tab.texts(customers) == ["ann Disabled"]
    }

    repair.set_disabled(false)
    expect becomes_true(5s, () => tab.texts(customers) == ["ann"])
  })
}
