// What the shop can do with a job while its customer is disabled.
import server/scenarios
import ../share/money { Usd }
import ../share/plan { billed, cleared }
import ./account { joined, signed_in }
import ./jobs
import ./main { play }
import ./scenes { Repair, check_in, new_repair }
import ./shop

with scenarios

const refusal = "This customer is disabled, so no step can be added or started."

// Under a ceiling of $200, this has $40 finished, $65.50 started and $30 cleared.
fn repair_under_way() -> Repair {
  repair = new_repair(200)
  repair.add("Diagnosis", 40)
  repair.add("Battery", 65.50)
  repair.add("Fan", 30)
  repair.complete(0)
  repair.start(1)
  repair
}

fn bill_and_cleared(repair: Repair) -> (Usd, Usd) {
  shown = repair.technician.send(Server.jobs.one(repair.id))
  (billed(shown.plan.steps), cleared(shown.plan.steps))
}

test "nobody adds or starts a step for a disabled customer, until they're enabled" {
  play(() => {
    repair = repair_under_way()
    repair.set_disabled(true)
    for technician in [copy repair.technician, signed_in("admin")] {
      theirs = Repair { ..repair, technician }
      expect theirs.start(2) fails e and e.message == refusal
      expect theirs.add("Dusting", 0) fails e and e.message == refusal
    }

    expect bill_and_cleared(repair) == (105.50, 135.50)
    repair.technician.send(Server.shop.finish_step(repair.id, 1))
    bobs = check_in(joined("bob"), repair.technician, "iMac", 50)
    bobs.add("Diagnosis", 40)
    bobs.start(0)

    repair.set_disabled(false)
    repair.start(2)
    expect bill_and_cleared(repair) == (135.50, 135.50)
  })
}
