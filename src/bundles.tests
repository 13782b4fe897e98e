// Adding, clearing and withdrawing bundles.
import json
import server/scenarios
import ../share/money { Amount }
import ../share/plan { StepTitle }
import ./account { joined }
import ./main { play }
import ./scenes { Repair, bundled_repair, new_repair }

with scenarios

test "a bundle waits whole, until the ceiling covers all of it" {
  play(() => {
    repair = bundled_repair()
    expect repair.stages() == [:finished, :waiting, :waiting, :waiting]
    expect repair.totals() == (40, 40, 200) and repair.request().value.ceiling == 280
    expect repair.events()[..2] == [:added_step("Cleaning", 10), :added_bundle("New screen", 230)]
    expect repair.start(1) fails e and e.message.starts_with("“Order screen” isn't cleared.")
    repair.set_ceiling(269.99)
    expect repair.stages() == [:finished, :waiting, :waiting, :waiting]
    repair.set_ceiling(270)
    expect repair.stages() == [:finished, :cleared, :cleared, :waiting]
  })
}

test "lowering one of a bundle's costs can clear all of it" {
  play(() => {
    repair = bundled_repair()
    repair.set_cost(1, 80)
    expect repair.stages() == [:finished, :cleared, :cleared, :waiting]
    expect repair.totals() == (40, 200, 200) and repair.shown().plan.ceiling_to_clear(3) == 210
  })
}

test "the shop can withdraw one step of a bundle" {
  play(() => {
    repair = bundled_repair()
    repair.withdraw(2)
    expect repair.stages() == [:finished, :cleared, :withdrawn, :cleared]
    expect repair.totals() == (40, 200, 200)
  })
}

test "the shop can withdraw a whole bundle, once, in one line of history" {
  play(() => {
    repair = bundled_repair()
    earlier = repair.events()
    for position in [-1, 3, 4] {
      expect repair.withdraw_bundle(position) fails e and e.kind is :not_found
    }

    for technician in [copy repair.customer, joined("bob")] {
      expect Repair { ..repair, technician }.withdraw_bundle(1) fails e and e.kind is :forbidden
    }

    repair.withdraw_bundle(each(1, 2))
    expect repair.withdraw_bundle(1) fails e
      and e.message == "No step of “New screen” is waiting or cleared any more."
    expect repair.stages() == [:finished, :withdrawn, :withdrawn, :cleared]
    expect repair.totals() == (40, 50, 200)
    expect repair.events()[0] == :withdrew_bundle("New screen", 230)
    expect repair.events()[1..] == earlier
  })
}

// Sends what the page's types wouldn't let it, and returns the reply's status.
fn post_bundle(repair: Repair, name: Str, costs: [Text]) -> Int {
  added = costs.map(cost => Text(`{"title":"Part","reason":"","cost":` + cost + "}")).join(",")
  body = json.fill(`{"id":?,"name":?,"added":[]}`, repair.id, name).replace("[]", "[{added}]")
  repair.technician.post("/_calls/shop/add_bundle", body).status()
}

fn ones(count: Size) -> List<Text> { List.filled(count, Text("1")) }

// How many steps, lines of history and suggested prices there are.
fn sizes(repair: Repair) -> (Int, Int, Int) {
  (repair.stages().size, repair.events().size, repair.suggested("").size)
}

test "a bundle that breaks a limit adds no step, history or suggested price" {
  play(() => {
    repair = new_repair(100)
    expect post_bundle(repair, "Kit", ones(1)) == 400
    expect post_bundle(repair, "Kit", ones(21)) == 400
    expect post_bundle(repair, " ", ones(2)) == 400
    expect post_bundle(repair, "é".repeat(101), ones(2)) == 400
    expect post_bundle(repair, "Kit", ["1", "100000.01"]) == 400
    expect sizes(repair) == (0, 1, 0)

    expect post_bundle(repair, "é".repeat(100), ones(19) + ["100000"]) == 200
    expect sizes(repair) == (20, 2, 1)
  })
}

test "a disabled customer gets no new bundle, but theirs can be withdrawn" {
  play(() => {
    repair = bundled_repair()
    repair.set_disabled(true)
    expect repair.add_bundle("Kit", [("Nut", 0), ("Bolt", 0)]) fails e
      and e.message.starts_with("This customer is disabled")
    expect sizes(repair) == (4, 6, 4)
    repair.withdraw_bundle(1)
  })
}

test "a bundle's steps count toward the job's 200" {
  play(() => {
    repair = new_repair(100)
    for _ in 0..11 {
      repair.add_bundle("Kit", List<(StepTitle, Amount)>.filled(18, ("Part", 1)))
    }

    expect repair.add_bundle("Kit", [("Nut", 1), ("Bolt", 2), ("Washer", 3)]) fails e
      and e.message == "A job can't have more than 200 steps."
    expect sizes(repair) == (198, 12, 1)
    repair.add_bundle("Kit", [("Nut", 1), ("Bolt", 2)])
    expect sizes(repair) == (200, 13, 3)
  })
}
