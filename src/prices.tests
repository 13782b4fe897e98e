import test_tabs { css }
import server/scenarios
import ./main { play }
import ./scenes { busy_repair, check_in, diagnosed_repair }

test "a step that's been quoted before is offered at its latest price, to the shop alone"
    with scenarios, test_tabs {
  play(() => {
    earlier = busy_repair()
    earlier.add("battery", 70)
    earlier.set_cost(5, 1)  // A discount is for one job.

    repair = check_in(earlier.customer, earlier.technician, "MacBook", 100)
    tab = repair.technicians_tab()
    tab.type("Next step", "BAT")
    expect tab.texts(css("[role=option] b")) == ["$70.00"]
    tab.click(css("[role=option]"))
    expect tab.is_visible("It fits, with $30.00 to spare.")
    tab.click("Add step")
    expect repair.shown().plan.steps.map(step => "{step.title} {step.cost}") == ["battery 70.00"]
    expect repair.customer.send(Server.prices.suggest("")) fails e and e.kind is :forbidden
  })
}

test "the first six matches are offered, in the order of their titles" with scenarios, test_tabs {
  play(() => {
    repair = diagnosed_repair()
    for number in reverse 1..=7 { repair.add("Part {number}", 1) }
    tab = repair.technicians_tab()
    tab.type("Next step", "part")
    expect tab.texts(css(".suggestion")) == List.filled_by(6, i => Text("Part {i + 1} $1.00"))
    tab.type("Next step", "part 7")
    expect tab.texts(css(".suggestion")) == ["Part 7 $1.00"]
  })
}
