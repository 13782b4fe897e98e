// Adding a step that's already done.
import server/scenarios { checkpoint, wait }
import ../share/money { Amount }
import ./main { play }
import ./scenes { Repair, busy_repair, check_in, diagnosed_repair }
import ./shop

with scenarios

test "a step that's already done is finished and billed, with one line of history and no email" {
  play(() => {
    repair = diagnosed_repair()
    (earlier, since) = (repair.events(), checkpoint())
    repair.technician.send(Server.shop.add_step(repair.id, "Cleaning", 10, "Dust", is_done: true))
    expect repair.stages() == [:finished, :finished] and repair.totals() == (50, 50, 200)
    expect repair.shown().plan.steps[1].reason == "Dust"
    expect repair.events()[0] == :added_done_step("Cleaning", 10)
    expect repair.events()[1..] == earlier
    expect repair.suggested("Clea") == [("Cleaning", 10)]
    expect repair.withdraw(1) fails e and e.message == "“Cleaning” has already been finished."
    expect repair.turn_down(1) fails e and e.message == "“Cleaning” has already been finished."
    wait(1h)
    expect since.outgoing_calls("MAIL").is_empty()
  })
}

// Returns why Dusting can't be added as done, having checked that nothing of it was saved.
fn refusal(repair: Repair, cost: Amount) -> Text {
  (job, events) = (repair.shown(), repair.events())
  wait(1m)
  since = checkpoint()
  repair.add_done("Dusting", cost) catch e {
    wait(1h)
    expect repair.shown() == job and repair.events() == events
    expect repair.suggested("Dusting") == [] and since.outgoing_calls("MAIL").is_empty()
    return "{e.message}"
  }

  panic("it was added")
}

test "it can have all the room that's left, and none of a cleared step's" {
  play(() => {
    repair = diagnosed_repair()
    repair.add("Screen", 150)
    expect refusal(repair, 10.01)
      == "“Dusting” is $0.01 over the ceiling, so it can't be added as already done."
        + " Untick the box to ask the customer."
    expect refusal(repair, 100_000).starts_with("“Dusting” is $99,990.00 over the ceiling")
    repair.add_done("Cleaning", 10)
    repair.add_done("Reseat cable", 0)
    expect repair.stages() == [:finished, :cleared, :finished, :finished]
    expect repair.totals() == (50, 200, 200)
  })
}

test "it doesn't pass a step that's waiting, even if it's free" {
  play(() => {
    expect refusal(busy_repair(), each(0, 10))
      .starts_with("“Dusting” would be behind a step that's waiting, so it can't be added")
  })
}

test "it's refused wherever another step would be" {
  play(() => {
    var repair = diagnosed_repair()
    reason = match each(0..4) {
      0 => {
        repair.stop(40)
        "This job has been stopped"
      }
      1 => {
        repair.mark_ready()
        "This job is finished"
      }
      2 => {
        repair.set_disabled(true)
        "This customer is disabled"
      }
      else => {
        repair = check_in(repair.technician, repair.technician, "MacBook", 100)
        "This is your own computer"
      }
    }

    expect refusal(repair, 0).starts_with(reason)
  })
}

test "it counts toward a job's 200 steps" {
  set_time_limit(2m)
  play(() => {
    repair = diagnosed_repair()
    for position in 1..=198 {
      repair.add("Check", 0)
      repair.complete(position)
    }

    repair.add_done("Cleaning", 10)
    expect refusal(repair, 10) == "A job can't have more than 200 steps."
    expect repair.stages().size == 200 and repair.totals() == (50, 50, 200)
  })
}
