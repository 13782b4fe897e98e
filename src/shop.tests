// What a technician does, and the mistakes that they can make.
import server/scenarios { anonymous }
import ./account { joined }
import ./main { play }
import ./people { invited }
import ./scenes { busy_repair, check_in, new_repair }
import ./jobs

with scenarios

test "steps are cleared as they're added, until one doesn't fit" {
  play(() => {
    expect busy_repair().stages() == [:finished, :started, :cleared, :waiting, :waiting]
  })
}

test "withdrawing a step lets those behind it through" {
  play(() => {
    repair = busy_repair()
    repair.withdraw(3)
    expect repair.stages() == [:finished, :started, :cleared, :withdrawn, :cleared]
  })
}

test "a lower cost makes room, and a higher one is refused" {
  play(() => {
    repair = busy_repair()
    repair.set_cost(1, 10)
    expect repair.stages() == [:finished, :started, :cleared, :cleared, :waiting]
    expect repair.set_cost(1, 10.01) fails e
      and e.message == "A cost can't go above its $10.00. Add the extra as a new step."
  })
}

test "a step only goes from cleared to started to finished" {
  play(() => {
    repair = busy_repair()
    expect repair.start(4) fails e and e.message.starts_with("“Cleaning” isn't cleared.")
    expect repair.start(1) fails e and e.message == "“Battery” has already been started."
    expect repair.withdraw(1) fails e and e.message == "“Battery” has already been started."
    expect repair.withdraw(0) fails e and e.message == "“Diagnosis” has already been finished."
    expect repair.finish(2) fails e and e.message == "“Fan” hasn't been started yet."
    for position in [-1, 5] {
      expect repair.start(position) fails e and e.kind is :not_found
    }

    repair.withdraw(2)
    expect repair.start(2) fails e and e.message == "“Fan” has been withdrawn."
    expect repair.set_cost(2, 1) fails e and e.message == "“Fan” has been withdrawn."
  })
}

test "a job takes 200 steps at the highest cost, and no more" {
  play(() => {
    repair = new_repair(100_000)
    for _ in 0..200 { repair.add("Gold plating", 100_000) }
    expect repair.stages().count(stage => stage is :cleared) == 1
    expect repair.add("Polish", 1) fails e and e.message == "A job can't have more than 200 steps."
  })
}

test "only the shop works on a job, and a stranger can't see it" {
  play(() => {
    (repair, stranger) = (busy_repair(), joined("mal"))
    id = repair.id
    for person in [repair.customer, copy stranger] {
      for call in [
        Server.shop.add_step(id, "Upgrade", 0, ""),
        Server.shop.add_step(id, "Upgrade", 0, "", is_done: true),
        Server.shop.start_step(id, 2),
        Server.shop.finish_step(id, 1),
        Server.shop.withdraw_step(id, 3),
        Server.shop.mark_ready(id),
        Server.shop.reopen(id),
        Server.shop.hand_back(id, Seen<Usd>.of(105.50)),
      ] {
        expect person.send(call) fails e and e.kind is :forbidden
      }

      discount = Server.shop.lower_cost(id, 0, Edit<Amount>.of(40, 0))
      expect person.send(discount) fails e and e.kind is :forbidden
    }

    expect stranger.send(Server.jobs.one(id)) fails e and e.kind is :not_found
    expect anonymous().send(Server.jobs.one(id)) fails e and e.kind is :signed_out
  })
}

test "a technician can't work on their own computer" {
  play(() => {
    (tom, _) = invited("tom", :technician)
    repair = check_in(tom, tom, "MacBook", 100)
    expect repair.add("Upgrade", 0) fails e and e.message.starts_with("This is your own computer")
  })
}

test "a job is ready once no work is left, and final once it's handed back" {
  play(() => {
    repair = new_repair(100)
    repair.add("Diagnosis", 40)
    expect repair.mark_ready() fails e and e.message == "Finish or withdraw every step first."
    repair.complete(0)
    expect repair.hand_back(40) fails e and e.message == "This job is still open."
    repair.mark_ready()
    expect repair.stop(40) fails e and e.message.starts_with("This job is finished")
    expect repair.add("Fan", 30) fails e and e.message.starts_with("This job is finished")

    repair.reopen()
    repair.add("Fan", 30)
    repair.complete(1)
    repair.mark_ready()
    expect repair.hand_back(40) fails e and e.message == "The bill has just changed to $70.00."
    repair.hand_back(70)
    expect repair.set_cost(0, 0) fails e
      and e.message == "This computer has already been picked up."
  })
}

test "a job isn't ready while a step is waiting or unfinished" {
  play(() => {
    repair = new_repair(10)
    repair.add("Diagnosis", 40)
    expect repair.mark_ready() fails e and e.message == "Finish or withdraw every step first."
    repair.set_ceiling(40)
    repair.start(0)
    expect repair.mark_ready() fails e and e.message == "Finish or withdraw every step first."
  })
}
