// Two people acting at once, late requests and restarts.
import calls { Edit, Seen }
import tasks
import server/scenarios { kill, start }
import ../share/money { Amount, Usd }
import ./customer
import ./main { play }
import ./people { id_of }
import ./scenes { at_once, bundled_repair, busy_repair, diagnosed_repair, new_repair }
import ./shop

with scenarios

test "if the ceiling is lowered just as a step is started, exactly one of them happens" {
  play(() => {
    repair = busy_repair()
    lowering = Server.customer.set_ceiling(repair.id, Edit<Amount>.of(200, 110))
    starting = Server.shop.start_step(repair.id, 2)
    at_once(
      () => repair.customer.post_call(lowering),
      () => repair.technician.post_call(starting),
      (to_customer, to_technician) => {
        outcome = (repair.shown().plan.ceiling, repair.stages()[2])
        if to_customer.status() == 200 {
          expect outcome == (110, :waiting) and to_technician.contains("isn't cleared")
        } else {
          expect outcome == (200, :started) and to_technician.status() == 200
          expect to_customer.contains("already started $135.50 of work")
        }
      },
    )
  })
}

test "if a job is stopped just as a step is started, exactly one of them happens" {
  play(() => {
    repair = busy_repair()
    stopping = Server.customer.stop(repair.id, Seen<Usd>.of(105.50))
    starting = Server.shop.start_step(repair.id, 2)
    at_once(
      () => repair.customer.post_call(stopping),
      () => repair.technician.post_call(starting),
      (to_customer, to_technician) => {
        expect (to_customer.status() == 200) != (to_technician.status() == 200)
        outcome = (repair.shown().status, repair.stages()[2])
        if to_customer.status() == 200 {
          expect outcome == (:stopped, :dropped)
        } else {
          expect outcome == (:open, :started)
        }
      },
    )
  })
}

test "if a bundle is turned down just as it's started, exactly one of them happens" {
  play(() => {
    repair = bundled_repair()
    repair.set_ceiling(280)
    refusing = Server.customer.turn_down(repair.id, 1, repair.terms(1))
    starting = Server.shop.start_step(repair.id, 1)
    at_once(
      () => repair.customer.post_call(refusing),
      () => repair.technician.post_call(starting),
      (to_customer, to_technician) => {
        if to_customer.status() == 200 {
          expect repair.stages() == [:finished, :turned_down, :turned_down, :cleared]
          expect repair.totals() == (40, 50, 280) and to_technician.contains("has been turned down")
        } else {
          expect repair.stages() == [:finished, :started, :cleared, :cleared]
          expect repair.totals() == (190, 280, 280) and to_technician.status() == 200
          expect to_customer.contains("has just been started")
        }
      },
    )
  })
}

test "a step that's started just as its customer is disabled isn't billed after that" {
  play(() => {
    repair = busy_repair()
    tom = repair.technician
    disabling = Server.people.set_disabled(id_of(tom, "ann"), true)
    starting = Server.shop.start_step(repair.id, 2)

    // Each gets a reply, and then reads the step's stage.
    at_once(
      () => (tom.post_call(disabling), repair.stages()[2]),
      () => (tom.post_call(starting), repair.stages()[2]),
      ((to_disabling, once_disabled), (to_starting, _)) => {
        expect to_disabling.status() == 200 and repair.stages()[2] == once_disabled
        if to_starting.status() == 200 {
          expect once_disabled is :started
        } else {
          expect once_disabled is :cleared and to_starting.contains("This customer is disabled")
        }
      },
    )
  })
}

test "if a ceiling or a stop crosses a step that's added as done, exactly one of them happens" {
  play(() => {
    (repair, is_stopping) = (diagnosed_repair(), each(false, true))
    lowering = Server.customer.set_ceiling(repair.id, Edit<Amount>.of(200, 45))
    stopping = Server.customer.stop(repair.id, Seen<Usd>.of(40))
    adding = Server.shop.add_step(repair.id, "Cleaning", 10, "", is_done: true)
    ann = repair.customer
    at_once(
      () => if is_stopping { ann.post_call(stopping) } else { ann.post_call(lowering) },
      () => repair.technician.post_call(adding),
      (to_customer, to_technician) => {
        expect (to_customer.status() == 200) != (to_technician.status() == 200)
        outcome = (repair.shown().status, repair.totals())
        if to_customer.status() != 200 {
          expect outcome == (:open, (50, 50, 200))
        } else if is_stopping {
          expect outcome == (:stopped, (40, 40, 200))
        } else {
          expect outcome == (:open, (40, 40, 45))
        }
      },
    )
  })
}

test "of five steps that are added as done at once, the two that don't fit are refused" {
  play(() => {
    repair = new_repair(100)
    adding = Server.shop.add_step(repair.id, "Part", 30, "", is_done: true)
    simulate(only: [], () => {
      replies = tasks.map_index(5, _ => repair.technician.post_call(adding))
      expect replies.count(reply => reply.contains("$20.00 over the ceiling")) == 2
      expect repair.stages() == [:finished, :finished, :finished]
    })
  })
}

test "a ceiling that arrives late doesn't undo a newer one" {
  play(() => {
    repair = busy_repair()
    late = Server.customer.set_ceiling(repair.id, Edit<Amount>.of(200, 900))
    repair.set_ceiling(150)
    expect repair.customer.send(late) fails e and e.code == "changed_elsewhere"
    expect repair.shown().plan.ceiling == 150
  })
}

test "of five steps that are added at once, only the first three fit" {
  play(() => {
    repair = new_repair(100)
    simulate(only: [], () => {
      _ = tasks.map_index(
        5,
        _ => repair.technician.post_call(Server.shop.add_step(repair.id, "Part", 30, "")),
      )
      expect repair.stages() == [:cleared, :cleared, :cleared, :waiting, :waiting]
    })
  })
}

test "a job is just as it was after a restart" {
  play(() => {
    repair = busy_repair()
    before = repair.shown()
    kill()
    start([])
    expect repair.shown() == before
    expect repair.set_ceiling(100) fails e and e.message.contains("$105.50")
  })
}
