// A customer turning down a step or a bundle.
import calls { Seen }
import server/scenarios { checkpoint, wait }
import ../share/plan { Terms }
import ./account { joined, signed_in }
import ./customer
import ./main { play }
import ./scenes { bundled_repair, new_repair }

with scenarios

test "turning down a bundle clears what's behind it, and leaves the bill and the ceiling" {
  play(() => {
    repair = bundled_repair()
    (old_raise, earlier) = (Server.customer.approve(repair.id, repair.request()), repair.events())
    wait(1m)
    since = checkpoint()
    repair.turn_down(each(1, 2))
    expect repair.stages() == [:finished, :turned_down, :turned_down, :cleared]
    expect repair.customer.send(old_raise) fails e and e.message.starts_with("Nothing is waiting")
    expect repair.totals() == (40, 50, 200)
    expect repair.events()[0] == :turned_down("New screen", 230) and repair.events()[1..] == earlier
    wait(1h)
    expect since.outgoing_calls("MAIL").is_empty()

    refusal = "“Order screen” has been turned down."
    expect repair.start(1) fails e and e.message == refusal
    expect repair.withdraw(1) fails e and e.message == refusal
    expect repair.set_cost(1, 100) fails e and e.message == refusal
    repair.complete(3)
    repair.mark_ready()
    repair.hand_back(50)
  })
}

test "only its customer turns down work, and only all that's in line of it" {
  play(() => {
    repair = bundled_repair()
    (id, ann, untouched) = (repair.id, repair.customer, repair.shown())
    expect repair.turn_down(0) fails e and e.message == "“Diagnosis” has already been finished."
    just_one = Seen<List<Terms>>.of(repair.terms(1).value[..1])
    expect ann.send(Server.customer.turn_down(id, 1, just_one)) fails e
      and e.message.starts_with("A bundle can only be turned down whole.")
    for position in [-1, 4] {
      expect ann.send(Server.customer.turn_down(id, position, just_one)) fails e
        and e.kind is :not_found
    }

    refusing = Server.customer.turn_down(id, 1, repair.terms(1))
    for staff in [copy repair.technician, signed_in("admin")] {
      expect staff.send(refusing) fails e and e.message.starts_with("Only the customer")
    }

    expect joined("bob").send(refusing) fails e and e.kind is :not_found
    expect repair.shown() == untouched
  })
}

test "a turn-down from an old screen is refused, with the reason" {
  play(() => {
    repair = bundled_repair()
    repair.set_ceiling(280)
    late = Server.customer.turn_down(repair.id, 1, repair.terms(1))
    reason = match each(0..6) {
      0 => {
        repair.start(1)
        "“Order screen” has just been started, so nothing"
      }
      1 => {
        repair.withdraw(2)
        "“Fit screen” has just been withdrawn, so nothing"
      }
      2 => {
        repair.withdraw_bundle(1)
        "“Order screen” has just been withdrawn, so nothing"
      }
      3 => {
        repair.set_cost(1, 80)
        "“Order screen” has just been lowered to $80.00, so nothing"
      }
      4 => {
        repair.turn_down(1)
        "“New screen” has already been turned down."
      }
      else => {
        repair.stop(40)
        "This job has been stopped"
      }
    }

    before = (repair.shown(), repair.events())
    expect repair.customer.send(late) fails e and e.message.starts_with(reason)
    expect (repair.shown(), repair.events()) == before
  })
}

test "the rest of a started bundle is turned down, unless its started step has been repriced" {
  play(() => {
    repair = bundled_repair()
    repair.set_ceiling(280)
    repair.start(1)
    late = Server.customer.turn_down(repair.id, 2, repair.terms(2))

    // None of these starts, withdraws or reprices any of the bundle.
    repair.set_ceiling(200)
    repair.finish(1)
    repair.set_cost(3, 5)
    if each(true, false) {
      repair.customer.send(late)
      expect repair.stages() == [:finished, :finished, :turned_down, :cleared]
      expect repair.events()[0] == :turned_down("New screen", 80)
    } else {
      repair.set_cost(1, 149)
      expect repair.customer.send(late) fails e and e.message.contains("lowered to $149.00")
    }
  })
}

test "two bundles in a row with the same name are turned down separately" {
  play(() => {
    repair = new_repair(30)
    for _ in 0..2 { repair.add_bundle("Kit", [("Nut", 10), ("Bolt", 10)]) }
    expect repair.stages() == [:cleared, :cleared, :waiting, :waiting]
    repair.turn_down(1)
    expect repair.stages() == [:turned_down, :turned_down, :cleared, :cleared]
  })
}
