// How much one customer can make the server keep.
import calls { Edit }
import tasks
import test_tabs
import server/scenarios { checkpoint, kill, set_peer, start, wait }
import ../share/money { Amount }
import ./account { joined }
import ./bench { Counts }
import ./customer
import ./history
import ./mailbox { inbox, waiting }
import ./main { play }
import ./scenes { Repair, check_in, new_repair }

with scenarios, test_tabs

// Each thing that a customer can do again and again, with no help from the shop.
type Deed = check_in | write | set_ceiling

fn repeat(repair: Repair, deed: Deed, times: Int = 1) {
  (id, ann) = (repair.id, repair.customer)
  var ceiling = repair.shown().plan.ceiling
  for _ in 0..times {
    match deed {
      :check_in => _ = check_in(ann, repair.technician, "iMac", 50)
      :write => ann.send(Server.history.send_message(id, "Hello"))
      :set_ceiling =>
        ceiling = ann.send(Server.customer.set_ceiling(id, Edit<Amount>.of(ceiling, ceiling + 1)))
    }
  }
}

const refusal = "You've done all that one customer can in a day. You can still stop a job."

test "a customer can do 500 things in a day, whichever they are, and more the next" {
  set_time_limit(3m)
  play(() => {
    repair = new_repair(100)
    repeat(repair, each(Deed.all), times: 499)
    kill()
    start([])
    wait(23h)
    for deed in Deed.all { expect repeat(repair, deed) fails e and e.message == refusal }

    wait(2h)
    for deed in Deed.all { repeat(repair, deed) }
  })
}

test "calls made at once can't pass the limit, which stops nobody else and no stop" {
  set_time_limit(3m)
  play(() => {
    repair = new_repair(100)
    repair.add("Screen", 120)
    repeat(repair, :check_in, times: 497)
    greeting = Server.history.send_message(repair.id, "Hello")
    replies = tasks.map_index(5, _ => repair.customer.post_call(greeting))
    expect replies.count(reply => reply.status() == 200) == 2

    tab = repair.customers_tab()
    tab.click("Raise to $120.00")
    expect tab.screen().contains(refusal)

    repair.write("Hello")
    _ = check_in(joined("bo"), repair.technician, "Surface", 70)
    repair.stop(0)
  })
}

test "turning down is neither counted nor refused" {
  set_time_limit(3m)
  play(() => {
    repair = new_repair(100)
    for title in ["Screen", "Board"] { repair.add(title, 120) }
    repair.turn_down(0)
    repeat(repair, :write, times: 499)
    expect repeat(repair, :write) fails e and e.message == refusal
    repair.turn_down(1)
  })
}

test "a customer at their limit turns down a step while mail is down, and is asked about the next" {
  set_time_limit(3m)
  play(() => {
    (repair, shelves) = (new_repair(100), Server.bench.counts())
    repeat(repair, :write, times: 499)
    expect repeat(repair, :write) fails e and e.message == refusal
    repair.write("Hello")
    wait(1m)
    since = checkpoint()
    set_peer("smtp", :down)
    repair.add("Screen", 120)
    repair.add("Board", 150)
    expect repair.technician.send(shelves) == Counts { to_do: 0, waiting: 1, pickup: 0 }
    repair.turn_down(0)
    expect repair.technician.send(shelves) == Counts { to_do: 1, waiting: 1, pickup: 0 }

    set_peer("smtp", :ok)
    wait(1h)
    repair.add("Used screen", 60)
    wait(1h)
    expect inbox(since) == [waiting("Board", "$150.00", "$100.00")]
    expect repair.stages() == [:turned_down, :waiting, :waiting]
    expect repair.technician.send(shelves) == Counts { to_do: 0, waiting: 1, pickup: 0 }
  })
}

test "a school can have 100 laptops mended in a day, by one technician" {
  set_time_limit(3m)
  play(() => {
    first = new_repair(100)
    for _ in 0..100 {
      repair = check_in(first.customer, first.technician, "Chromebook", 50)
      repair.add("Diagnosis", 20)
      repair.add("Screen", 60)
      for writer in [repair.customer, repair.technician, repair.customer] {
        writer.send(Server.history.send_message(repair.id, "Hello"))
      }

      repair.customer.send(Server.customer.approve(repair.id, repair.request()))
      for position in 0..2 { repair.complete(position) }
      repair.mark_ready()
      repair.hand_back(80)
    }
  })
}
