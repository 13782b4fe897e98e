import tasks
import test_tabs { BrowserTab, css }
import server/backend { fake_user }
import server/private_rows { Private }
import server/scenarios
import ./account { joined }
import ./history
import ./main { play }
import ./people { invited }
import ./scenes { Repair, busy_repair, check_in, diagnosed_repair, new_repair }
import ./state { anns_job, line_by }

with scenarios, test_tabs

// Fills the shop with a job in each phase. Returns one that can only wait for its customer.
fn fill_shop() -> Repair {
  (tom, bo) = (busy_repair().technician, joined("bo"))
  _ = check_in(bo, tom, "iMac", 900)
  check_in(bo, tom, "Surface", 50).stop(0)
  check_in(bo, tom, "Aspire", 60).mark_ready()

  gone = check_in(bo, tom, "Pavilion", 70)
  gone.add("Diagnosis", 40)
  gone.start(0)
  gone.stop(40)
  gone.hand_back(40)

  stuck = check_in(bo, tom, "Zenbook", 10)
  stuck.add("Diagnosis", 40)
  stuck
}

fn computers(tab: BrowserTab) -> List<Text> { tab.texts(css(".row-link")) }

test "each shelf lists and counts its own jobs" {
  play(() => {
    stuck = fill_shop()
    tab = stuck.technician.open_tab("/")
    expect tab.texts(css("[role=tab]")) == ["To do (2)", "Waiting (2)", "Pickup (2)", "All jobs"]
    expect computers(tab) == ["ThinkPad", "iMac"] and tab.is_visible("Next: Battery")
    expect tab.texts(css("tbody td"))[1..7]
      == ["#1001", "ann", "Waiting for customer", "$105.50", "$135.50", "$200.00"]
    tab.click("Waiting (2)")
    expect computers(tab) == ["ThinkPad", "Zenbook"]
    tab.click("Pickup (2)")
    expect computers(tab) == ["Surface", "Aspire"]

    stuck.set_ceiling(40)
    tab.reload()
    expect tab.texts(css("[role=tab]")) == ["To do (3)", "Waiting (1)", "Pickup (2)", "All jobs"]
  })
}

test "all the jobs can be sorted and searched" {
  play(() => {
    tab = fill_shop().technician.open_tab("/bench")
    tab.click("All jobs")
    tab.click("Ceiling")
    expect computers(tab) == ["Zenbook", "Surface", "Aspire", "Pavilion", "ThinkPad", "iMac"]
    tab.click("Ceiling")
    expect computers(tab)[..2] == ["iMac", "ThinkPad"]
    tab.click("Computer")
    expect computers(tab) == ["Aspire", "iMac", "Pavilion", "Surface", "ThinkPad", "Zenbook"]
    tab.visit("/bench?shelf=every_job&search=BO+1005")
    expect computers(tab) == ["Pavilion"]
  })
}

test "the bill and what's cleared each sort the jobs their own way" {
  play(() => {
    first = diagnosed_repair()
    second = check_in(first.customer, first.technician, "iMac", 100)
    second.add_done("Cleaning", 10)
    second.add("Fan", 60)
    tab = first.technician.open_tab("/bench")
    tab.click("Bill")
    expect computers(tab) == ["iMac", "ThinkPad"]
    tab.click("Cleared")
    expect computers(tab) == ["ThinkPad", "iMac"]
  })
}

test "a customer's message is something to do until it's answered" {
  play(() => {
    stuck = fill_shop()
    stuck.customer.send(Server.history.send_message(stuck.id, "Is it worth it?"))
    stuck.add("Fan", 30)  // That isn't an answer.
    tab = stuck.technician.open_tab("/bench")
    expect computers(tab) == ["ThinkPad", "iMac", "Zenbook"] and tab.count(css(".unanswered")) == 1
    stuck.write("It is.")
    tab.reload()
    expect computers(tab) == ["ThinkPad", "iMac"]
  })
}

test "work that's turned down is something to do, until the shop changes the job or writes" {
  play(() => {
    stuck = fill_shop()
    stuck.add("Board", 150)
    stuck.turn_down(0)
    stuck.set_ceiling(20)   // What the customer does next doesn't clear the mark.
    stuck.set_cost(1, 150)  // Nor does this, which changes nothing.
    tab = stuck.technician.open_tab("/bench")
    expect computers(tab) == ["ThinkPad", "iMac", "Zenbook"]
    expect tab.texts(css(".turned-down")) == ["Work turned down"]

    match each(0..3) {
      0 => stuck.add("Used board", 60)
      1 => stuck.set_cost(1, 140)
      else => stuck.write("We'll look around.")
    }

    tab.reload()
    expect computers(tab) == ["ThinkPad", "iMac"]
    tab.click("Waiting (2)")
    expect tab.count(css(".turned-down")) == 0
    stuck.turn_down(1)
    tab.visit("/bench")
    expect tab.count(css(".turned-down")) == 1
  })
}

test "stopping a job ends its mark for work that was turned down" {
  play(() => {
    repair = new_repair(100)
    repair.add("Screen", 120)
    repair.turn_down(0)
    tab = repair.technician.open_tab("/bench")
    expect tab.texts(css(".turned-down")) == ["Work turned down"]

    repair.stop(0)
    tab.reload()
    expect tab.texts(css("[role=tab]")) == ["To do (0)", "Waiting (0)", "Pickup (1)", "All jobs"]
    tab.click("Pickup (1)")
    expect computers(tab) == ["ThinkPad"] and tab.count(css(".turned-down")) == 0
    expect repair.technicians_tab().texts(css(".step .stage")) == ["Turned down, no charge"]
  })
}

test "a new shop's bench is empty, and a customer can't see it" {
  play(() => {
    expect invited("tom", :technician).0.open_tab("/").is_visible("There's nothing to work on.")
    ann = joined("ann")
    expect ann.send(Server.bench.counts()) fails e and e.kind is :forbidden
    expect ann.send(Server.bench.list(:every_job, Query {})) fails e and e.kind is :forbidden
  })
}

test "a job's row takes little memory, however much has been written about it" {
  var db = State {}
  refused = job.Job { ..anns_job(), plan: anns_job().plan.once_turned_down(1) }
  db.jobs.insert("1", Private("ann", each(anns_job(), refused)))
  for number in 0..20_000 { db.history.insert(("1", number), line_by("ann")) }
  ann = fake_user("ann")
  row = tasks.isolated(limits: tasks.Limits { memory: 1 << 20 }, () => listed(db, ann, "1"))
  expect row.is_unanswered
}
