// What the screens show of a job. Every answer here was worked out by hand from `busy_repair`.
import test_tabs { css }
import server/scenarios { becomes_true }
import ./account { joined }
import ./main { play }
import ./scenes { busy_repair, check_in, new_repair }
import ./screens { figures }

with scenarios, test_tabs

test "both sides see the same figures and steps" {
  play(() => {
    repair = busy_repair()
    for tab in [repair.customers_tab(), repair.technicians_tab()] {
      expect tab.texts(css(".figures dt"))
        == ["Spent", "Bill to walk away now", "Cleared", "Ceiling"]
      expect figures(tab) == ["$40.00", "$105.50", "$135.50", "$200.00"]
      expect tab.is_visible("$64.50 of room left")
      expect tab.texts(css(".step strong")) == ["Diagnosis", "Battery", "Fan", "Screen", "Cleaning"]
      expect tab.texts(css(".step .cost")) == ["$40.00", "$65.50", "$30.00", "$120.00", "$10.00"]
      expect tab.texts(css(".step .stage")) == [
        "Finished", "Started", "Cleared to start",
        "Waiting for a ceiling of $255.50", "Waiting for a ceiling of $265.50",
      ]
    }
  })
}

test "the meter draws each stage and the ceiling to scale" {
  play(() => {
    tab = busy_repair().customers_tab()
    expect tab.attribute(css(".band.finished"), "style") == "width: 15.1%;"
    expect tab.attribute(css(".band.started"), "style") == "width: 24.7%;"
    expect tab.attribute(css(".band.cleared"), "style") == "width: 11.3%;"
    expect tab.attribute(css(".band.waiting"), "style") == "width: 49%;"
    expect tab.attribute(css(".ceiling-line"), "style") == "left: 75.3%;"
    expect tab.texts(css(".legend li"))
      == ["Finished $40.00", "Started $65.50", "Cleared to start $30.00", "Waiting $130.00"]
  })
}

test "the meter ends at the ceiling when every step fits" {
  play(() => {
    repair = new_repair(200)
    repair.add("Diagnosis", 50)
    tab = repair.customers_tab()
    expect tab.attribute(css(".band"), "style") == "width: 25%;"
    expect tab.attribute(css(".ceiling-line"), "style") == "left: 100%;"
  })
}

test "an open screen follows the shop's work, from no steps and a ceiling of nothing" {
  play(() => {
    repair = new_repair(0)
    tab = repair.customers_tab()
    expect figures(tab) == ["$0.00", "$0.00", "$0.00", "$0.00"] and tab.is_visible("Checked in")
    repair.add("Diagnosis", 40)
    expect becomes_true(15s, () => tab.is_visible("Waiting for you"))
  })
}

test "a customer's list has only their own jobs, with those that need an answer first" {
  play(() => {
    repair = busy_repair()
    check_in(repair.customer, repair.technician, "iMac", 50).stop(0)
    others = check_in(joined("bo"), repair.technician, "Surface", 70)

    tab = repair.customer.open_tab("/")
    expect tab.texts(css(".repair h2")) == ["ThinkPad", "iMac"]
    expect tab.texts(css(".repair .phase")) == ["Waiting for you", "Stopped"]
    expect tab.texts(css(".summary"))
      == ["$40.00 spent · $105.50 to walk away · $135.50 cleared", "$0.00 to pay at pickup"]

    tab.visit("/jobs/{others.id}")
    expect tab.is_visible("We can't find that job under your account.")
  })
}
