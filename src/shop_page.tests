// A technician's work, done through the page.
import test_tabs { BrowserTab, css }
import server/scenarios { becomes_true, wait }
import ../share/plan { Stage }
import ./main { play }
import ./scenes { Repair, busy_repair, diagnosed_repair, new_repair }
import ./screens { figures, fill_in_step, step_note }

with scenarios, test_tabs

// Adds a step, and returns what the form said would happen to it.
fn add_by_form(tab: BrowserTab, title: Str, cost: Str) -> Text {
  fill_in_step(tab, title, cost)
  note = step_note(tab)
  tab.click("Add step")
  note
}

test "a technician takes a job from its first step to the counter" {
  play(() => {
    repair = new_repair(100)
    tab = repair.technicians_tab()
    tab.click("Add a step")
    expect tab.is_focused("Next step")
    expect add_by_form(tab, "Battery", "100") == "It fits, with $0.00 to spare."
    expect add_by_form(tab, "Screen", "120") == "It's $120.00 over the ceiling, so it will wait."
    expect add_by_form(tab, "Fan", "15") == "It will wait behind the steps that are waiting."
    expect tab.value("Cost") == "" and tab.value("Next step") == ""
    expect not tab.is_visible("Start Screen") and not tab.is_visible("Change ceiling")

    tab.click("Start Battery")
    tab.click("More for Battery")
    tab.click("Lower the cost")
    tab.type("New cost", "80")
    tab.click("Save")
    expect tab.is_visible("was $100.00")
    tab.click("More for Screen")
    tab.click("Withdraw")
    tab.click("Withdraw it")
    expect figures(tab) == ["$0.00", "$80.00", "$95.00", "$100.00"]
    expect not tab.is_visible("Mark as ready")

    for button in ["Finish Battery", "Start Fan", "Finish Fan", "Mark as ready", "Hand it back"] {
      tab.click(button)
    }

    expect tab.is_visible("Has ann paid $95.00?")
    tab.click("Paid and handed back")
    expect tab.count(css(".step button")) == 0 and not tab.is_visible("Add step")
    expect repair.customers_tab().is_visible("You paid $95.00. Thank you.")
  })
}

test "a computer is only handed back at the bill that the technician was asked about" {
  play(() => {
    repair = diagnosed_repair()
    tab = repair.technicians_tab()
    for button in ["Mark as ready", "Hand it back"] { tab.click(button) }
    repair.set_cost(0, 25)
    wait(15s)
    expect tab.is_visible("Has ann paid $40.00?")
    tab.click("Paid and handed back")
    expect tab.screen().contains("The bill has just changed to $25.00.")
    expect repair.shown().status is :ready

    tab.click("Hand it back")
    expect tab.is_visible("Has ann paid $25.00?")
    tab.click("Paid and handed back")
    expect repair.customers_tab().texts(css(".deed"))[..3] == [
      "tom took $25.00 and handed it back",
      "tom lowered “Diagnosis” from $40.00 to $25.00",
      "tom marked it as ready for pickup",
    ]
  })
}

test "a cost that's typed with a comma gets its forecast" {
  play(() => {
    repair = new_repair(1_500)
    tab = repair.technicians_tab()
    expect add_by_form(tab, "Board", "1,250") == "It fits, with $250.00 to spare."
    expect add_by_form(tab, "Screen", "1,000.50")
      == "It's $750.50 over the ceiling, so it will wait."
    for refused in ["", "12,50", "-1", "1.999", "100000.01"] {
      tab.type("Cost", "5")
      expect add_by_form(tab, "Fan", refused) == "" and tab.count(css(".field-error")) == 1
    }

    expect repair.shown().plan.steps.map(step => "{step.cost}") == ["1250.00", "1000.50"]
  })
}

test "a start that the customer's lower ceiling overtakes is refused, with the reason" {
  play(() => {
    repair = busy_repair()
    tab = repair.technicians_tab()
    tab.set_network(:late_request(2s))
    tab.click("Start Fan")
    repair.set_ceiling(110)
    expect becomes_true(15s, () => tab.screen().contains("“Fan” isn't cleared."))
    expect figures(tab) == ["$40.00", "$105.50", "$105.50", "$110.00"]
  })
}

// `begins` is the stage that a step needs for this, and `ends` is where that leaves it.
table Work | begins: Stage | ends: Stage {
  start    | :cleared      | :started
  finish   | :started      | :finished
  withdraw | :cleared      | :withdrawn
}

fn Work.buttons(self, title: Str) -> List<Text> {
  match self {
    :start => ["Start {title}"]
    :finish => ["Finish {title}"]
    :withdraw => ["More for {title}", "Withdraw", "Withdraw it"]
  }
}

test "work on one step isn't lost while any work on another is on its way" {
  play(() => {
    (repair, pair) = (new_repair(100), [each(Work.all), each(Work.all)])
    for position, work in pair {
      repair.add("Step {position}", 10)
      if work.begins is :started { repair.start(position) }
    }

    tab = repair.technicians_tab()
    tab.set_network(:late_request(5s))
    for position, work in pair {
      for button in work.buttons("Step {position}") { tab.click(button) }
    }

    wait(15s)
    expect repair.stages() == pair.map(work => work.ends)
  })
}

test "a double click on Start doesn't also finish the step" {
  play(() => {
    repair = busy_repair()
    repair.technicians_tab().double_click("Start Fan")
    expect repair.stages()[2] is :started
  })
}

test "a technician is told the room that's left, and then the bill" {
  play(() => {
    repair = new_repair(100)
    expect advice(repair) == ["ann will pay up to $100.00 without being asked."]
    repair.add("Diagnosis", 40)
    expect advice(repair) == ["There's room for $60.00 more."]
    repair.complete(0)
    repair.mark_ready()
    expect advice(repair) == ["There's $40.00 to pay."]
    repair.technicians_tab().click("Reopen")
    repair.add("Fan", 25)
    repair.start(1)
    repair.stop(65)
    expect advice(repair) == ["No more work may be started. There's $65.00 to pay."]
    repair.hand_back(65)
    expect advice(repair) == ["They paid $65.00."]
  })
}

fn advice(repair: Repair) -> List<Text> { repair.technicians_tab().texts(css(".prompt p")) }
