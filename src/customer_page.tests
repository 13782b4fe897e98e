// Raising and changing the ceiling through the page.
import test_tabs { css }
import server/scenarios { becomes_true, wait }
import ./main { play }
import ./scenes { busy_repair, diagnosed_repair, new_repair }
import ./screens { asking, figures }

with scenarios, test_tabs

test "one press raises the ceiling by just enough, whatever the network does" {
  play(() => {
    tab = busy_repair().customers_tab()
    expect tab.is_visible("2 steps are waiting for you")
      and tab.is_visible(asking("“Screen” and “Cleaning”", "$65.50"))
    tab.set_network(each(:ok, :lost_request(1), :lost_reply(1)))
    tab.click("Raise to $265.50")
    wait(45s)
    expect figures(tab) == ["$40.00", "$105.50", "$265.50", "$265.50"]
    expect tab.is_visible("There's nothing you need to do")
    expect not tab.screen().contains("Nothing is waiting any more")
  })
}

test "the prompt names up to three waiting steps, and only counts them if there are more" {
  play(() => {
    repair = diagnosed_repair()
    repair.add("Screen", 170)
    repair.add("Fan", 30)
    repair.add("Cleaning", 10)
    tab = repair.customers_tab()
    expect tab.texts(css(".prompt p")) == [asking("“Screen”, “Fan”, and “Cleaning”", "$50.00")]
    repair.add("Polish", 5)
    expect becomes_true(15s, () => tab.is_visible("4 steps are waiting for you"))
    expect tab.texts(css(".prompt p")) == [asking("They", "$55.00")]
    expect tab.is_visible("Raise to $255.00")
  })
}

test "a press is stopped once if the amount has just changed under it" {
  play(() => {
    repair = busy_repair()
    tab = repair.customers_tab()
    repair.add("Motherboard", 600)
    expect becomes_true(15s, () => tab.is_visible("Raise to $865.50"))
    tab.click("Raise to $865.50")
    expect repair.shown().plan.ceiling == 200 and tab.screen().contains("has changed since")
  })
}

test "a raise that's held up doesn't undo a lower ceiling that was set in another tab" {
  play(() => {
    repair = busy_repair()
    (slow_tab, other_tab) = (repair.customers_tab(), repair.customers_tab())
    slow_tab.set_network(:late_request(10s))
    slow_tab.click("Raise to $265.50")
    other_tab.click("Change ceiling")
    other_tab.type("Fix it up to", "150")
    other_tab.click("Set ceiling")
    wait(15s)
    expect repair.shown().plan.ceiling == 150
    expect slow_tab.screen().contains("hasn't been raised")

    other_tab.click("Raise to $265.50")
    expect repair.shown().plan.ceiling == 265.50
  })
}

test "a customer isn't offered a raise to more than a ceiling can be, and is told why" {
  play(() => {
    repair = new_repair(10)
    repair.add("Mainframe", 100_000)
    expect repair.customers_tab().is_visible("Raise to $100,000.00")

    repair.add("Screw", 0.01)
    tab = repair.customers_tab()
    expect tab.texts(css(".prompt button")) == ["Change ceiling", "Stop the job"]
    expect tab.has_text(css(".prompt p"), "A ceiling can't be over $100,000")
  })
}

test "a customer sees what a ceiling would do before they set it" {
  play(() => {
    tab = busy_repair().customers_tab()
    tab.click("Change ceiling")
    tab.type("Fix it up to", "260")
    expect tab.texts(css(".effects p")) == ["Clears: Screen", "Leaves waiting: Cleaning"]

    tab.type("Fix it up to", "100")
    tab.click("Set ceiling")
    expect tab.has_text(css("dialog"), "The shop has already started $105.50 of work")

    tab.type("Fix it up to", "110")
    expect tab.texts(css(".effects p"))
      == ["Sends back to wait: Fan", "Leaves waiting: Screen and Cleaning"]
    tab.click("Set ceiling")
    expect figures(tab) == ["$40.00", "$105.50", "$105.50", "$110.00"]
  })
}

test "a lower ceiling that a technician's start overtakes is refused, with the reason" {
  play(() => {
    repair = busy_repair()
    tab = repair.customers_tab()
    tab.click("Change ceiling")
    tab.type("Fix it up to", "110")
    tab.set_network(:late_request(2s))
    tab.click("Set ceiling")
    repair.start(2)
    expect becomes_true(15s, () => tab.screen().contains("already started $135.50 of work"))
    expect repair.shown().plan.ceiling == 200
  })
}
